// Turns frequencies into periods.

// Returns one over the frequency, or none if that isn't finite. A frequency is 0 wherever the phase
// stands still, and a tiny one's period is too large for an F64.
pub fn period_of(frequency: F64) -> F64? {
  claim is_one_over(result, frequency)

  // No real rhythm goes without a period, or gets one of no length. The prover can't follow
  // rounding out to the largest floats, so the whole range is only tested.
  claim if 1e-50 <= frequency <= 1e50 { result is some(length) and length > 0.0 }
  tested claim if 1e-308 <= frequency <= F64.max_value() { result is some(length) and length > 0.0 }

  period = 1.0 / frequency
  if period.is_finite() { period } else { none }
}

// A period that's given is one over its frequency, and it's missing only if that isn't finite.
pub spec fn is_one_over(period: F64?, frequency: F64) -> Bool {
  match period {
    some(length) => identical(length, 1.0 / frequency)
    none => not (1.0 / frequency).is_finite()
  }
}

pub spec fn are_one_over(periods: [F64?], frequencies: [F64]) -> Bool {
  periods.size == frequencies.size
    and every i, period in periods { is_one_over(period, frequencies[i]) }
}

pub spec fn is_finite_if_given(period: F64?) -> Bool {
  if period is some(length) { length.is_finite() } else { true }
}
