// Turns frequencies into periods.

// Returns one over the frequency, or none if that isn't finite. A frequency is 0 wherever the phase
// stands still, and a tiny one's period is too large for an F64.
pub fn period_of(frequency: F64) -> F64? {
  period = 1.0 / frequency
  if period.is_finite() { period } else { none }
}
