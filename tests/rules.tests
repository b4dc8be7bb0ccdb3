// The rules of SPEC.md, written plainly and without any of the package's own helpers.

import emd { Decomposition }
import math

pub fn sign_changes(numbers: [F64]) -> Int {
  var signs = numbers.filter(number => number != 0.0).map(number => number > 0.0)
  signs.dedup()
  max(signs.size - 1, 0)
}

pub fn count_turns(series: [F64]) -> Int {
  sign_changes(List.filled_by(max(series.size - 1, 0), i => series[i + 1] - series[i]))
}

pub fn expect_cycles_counted(values: [F64], frequency: [F64], sample_rate: F64) {
  cycles = math.sum_of(frequency, each => each / sample_rate)
  expect cycles <= F64(sign_changes(values)) / 2.0 + 2.0

  // At the smallest sample rates, frequencies are too small for a float.
  if sample_rate < 1e-300 { return }
  (lowest, highest) = (values.min() else return, values.max() else return)
  full_swings = sign_changes(values.filter(value => not (lowest < 2.0 * value < highest)))
  expect cycles >= F64(full_swings) / 2.0 - 1.0
}

// Returns the least that a series moves between one turning point and the next.
fn shallowest_wiggle(series: [F64]) -> F64 {
  var levels = copy series, turns = List<F64>()
  levels.dedup()
  for i in 1..levels.size - 1 {
    if (levels[i] > levels[i - 1]) == (levels[i] > levels[i + 1]) { turns.push(levels[i]) }
  }

  depths = List.filled_by(max(turns.size - 1, 0), k => (turns[k + 1] - turns[k]).abs())
  depths.min() else F64.infinity()
}

pub fn expect_rules_hold(series: [F64], found: Decomposition, sample_rate: F64 = 1.0) {
  expect found.trend.size == series.size
  expect found.trend.all(value => value.is_finite())
  expect count_turns(found.trend) < 3
  if count_turns(series) < 3 { expect found.oscillations.is_empty() }

  for oscillation in found.oscillations {
    values = oscillation.values
    expect values.size == series.size
    expect values.all(value => value.is_finite())
    expect oscillation.is_clean == ((count_turns(values) - sign_changes(values)).abs() <= 1)

    expect oscillation.frequency.size == series.size and oscillation.amplitude.size == series.size
    expect oscillation.frequency.all(frequency => 0.0 <= frequency <= sample_rate / 2.0)
    expect_cycles_counted(values, oscillation.frequency, sample_rate)

    // Even beside a sharp edge, a Hilbert transform grows only with the logarithm of the length.
    highest = (values.map(value => value.abs()).max() else 0.0) * (4.0 + F64(values.size).ln())
    for i, amplitude in oscillation.amplitude {
      expect amplitude.is_finite() and values[i].abs() <= amplitude <= highest
    }
  }

  largest = series.map(value => value.abs()).max() else return
  scale = max(largest, F64.smallest_normal())
  rounding = scale.ldexp(-48)  // This is 16 × 2^-52.
  expect shallowest_wiggle(found.trend) > rounding
  for oscillation in found.oscillations { expect shallowest_wiggle(oscillation.values) > rounding }

  allowed = 5e-15 * F64(found.oscillations.size + 1) * scale
  for i, value in series {
    terms = found.oscillations.map(oscillation => oscillation.values[i]) + [found.trend[i], -value]
    expect math.exact_sum(terms).abs() <= allowed
  }
}
