// The rules of SPEC.md, written plainly and without any of the package's own helpers.

import emd { Decomposition }
import math

fn sign_changes(numbers: [F64]) -> Int {
  var signs = numbers.filter(number => number != 0.0).map(number => number > 0.0)
  signs.dedup()
  max(signs.size - 1, 0)
}

pub fn count_turns(series: [F64]) -> Int {
  sign_changes(List.filled_by(max(series.size - 1, 0), i => series[i + 1] - series[i]))
}

pub fn expect_rules_hold(series: [F64], found: Decomposition, sample_rate: F64 = 1.0) {
  expect found.trend.size == series.size
  expect found.trend.all(value => value.is_finite())
  expect count_turns(found.trend) < 3
  if count_turns(series) < 3 { expect found.oscillations.is_empty() }

  for oscillation in found.oscillations {
    values = oscillation.values
    expect values.size == series.size
    expect values.all(value => value.is_finite())
    expect oscillation.is_clean == ((count_turns(values) - sign_changes(values)).abs() <= 1)

    expect oscillation.frequency.size == series.size and oscillation.amplitude.size == series.size
    expect oscillation.frequency.all(frequency => 0.0 <= frequency <= sample_rate / 2.0)
    for i, amplitude in oscillation.amplitude {
      expect amplitude.is_finite() and amplitude >= values[i].abs()
    }
  }

  largest = series.map(value => value.abs()).max() else return
  allowed = 5e-15 * F64(found.oscillations.size + 1) * max(largest, F64.smallest_normal())
  for i, value in series {
    terms = found.oscillations.map(oscillation => oscillation.values[i]) + [found.trend[i], -value]
    expect math.exact_sum(terms).abs() <= allowed
  }
}
