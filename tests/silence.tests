// Where a series doesn't turn for a long time, there's nothing to draw envelopes through.

import emd { Decomposition }
import ./rules { expect_rules_hold }
import ./signals { white_noise }

// No oscillation, and nothing in the trend, is out of proportion to the series.
fn expect_in_proportion(series: [F64], found: Decomposition) {
  expect_rules_hold(series, found)

  (low, high) = (series.min() else return, series.max() else return)
  allowed = 3.0 * (high - low)
  expect found.trend.all(value => low - allowed <= value <= high + allowed)
  for oscillation in found.oscillations {
    expect (oscillation.values.map(value => value.abs()).max() else 0.0) <= allowed
  }
}

test "a recording that ends in silence gets no huge oscillations there" {
  series = white_noise(200, 167) + List.filled(2000, 0.0)
  expect_in_proportion(series, emd.decompose(series))
}
