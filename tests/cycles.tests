// An oscillation's frequencies add up to the cycles that it goes through.

import emd { Decomposition, Options }
import math
import ./rules { expect_rules_hold }
import ./signals { tone }

fn checked(series: [F64], sample_rate: F64 = 1.0) -> Decomposition {
  found = emd.decompose(series, Options { sample_rate })
  expect_rules_hold(series, found, sample_rate)
  found
}

fn rounded(series: [F64]) -> List<F64> { series.map(value => value.round()) }

test "ten years of a rounded yearly cycle count as ten cycles" {
  series = rounded(tone(3650, 365.0, 20.0))
  found = checked(series)
  expect found.oscillations.size == 1
  expect 9.7 <= math.sum(found.oscillations[0].frequency) <= 10.3

  per_year = checked(series, sample_rate: 365.0).oscillations[0].frequency
  expect 0.97 <= math.sum(per_year) / 3650.0 <= 1.03
}

test "a slow staircase counts its four cycles" {
  found = checked(rounded(tone(20_000, 5000.0, 100.0)))
  expect found.oscillations.size == 1
  expect 3.8 <= math.sum(found.oscillations[0].frequency) <= 4.2
}

test "cycles are counted right up to half the sample rate" {
  alternating = List.filled_by(1000, i => if i % 2 == 0 { 1.0 } else { -1.0 })
  expect 495.0 <= math.sum(checked(alternating).oscillations[0].frequency) <= 500.0
  expect 483.0 <= math.sum(checked(tone(1000, 2.05)).oscillations[0].frequency) <= 493.0
}
