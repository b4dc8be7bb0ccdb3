// Cycles are measured as they are, however long the rest before or after them.

import emd { Oscillation }
import math { pi }
import ./rules { expect_rules_hold }
import ./signals { tone }

fn fastest(series: [F64]) -> Oscillation {
  found = emd.decompose(series)
  expect_rules_hold(series, found)
  found.oscillations[0]
}

fn a_month_and_a_rest() -> List<F64> {
  tone(720, 24.0, 10.0, phase: pi / 2.0).map(value => 10.0 - value) + List.filled(8040, 0.0)
}

test "a month of daily cycles is counted, though the rest of the year is a rest" {
  series = a_month_and_a_rest()
  expect 29.0 <= math.sum(fastest(series).frequency) <= 31.0
  expect 29.0 <= math.sum(fastest(series.map(value => value.round())).frequency) <= 31.0
}

test "the cycles on both sides of a stuck sensor are counted" {
  month = tone(720, 24.0, phase: pi / 2.0)
  expect 59.0 <= math.sum(fastest(month + List.filled(7200, 1.0) + month).frequency) <= 61.0
}

test "the daily cycles before the rest have their own period and amplitude" {
  oscillation = fastest(a_month_and_a_rest())
  expect oscillation.periods()[72..648]
    .all(period => period is some(hours) and 22.0 <= hours <= 26.0)
  expect oscillation.amplitude[72..648].all(amplitude => 9.0 <= amplitude <= 11.0)
}
