// What stays in the trend, and doesn't become an oscillation.

import emd { Decomposition }
import math { tau }
import ./checked
import ./signals { distance, plus, tone }

fn swings_within(found: Decomposition, limit: F64) -> Bool {
  found.oscillations.all(oscillation => oscillation.values.all(value => value.abs() <= limit))
}

test "on a line that's 95% as steep as a rhythm, two cycles stay in the trend and three don't" {
  line = List.filled_by(1095, i => 0.95 * tau * F64(i) / 365.0)
  series = plus(tone(1095, 365.0), line)

  two_cycles = checked.decompose(series[..730])
  expect swings_within(two_cycles, 0.1)

  three_cycles = checked.decompose(series)
  expect distance(three_cycles.trend, line) <= 0.01
}

test "a lone step that dwarfs a tide stays in the trend" {
  step = List.filled(1000, 0.0) + List.filled(1000, 100.0)
  series = plus(tone(2000, 12.42), step)
  found = checked.decompose(series)
  expect distance(found.trend, step) <= 1.0 and swings_within(found, 1.5)
}

test "the trend of rare events lies between their envelopes, far from their mean" {
  series = List.filled_by(3000, i => if i % 30 == 0 { 1.0 } else { 0.0 })
  found = checked.decompose(series)
  expect found.oscillations.size == 1 and found.trend == List.filled(3000, 0.5)
}

test "beside a huge sample, a tone counts as rounding and makes no oscillation" {
  var series = tone(200, 20.0)
  series[100] = 1e36
  found = checked.decompose(series)
  expect found.oscillations == [] and found.trend[100] == 1e36
  expect (found.trend[..100] + found.trend[101..]).all(value => -1.0 <= value <= 1.0)
}
