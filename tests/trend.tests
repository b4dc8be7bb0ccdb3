// What stays in the trend, and what is slow but still comes out as a rhythm.

import emd { Decomposition, Noise }
import math { tau }
import ./checked
import ./drift_shapes { Shape, drift, leveling_shapes, rise }
import ./signals { distance, median, plus, tide, tone, white_noise }

type Leveling = Shape where leveling_shapes.has(it)

// The tone swings by 1. Whatever else comes out, nothing may be much larger, and the trend has to
// stay closer to the drift than the tone does.
fn expect_drift_is_kept(found: Decomposition, trend: [F64]) {
  expect distance(found.trend, trend) < 1.0
  for oscillation in found.oscillations {
    expect oscillation.values.all(value => value.abs() < 1.5)
  }
}

test "no tone's wiggles turn any drift into an oscillation" {
  trend = drift(3000, each(leveling_shapes), each(3.0, -20.0, 60.0))
  series = plus(tone(3000, each(9.7, 12.42, 17.77), phase: 1.0), trend)
  found = checked.decompose(series)
  expect_drift_is_kept(found, trend)
  expect found.oscillations.all(oscillation => oscillation.is_clean)
}

test "with noise, however weak, no tone's wiggles turn any drift into an oscillation" {
  trend = drift(3000, each(leveling_shapes), each(3.0, -60.0))
  series = plus(tone(3000, 12.42), trend)
  noise = Noise { pairs: 3, strength: each(0.2, 0.001) }
  expect_drift_is_kept(checked.decompose_with_noise(series, noise), trend)
}

test "faint hiss doesn't turn any drift into an oscillation" (
  shape: Leveling,
  height: i8,
  seed: Int,
) {
  trend = drift(500, shape, 10.0 * F64(height))
  series = plus(trend, white_noise(500, seed).map(value => value / 1000.0))
  found = checked.decompose(series)

  // The hiss makes wiggles about 0.005 deep, and a ramp's corners can deepen them for a few rounds.
  expect distance(found.trend, trend) < 0.5
}

fn swings_within(found: Decomposition, limit: F64) -> Bool {
  found.oscillations.all(oscillation => oscillation.values.all(value => value.abs() <= limit))
}

test "a lone step that dwarfs a tide stays in the trend" {
  step = List.filled(1000, 0.0) + List.filled(1000, 100.0)
  series = plus(tone(2000, 12.42), step)
  found = checked.decompose(series)
  expect distance(found.trend, step) <= 1.0 and swings_within(found, 1.5)
}

test "a rhythm that's too faint to make turning points stays in the trend" {
  series = plus(tone(2000, 40.0), drift(2000, :line, 400.0))
  expect emd.decompose_with_noise(series) == Decomposition { oscillations: [], trend: series }
}

test "on a line that's 95% as steep as a rhythm, two cycles stay in the trend and three don't" {
  line = List.filled_by(1095, i => 0.95 * tau * F64(i) / 365.0)
  series = plus(tone(1095, 365.0), line)

  two_cycles = checked.decompose(series[..730])
  expect swings_within(two_cycles, 0.1)

  three_cycles = checked.decompose(series)
  expect distance(three_cycles.trend, line) <= 0.01
}

// The steepness is the line's slope over the rhythm's greatest.
test "a steady rhythm on a steep line isn't taken for wiggles" {
  (cycles, steepness) = each((2, 0.85), (3, 0.99), (10, 0.99))
  line = List.filled_by(365 * cycles, i => steepness * tau * F64(i) / 365.0)
  expect distance(emd.decompose(plus(tone(line.size, 365.0), line)).trend, line) < 0.01
}

test "one and three quarter cycles are a rhythm, at any phase" {
  series = tone(700, 400.0, phase: F64(each(0..63)) / 10.0)
  expect distance(emd.decompose(series).trend, List.filled(700, 0.0)) < 0.01
}

test "a slow rhythm under a tide comes out, large or faint" {
  (period, amplitude) = each((3000.0, 20.0), (1000.0, 0.1))
  series = plus(tide(), tone(8000, period, amplitude))
  rhythms = checked.gather(checked.decompose(series)).rhythms
  expect rhythms.size == 2
  expect (1.0 / rhythms[1].typical_frequency).is_near(period, 0.02 * period)
  expect median(rhythms[1].amplitude).is_near(amplitude, 0.05 * amplitude)
}

test "a slow rhythm is found where its drift is level enough" {
  slow = tone(8000, 700.0, 2.0)
  series = plus(plus(tide(), slow), rise(8000, 200.0))
  rhythms = checked.gather(checked.decompose(series)).rhythms
  expect rhythms.size == 2 and distance(rhythms[1].values[..2000], slow[..2000], margin: 350) < 0.2
}

test "the trend of rare events lies between their envelopes, far from their mean" {
  series = List.filled_by(3000, i => if i % 30 == 0 { 1.0 } else { 0.0 })
  found = checked.decompose(series)
  expect found.oscillations.size == 1 and found.trend == List.filled(3000, 0.5)
}

test "beside a huge sample, a tone counts as rounding and makes no oscillation" {
  var series = tone(200, 20.0)
  series[100] = 1e36
  found = checked.decompose(series)
  expect found.oscillations == [] and found.trend[100] == 1e36
  expect (found.trend[..100] + found.trend[101..]).all(value => -1.0 <= value <= 1.0)
}
