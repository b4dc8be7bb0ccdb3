// Shallow wiggles don't turn a drift into an oscillation, and real slow rhythms still come out.

import emd { Decomposition, Noise }
import math { tau }
import ./checked
import ./drift_shapes { Shape, drift, leveling_shapes, rise }
import ./signals { distance, median, plus, tone, white_noise }

fn tide() -> List<F64> { tone(8000, 12.42) }

fn expect_tide_and_drift(found: Decomposition, trend: [F64]) {
  expect distance(found.trend, trend) <= 0.25

  rhythm = checked.only_rhythm(found)
  expect 12.3 <= 1.0 / rhythm.typical_frequency <= 12.55
  expect 0.95 <= median(rhythm.amplitude) <= 1.05
}

test "a tide comes off a drift that levels off, rounded or not" {
  trend = each(
    rise(8000, 200.0),
    rise(8000, 3.0),
    drift(8000, :terrace, 400.0),
    drift(8000, :decay, 30.0),
  )
  exact = plus(tide(), trend)
  for series in [exact, exact.map(value => (10.0 * value).round() / 10.0)] {
    expect_tide_and_drift(checked.decompose(series), trend)
  }
}

test "it does with noise too" {
  set_time_limit(120s)
  trend = each(rise(8000, 200.0), drift(8000, :terrace, 400.0))
  series = plus(tide(), trend)
  expect_tide_and_drift(checked.decompose_with_noise(series, Noise { seed: 0 }), trend)
}

test "a slow rhythm under the tide still comes out, large or faint" {
  (period, amplitude) = each((3000.0, 20.0), (1000.0, 0.1))
  series = plus(tide(), tone(8000, period, amplitude))
  rhythms = checked.gather(checked.decompose(series)).rhythms
  expect rhythms.size == 2
  expect (1.0 / rhythms[1].typical_frequency).is_near(period, 0.02 * period)
  expect median(rhythms[1].amplitude).is_near(amplitude, 0.05 * amplitude)
}

type Leveling = Shape where leveling_shapes.has(it)

// The tone swings by 1. Whatever else comes out, nothing may be much larger, and the trend has to
// stay closer to the drift than the tone does.
fn expect_drift_is_kept(found: Decomposition, trend: [F64]) {
  expect distance(found.trend, trend) < 1.0
  for oscillation in found.oscillations {
    expect oscillation.values.all(value => value.abs() < 1.5)
  }
}

test "no tone's wiggles turn any drift into an oscillation" {
  trend = drift(3000, each(leveling_shapes), each(3.0, -20.0, 60.0))
  series = plus(tone(3000, each(9.7, 12.42, 17.77), phase: 1.0), trend)
  found = checked.decompose(series)
  expect_drift_is_kept(found, trend)
  expect found.oscillations.all(oscillation => oscillation.is_clean)
}

test "nor do they with noise, however weak" {
  trend = drift(3000, each(leveling_shapes), each(3.0, -60.0))
  series = plus(tone(3000, 12.42), trend)
  noise = Noise { pairs: 3, strength: each(0.2, 0.001) }
  expect_drift_is_kept(checked.decompose_with_noise(series, noise), trend)
}

test "nor does faint hiss" (shape: Leveling, height: i8, seed: Int) {
  trend = drift(500, shape, 10.0 * F64(height))
  series = plus(trend, white_noise(500, seed).map(value => value / 1000.0))
  found = checked.decompose(series)

  // The hiss makes wiggles about 0.005 deep, and a ramp's corners can deepen them for a few rounds.
  expect distance(found.trend, trend) < 0.5
}

test "a slow rhythm is still found where its drift is level enough" {
  slow = tone(8000, 700.0, 2.0)
  series = plus(plus(tide(), slow), rise(8000, 200.0))
  rhythms = checked.gather(checked.decompose(series)).rhythms
  expect rhythms.size == 2 and distance(rhythms[1].values[..2000], slow[..2000], margin: 350) < 0.2
}

// The steepness is the line's slope over the rhythm's greatest.
test "a steady rhythm on a steep line isn't taken for wiggles" {
  (cycles, steepness) = each((2, 0.85), (3, 0.99), (10, 0.99))
  line = List.filled_by(365 * cycles, i => steepness * tau * F64(i) / 365.0)
  expect distance(emd.decompose(plus(tone(line.size, 365.0), line)).trend, line) < 0.01
}

test "one and three quarter cycles are a rhythm, at any phase" {
  series = tone(700, 400.0, phase: F64(each(0..63)) / 10.0)
  expect distance(emd.decompose(series).trend, List.filled(700, 0.0)) < 0.01
}
