// A rhythm comes off a drift as well as it does off a level.

import emd { Decomposition, Noise }
import math { tau }
import ./checked
import ./drift_shapes { drift, gradual_shapes, rise }
import ./signals { distance, median, miss, plus, tide, tone, white_noise }

fn sum_of_oscillations(found: Decomposition) -> List<F64> {
  var total = List.filled(found.trend.size, 0.0)
  for oscillation in found.oscillations { total = plus(total, oscillation.values) }
  total
}

fn median_amplitudes(found: Decomposition) -> List<F64> {
  found.oscillations.map(oscillation => median(oscillation.amplitude))
}

fn expect_tone_comes_off(trend: [F64], period: F64, amplitude: F64, allowed_miss: F64, seed: Int) {
  rhythm = tone(trend.size, period, amplitude)
  series = plus(rhythm, trend)
  found = checked.decompose_with_noise(series, Noise { seed })

  medians = median_amplitudes(found)
  expect medians.count(each => 0.9 * amplitude <= each <= 1.1 * amplitude) == 1
  expect miss(sum_of_oscillations(found), rhythm) < allowed_miss
}

test "with noise, a yearly cycle comes off a station's drift" {
  trend = List.filled_by(5475, i => 450.0 * F64(i) / 5475.0)
  expect_tone_comes_off(trend, 365.0, 8.0, allowed_miss: 0.1, seed: each(0..3))
}

test "with noise, a tone comes off a drift that falls from a high level" {
  trend = List.filled_by(4000, i => 1000.0 - 300.0 * F64(i) / 4000.0)
  expect_tone_comes_off(trend, 40.0, 1.0, allowed_miss: 0.1, seed: each(0..3))
}

test "with noise, a tone comes off a drift that falls and then rises" {
  trend = List.filled_by(4000, i => 75.0 * (F64(i) / 2000.0 - 1.0).powi(2))
  expect_tone_comes_off(trend, 40.0, 1.0, allowed_miss: 0.03, seed: each(0..3))
}

test "with noise, a tone comes off a gradual drift of any shape" {
  rhythm = tone(2000, 20.0)
  series = plus(rhythm, drift(2000, each(gradual_shapes), each(60.0, -20.0)))
  found = checked.decompose_with_noise(series, Noise { seed: each(0..2) })

  // Even on a level, a neighbor shares 6% of this tone.
  expect median_amplitudes(found).count(each => (each / 0.94).is_near(1.0, 0.1)) == 1
  expect miss(sum_of_oscillations(found), rhythm) < 0.05
}

test "a rhythm that barely makes turning points isn't taken for leftover noise" {
  rhythm = tone(2000, 40.0)
  series = plus(rhythm, drift(2000, :line, each(280.0, 300.0, 310.0)))
  found = emd.decompose_with_noise(series, Noise { pairs: 5 })
  expect miss(sum_of_oscillations(found), rhythm) < 0.3
}

test "a yearly cycle comes whole off a station's steep drift" {
  set_time_limit(120s)
  line = drift(3650, :line, 10.0 * each(30.0, 35.0, 40.0, 45.0))
  series = plus(tone(3650, 365.0, 8.0), line)
  expect distance(emd.decompose(series).trend, line) <= 0.01

  found = checked.decompose_with_noise(series, Noise { seed: each(0..3) })
  expect distance(found.trend, line) <= 1.0

  rhythms = emd.gather(found, 1.0).rhythms
  expect rhythms.size == 1 and 7.2 <= median(rhythms[0].amplitude) <= 8.8
}

test "with noise, a tone comes whole off a gentle line, whatever the seed" {
  set_time_limit(120s)
  series = plus(tone(4000, 275.0), drift(4000, :line, 0.3 * tau * 4000.0 / 275.0))
  rhythms = emd.gather(emd.decompose_with_noise(series, Noise { seed: each(0..3) }), 1.0).rhythms
  expect 0.9 <= median(rhythms[0].amplitude) <= 1.1
}

type Period = Int where 16 <= it <= 120
type Cycles = Int where 4 <= it <= 8
type Percent = Int where -95 <= it <= 95

// The steepness is the line's slope over the tone's greatest, so it makes all its turning points.
test "with noise, any steady tone comes whole off any line" (
  period: Period,
  cycles: Cycles,
  steepness: Percent,
  seed: Int,
) {
  rhythm = tone(cycles * period, F64(period))
  series = plus(rhythm, drift(rhythm.size, :line, F64(steepness) / 100.0 * tau * F64(cycles)))
  found = checked.decompose_with_noise(series, Noise { pairs: 20, seed })
  expect miss(sum_of_oscillations(found), rhythm) < 0.2
}

test "with noise, a tone comes whole off a line under a faster tone or hiss" {
  rhythm = tone(1000, 123.4)
  others = each(tone(1000, 19.6, 0.5), white_noise(1000, 0).map(value => value / 10.0))
  series = plus(plus(rhythm, others), drift(1000, :line, each(0.5, -0.9) * tau * 1000.0 / 123.4))
  rhythms = emd.gather(emd.decompose_with_noise(series, Noise { pairs: 20 }), 1.0).rhythms
  expect rhythms.count(each => distance(each.values, rhythm, margin: 123) < 0.15) == 1
}

fn expect_tide_and_drift(found: Decomposition, trend: [F64]) {
  expect distance(found.trend, trend) <= 0.25

  rhythm = checked.only_rhythm(found)
  expect 12.3 <= 1.0 / rhythm.typical_frequency <= 12.55
  expect 0.95 <= median(rhythm.amplitude) <= 1.05
}

test "a tide comes off a drift that levels off, rounded or not" {
  trend = each(
    rise(8000, 200.0),
    rise(8000, 3.0),
    drift(8000, :terrace, 400.0),
    drift(8000, :decay, 30.0),
  )
  exact = plus(tide(), trend)
  for series in [exact, exact.map(value => (10.0 * value).round() / 10.0)] {
    expect_tide_and_drift(checked.decompose(series), trend)
  }
}

test "with noise, a tide comes off a drift that levels off" {
  set_time_limit(120s)
  trend = each(rise(8000, 200.0), drift(8000, :terrace, 400.0))
  series = plus(tide(), trend)
  expect_tide_and_drift(checked.decompose_with_noise(series, Noise { seed: 0 }), trend)
}
