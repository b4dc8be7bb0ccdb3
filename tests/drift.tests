// With noise, a rhythm comes off a drift as well as it does off a level.

import emd { Decomposition, Noise }
import math { tau }
import ./checked
import ./drift_shapes { drift, gradual_shapes }
import ./signals { distance, median, minus, miss, plus, root_mean_square, tone, white_noise }

fn sum_of_oscillations(found: Decomposition) -> List<F64> {
  var total = List.filled(found.trend.size, 0.0)
  for oscillation in found.oscillations { total = plus(total, oscillation.values) }
  total
}

fn median_amplitudes(found: Decomposition) -> List<F64> {
  found.oscillations.map(oscillation => median(oscillation.amplitude))
}

fn expect_tone_comes_off(trend: [F64], period: F64, amplitude: F64, allowed_miss: F64, seed: Int) {
  rhythm = tone(trend.size, period, amplitude)
  series = plus(rhythm, trend)
  found = checked.decompose_with_noise(series, Noise { seed })

  medians = median_amplitudes(found)
  expect medians.count(each => 0.9 * amplitude <= each <= 1.1 * amplitude) == 1
  expect miss(sum_of_oscillations(found), rhythm) < allowed_miss
}

test "a yearly cycle comes off a station's drift" {
  trend = List.filled_by(5475, i => 450.0 * F64(i) / 5475.0)
  expect_tone_comes_off(trend, 365.0, 8.0, allowed_miss: 0.1, seed: each(0..3))
}

test "a tone comes off a drift that falls from a high level" {
  trend = List.filled_by(4000, i => 1000.0 - 300.0 * F64(i) / 4000.0)
  expect_tone_comes_off(trend, 40.0, 1.0, allowed_miss: 0.1, seed: each(0..3))
}

test "a tone comes off a drift that falls and then rises" {
  trend = List.filled_by(4000, i => 75.0 * (F64(i) / 2000.0 - 1.0).powi(2))
  expect_tone_comes_off(trend, 40.0, 1.0, allowed_miss: 0.03, seed: each(0..3))
}

test "a tone comes off a drift of any shape" {
  rhythm = tone(2000, 20.0)
  series = plus(rhythm, drift(2000, each(gradual_shapes), each(60.0, -20.0)))
  found = checked.decompose_with_noise(series, Noise { seed: each(0..2) })

  // Even on a level, a neighbor shares 6% of this tone.
  expect median_amplitudes(found).count(each => (each / 0.94).is_near(1.0, 0.1)) == 1
  expect miss(sum_of_oscillations(found), rhythm) < 0.05
}

// Two seeds disagree by more, the stronger the noise is.
fn effect_of_noise(series: [F64]) -> F64 {
  fastest = [0, 1].map(seed => {
    emd.decompose_with_noise(series, Noise { pairs: 2, seed }).oscillations[0].values
  })

  root_mean_square(minus(fastest[0], fastest[1]))
}

// The steepest of these drifts hide some of the hiss's turning points, which lessens the effect.
test "the noise is as strong on a drift of any shape as it is on a level" {
  hiss = white_noise(2000, each(0..3))
  (on_level, shape) = (effect_of_noise(hiss), each(gradual_shapes))
  for height in [3.0, -30.0, 100.0] {
    expect 0.75 < effect_of_noise(plus(hiss, drift(2000, shape, height))) / on_level < 1.15
  }
}

test "a rhythm that's too faint to make turning points stays in the trend" {
  series = plus(tone(2000, 40.0), drift(2000, :line, 400.0))
  expect emd.decompose_with_noise(series) == Decomposition { oscillations: [], trend: series }
}

test "a rhythm that barely makes turning points isn't taken for leftover noise" {
  rhythm = tone(2000, 40.0)
  series = plus(rhythm, drift(2000, :line, each(280.0, 300.0, 310.0)))
  found = emd.decompose_with_noise(series, Noise { pairs: 5 })
  expect miss(sum_of_oscillations(found), rhythm) < 0.3
}

test "a yearly cycle comes whole off a station's steep drift" {
  set_time_limit(120s)
  line = drift(3650, :line, 10.0 * each(30.0, 35.0, 40.0, 45.0))
  series = plus(tone(3650, 365.0, 8.0), line)
  expect distance(emd.decompose(series).trend, line) <= 0.01

  found = checked.decompose_with_noise(series, Noise { seed: each(0..3) })
  expect distance(found.trend, line) <= 1.0

  rhythms = emd.gather(found, 1.0).rhythms
  expect rhythms.size == 1 and 7.2 <= median(rhythms[0].amplitude) <= 8.8
}

test "a tone comes whole off a gentler drift, whatever the seed" {
  set_time_limit(120s)
  series = plus(tone(4000, 275.0), drift(4000, :line, 0.3 * tau * 4000.0 / 275.0))
  rhythms = emd.gather(emd.decompose_with_noise(series, Noise { seed: each(0..3) }), 1.0).rhythms
  expect 0.9 <= median(rhythms[0].amplitude) <= 1.1
}

type Period = Int where 16 <= it <= 120
type Cycles = Int where 4 <= it <= 8
type Percent = Int where -95 <= it <= 95

// The steepness is the line's slope over the tone's greatest, so it makes all its turning points.
test "any steady tone comes whole off any line" (
  period: Period,
  cycles: Cycles,
  steepness: Percent,
  seed: Int,
) {
  rhythm = tone(cycles * period, F64(period))
  series = plus(rhythm, drift(rhythm.size, :line, F64(steepness) / 100.0 * tau * F64(cycles)))
  found = checked.decompose_with_noise(series, Noise { pairs: 20, seed })
  expect miss(sum_of_oscillations(found), rhythm) < 0.2
}

test "it does under a faster tone or hiss, too" {
  rhythm = tone(1000, 123.4)
  others = each(tone(1000, 19.6, 0.5), white_noise(1000, 0).map(value => value / 10.0))
  series = plus(plus(rhythm, others), drift(1000, :line, each(0.5, -0.9) * tau * 1000.0 / 123.4))
  rhythms = emd.gather(emd.decompose_with_noise(series, Noise { pairs: 20 }), 1.0).rhythms
  expect rhythms.count(each => distance(each.values, rhythm, margin: 123) < 0.15) == 1
}
