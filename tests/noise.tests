// Decomposing with noise, as a caller sees it.

import emd { Decomposition, Noise, Options, Oscillation }
import math { tau }
import ./checked
import ./drift_shapes { drift, gradual_shapes }
import ./rules { count_turns, expect_rules_hold }
import ./signals { Level, distance, minus, plus, root_mean_square, series_of, tone, white_noise }

const few = Noise { pairs: 2 }

// Returns how close the best of the oscillations comes to a known part of the signal.
fn best_match(found: Decomposition, part: [F64]) -> F64 {
  distances = found.oscillations.map(oscillation => distance(oscillation.values, part, margin: 100))
  distances.min() else F64.infinity()
}

fn mean(values: [F64]) -> F64 { math.sum(values) / F64(values.size) }

// With noise, two neighbors may share a rhythm, and their amplitudes add up to its own. As their
// shares drift, one runs a little fast and the other a little slow, which cancels between them.
// Leftover noise makes every measure jitter, so they're averaged over 125 samples.
fn expect_rhythm(holders: [Oscillation], frequency: [F64], amplitude: [F64]) {
  expect 1 <= holders.size <= 2

  for start in 250..frequency.size - 250 by 125 {
    end = start + 125
    var total = 0.0, weighted_pace = 0.0
    for holder in holders {
      share = mean(holder.amplitude[start..end]) / mean(amplitude[start..end])
      pace = mean(holder.frequency[start..end]) / mean(frequency[start..end])
      expect pace.is_near(1.0, 0.05)
      total += share
      weighted_pace += share * pace
    }

    expect total.is_near(1.0, 0.1)
    expect (weighted_pace / total).is_near(1.0, 0.01)
  }
}

test "with noise, two changing rhythms come out in order, with their frequency and amplitude" {
  times = List.filled_by(2000, i => F64(i) / 1000.0)
  speeding = times.map(t => (tau * (60.0 * t + 10.0 * t * t)).sin())
  swelling = times.map(t => (1.0 + t / 2.0) * (tau * 8.0 * t).sin())
  noise = Noise { seed: each(0..3) }
  found =
    checked.decompose_with_noise(plus(speeding, swelling), noise, Options { sample_rate: 1000.0 })

  // The faint oscillations are leftover noise.
  strong = found.oscillations.filter(oscillation => mean(oscillation.amplitude) > 0.1)
  split = strong.count(oscillation => mean(oscillation.frequency) > 25.0)
  expect_rhythm(strong[..split], times.map(t => 60.0 + 20.0 * t), times.map(_ => 1.0))
  expect_rhythm(strong[split..], times.map(_ => 8.0), times.map(t => 1.0 + t / 2.0))
}

test "with noise, each oscillation of a random series is slower than the last" {
  found = checked.decompose_with_noise(white_noise(1000, each(10..15)), Noise { pairs: 5 })
  expect 6 <= found.oscillations.size <= 10

  for k in 1..found.oscillations.size {
    (faster, slower) = (found.oscillations[k - 1], found.oscillations[k])
    expect count_turns(slower.values) < count_turns(faster.values)
    expect mean(slower.frequency) < mean(faster.frequency)
  }
}

test "noise keeps a burst apart from the slow tone that it rides on" {
  slow = tone(1000, 100.0)
  burst = List.filled(400, 0.0) + tone(200, 8.0, 0.3) + List.filled(400, 0.0)
  series = plus(slow, burst)

  // Without noise, no oscillation is much closer to either part than silence is.
  plain = emd.decompose(series)
  expect best_match(plain, slow) > 0.9 and best_match(plain, burst) > 0.29

  assisted = checked.decompose_with_noise(series, Noise { pairs: 20 })
  expect best_match(assisted, slow) < 0.2 and best_match(assisted, burst) < 0.2
}

test "a seed repeats its answer, and another gives a different one" {
  series = white_noise(100, 0)
  expect checked.decompose_with_noise(series, few) == checked.decompose_with_noise(series, few)
  expect checked.decompose_with_noise(series, few)
    != checked.decompose_with_noise(series, Noise { ..few, seed: 1 })
}

test "faint noise changes little" {
  series = white_noise(100, 0)
  faint = checked.decompose_with_noise(series, Noise { ..few, strength: 1e-9 })
  expect distance(faint.oscillations[0].values, emd.decompose(series).oscillations[0].values) < 1e-8
}

// Two seeds disagree by more, the stronger the noise is.
fn effect_of_noise(series: [F64]) -> F64 {
  fastest = [0, 1].map(seed => {
    emd.decompose_with_noise(series, Noise { pairs: 2, seed }).oscillations[0].values
  })

  root_mean_square(minus(fastest[0], fastest[1]))
}

// The steepest of these drifts hide some of the hiss's turning points, which lessens the effect.
test "the noise is as strong on a drift of any shape as it is on a level" {
  hiss = white_noise(2000, each(0..3))
  (on_level, shape) = (effect_of_noise(hiss), each(gradual_shapes))
  for height in [3.0, -30.0, 100.0] {
    expect 0.75 < effect_of_noise(plus(hiss, drift(2000, shape, height))) / on_level < 1.15
  }
}

test "noise that changes no sample changes nothing, even close to rounding" {
  scale = each(0.1, 10.0 * F64.epsilon())
  series = white_noise(100, 0).map(value => 1.0 + scale * value)
  expect checked.decompose_with_noise(series, Noise { pairs: 1, strength: 1e-30 })
    == emd.decompose(series)
}

test "noise makes no oscillations out of a series that has none" {
  cases: List<List<F64>> = [[], [4.0], List.filled(50, 4.0), tone(50, 50.0)]
  for series in cases {
    expect checked.decompose_with_noise(series, few).trend == series
  }
}

test "the options apply with noise too" {
  series = white_noise(100, 0)
  per_sample = checked.decompose_with_noise(series, few)
  per_second = checked.decompose_with_noise(series, few, Options { sample_rate: 8.0 })
  expect per_second.oscillations[0].frequency
    == per_sample.oscillations[0].frequency.map(frequency => 8.0 * frequency)
  expect checked.decompose_with_noise(series, few, Options { max_sifts: 1 }) != per_sample
  expect emd.decompose_with_noise(series, few, Options { give_up_after: 1 }) fails :gave_up(1)
}

test "a series that needs too many oscillations without noise isn't refused with it" {
  (series, options) = (tone(1000, 4.41), Options { give_up_after: 8 })
  expect emd.decompose(series, options) fails :gave_up(8)
  expect checked.decompose_with_noise(series, Noise {}, options).oscillations.size == 7
}

test "a bad sample, or noise that overflows, is refused" {
  expect emd.decompose_with_noise([0.0, F64.nan()], few) fails :not_finite(1)
  expect emd.decompose_with_noise(tone(50, 8.0, 1e300), Noise {
    ..few,
    strength: 1e300,
  }) fails :overflow
}

test "the rules hold with noise" (levels: List<Level>, seed: Int, percent: u8) {
  noise = Noise { pairs: 2, strength: (F64(percent) + 1.0) / 100.0, seed }
  _ = checked.decompose_with_noise(series_of(levels), noise)
}

test "the rules hold with noise for any floats" (series: List<F64>, seed: Int) {
  found = emd.decompose_with_noise(series, Noise { ..few, seed }) catch problem {
    expect match problem {
      :not_finite(index) => series.find_where(value => not value.is_finite()) == index
      :overflow => series.any(value => value.abs() > 1e300)
      :gave_up(_) => false
    }

    return
  }

  expect_rules_hold(series, found)
}
