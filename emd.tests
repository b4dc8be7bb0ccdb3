import math { tau }
import random
import ./sifting/ensemble { Ensemble }
import ./tests/checked
import ./tests/rules { expect_rules_hold, count_turns }
import ./tests/signals { Level, distance, dying_tone, minus, plus, series_of, tone, white_noise }

test "three tones and a slope come apart, from fast to slow" {
  tones = [tone(3000, 16.0), tone(3000, 90.0, 2.0), tone(3000, 500.0, 1.5)]
  slope = List.filled_by(3000, i => F64(i) / 1000.0)
  found = checked.decompose(plus(plus(tones[0], tones[1]), plus(tones[2], slope)))
  for k, expected in tones {
    expect found.oscillations[k].is_clean
    expect distance(found.oscillations[k].values, expected, margin: 600) < 0.05
  }

  expect distance(found.trend, slope, margin: 600) < 0.1
}

test "two changing rhythms each get their own frequency and amplitude" {
  times = List.filled_by(4000, i => F64(i) / 1000.0)
  speeding = times.map(t => (tau * (20.0 * t + 5.0 * t * t)).sin())
  swelling = times.map(t => (1.0 + t / 4.0) * (tau * 4.0 * t).sin())
  found = checked.decompose(plus(speeding, swelling), Options { sample_rate: 1000.0 })

  (fast, slow) = (found.oscillations[0], found.oscillations[1])
  expect distance(fast.frequency, times.map(t => 20.0 + 10.0 * t), margin: 500) < 1.0

  // At 55 Hz a sample can miss its peak by 1.5%, and the envelopes go through the samples.
  expect distance(fast.amplitude, times.map(_ => 1.0), margin: 500) < 0.025
  expect distance(slow.frequency, times.map(_ => 4.0), margin: 500) < 0.2
  expect distance(slow.amplitude, times.map(t => 1.0 + t / 4.0), margin: 500) < 0.05
}

test "a last sample that's a little off doesn't change the amplitude cycles earlier" {
  var series = tone(4000, 1000.0)
  series[3999] += 0.2
  amplitude = checked.decompose(series).oscillations[0].amplitude
  expect distance(amplitude[..2000], List.filled(2000, 1.0)) < 0.05
}

test "a tone on a level gives one oscillation, and none made of rounding" {
  level = each(0.0, 0.1, -7.3, 1e6)
  found = checked.decompose(tone(1000, 40.0).map(value => value + level))
  expect found.oscillations.size == 1
  expect distance(found.trend, List.filled(1000, level)) < 1e-8
}

test "a series with too few turning points is all trend" {
  cases: List<List<F64>> = [[], [4.0], [4.0, 4.0, 4.0], [1e-300, 1e-200, 1.0], tone(50, 50.0)]
  for series in cases {
    expect checked.decompose(series) == Decomposition { oscillations: [], trend: series }
  }
}

test "three turning points are enough" {
  found = checked.decompose([1.0, 3.0, -1.0, 3.0, 1.0])
  expect found.oscillations.map(oscillation => oscillation.values) == [[0.0, 2.0, -2.0, 2.0, 0.0]]
  expect found.trend == [1.0, 1.0, 1.0, 1.0, 1.0]
}

test "noise splits into clean oscillations, each slower than the last" {
  found = checked.decompose(white_noise(1000, each(0..5)))
  expect 6 <= found.oscillations.size <= 10
  expect found.oscillations.all(oscillation => oscillation.is_clean)
  expect found.oscillations.map(oscillation => -count_turns(oscillation.values)).is_sorted()
}

// With smooth envelopes alone, each of these keeps a riding wave however long it's sifted.
test "scattered spikes split into clean oscillations" {
  var rng = random.new(each(188, 423, 1190)), spikes = List<F64>()
  for _ in 0..1000 {
    spikes.push(if rng.chance(0.02) { rng.normal() } else { 0.0 })
  }

  expect checked.decompose(spikes).oscillations.all(oscillation => oscillation.is_clean)
}

// Between spikes this far apart, the slow part often reaches its limits.
test "rare spikes split into clean oscillations" {
  var rng = random.new(each(0..100)), spikes = List<F64>()
  for _ in 0..1000 {
    spikes.push(if rng.chance(0.005) { rng.normal() } else { 0.0 })
  }

  expect checked.decompose(spikes).oscillations.all(oscillation => oscillation.is_clean)
}

test "a tone that dies away to nothing comes out clean" {
  oscillations = checked.decompose(dying_tone(500, 18.0, 15.0)).oscillations
  expect not oscillations.is_empty() and oscillations.all(oscillation => oscillation.is_clean)
}

test "every oscillation comes out clean, whatever size of wiggle meets rounding" {
  seed = each(0..30)
  noise = white_noise(100, seed)
  faint = noise.map(value => 1.0 + F64(10 + 3 * seed) * F64.epsilon() * value)
  fading = List.filled_by(100, i => noise[i].ldexp(-i))
  for series in [faint, fading, dying_tone(500, F64(5 + seed), 15.0)] {
    expect checked.decompose(series).oscillations.all(oscillation => oscillation.is_clean)
  }
}

test "an oscillation that runs out of sifts isn't marked clean" {
  found = checked.decompose(white_noise(1000, 0), Options { max_sifts: 1 })
  expect not found.oscillations[0].is_clean
}

// A tolerance and a number of sifts. The first pair stops by its tolerance, and the second by its
// sifts.
const unusual = [(0.3, 1000), (1e-9, 3)]

test "the caller's tolerance and sifts reach the sifting" {
  (tolerance, max_sifts) = each(unusual)
  series = white_noise(100, 0)
  found = checked.decompose(series, Options { tolerance, max_sifts })
  slow = sift.slow_part(series, 0.0, sift.Settings { tolerance, max_sifts })
  expect distance(found.oscillations[0].values, minus(series, slow)) < 1e-12
}

test "every setting reaches the sifting with noise" {
  (tolerance, max_sifts) = each(unusual)
  series = white_noise(100, 0)
  noise = Noise { pairs: 3, strength: 0.4, seed: 9 }
  found = decompose_with_noise(series, noise, Options { tolerance, max_sifts })
  var ensemble = Ensemble(100, 3, 0.4, 9, sift.Settings { tolerance, max_sifts })
  slow = ensemble.average_with_noise(series, 0.0)
  expect distance(found.oscillations[0].values, minus(series, slow)) < 1e-12
}

test "turning a series over or around does the same to its parts" {
  series = white_noise(200, each(0..3))
  found = checked.decompose(series)
  turned = checked.decompose(series.reversed().map(value => -value))
  expect turned.oscillations.size == found.oscillations.size
  for k, oscillation in turned.oscillations {
    restored = oscillation.values.reversed().map(value => -value)
    expect distance(restored, found.oscillations[k].values) < 1e-9
  }
}

test "the first sample that isn't finite is named" {
  bad = each(F64.nan(), F64.infinity(), -F64.infinity())
  expect decompose([0.0, 1.0, bad, bad]) fails :not_finite(2)
  expect "{Problem.not_finite(2)}" == "the sample at index 2 isn't a finite number"
}

test "the largest and smallest floats are decomposed" {
  size = each(1e308, 1e-308, 1e-321)
  found = checked.decompose([size, -size, size, -size, size, -size])
  expect found.oscillations.size == 1
}

test "wiggles the size of rounding end in the trend, even among the smallest floats" {
  (level, spacing) = each((1.0, F64.epsilon()), (0.0, 5e-324))
  wiggles = white_noise(100, 0).map(value => (value.abs() * 50.0).round())
  expect checked.decompose(wiggles.map(value => level + value * spacing)).oscillations.size <= 5
  one_step = [0.0, 1.0, 0.0, 1.0, 0.0].map(value => level + value * spacing)
  expect checked.decompose(one_step).oscillations == []
}

test "a wiggle is rounding up to 16 epsilons of the largest sample, and no further" {
  top = each(1.0, -1.0).ldexp(each(0, -900, 900))
  for (epsilons, count) in [(16.0, 0), (16.5, 1)] {
    dip = top * (1.0 - epsilons * F64.epsilon())
    expect checked.decompose([top, dip, top, dip, top]).oscillations.size == count
  }
}

test "among the smallest floats, a wiggle is rounding up to 16 steps, and no further" {
  for (steps, count) in [(16.0, 0), (17.0, 1)] {
    peak = steps * 5e-324
    expect checked.decompose([0.0, peak, 0.0, peak, 0.0]).oscillations.size == count
  }
}

test "rounding in the work leaves no wiggles in the parts" {
  series = List.filled_by(each(20..60), i => 0.1 + if i % 3 == 0 { 0.7 } else { 0.0 })
  expect checked.decompose(series).oscillations.size == 1
}

test "peaks that differ only by rounding make no second oscillation" {
  series = List.filled_by(60, i => [0.1, 0.8, 0.1, 0.8 + 4e-15][i % 4])
  expect checked.decompose(series).oscillations.size == 1
}

test "a result that doesn't fit a float is refused" {
  top = F64.max_value()
  expect decompose([-top, top, 0.9 * top, top, 0.9 * top, top, -top]) fails :overflow
}

test "an amplitude that doesn't fit a float is refused" {
  top = 0.9 * F64.max_value()
  expect decompose([top, top, -top, -top, top, top, -top, -top, top, top]) fails :overflow
}

test "the largest and smallest sample rates give frequencies in range" {
  series = List.filled_by(40, i => if i % 2 == 0 { 1.0 } else { -1.0 })
  sample_rate = each(F64.max_value(), 5e-324)
  expect checked.decompose(series, Options { sample_rate }).oscillations.size == 1
}

test "a series that needs too many oscillations is refused" {
  series = white_noise(200, 0)
  needed = checked.decompose(series).oscillations.size
  expect decompose(series, Options { give_up_after: needed }) succeeds
  expect decompose(series, Options { give_up_after: 2 }) fails :gave_up(2)
}

test "the rules hold for series with flat runs" (levels: List<Level>) {
  _ = checked.decompose(series_of(levels))
}

test "the rules hold for any floats" (series: List<F64>) {
  found = decompose(series) catch problem {
    expect match problem {
      :not_finite(index) => series.find_where(value => not value.is_finite()) == index
      :overflow => series.any(value => value.abs() > 1e300)
      :gave_up(_) => false
    }

    return
  }

  expect_rules_hold(series, found)
}
