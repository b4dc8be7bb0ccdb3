import math
import ../tests/drift_shapes { drift }
import ../tests/settings { usual }
import ../tests/signals { distance, minus, plus, tone }

const loose = sift.Settings { tolerance: 0.3, max_sifts: 4 }

test "each round averages over every pair, with the noise's next oscillation" {
  (pairs, settings) = (each(1, batch_size + 3), each(usual, loose))
  var ensemble = Ensemble(120, pairs, 0.3, 7, settings)
  var noises = List.filled_by(pairs, pair => white_noise(120, 7, pair))
  var remainder = plus(tone(120, 9.0), tone(120, 31.0, 2.0))
  for _ in 0..2 {
    var total = List.filled(120, 0.0)
    gain = 0.3 * spread.about_trend(remainder)
    for edit noise in noises {
      left = sift.slow_part(noise, 0.0, settings)
      added = minus(noise, left).map(value => gain * value)
      total = plus(total, sift.slow_part(plus(remainder, added), 0.0, settings))
      total = plus(total, sift.slow_part(minus(remainder, added), 0.0, settings))
      noise = left
    }

    remainder = ensemble.average_with_noise(remainder, 0.0)
    expect distance(remainder, total.map(value => value / F64(2 * pairs))) < 1e-12
  }
}

test "each pair has noise of its own" {
  noises = Ensemble(50, 2, 0.2, 0, usual).noises
  expect distance(noises[0], noises[1]) > 1.0
}

test "neighboring seeds share no noise" {
  for noise in Ensemble(50, 3, 0.2, 0, usual).noises {
    expect Ensemble(50, 3, 0.2, 1, usual).noises.all(other => distance(noise, other) > 1.0)
  }
}

// Each bound is at least four standard errors of its estimate.
test "the noise is white and normal, with a mean of 0 and a variance of 1" {
  size = 40_000
  noise = white_noise(size, each(0, -5), each(0, 49))
  expect (math.sum(noise) / F64(size)).is_near(0.0, 0.02)
  expect spread.standard_deviation(noise).is_near(1.0, 0.015)
  expect (F64(noise.count(value => value.abs() > 2.0)) / F64(size)).is_near(0.0455, 0.0045)

  for lag in 1..=2 {
    products = List.filled_by(size - lag, i => noise[i] * noise[i + lag])
    expect (math.sum(products) / F64(size)).is_near(0.0, 0.02)
  }
}

test "once the noise has run out, sifting goes on without it" {
  series = plus(tone(120, 9.0), tone(120, each(17.0, 31.0)))
  settings = each(usual, loose)
  var ensemble = Ensemble { size: 120, noises: [List.filled(120, 1.0)], strength: 0.2, settings }
  expect ensemble.average_with_noise(series, 0.0) == sift.slow_part(series, 0.0, settings)
}

test "the noise is still added while any pair has some left" {
  series = plus(tone(120, 9.0), tone(120, 31.0))
  (spent, fresh) = (List.filled(120, 1.0), white_noise(120, 0, 0))
  var alone = Ensemble { size: 120, noises: [fresh], strength: 0.2, settings: usual }
  (noisy, plain) = (alone.average_with_noise(series, 0.0), sift.slow_part(series, 0.0, usual))
  expect distance(noisy, plain) > 0.01

  noises: List<List<F64>> = if each(true, false) { [spent, fresh] } else { [fresh, spent] }
  var mixed = Ensemble { size: 120, noises, strength: 0.2, settings: usual }
  average = plus(noisy, plain).map(value => value / 2.0)
  expect distance(mixed.average_with_noise(series, 0.0), average) < 1e-12
}

test "noise that has only rounding left has run out" {
  noise = List.filled_by(60, i => [0.1, 0.8, 0.1, 0.8 + 4e-15][i % 4])
  expect not envelopes.can_be_drawn(sift_pair(tone(60, 9.0), noise, 0.1, 0.0, usual).noise_left)
}

test "a wiggle of leftover noise doesn't turn a drift into an oscillation" {
  var remainder = drift(400, :one_cycle, 80.0)
  remainder[100] -= 0.01
  var ensemble = Ensemble(400, 2, 0.2, 0, usual)
  expect distance(sift.slow_part(remainder, 0.0, usual), remainder) > 10.0

  slow = ensemble.average_with_noise(remainder, 0.0)
  expect distance(slow, remainder) < 0.01 and not envelopes.can_be_drawn(slow)
}
