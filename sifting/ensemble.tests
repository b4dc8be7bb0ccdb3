import ../tests/signals { distance, minus, plus, tone }

const usual = sift.Settings { tolerance: 0.02, max_sifts: 1000 }

test "the standard deviation is right at any size" {
  scale = F64(1).ldexp(each(0, -1000, 1000))
  series = [2.0, 4.0, 4.0, 4.0, 5.0, 5.0, 7.0, 9.0].map(value => value * scale)
  expect standard_deviation(series) == 2.0 * scale
}

test "each round averages over every pair, with the noise's next oscillation" {
  pairs = each(1, batch_size + 3)
  var ensemble = Ensemble(120, pairs, 0.3, 7, usual)
  var noises = List.filled_by(pairs, pair => white_noise(120, 7, pair))
  var remainder = plus(tone(120, 9.0), tone(120, 31.0, 2.0))
  for _ in 0..2 {
    var total = List.filled(120, 0.0)
    gain = 0.3 * standard_deviation(remainder)
    for edit noise in noises {
      left = sift.slow_part(noise, 0.0, usual)
      added = minus(noise, left).map(value => gain * value)
      total = plus(total, sift.slow_part(plus(remainder, added), 0.0, usual))
      total = plus(total, sift.slow_part(minus(remainder, added), 0.0, usual))
      noise = left
    }

    remainder = ensemble.slow_part(remainder, 0.0)
    expect distance(remainder, total.map(value => value / F64(2 * pairs))) < 1e-12
  }
}

test "each pair has noise of its own" {
  noises = Ensemble(50, 2, 0.2, 0, usual).noises
  expect distance(noises[0], noises[1]) > 1.0
}

test "once the noise has run out, sifting goes on without it" {
  series = plus(tone(120, 9.0), tone(120, 31.0))
  var ensemble = Ensemble { noises: [List.filled(120, 1.0)], strength: 0.2, settings: usual }
  expect ensemble.slow_part(series, 0.0) == sift.slow_part(series, 0.0, usual)
}
