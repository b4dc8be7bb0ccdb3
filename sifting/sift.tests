import ../tests/settings { usual }
import ../tests/signals { distance, minus, plus, tone, white_noise }

test "a series with too few turning points is all slow" {
  expect slow_part([0.0, 3.0, -3.0, 0.0], 0.0, usual) == [0.0, 3.0, -3.0, 0.0]
  expect slow_part([], 0.0, usual) == []
}

test "the slower of two tones is left" {
  slow = tone(1000, 170.0, 2.0)
  expect distance(slow_part(plus(tone(1000, 20.0), slow), 0.0, usual), slow, margin: 60) < 0.02
}

test "a faint slow tone is left under a strong fast one" {
  slow = tone(1000, 170.0, 1e-4)
  expect distance(slow_part(plus(tone(1000, 20.0), slow), 0.0, usual), slow, margin: 60) < 1e-6
}

test "a slope is left whole, even where it ends outside the series' range" {
  slope = List.filled_by(12, i => 1.5 * F64(i))
  series = plus(slope, List.filled_by(12, i => if i % 2 == 0 { 1.0 } else { -1.0 }))
  expect series.all(value => slope[0] < value < slope[11])
  expect distance(slow_part(series, 0.0, usual), slope) < 1e-12
}

test "one sift leaves the average of the envelopes" {
  series = white_noise(100, 1)
  once = slow_part(series, 0.0, Settings { ..usual, max_sifts: 1 })
  expect once == envelopes.midline(series, shape.find_turns(series), :smooth)
}

test "a smaller tolerance separates close tones better" {
  slow = tone(1200, 60.0)
  series = plus(tone(1200, 31.0), slow)
  loose = slow_part(series, 0.0, Settings { ..usual, tolerance: 0.2 })
  tight = slow_part(series, 0.0, Settings { ..usual, tolerance: 0.002 })
  expect distance(tight, slow, margin: 300) < distance(loose, slow, margin: 300) / 4.0
}

test "sifting stops as soon as the envelopes' average is within the tolerance" {
  series = plus(tone(600, 31.0), tone(600, 55.0))
  tolerance = each(0.1, 0.05, 0.02, 0.01)
  var slow = List.filled(600, 0.0), sifts = 0
  loop {
    fast = minus(series, slow)
    midline = envelopes.midline(fast, shape.find_turns(fast), :smooth)
    ratio = midline.map(value => value.abs()).sum() / fast.map(value => value.abs()).sum()
    if sifts > 0 and ratio <= tolerance { break }
    slow = plus(slow, midline)
    sifts += 1
  }

  expect distance(slow_part(series, 0.0, Settings { ..usual, tolerance }), slow) < 1e-12
}

test "a riding wave is sifted only where it is" {
  var series = List.filled_by(41, i => if i % 2 == 0 { 1.0 } else { -0.9 })
  series[20] = -0.5
  midline = midline_near_riding_waves(series, shape.find_turns(series))
  expect midline[20].is_near(-0.7, 1e-12)
  expect (midline[..17] + midline[24..]).all(value => value == 0.0)
}

test "what's sifted out of noise is clean" {
  series = white_noise(400, each(0..10))
  expect not shape.is_clean(series)
  expect shape.is_clean(minus(series, slow_part(series, 0.0, usual)))
}

test "the size of a series makes no difference to its sifting" {
  series = white_noise(100, 2)
  (exponent, depth) = (each(-900, 1022), each(0.0, 0.1))
  scaled = slow_part(series.map(value => value.ldexp(exponent)), depth.ldexp(exponent), usual)
  expect scaled == slow_part(series, depth, usual).map(value => value.ldexp(exponent))
}

test "long noise comes clean in a few sifts" {
  series = white_noise(30_000, 0)
  expect shape.is_clean(minus(series, slow_part(series, 0.0, Settings { ..usual, max_sifts: 25 })))
}
