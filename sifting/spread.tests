import ../tests/drift_shapes { drift, gradual_shapes }
import ../tests/signals { plus, tone, white_noise }

type Rhythm = steady | hissing_tone | hiss | faint_hiss | burst | two_tones

fn samples_of(rhythm: Rhythm, seed: Int) -> List<F64> {
  (fast, noise) = (tone(4000, 40.0, phase: F64(seed)), white_noise(4000, seed))
  match rhythm {
    :steady => fast
    :hissing_tone => plus(fast, noise.map(value => 0.1 * value))
    :hiss => noise
    :faint_hiss => noise.map(value => 0.05 * value)
    :burst => List.filled(1500, 0.0) + fast[..1000] + List.filled(1500, 0.0)
    :two_tones => plus(fast, tone(4000, 170.0, 4.0, phase: F64(seed)))
  }
}

test "the standard deviation is right at any size" {
  scale = F64(1).ldexp(each(0, -1000, 1000))
  series = [2.0, 4.0, 4.0, 4.0, 5.0, 5.0, 7.0, 9.0].map(value => value * scale)
  expect standard_deviation(series) == 2.0 * scale
}

test "without a drift, the spread is the standard deviation" {
  series = plus(samples_of(each(Rhythm.all), each(0..3)), List.filled(4000, each(0.0, 1e6)))
  expect about_trend(series) == standard_deviation(series)
}

test "a drift of any shape doesn't count" {
  rhythm = samples_of(each(Rhythm.all), each(0..4))
  series = plus(rhythm, drift(4000, each(gradual_shapes), each(0.5, -5.0, 40.0)))
  expect (about_trend(series) / standard_deviation(rhythm)).is_near(1.0, 0.1)
}

test "a drift that hides part of a rhythm still doesn't add to it" {
  rhythm = samples_of(each(Rhythm.all), each(0..4))
  series = plus(rhythm, drift(4000, each(:line, :bowl, :cubic), each(300.0, -1e4, 1e9)))
  expect about_trend(series) <= 1.03 * standard_deviation(rhythm)
}

test "a large slow oscillation counts, even on a drift" {
  rhythm = plus(tone(4000, 40.0), tone(4000, 800.0, 30.0, phase: F64(each(0..6))))
  series = plus(rhythm, drift(4000, each(:line, :bowl), each(0.0, 60.0)))
  expect (about_trend(series) / standard_deviation(rhythm)).is_near(1.0, 0.1)
}

test "the size of a series makes no difference to how its spread is found" {
  series = plus(white_noise(100, 0), drift(100, :bowl, 20.0))
  exponent = each(-900, 1000)
  scaled = series.map(value => value.ldexp(exponent))
  expect about_trend(scaled) == about_trend(series).ldexp(exponent)
}

// These five are orthogonal to every cubic, and their squares add up to 70.
test "fitting takes out any cubic, and nothing else" (a: i8, b: i8, c: i8, d: i8) {
  wiggle = [1.0, -4.0, 6.0, -4.0, 1.0]
  cubic = List.filled_by(5, i => F64(Int(a) + i * (Int(b) + i * (Int(c) + i * Int(d)))))
  expect squares_about_cubic(plus(wiggle, cubic)).is_near(70.0, 1e-9)
}
