// The settings of README.md's tables, as a caller sees them.

import emd { Count, Gathering, Hiss, Likeness, Noise, Options, Positive, Problem, Share }
import ./signals { distance, plus, tone, white_noise }

test "the defaults are those of the README" {
  expect Options {}
    == Options { sample_rate: 1.0, tolerance: 0.02, max_sifts: 1000, give_up_after: 100 }
  expect Noise {} == Noise { pairs: 50, strength: 0.2, seed: 0 }
  expect Gathering {} == Gathering { likeness: 0.2, least_share: 0.001, hiss: 0.0 }
}

test "a call without settings uses the defaults" {
  series = white_noise(40, 0)
  expect emd.decompose(series) == emd.decompose(series, Options {})
  expect emd.decompose_with_noise(series) == emd.decompose_with_noise(series, Noise {}, Options {})
}

test "a setting has to be finite and above zero" {
  for bad in [0.0, -0.0, -1.0, F64.infinity(), F64.nan()] { expect Positive.of(bad) is none }
  for good in [5e-324, F64.max_value()] { expect Positive.of(good) is not none }
  for bad in [0, -1] { expect Count.of(bad) is none }
  for good in [1, Int.max_value()] { expect Count.of(good) is not none }
}

test "each setting for gathering has its own range" {
  for bad in [-5e-324, F64.infinity(), F64.nan()] {
    expect Likeness.of(bad) is none and Share.of(bad) is none and Hiss.of(bad) is none
  }

  for good in [5e-324, 1.0] {
    expect Likeness.of(good) is not none and Share.of(good) is not none
  }

  above_one = (1.0).nextafter(2.0)
  expect Likeness.of(above_one) is none and Share.of(above_one) is none
  expect Likeness.of(0.0) is none and Share.of(0.0) is not none
  expect Hiss.of(0.0) is not none and Hiss.of(F64.max_value()) is not none
}

test "a caller's smaller tolerance separates close tones better" {
  fast = tone(1200, 31.0)
  series = plus(fast, tone(1200, 60.0))
  errors = [0.2, 0.02, 0.002].map(tolerance => {
    distance(emd.decompose(series, Options { tolerance }).oscillations[0].values, fast, margin: 300)
  })

  expect errors[2] < errors[1] < errors[0]
}

test "each problem says what went wrong" {
  expect "{Problem.overflow}" == "a result is too large for a 64-bit float"
  expect "{Problem.gave_up(7)}"
    == "the trend wasn't reached within 7 oscillations (see give_up_after)"
}
