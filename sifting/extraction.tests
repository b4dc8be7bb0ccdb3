import ../tests/settings { usual }
import ../tests/signals { distance, dying_tone, minus, white_noise }
import ./sift

// Checks that each remainder is the one before minus its oscillation, within rounding.
fn expect_steps_within_rounding(series: [F64]) {
  var remainders = List<List<F64>>()
  parts = extract(series, 100, (remainder, ripple_depth) => {
    remainders.push(copy remainder)
    sift.slow_part(remainder, ripple_depth, usual)
  })

  remainders.push(parts.trend)
  rounding = (series.map(value => value.abs()).max() else 0.0).ldexp(-48)  // This is 16 × 2^-52.
  for k, oscillation in parts.oscillations {
    expect distance(minus(remainders[k], oscillation), remainders[k + 1]) <= rounding
  }
}

test "as a tone dies away, no remainder moves by more than rounding" {
  expect_steps_within_rounding(dying_tone(500, 18.0, 15.0))
}

test "where every wiggle is close to rounding, no remainder moves by more than that" {
  seed = each(0..30)
  scale = F64(5 + 3 * seed) * F64.epsilon()
  expect_steps_within_rounding(white_noise(100, seed).map(value => 1.0 + scale * value))
}
