import ../tests/signals { distance, minus, tone }
import ./sift

const usual = sift.Settings { tolerance: 0.02, max_sifts: 1000 }

// Checks that each remainder is the one before minus its oscillation, within rounding.
fn expect_steps_within_rounding(series: [F64]) {
  var remainders = List<List<F64>>()
  parts = extract(series, 100, (remainder, ripple_depth) => {
    remainders.push(copy remainder)
    sift.slow_part(remainder, ripple_depth, usual)
  })

  remainders.push(parts.trend)
  rounding = (series.map(value => value.abs()).max() else 0.0).ldexp(-48)  // This is 16 × 2^-52.
  for k, oscillation in parts.oscillations {
    expect distance(minus(remainders[k], oscillation), remainders[k + 1]) <= rounding
  }
}

test "as a tone dies away, no remainder moves by more than rounding" {
  ringing = tone(500, 18.0)
  expect_steps_within_rounding(List.filled_by(500, i => (-F64(i) / 15.0).exp() * ringing[i]))
}
