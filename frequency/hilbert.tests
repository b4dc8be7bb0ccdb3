import math { pi }
import ../tests/signals { distance, tone, white_noise }

// The textbook sum for a series that repeats with an even period, without any Fourier transform.
fn plain_transform(series: [F64], period: Int) -> List<F64> {
  List.filled_by(series.size, i => {
    var total = 0.0
    for j, value in series {
      if (i - j) % 2 != 0 { total += 2.0 * value / (pi * F64(i - j) / F64(period)).tan() }
    }

    total / F64(period)
  })
}

test "a cosine becomes a sine" {
  period = 64.0 / F64(each(1..32))
  expect distance(transform(tone(64, period, phase: pi / 2.0)), tone(64, period)) < 1e-12
}

test "the transform agrees with the textbook sum" {
  (size, period) = each((0, 2), (1, 2), (2, 2), (3, 4), (4, 4), (5, 8), (100, 128), (512, 512))
  series = white_noise(size, size)
  expect distance(transform(series), plain_transform(series, period)) < 1e-12
}
