// Multiplying a series by a power of two multiplies its parts by exactly that.

import emd { Decomposition, Oscillation }
import math { pi }
import ./by_hand { times }
import ./checked
import ./drift_shapes { rise }
import ./signals { distance, plus, tone }

const factors = [(1.0).ldexp(900), (1.0).ldexp(-900)]

// The frequencies and the clean marks don't change.
fn scaled(found: Decomposition, factor: F64) -> Decomposition {
  oscillations = found.oscillations.map(each => Oscillation {
    ..each,
    values: times(each.values, factor),
    amplitude: times(each.amplitude, factor),
  })

  Decomposition { oscillations, trend: times(found.trend, factor) }
}

test "with noise, a tone comes off a line in exactly the same way at any scale" {
  line = List.filled_by(600, i => pi * F64(i) / 100.0)
  series = plus(tone(600, 100.0), line)
  found = checked.decompose_with_noise(series)
  expect distance(found.trend, line) <= 0.1
  for factor in factors {
    expect emd.decompose_with_noise(times(series, factor)) == scaled(found, factor)
  }
}

test "a tide comes off a rise in exactly the same way at any scale" {
  series = plus(tone(2000, 12.42), rise(2000, 50.0))
  found = checked.decompose(series)
  expect distance(found.trend, rise(2000, 50.0)) <= 0.1
  for factor in factors {
    expect emd.decompose(times(series, factor)) == scaled(found, factor)
  }
}
