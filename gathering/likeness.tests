import ../tests/by_hand { times }
import ../tests/signals { white_noise }

fn between(a: [F64], b: [F64]) -> F64 {
  from_sums(sum_of_products(a, b), sum_of_products(a, a), sum_of_products(b, b))
}

test "a likeness is the same whatever the sizes of the two series" {
  (a, b) = (F64(each(1..8)), each(1.0, 3.0, 7.0, 0.1, 1e-20))
  expect between([a, -a, a, -a], [b, 0.0, 0.0, -b]) == (0.5).sqrt()
  expect between([a, a, a, a], [0.0, 0.0, -b, 0.0]) == -0.5
  expect between(List.filled(25, a), List.filled_by(25, i => if i == 0 { b } else { 0.0 })) == 0.2
}

test "a series has a likeness of 1 to any multiple of itself" {
  series = white_noise(50, each(0..50))
  expect between(series, times(series, each(1.0, 3.0, 0.1))) == 1.0
}

test "nothing is like zeros" {
  expect between([0.0, 0.0], [1.0, 2.0]) == 0.0 and between([1.0, 2.0], [0.0, 0.0]) == 0.0
  expect between([], []) == 0.0
}
