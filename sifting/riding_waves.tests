import ./shape { find_turns }

fn zigzag_weights(changed: Int, value: F64) -> List<F64> {
  var series = List.filled_by(21, i => if i % 2 == 0 { 1.0 } else { -1.0 })
  series[changed] = value
  weights(series.size, find_turns(series))
}

test "a clean oscillation has no weight" {
  expect zigzag_weights(10, 0.5).all(weight => weight == 0.0)
}

test "the weight fades out on both sides of a riding wave" {
  (at, value) = each((10, -0.5), (10, 0.0), (9, 0.5), (9, 0.0))
  fade = [0.15625, 0.5, 0.84375, 1.0, 0.84375, 0.5, 0.15625]
  expect zigzag_weights(at, value) == List.filled(at - 3, 0.0) + fade + List.filled(17 - at, 0.0)
}

test "the weight doesn't fade toward an end that's near" {
  expect zigzag_weights(2, -0.5)[..5] == [1.0, 1.0, 1.0, 0.84375, 0.5]
  expect zigzag_weights(18, -0.5)[16..] == [0.5, 0.84375, 1.0, 1.0, 1.0]
}
