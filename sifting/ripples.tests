import ./shape { count_turning_points }

test "only shallow wiggles are flattened" {
  expect flattened([], 1.0) == []
  expect flattened([0.0, 5.0, 4.5, 5.0, 9.0], 1.0) == [0.0, 5.0, 5.0, 5.0, 9.0]
  expect flattened([0.0, 5.0, 4.5, 3.0, 3.5, 0.0], 1.0) == [0.0, 5.0, 5.0, 3.0, 3.0, 0.0]
  expect flattened([0.0, 0.5, -0.5, -5.0], 1.0) == [0.0, 0.0, -0.5, -5.0]
  expect flattened([0.0, 2.0, 0.0, 2.0], 1.0) == [0.0, 2.0, 0.0, 2.0]
}

test "a wiggle of exactly the depth is flattened, even at the start" {
  expect flattened([0.0, 5.0, 4.0, 9.0], 1.0) == [0.0, 5.0, 5.0, 9.0]
  expect flattened([0.0, 1.0, -5.0], 1.0) == [0.0, 0.0, -5.0]
}

test "no sample moves further than the depth, and no turn is added" (levels: List<i8>, depth: u8) {
  series = levels.map(level => F64(level))
  flat = flattened(series, F64(depth))
  for i, value in flat { expect (value - series[i]).abs() <= F64(depth) }
  expect count_turning_points(flat) <= count_turning_points(series)
}

test "a series that never turns is left as it is" (levels: List<i8>, depth: u8) {
  rising = levels.sorted().map(level => F64(level))
  expect flattened(rising, F64(depth)) == rising
  expect flattened(rising.reversed(), F64(depth)) == rising.reversed()
}

test "a level line with rounding errors has no turns left" {
  series = List.filled_by(200, i => (F64(i) * 0.01 + 7.3) - F64(i) * 0.01)
  expect count_turning_points(series) > 10
  expect count_turning_points(flattened(series, rounding_depth(series))) == 0
}
