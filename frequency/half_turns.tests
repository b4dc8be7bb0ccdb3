test "a crossing is a slip if the angle within the half turn rises by over a quarter of a turn" {
  (x, angles) = ([1.0, -1.0, 0.0, -1.0, 1.0, 9.0, -9.0], [1.0, -1.0, 0.0, -1.0, 1.0, 0.0, 0.0])
  expect gained_by_each_sample(x, angles) == [0, 1, 1, 1, 0, 0, 1]
}

test "the extremes of full swings are on alternate sides, and faint cycles have none" {
  // Every crossing here looks like a slip, so only the end of a full swing adds to the count.
  x = [0.0, 2.0, 4.0, -0.5, 3.0, -1.0, -2.0, 2.0]
  angles = List.filled_by(x.size, i => 2.0 * F64(i))
  expect gained_by_each_sample(x, angles) == [0, 0, 0, -1, -2, 1, 1, 2]
}

test "a crossing that looks like a slip is one only in a faint swing" {
  angles = [-1.0, 1.0, -1.0, -1.0]
  expect gained_by_each_sample([4.0, -0.5, 4.0, -4.0], angles) == [0, -1, 0, 1]
  expect gained_by_each_sample([4.0, -4.0, 4.0, -4.0], angles) == [0, 1, 2, 3]
}
