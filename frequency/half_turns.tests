test "a crossing is a slip if the angle within the half turn rises by over a quarter of a turn" {
  expect gains_at_crossings([1.0, -1.0, 0.0, -1.0, 1.0], [1.0, -1.0, 0.0, -1.0, 1.0])
    == [0, 1, 0, 0, -1]
}

test "the extremes of full swings are on alternate sides, and faint cycles have none" {
  expect full_extremes([0.0, 2.0, 4.0, -0.5, 3.0, -1.0, -2.0, 2.0])
    == [false, true, false, false, false, true, false, true]
}

test "a crossing that looks like a slip is one only in a faint swing" {
  angles = [-1.0, 1.0, -1.0, -1.0]
  expect gained_by_each_sample([4.0, -0.5, 4.0, -4.0], angles) == [0, -1, 0, 1]
  expect gained_by_each_sample([4.0, -4.0, 4.0, -4.0], angles) == [0, 1, 2, 3]
}
