import ../tests/settings { usual }

// A rise of 100, with a wiggle that's 2 deep before it and one that's 1 deep after it.
const step = [-9.0, 2.0, 0.0, 100.0, 99.0, 110.0]

test "the wiggles are as deep as it takes to leave a trend" {
  expect depth_of_wiggles(moves.made_by(step), 50.0) is some(depth) and depth.is_near(1.0, 1e-12)
  expect depth_of_wiggles(moves.made_by(step), 0.9) is none
}

test "an oscillation may swing three times as far as the wiggles are deep, and no further" {
  (within, beyond) = (step.map(value => value - 2.99), step.map(value => value - 3.01))
  expect keep_in(copy within, step, 0.0, usual) == within
  expect keep_in(copy beyond, step, 0.0, usual) != beyond
}

test "leveling takes off the wiggles at their middles" {
  expect without_shallowest(step, moves.made_by(step), 2.0) == [-9.0, 1.0, 1.0, 99.5, 99.5, 110.0]
}

// Extraction would never end if the last resort could leave a remainder as it was.
test "leveling always leaves fewer turning points" (levels: List<i8>) {
  series = levels.map(level => F64(level))
  if not envelopes.can_be_drawn(series) { return }

  all = moves.made_by(series)
  flat = without_shallowest(series, all, depth_of_wiggles(all, 256.0) else F64.nan())
  expect shape.count_turning_points(flat) < shape.count_turning_points(series)
}
