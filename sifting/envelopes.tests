import ./shape { find_turns }

fn midline_of(series: [F64]) -> List<F64> { midline(series, find_turns(series), :smooth) }

fn upper_knots(series: [F64]) -> List<F64> {
  knots(series, find_turns(series).peaks, (a, b) => max(a, b)).map(knot => knot.value)
}

test "the midline of a zigzag on a slope is the slope, right to the ends" {
  series = List.filled_by(12, i => 0.25 * F64(i) + if i % 2 == 0 { 1.0 } else { -1.0 })
  for i, value in midline_of(series) { expect value.is_near(0.25 * F64(i), 1e-12) }
}

test "a lone trough gives a level envelope" {
  expect midline_of([1.0, 3.0, -1.0, 3.0, 1.0]) == [1.0, 1.0, 1.0, 1.0, 1.0]
}

test "an envelope takes in an end that lies outside it" {
  expect upper_knots([5.0, 0.0, 1.0, 0.0, 1.0, 0.0]) == [5.0, 1.0, 1.0, 1.0]
}

test "two close peaks aren't followed across a long quiet end" {
  expect upper_knots([0.0, 1.0, 0.0, 2.0] + List.filled(100, 0.0)) == [0.5, 1.0, 2.0, 3.0]
}
