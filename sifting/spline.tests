type Gap = Int where 1 <= it <= 200

fn spline(knots: [Point], style: Style = :smooth) -> List<F64> {
  size = knots[knots.size - 1].at.to_int() else panic("the last knot is at a sample")
  var curve = List.filled(size + 1, 0.0)
  add_spline(knots, style, 1.0, edit curve)
  curve
}

// Each piece is the gap before a knot, and that knot's value.
fn knots_of(first: i8, pieces: [(Gap, i8)]) -> List<Point> {
  var knots: List<Point> = [Point { at: 0.0, value: F64(first) }], at = 0
  for (gap, value) in pieces {
    at += gap
    knots.push(Point { at: F64(at), value: F64(value) })
  }

  knots
}

test "a spline through three knots is the one worked out by hand" {
  // The left half is 3t/2 - t^3/2, times 16.
  curve = spline(knots_of(0, [(2, 16), (2, 0)]))
  for i, expected in [0.0, 11.0, 16.0, 11.0, 0.0] { expect curve[i].is_near(expected, 1e-12) }
}

test "knots on a line give that line, even between samples" {
  knots = [0.0, 1.5, 4.0, 20.0].map(at => Point { at, value: 3.0 - 2.0 * at })
  curve = spline(knots, each(Style.all))
  for i, value in curve { expect value.is_near(3.0 - 2.0 * F64(i), 1e-12) }
}

test "the natural curvature is continuous, and zero at the ends" (
  first: i8,
  second: (Gap, i8),
  others: List<(Gap, i8)>,
) {
  knots = knots_of(first, [second] + others)
  slopes = natural_slopes(knots)
  var curvature = 0.0
  for k in 0..knots.size - 1 {
    width = knots[k + 1].at - knots[k].at
    mean_slope = (knots[k + 1].value - knots[k].value) / width
    expect curvature.is_near(
      (6.0 * mean_slope - 4.0 * slopes[k] - 2.0 * slopes[k + 1]) / width,
      1e-9,
    )
    curvature = (2.0 * slopes[k] + 4.0 * slopes[k + 1] - 6.0 * mean_slope) / width
  }

  expect curvature.is_near(0.0, 1e-9)
}

test "a spline meets every knot, and never swings far past them" (
  first: i8,
  second: (Gap, i8),
  others: List<(Gap, i8)>,
) {
  pieces = [second] + others
  curve = spline(knots_of(first, pieces))
  expect curve[0] == F64(first)

  var at = 0
  for (gap, value) in pieces {
    at += gap
    expect curve[at] == F64(value)
  }

  expect curve.all(value => value.abs() <= 128.0 + 0.75 * 255.0)
}

test "a steep step doesn't throw the spline across a long gap" {
  curve = spline(knots_of(0, [(1, 1), (200, 1), (1, 0)]))
  expect curve.all(value => 0.0 <= value <= 1.75 + 1e-12)
}

test "a tight spline stays between each pair of knots" (
  first: i8,
  second: (Gap, i8),
  others: List<(Gap, i8)>,
) {
  pieces = [second] + others
  curve = spline(knots_of(first, pieces), :tight)
  var at = 0
  for (gap, _) in pieces {
    (low, high) = (min(curve[at], curve[at + gap]), max(curve[at], curve[at + gap]))
    expect curve[at..at + gap].all(value => low - 1e-9 <= value <= high + 1e-9)
    at += gap
  }
}
