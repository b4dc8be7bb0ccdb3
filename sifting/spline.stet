// Draws a smooth curve through points.

import ./shape { Point }

// A smooth spline may swing a little past its knots. A tight one stays between each pair of them.
pub type Style = smooth | tight

// Adds `weight` times a cubic spline through the knots to each sample of `curve`. The knots have to
// be in order, with the first at sample 0 and the last at the final sample.
pub fn add_spline(knots: [Point], style: Style, weight: F64, edit curve: [F64]) {
  require knots.size >= 2, curve.size >= 1

  var slopes = natural_slopes(knots)
  match style {
    :smooth => limit_overshoot(knots, edit slopes)
    :tight => prevent_overshoot(knots, edit slopes)
  }

  var sample = 0
  for k in 0..knots.size - 1 {
    (left, right) = (knots[k], knots[k + 1])
    width = right.at - left.at
    rise = right.value - left.value

    // This is the piece as a cubic in t, which goes from 0 at the left knot to 1 at the right.
    linear = slopes[k] * width
    cubic = linear + slopes[k + 1] * width - 2.0 * rise
    square = rise - linear - cubic
    step = 1.0 / width
    while sample < curve.size - 1 and F64(sample) < right.at {
      t = (F64(sample) - left.at) * step
      curve[sample] += weight * (left.value + t * (linear + t * (square + t * cubic)))
      sample += 1
    }
  }

  curve[curve.size - 1] += weight * knots[knots.size - 1].value
}

// Returns the slope at each knot of the natural cubic spline, whose curvature is continuous and is
// zero at both ends. The slopes solve a tridiagonal system, which takes one sweep each way.
fn natural_slopes(knots: [Point]) -> List<F64> {
  require knots.size >= 2
  claim result.size == knots.size

  last = knots.size - 1
  var slopes = List.filled(knots.size, 0.0), pull_of_next = List.filled(knots.size, 0.0)
  var chord_before = chord(knots[0], knots[1])
  slopes[0] = 1.5 * chord_before
  pull_of_next[0] = 0.5
  for k in 1..last {
    chord_after = chord(knots[k], knots[k + 1])
    share_before = (knots[k + 1].at - knots[k].at) / (knots[k + 1].at - knots[k - 1].at)
    share_after = 1.0 - share_before
    target = 3.0 * (share_before * chord_before + share_after * chord_after)
    inverse_pivot = 1.0 / (2.0 - share_before * pull_of_next[k - 1])
    slopes[k] = (target - share_before * slopes[k - 1]) * inverse_pivot
    pull_of_next[k] = share_after * inverse_pivot
    chord_before = chord_after
  }

  slopes[last] = (3.0 * chord_before - slopes[last - 1]) / (2.0 - pull_of_next[last - 1])
  for k in reverse 0..last { slopes[k] -= pull_of_next[k] * slopes[k + 1] }
  slopes
}

// A natural spline carries the steep slope of two close knots far into a long gap beside them,
// where it can swing to many times the size of the signal. With these limits, a piece passes its
// knots by at most 3/4 of the largest rise nearby. Evenly spaced knots seldom reach them.
fn limit_overshoot(knots: [Point], edit slopes: [F64]) {
  require slopes.size == knots.size

  for k, knot in knots {
    (before, after) = (knots[max(k - 1, 0)], knots[min(k + 1, knots.size - 1)])
    rise = max((knot.value - before.value).abs(), (after.value - knot.value).abs())
    steepest = 3.0 * rise / max(knot.at - before.at, after.at - knot.at)
    slopes[k] = slopes[k].clamp(-steepest, steepest)
  }
}

// A piece stays between its knots if both its slopes are from 0 to 3 times its chord's.
fn prevent_overshoot(knots: [Point], edit slopes: [F64]) {
  require slopes.size == knots.size

  for k in 0..knots.size - 1 {
    steepest = 3.0 * chord(knots[k], knots[k + 1])
    for edit slope in slopes[k..k + 2] {
      slope = slope.clamp(min(steepest, 0.0), max(steepest, 0.0))
    }
  }
}

fn chord(left: Point, right: Point) -> F64 { (right.value - left.value) / (right.at - left.at) }
