// Draws the envelopes through a series' peaks and troughs.

import ./definitions { turning_points }
import ./ripples
import ./shape { Point, Turns, count_turning_points }
import ./spline

// One peak and one trough can only give two level lines, which say nothing about a series.
pub const fewest_turning_points = 3

pub fn can_be_drawn(series: [F64]) -> Bool {
  claim result == (turning_points(series) >= 3)

  count_turning_points(series) >= fewest_turning_points
}

// Says whether envelopes could still be drawn once the wiggles up to `depth` were flattened.
pub fn has_wiggles(series: [F64], depth: F64) -> Bool {
  can_be_drawn(ripples.flattened(series, depth))
}

// Returns the average of the upper and lower envelopes at each sample.
pub fn midline(series: [F64], turns: Turns, style: spline.Style) -> List<F64> {
  require series.size >= 1, turns.peaks.size >= 1, turns.troughs.size >= 1
  claim result.size == series.size

  var middle = List.filled(series.size, 0.0)
  spline.add_spline(knots(series, turns.peaks, (a, b) => max(a, b)), style, 0.5, edit middle)
  spline.add_spline(knots(series, turns.troughs, (a, b) => min(a, b)), style, 0.5, edit middle)
  middle
}

// Returns one envelope's turns, with a knot added at each end of the series. `outer` picks the
// value that's further out, so that the envelope never leaves an end sample outside.
fn knots(series: [F64], turns: [Point], outer: fn(F64, F64) -> F64) -> List<Point> {
  require series.size >= 1, turns.size >= 1
  claim result.size == turns.size + 2

  last = turns.size - 1
  end = F64(series.size - 1)
  start_value = outer(series[0], extrapolate(turns[0], turns[min(1, last)], 0.0))
  end_value = outer(series[series.size - 1], extrapolate(turns[last], turns[max(last - 1, 0)], end))

  var all: List<Point> = [Point { at: 0.0, value: start_value }]
  all.extend(turns)
  all.push(Point { at: end, value: end_value })
  all
}

// Follows the line through the two turns nearest to an end, so that envelopes keep to a trend. It
// goes no further than the turns are apart, since two close ones say little about a distant end.
fn extrapolate(nearest: Point, next: Point, end: F64) -> F64 {
  distance = (end - nearest.at).abs()
  reach = distance / max(distance, (next.at - nearest.at).abs())
  nearest.value + reach * (nearest.value - next.value)
}
