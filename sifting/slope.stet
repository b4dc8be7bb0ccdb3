// Takes a straight drift out of the way of the noise. Noise shares a rhythm between neighboring
// oscillations, and on a slope, the share that's left may be too faint to make turning points.

import math
import ./drift
import ./ensemble { Ensemble }
import ./envelopes { has_wiggles }
import ./floats { Scaled }
import ./ripples
import ./spread { least_noticed, standard_deviation }

// A trend is straight if its best line spreads over this many times as widely as it strays from it.
const least_straightness = 5.0

// Returns the straight line that a series drifts along, less its mean, or zeros if there's none.
pub fn straight_drift(series: [F64], trend: [F64]) -> List<F64> {
  require trend.size == series.size
  claim result.size == series.size

  // A line would tilt the level parts of a curved drift, which could hide a rhythm there.
  line = best_line(trend)
  is_straight =
    standard_deviation(minus(trend, line)) < standard_deviation(line) / least_straightness
  is_noticed = standard_deviation(series) > least_noticed * standard_deviation(minus(series, line))
  if is_straight and is_noticed { line } else { List.filled(series.size, 0.0) }
}

// Returns a remainder's slow part, with noise. The line is taken off for the sifting, unless that
// leaves nothing to sift.
pub fn sift_on_the_level(
  remainder: [F64],
  line: [F64],
  edit ensemble: Ensemble,
  ripple_depth: F64,
) -> List<F64> {
  require line.size == remainder.size, ensemble.size == remainder.size
  claim result.size == remainder.size and ensemble.size == old ensemble.size

  level = ripples.flattened(minus(remainder, line), ripple_depth)
  if not envelopes.can_be_drawn(level) {
    return ensemble.average_with_noise(remainder, ripple_depth)
  }

  // If the line hides what's left, extraction stops here, so no share can wait for a neighbor.
  var slow = ensemble.average_with_noise(level, ripple_depth)
  if has_wiggles(slow, ripple_depth) and not has_wiggles(plus(slow, line), ripple_depth) {
    slow = drift.sift_keeping_drift(level, ripple_depth, ensemble.settings)
  }

  plus(slow, line)
}

// Fits by least squares.
fn best_line(series: [F64]) -> List<F64> {
  claim result.size == series.size

  scaled = Scaled(series)
  times = List.filled_by(series.size, i => F64(i) - F64(series.size - 1) / 2.0)
  slope = math.dot(times, scaled.values) / math.dot(times, times)
  times.map(time => scaled.unscale(slope * time))
}

fn plus(a: [F64], b: [F64]) -> List<F64> {
  require a.size == b.size

  List.filled_by(a.size, i => a[i] + b[i])
}

fn minus(a: [F64], b: [F64]) -> List<F64> {
  require a.size == b.size

  List.filled_by(a.size, i => a[i] - b[i])
}
