// Measures how widely a series oscillates about its trend.
//
// Sifting can't be trusted to find that trend, since one small wiggle on a curved drift can make it
// take the whole drift for a cycle. So the series is cut into stretches that hold a few of its
// slowest cycles, and the trend in each is taken to be the cubic that fits best.

import math
import ./envelopes
import ./floats { Scaled }

// A drift is only noticed if it multiplies a series' standard deviation by more than this. A curve
// that's fitted to a series takes up a little of an oscillation too, even where there's no drift.
pub const least_noticed = 1.03

// Returns the standard deviation of what oscillates in a series.
pub fn about_trend(series: [F64]) -> F64 {
  claim never panics
  claim terminates

  scaled = Scaled(series)
  (oscillating, whole) = (about_fitting_stretches(scaled.values), standard_deviation(scaled.values))
  scaled.unscale(if whole <= least_noticed * oscillating { whole } else { oscillating })
}

// Doubles the stretches for as long as there are slower cycles to find. The outline has eight
// points to a stretch, so it stops turning once a stretch holds a few of the slowest cycles.
fn about_fitting_stretches(series: [F64]) -> F64 {
  var length = 8, outline = copy series
  var spread = about_cubics(series, length)
  while length < series.size {
    decreases series.size - length

    length *= 2
    wider = about_cubics(series, length)

    // Wiggles this shallow can't account for the wider spread, which must come from the drift.
    if not envelopes.has_wiggles(outline, wider / 4.0) { break }

    spread = wider
    outline = halved(outline)
  }

  spread
}

// Returns half as many points. Plain means of pairs would let cycles that are too fast for them
// pass for slow ones.
fn halved(points: [F64]) -> List<F64> {
  List.filled_by(points.size / 2, i => {
    inner = points[2 * i] + points[2 * i + 1]
    outer = points[max(2 * i - 1, 0)] + points[min(2 * i + 2, points.size - 1)]
    (3.0 * inner + outer) / 8.0
  })
}

fn about_cubics(series: [F64], length: Int) -> F64 {
  require length >= 1

  var squares = 0.0
  for stretch in series.chunks(length) { squares += squares_about_cubic(stretch) }
  (squares / F64(series.size)).sqrt()
}

// Returns the sum of the squared distances from the cubic that makes it least.
fn squares_about_cubic(stretch: [F64]) -> F64 {
  if stretch.size <= 4 { return 0.0 }

  // Measuring from the first sample keeps a high level out of the sums' rounding.
  var overlaps = [0.0; 4], norms = [0.0; 4]
  for i, value in stretch {
    for degree, term in cubic_terms(i, stretch.size) {
      overlaps[degree] += term * (value - stretch[0])
      norms[degree] += term * term
    }
  }

  var squares = 0.0
  for i, value in stretch {
    var left = value - stretch[0]
    for degree, term in cubic_terms(i, stretch.size) {
      left -= term * (overlaps[degree] / norms[degree])
    }

    squares += left * left
  }

  squares
}

// The Gram polynomials of degrees 0 to 3, at sample i. They're orthogonal over `size` samples, so
// each can be fitted by itself.
fn cubic_terms(i: Int, size: Int) -> [F64; 4] {
  n = F64(size)
  t = F64(i) - (n - 1.0) / 2.0
  [1.0, t, t * t - (n * n - 1.0) / 12.0, t * (t * t - (3.0 * n * n - 7.0) / 20.0)]
}

pub fn standard_deviation(series: [F64]) -> F64 {
  scaled = Scaled(series)
  mean = math.sum(scaled.values) / F64(series.size)
  variance = math.sum_of(scaled.values, value => (value - mean) * (value - mean)) / F64(series.size)
  scaled.unscale(variance.sqrt())
}
