// Removes the wiggles that rounding leaves where a series is nearly level. Each would count as two
// turning points, and extraction would go on drawing envelopes through them.

import ./adding_back { is_shallow }
import ./definitions { is_finite_series }

// Returns the largest absolute value, or 0 for an empty series.
pub fn magnitude(series: [F64]) -> F64 {
  claim if is_finite_series(series, series.size) {
    (every value in series { value.abs() <= result })
      and (result == 0.0 or any value in series { value.abs() == result })
  }

  var largest = 0.0
  for value in series { largest = max(largest, value.abs()) }
  largest
}

// Returns the depth of ripple that rounding can cause in work on this series. It's 16 to 32 times
// the spacing of floats at the largest sample.
pub fn rounding_depth(series: [F64]) -> F64 {
  claim if is_finite_series(series, series.size) { result >= 0.0 and is_shallow(result, series) }

  // Below the smallest normal float, the spacing stops shrinking.
  16.0 * F64.epsilon() * max(magnitude(series), F64.smallest_normal())
}

// Holds the series level wherever it turns back by no more than `depth`.
pub fn flatten(edit series: [F64], depth: F64) {
  claim if depth >= 0.0 and is_finite_series(old series, series.size) {
    every i, value in series {
      value.is_finite() and ((old series)[i] - value).abs() <= depth
    }
  }

  var held = series.first() else return
  departure = series.first_where(value => (value - held).abs() > depth) else series[series.size - 1]
  var is_rising = departure >= held
  spec is_all_finite = is_finite_series(series, series.size)

  for edit value in series {
    invariant if is_all_finite { held.is_finite() }

    retreat = if is_rising { -(value - held) } else { value - held }
    if retreat > depth { is_rising = not is_rising } else if retreat > 0.0 { value = held }
    held = value
  }
}
