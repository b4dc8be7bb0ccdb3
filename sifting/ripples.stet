// Removes the wiggles that rounding leaves where a series is nearly level. Each would count as two
// turning points, and extraction would go on drawing envelopes through them.

// Returns the largest absolute value, or 0 for an empty series.
pub fn magnitude(series: [F64]) -> F64 {
  var largest = 0.0
  for value in series { largest = max(largest, value.abs()) }
  largest
}

// Returns the depth of ripple that rounding can cause in work on this series. It's 16 to 32 times
// the spacing of floats at the largest sample.
pub fn rounding_depth(series: [F64]) -> F64 {
  // Below the smallest normal float, the spacing stops shrinking.
  16.0 * F64.epsilon() * max(magnitude(series), F64.smallest_normal())
}

// Holds the series level wherever it turns back by no more than `depth`.
pub fn flatten(edit series: [F64], depth: F64) {
  var held = series.first() else return
  departure = series.first_where(value => (value - held).abs() > depth) else series[series.size - 1]
  var heading = if departure >= held { 1.0 } else { -1.0 }
  for edit value in series {
    retreat = heading * (held - value)
    if retreat > depth { heading = -heading } else if retreat > 0.0 { value = held }
    held = value
  }
}
