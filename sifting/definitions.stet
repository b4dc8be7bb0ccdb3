// What turning points, zero crossings and rounding are, for claims. Nothing here is shared with the
// code that measures them.

// Whether the latest step that wasn't level went up, or none if they were all level.
pub spec fn was_rising(series: [F64]) -> Bool? {
  if series.size < 2 { return none }
  (before, last) = (series[series.size - 2], series[series.size - 1])
  if last > before {
    true
  } else if last < before {
    false
  } else {
    was_rising(series[..series.size - 1])
  }
}

// Whether the latest sample that wasn't zero was above it, or none if they were all zero.
pub spec fn was_positive(series: [F64]) -> Bool? {
  last = series.last() else return none
  if last > 0.0 {
    true
  } else if last < 0.0 {
    false
  } else {
    was_positive(series[..series.size - 1])
  }
}

pub spec fn turning_points(series: [F64]) -> Int {
  if series.is_empty() { return 0 }
  earlier = series[..series.size - 1]
  turning_points(earlier) + if has_flipped(was_rising(earlier), was_rising(series)) { 1 } else { 0 }
}

pub spec fn zero_crossings(series: [F64]) -> Int {
  if series.is_empty() { return 0 }
  earlier = series[..series.size - 1]
  zero_crossings(earlier)
    + if has_flipped(was_positive(earlier), was_positive(series)) { 1 } else { 0 }
}

pub spec fn counts_as_clean(series: [F64]) -> Bool {
  -1 <= turning_points(series) - zero_crossings(series) <= 1
}

// The depth of a wiggle that's taken for rounding, as README.md gives it.
pub spec fn rounding_of(series: [F64]) -> F64 {
  16.0 * F64.epsilon() * max(largest_size(series), F64.smallest_normal())
}

pub spec fn largest_size(series: [F64]) -> F64 {
  last = series.last() else return 0.0
  max(largest_size(series[..series.size - 1]), last.abs())
}

pub spec fn is_finite_series(series: [F64], size: Int) -> Bool {
  series.size == size and every value in series { value.is_finite() }
}

pub spec fn is_all_trend(series: [F64]) -> Bool {
  is_finite_series(series, series.size) and turning_points(series) < 3
}

pub spec fn is_first_not_finite(series: [F64], index: Int) -> Bool {
  0 <= index < series.size and every i in 0..=index { series[i].is_finite() == (i < index) }
}

spec fn has_flipped(before: Bool?, after: Bool?) -> Bool { before is not none and before != after }
