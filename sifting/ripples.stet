// Removes the wiggles that rounding leaves where a series is nearly level. Each would count as two
// turning points, and extraction would go on drawing envelopes through them.

import ./adding_back { is_shallow }
import ./definitions { is_finite_series, largest_size, rounding_of, turning_points, was_rising }

// Returns the largest absolute value, or 0 for an empty series.
pub fn magnitude(series: [F64]) -> F64 {
  claim if is_finite_series(series, series.size) {
    (every value in series { value.abs() <= result })
      and (result == 0.0 or any value in series { value.abs() == result })
  }

  claim identical(result, largest_size(series))

  var largest = 0.0
  for value in series { largest = max(largest, value.abs()) }
  largest
}

// Returns the depth of ripple that rounding can cause in work on this series. It's 16 to 32 times
// the spacing of floats at the largest sample.
pub fn rounding_depth(series: [F64]) -> F64 {
  claim if is_finite_series(series, series.size) { result >= 0.0 and is_shallow(result, series) }
  claim identical(result, rounding_of(series))

  // Below the smallest normal float, the spacing stops shrinking.
  16.0 * F64.epsilon() * max(magnitude(series), F64.smallest_normal())
}

// Holds the series level wherever it turns back by no more than `depth`.
pub fn flatten(edit series: [F64], depth: F64) {
  claim if depth >= 0.0 and is_finite_series(old series, series.size) {
    every i, value in series {
      value.is_finite() and ((old series)[i] - value).abs() <= depth
    }
  }

  claim if depth >= 0.0 and is_finite_series(old series, series.size) {
    turning_points(series) <= turning_points(old series)
  }

  var held = series.first() else return
  departure = series.first_where(value => (value - held).abs() > depth) else series[series.size - 1]
  var is_rising = departure >= held
  spec given = series
  spec is_usable = depth >= 0.0 and is_finite_series(series, series.size)

  for i, edit value in series {
    invariant if is_usable { held.is_finite() }
    invariant if is_usable { is_held_at(held, given[max(i - 1, 0)], is_rising, depth) }
    invariant if is_usable and i > 0 { identical(held, series[i - 1]) }
    invariant if is_usable {
      every k in 1..i { steps_with(series[k - 1], series[k], given[k - 1], given[k]) }
    }

    proof subtracting_keeps_order(value, given[max(i - 1, 0)], held)
    retreat = if is_rising { -(value - held) } else { value - held }
    if retreat > depth { is_rising = not is_rising } else if retreat > 0.0 { value = held }
    held = value
  }

  prove if is_usable { turning_points(series) <= turning_points(given) } by {
    turns_no_more(series, given)
  }
}

pub fn flattened(series: [F64], depth: F64) -> List<F64> {
  claim result.size == series.size

  var flat = copy series
  flatten(edit flat, depth)
  flat
}

// The latest sample has turned back from the held level by no more than `depth`.
spec fn is_held_at(held: F64, latest: F64, is_rising: Bool, depth: F64) -> Bool {
  if is_rising {
    latest <= held and -(latest - held) <= depth
  } else {
    latest >= held and latest - held <= depth
  }
}

// A step of the flattened series is level, or goes the same way as that step of the given one.
spec fn steps_with(from: F64, to: F64, given_from: F64, given_to: F64) -> Bool {
  (not (to > from) or given_to > given_from) and (not (to < from) or given_to < given_from)
}

proof fn subtracting_keeps_order(a: F64, b: F64, level: F64) {
  claim if a - level > b - level { a > b }
  claim if a - level < b - level { a < b }
  claim if a.is_finite() and level.is_finite() {
    (a - level > 0.0) == (a > level) and (a - level < 0.0) == (a < level)
  }
}

proof fn turns_no_more(flat: [F64], given: [F64]) {
  require flat.size == given.size
  require every k in 1..flat.size { steps_with(flat[k - 1], flat[k], given[k - 1], given[k]) }
  claim turning_points(flat) <= turning_points(given)

  // Where they last went different ways, `given` has already made the turn that `flat` may make.
  claim if was_rising(flat) is not none {
    was_rising(given) is not none
      and (was_rising(flat) == was_rising(given) or turning_points(flat) < turning_points(given))
  }

  if flat.size > 0 {
    turns_no_more(flat[..flat.size - 1], given[..given.size - 1])
  }
}
