// What it means for extraction not to go too far.

import ./definitions { rounding_of, turning_points }

// The oscillations were taken off the series in order, to leave `remainder`, and each came from a
// remainder that had at least three turning points.
pub spec fn were_all_needed(series: [F64], oscillations: [List<F64>], remainder: [F64]) -> Bool {
  depth = rounding_of(series)
  last = oscillations.last() else return is_near(series, remainder, depth)
  any before: List<F64> {
    turning_points(before) >= 3
      and splits_into(before, last, remainder, depth)
      and were_all_needed(series, oscillations[..oscillations.size - 1], before)
  }
}

spec fn is_near(a: [F64], b: [F64], depth: F64) -> Bool {
  a.size == b.size and every i in 0..a.size { (a[i] - b[i]).abs() <= depth }
}

// `slow` is `whole` minus `fast`, give or take `depth`.
spec fn splits_into(whole: [F64], fast: [F64], slow: [F64], depth: F64) -> Bool {
  fast.size == whole.size
    and slow.size == whole.size
    and every i in 0..whole.size { ((whole[i] - fast[i]) - slow[i]).abs() <= depth }
}
