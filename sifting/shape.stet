// Finds where a series turns and where it crosses zero.

import ./definitions { counts_as_clean, turning_points, was_positive, was_rising, zero_crossings }

// A peak or a trough. A flat one lies at the middle of its run, which may be between two samples.
pub data Point { at: F64, value: F64 }

pub data Turns { peaks: List<Point>, troughs: List<Point> }

// A turning point that's held from sample `first` to sample `last`, which differ only if it's flat.
pub data Turn { first: Size, last: Size, is_peak: Bool }

// Visits the turning points in order, and returns their count. A flat peak is one, and a pause on a
// slope isn't. Nor is either end of the series.
pub inline fn walk_turns(series: [F64], visit: fn(Turn)) -> Size {
  claim result == turning_points(series)

  var count = 0, heading = 0, run_start = 0
  for i in 1..series.size {
    invariant count == turning_points(series[..min(i, series.size)])
    invariant heading == sign_of(was_rising(series[..min(i, series.size)]))
    invariant -1 <= heading <= 1 and 0 <= run_start < i

    // Peaks and troughs take turns.
    invariant if heading == 0 {
      count == 0 and starts_up(series) == starts_up(series[min(i - 1, series.size)..])
    }

    invariant if heading != 0 { (heading > 0) == (starts_up(series) == (count % 2 == 0)) }

    step = direction(series[i - 1], series[i])
    if step == 0 { continue }
    if step == -heading {
      visit(Turn { first: run_start, last: i - 1, is_peak: step < 0 })
      count += 1
    }

    heading = step
    run_start = i
  }

  count
}

// Returns the peaks and troughs in order.
pub fn find_turns(series: [F64]) -> Turns {
  claim result.peaks.size + result.troughs.size == turning_points(series)
  claim -1 <= result.peaks.size - result.troughs.size <= 1
  claim points_lie_within(result.peaks, series.size)
    and points_lie_within(result.troughs, series.size)

  var peaks = List<Point>(), troughs = List<Point>()
  _ = walk_turns(series, turn => {
    invariant if starts_up(series) { 0 <= peaks.size - troughs.size <= 1 }
    invariant if not starts_up(series) { 0 <= troughs.size - peaks.size <= 1 }

    point = Point { at: F64(turn.first + turn.last) / 2.0, value: series[turn.last] }
    if turn.is_peak { peaks.push(point) } else { troughs.push(point) }
  })

  Turns { peaks, troughs }
}

pub spec fn points_lie_within(turns: [Point], size: Int) -> Bool {
  every turn in turns { 0.0 <= turn.at <= F64(size) - 1.0 }
}

// Counts the times that a series goes from rising to falling, or back.
pub fn count_turning_points(series: [F64]) -> Size {
  claim result == turning_points(series)

  walk_turns(series, _ => {})
}

// Visits the first sample on the other side of zero, for each zero crossing in order, and returns
// their count. Touching zero and returning to the same side isn't one.
inline fn walk_zero_crossings(series: [F64], visit: fn(Int)) -> Size {
  claim result == zero_crossings(series)

  var count = 0, last_side = 0
  for i, value in series {
    invariant count == zero_crossings(series[..i])
      and last_side == sign_of(was_positive(series[..i]))

    side = direction(0.0, value)
    if side == 0 { continue }
    if side == -last_side {
      visit(i)
      count += 1
    }

    last_side = side
  }

  count
}

// Counts the times that a series goes from above zero to below it, or back.
pub fn count_zero_crossings(series: [F64]) -> Size {
  claim result == zero_crossings(series)

  walk_zero_crossings(series, _ => {})
}

// Returns the first sample on the other side of zero, for each zero crossing in order.
pub fn find_zero_crossings(series: [F64]) -> List<Int> {
  claim result.size == zero_crossings(series)
  claim result.is_sorted() and every at in result { 1 <= at < series.size }

  var crossings = List<Int>()
  _ = walk_zero_crossings(series, at => crossings.push(at))
  crossings
}

// Says whether the counts of turning points and zero crossings differ by at most one.
pub fn is_clean(series: [F64]) -> Bool {
  claim result == counts_as_clean(series)

  (count_turning_points(series) - count_zero_crossings(series)).abs() <= 1
}

// Whether the first step that isn't level goes up.
spec fn starts_up(series: [F64]) -> Bool {
  series.size >= 2
    and (series[1] > series[0] or (not (series[1] < series[0]) and starts_up(series[1..])))
}

spec fn sign_of(is_up: Bool?) -> Int {
  if is_up is some(up) {
    if up { 1 } else { -1 }
  } else {
    0
  }
}

// Returns 1 for a rise, -1 for a fall and 0 for neither.
fn direction(from: F64, to: F64) -> Int { Int(to > from) - Int(to < from) }
