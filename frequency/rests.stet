// Finds where an oscillation starts and stops resting. The Hilbert transform of a level that's held
// grows with the time that it's held, and reaches far into the cycles on each side.

import math
import ../sifting/ripples
import ../sifting/shape

// Returns the ends of the stretches that have to be measured apart, of which the last is the end of
// the values. A rest is cut off from the cycles on each side of it.
pub fn stretch_ends(values: [F64]) -> List<Int> {
  claim result.is_sorted() and result.last() == values.size
  claim every end in result { 0 <= end <= values.size }

  var ends = List<Int>(), start = 0
  for end in shape.find_zero_crossings(values) + [values.size] {
    invariant ends.is_sorted() and every each in ends { 0 <= each <= start }

    (before, after) = cycles_beside_rest(values, start, end)
    if before is some(length) { ends.push(start + depth_of_cut(length)) }
    if after is some(length) { ends.push(end - depth_of_cut(length)) }
    start = end
  }

  ends + [values.size]
}

// A rest is a half cycle that's held for longer than the whole cycles beside it take. For the half
// cycle from `start` to `end`, this returns the length of the two cycles before it, and of the two
// after it, or none for a side on which it isn't a rest.
fn cycles_beside_rest(values: [F64], start: Int, end: Int) -> (Int?, Int?) {
  require 0 <= start <= end <= values.size
  claim if result.0 is some(length) { 0 <= length < 2 * (end - start) }
  claim if result.1 is some(length) { 0 <= length < 2 * (end - start) }

  half = values[start..end]

  // This is twice as long as it would take at its full height, so a silence doesn't count.
  area = math.sum_of(half, value => value.abs())
  reach = (2.0 * area / ripples.magnitude(half)).to_int_clamped(0, 2 * half.size)
  before = values[..start].last_items(reach)
  after = values[end..].first_items(reach)

  // Hiss makes a slow wave cross zero again and again, but dents the wave as deeply.
  least = deepest_dent(half)
  (two_cycles(before.reversed(), least), two_cycles(after, least))
}

// Returns how far into a rest to cut, given the length of the two cycles beside it. A fifth of that
// is 0.4 of a cycle. It's past the quarter that a wave takes from zero to its peak, so the cycles
// keep their last turn. It's short of the half at which they'd cross zero again, so they get little
// of the rest, and the cuts from its two sides can't pass each other.
fn depth_of_cut(length_of_two_cycles: Int) -> Int { length_of_two_cycles / 5 }

// Returns how many samples it takes to swing beyond `least` on alternate sides of zero for two
// whole cycles, or none if the values end first.
fn two_cycles(values: [F64], least: F64) -> Int? {
  claim if result is some(length) { 0 <= length < values.size }

  var swings = 0, side = 0.0
  for i, value in values {
    if value.abs() > least and value * side <= 0.0 {
      if swings == 4 { return i }
      swings += 1
      side = if value > 0.0 { 1.0 } else { -1.0 }
    }
  }

  none
}

// Returns the furthest that a half cycle sinks toward zero and rises again.
fn deepest_dent(half: [F64]) -> F64 {
  var deepest = 0.0, highest = 0.0, lowest_since = 0.0
  for value in half {
    size = value.abs()
    deepest = max(deepest, min(size, highest) - lowest_since)
    lowest_since = if size >= highest { size } else { min(lowest_since, size) }
    highest = max(highest, size)
  }

  deepest
}
