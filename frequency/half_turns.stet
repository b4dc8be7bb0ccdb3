// Counts the half turns of an oscillation's phase, by two rules. It gains or loses one at each zero
// crossing, and it gains at least one over each swing of full size.

import math { pi }
import ../sifting/definitions { was_positive, zero_crossings }

// The side of zero that the latest sample that wasn't zero was on, or none before the first.
data Side { is_positive: Bool? = none }

// A swing of full size runs from one extreme to the next, on the other side of zero. An extreme is
// a value that reaches `low` or `high`. The first only starts a swing, so no turns are due by then.
data FullSwings { low: F64, high: F64, side_of_extreme: Side = Side {}, turns_due: Int = 0 }

// Returns the half turns that the phase has gained by each sample. Each of `angles` is how far it
// is through its half turn.
pub fn gained_by_each_sample(x: [F64], angles: [F64]) -> List<Int> {
  require angles.size == x.size
  claim result.size == x.size
  claim every i, turns in result { turns <= zero_crossings(x[..i + 1]) }

  // The rules share a walk for speed. With a pass for each, decomposing took about 1% longer.
  var all = List<Int>(), turns = 0, side = Side {}, swings = FullSwings(x)
  for i, value in x {
    invariant side.is_positive == was_positive(x[..i])
      and -i <= turns <= zero_crossings(x[..i]) <= i
    invariant swings.can_be_met(side, zero_crossings(x[..i]))
    invariant all.size == i and every k, each in all { each <= zero_crossings(x[..k + 1]) }

    has_crossed = side.move_to(value)
    if has_crossed { turns += gain_at_crossing(angles[i - 1], angles[i]) }
    turns = swings.make_up(turns, value, side)
    all.push(turns)
  }

  all
}

// Says whether moving to this value crosses zero.
inline fn Side.move_to(edit self, value: F64) -> Bool {
  if not (value > 0.0 or value < 0.0) { return false }
  has_crossed = @is_positive == (value < 0.0)
  @is_positive = value > 0.0
  has_crossed
}

// Samples can't tell a step backward from the rest of a turn forward. An oscillation moves by up to
// half a turn a sample, so this takes whichever is nearer to that range.
fn gain_at_crossing(angle_before: F64, angle_after: F64) -> Int {
  if angle_after - angle_before > pi / 2.0 { -1 } else { 1 }
}

fn FullSwings.new(x: [F64]) -> FullSwings {
  FullSwings { low: (x.min() else 0.0) / 2.0, high: (x.max() else 0.0) / 2.0 }
}

// Returns the half turns so far, raised to those that are due if this value ends a swing. Such a
// swing is never a slip, even if something slower has pushed the Hilbert transform off center.
inline fn FullSwings.make_up(edit self, turns: Int, value: F64, side: Side) -> Int {
  proved require turns < Int.max_value() and @turns_due < Int.max_value()

  is_extreme = value <= @low or value >= @high
  if not is_extreme or side == @side_of_extreme { return turns }

  made_up = max(turns, @turns_due)
  @turns_due = made_up + 1
  @side_of_extreme = side
  made_up
}

// The turns that are due are no more than the crossings will be at the next extreme.
spec fn FullSwings.can_be_met(self, side: Side, crossings: Int) -> Bool {
  if side.is_positive is none {
    @side_of_extreme == side and @turns_due == 0
  } else {
    @turns_due <= crossings + Int(side == @side_of_extreme)
  }
}
