// Counts the half turns of an oscillation's phase. It gains or loses one at each zero crossing, but
// always gains at least one over a swing of full size.

import math { pi }
import ../sifting/definitions { was_positive, zero_crossings }
import ../sifting/shape

// Returns the half turns that the phase has gained by each sample. Each of `angles` is how far it
// is through its half turn.
pub fn gained_by_each_sample(x: [F64], angles: [F64]) -> List<Int> {
  require angles.size == x.size
  claim result.size == x.size
  claim every i, turns in result { turns <= zero_crossings(x[..i + 1]) }

  (gains, is_extreme) = (gains_at_crossings(x, angles), full_extremes(x))

  // The first extreme only starts a swing, so nothing has to have been gained by then.
  var all = List.filled(x.size, 0), turns = 0, due_by_next_extreme = 0
  for i in 0..x.size {
    invariant -i <= turns <= zero_crossings(x[..i]) <= i
    invariant every k in i..x.size {
      if is_extreme[k] { due_by_next_extreme <= zero_crossings(x[..k + 1]) }
    }

    invariant every k in 0..i { all[k] <= zero_crossings(x[..k + 1]) }

    turns += gains[i]

    // A swing of full size is never a slip, even if something slower has pushed the Hilbert
    // transform off center.
    if is_extreme[i] {
      turns = max(turns, due_by_next_extreme)
      due_by_next_extreme = turns + 1
    }

    all[i] = turns
  }

  all
}

// Returns 1 where x crosses zero with the phase going forward, -1 where it slips, and 0 elsewhere.
fn gains_at_crossings(x: [F64], angles: [F64]) -> List<i8> {
  require angles.size == x.size
  claim result.size == x.size
  claim every i, gain in result {
    -1 <= gain <= zero_crossings(x[..i + 1]) - zero_crossings(x[..i])
  }

  var gains = List.filled(x.size, i8(0))
  for i in shape.find_zero_crossings(x) {
    // Samples can't tell a step backward from the rest of a turn forward. An oscillation moves by
    // up to half a turn a sample, so this takes whichever is nearer to that range.
    gains[i] = if angles[i] - angles[i - 1] > pi / 2.0 { -1 } else { 1 }
  }

  gains
}

// Marks the samples at which x reaches half its lowest or highest value, on alternate sides of
// zero. A swing of full size runs from each to the next.
fn full_extremes(x: [F64]) -> List<Bool> {
  claim result.size == x.size
  claim every later in 0..x.size {
    every earlier in 0..later {
      if result[earlier] and result[later] {
        zero_crossings(x[..earlier + 1]) < zero_crossings(x[..later + 1])
      }
    }
  }

  (full_low, full_high) = ((x.min() else 0.0) / 2.0, (x.max() else 0.0) / 2.0)
  var is_extreme = List.filled(x.size, false)
  var is_positive: Bool? = none, was_positive_when_full: Bool? = none
  for i, value in x {
    invariant is_positive == was_positive(x[..i])
    invariant if is_positive is none { was_positive_when_full is none }
    invariant every k in 0..x.size {
      if is_extreme[k] {
        k < i
          and was_positive_when_full is not none
          and zero_crossings(x[..k + 1]) + Int(is_positive != was_positive_when_full)
            <= zero_crossings(x[..i])
      }
    }

    if value > 0.0 or value < 0.0 { is_positive = value > 0.0 }
    if (value <= full_low or value >= full_high) and is_positive != was_positive_when_full {
      is_extreme[i] = true
      was_positive_when_full = is_positive
    }
  }

  is_extreme
}
