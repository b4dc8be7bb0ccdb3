// Finds where an oscillation still needs sifting. A riding wave is a peak that isn't above zero or
// a trough that isn't below it, and an oscillation that has none is clean.

import ./shape { Point, Turns, points_lie_within }

// How many peaks or troughs away from a riding wave its weight reaches 0. With 1, the fade is so
// abrupt that it often makes new riding waves.
const reach = 2

// Returns a weight for each sample, which is 1 at a riding wave and fades smoothly to 0 around it.
pub fn weights(size: Size, turns: Turns) -> List<F64> {
  proved require points_lie_within(turns.peaks, size) and points_lie_within(turns.troughs, size)
  claim result.size == size

  var weight = List.filled(size, 0.0)
  for k, peak in turns.peaks {
    if peak.value <= 0.0 { raise_around(turns.peaks, k, edit weight) }
  }

  for k, trough in turns.troughs {
    if trough.value >= 0.0 { raise_around(turns.troughs, k, edit weight) }
  }

  weight
}

// Where the series ends within reach, the weight stays at 1 on that side.
fn raise_around(turns: [Point], k: Int, edit weight: [F64]) {
  require 0 <= k < turns.size
  proved require points_lie_within(turns, weight.size)

  (before, center, after) = (turns.get(k - reach), turns[k].at, turns.get(k + reach))
  start = if before is some(turn) { sample_after(turn) } else { 0 }
  end = if after is some(turn) { sample_after(turn) } else { weight.size }
  for i in start..end {
    edge = if F64(i) < center { before } else { after }
    nearness = if edge is some(turn) { (F64(i) - turn.at) / (center - turn.at) } else { 1.0 }
    weight[i] = max(weight[i], nearness * nearness * (3.0 - 2.0 * nearness))
  }
}

inline fn sample_after(turn: Point) -> Int { turn.at.ceil().to_int() else never }
