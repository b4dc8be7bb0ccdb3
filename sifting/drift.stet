// Keeps a drift out of the oscillations. Where a drift is level, the shallowest wiggle makes
// turning points, and envelopes through those can take its whole rise or fall for a cycle.

import ./envelopes
import ./moves { Move, moves_lie_within }
import ./ripples
import ./shape
import ./sift
import ./spread

// An oscillation may swing this many times as far as the wiggles are deep. With more room, what one
// oscillation takes of the drift leaves deeper wiggles, which let the next one take more.
const most_swing = 3.0

// A rhythm on a steep drift makes shallow wiggles too, but they repeat. This many moves are three
// wiggles and what lies between them.
const steady_moves = 5

// Where there are too few moves to tell, those that repeat get this many times the usual room.
const benefit_of_doubt = 4.0

// What keeps a remainder from being a trend. Flattening its `moves` by `depth` would make it one.
// An oscillation that's taken off it may swing as far as `allowed_swing`.
data Wiggles { moves: List<Move>, depth: F64, allowed_swing: F64 }

// Returns a remainder's slow part, without noise, and with the remainder's drift still in it.
pub fn sift_keeping_drift(
  remainder: [F64],
  ripple_depth: F64,
  settings: sift.Settings,
) -> List<F64> {
  claim result.size == remainder.size

  keep_in(sift.slow_part(remainder, ripple_depth, settings), remainder, ripple_depth, settings)
}

// Returns the proposed slow part of a remainder, unless that makes an oscillation of its drift.
// Then it returns one that leaves the drift in.
pub fn keep_in(
  take proposed: List<F64>,
  remainder: [F64],
  ripple_depth: F64,
  settings: sift.Settings,
) -> List<F64> {
  require proposed.size == remainder.size
  claim result.size == remainder.size

  wiggles = wiggles_outswung_by(proposed, remainder) else return proposed
  slow = sift_wiggles_alone(remainder, wiggles, ripple_depth, settings)

  // Beside a sharp bend, sifting can make new wiggles as fast as it removes them. Leveling is
  // cruder, but always gets somewhere.
  turns_left = shape.count_turning_points(ripples.flattened(slow, ripple_depth))
  if turns_left < moves.turning_points_between(wiggles.moves) { return slow }
  without_shallowest(remainder, wiggles.moves, wiggles.depth)
}

// Returns the remainder's wiggles if the proposal takes off an oscillation that swings further than
// they allow, or none if the proposal can stand.
fn wiggles_outswung_by(proposed: [F64], remainder: [F64]) -> Wiggles? {
  require proposed.size == remainder.size
  claim if result is some(wiggles) { moves_lie_within(wiggles.moves, remainder.size) }

  fast = List.filled_by(remainder.size, i => remainder[i] - proposed[i])
  swing = ripples.magnitude(fast)
  if not swing.is_finite() { return none }

  all = moves.made_by(remainder)
  depth = try depth_of_wiggles(all, swing / most_swing)
  allowed_swing = most_swing * max(depth, max(swing_of_wiggles(all, depth), steady_swing(fast)))
  if swing <= allowed_swing { none } else { Wiggles { moves: all, depth, allowed_swing } }
}

// Returns the slow part that's left if the remainder's steep moves are set aside for the sifting.
fn sift_wiggles_alone(
  remainder: [F64],
  wiggles: Wiggles,
  ripple_depth: F64,
  settings: sift.Settings,
) -> List<F64> {
  proved require moves_lie_within(wiggles.moves, remainder.size)
  claim result.size == remainder.size

  steep = steep_part(remainder, wiggles.moves, wiggles.allowed_swing, wiggles.depth)
  var gentle = List.filled_by(remainder.size, i => remainder[i] - steep[i])
  ripples.flatten(edit gentle, ripple_depth)
  var slow = sift.slow_part(gentle, ripple_depth, settings)
  for i, edit value in slow { value += steep[i] }
  slow
}

// Returns the depth of the wiggles that keep a series from being a trend, or none if they're deeper
// than `deepest`.
fn depth_of_wiggles(all: [Move], deepest: F64) -> F64? {
  levels = all.first_items(1).map(move => move.from) + all.map(move => move.to)
  if envelopes.has_wiggles(levels, deepest) { return none }

  var too_shallow = 0.0, enough = deepest
  for _ in 0..60 {
    middle = (too_shallow + enough) / 2.0
    if envelopes.has_wiggles(levels, middle) { too_shallow = middle } else { enough = middle }
  }

  enough
}

// Returns how far an oscillation swings where it's steady, or 0 if it never is. Sifting can follow
// a rhythm beyond the wiggles that it makes, above all with noise.
fn steady_swing(fast: [F64]) -> F64 {
  // Leftover noise would break the cycles up.
  outline = ripples.flattened(fast, spread.standard_deviation(fast) / 2.0)
  moves.steady_height(moves.made_by(outline), steady_moves) / 2.0
}

// Returns how far the rhythm could swing that makes the wiggles, going by those that repeat.
fn swing_of_wiggles(all: [Move], depth: F64) -> F64 {
  whole_moves = max(all.size - 2, 0)
  swing = moves.steady_height(all, min(whole_moves, steady_moves)) / 2.0
  if whole_moves < steady_moves { min(swing, benefit_of_doubt * depth) } else { swing }
}

// Returns a curve that makes nearly all of each move that's higher than `allowed`, and is level
// elsewhere. Without it, the series turns in the same places, and those moves are wiggles too.
fn steep_part(series: [F64], all: [Move], allowed: F64, depth: F64) -> List<F64> {
  proved require moves_lie_within(all, series.size)
  claim result.size == series.size

  var steep = List.filled(series.size, 0.0)
  for k, move in all {
    left = min(depth, moves.least_beside(all, k))
    share = if move.height() > allowed { 1.0 - left / move.height() } else { 0.0 }
    for i in move.start..=move.end {
      steep[i] = steep[move.start] + share * (series[i] - move.from)
    }
  }

  steep
}

// Levels off each wiggle that's no deeper than the moves beside it, at its middle. They all go the
// same way as the shallowest, so that what's taken off is clean.
fn without_shallowest(series: [F64], all: [Move], depth: F64) -> List<F64> {
  proved require moves_lie_within(all, series.size)
  claim result.size == series.size

  var flat = copy series
  shallowest = all.find_min_by(move => move.height()) else return flat
  for k in shallowest % 2..all.size by 2 {
    move = all[k]
    if move.height() > min(depth, moves.least_beside(all, k)) { continue }

    (level, is_fall) = (move.from / 2.0 + move.to / 2.0, move.to < move.from)
    for i in all[max(k - 1, 0)].start..=all[min(k + 1, all.size - 1)].end {
      has_reached = i >= move.start or (series[i] > level) == is_fall
      has_left = i > move.end and (series[i] > level) == is_fall
      if has_reached and not has_left { flat[i] = level }
    }
  }

  flat
}
