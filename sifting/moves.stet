// Reads a series as the moves that it makes from one turning point to the next.

import ./shape

// A rise or a fall, from sample `start` to sample `end`.
pub data Move { start: Size, end: Size, from: F64, to: F64 }

// Returns the moves in order. The ends of the series cut the first and the last one short.
pub fn made_by(series: [F64]) -> List<Move> {
  claim moves_lie_within(result, series.size)

  var moves = List<Move>(), start = 0
  _ = shape.walk_turns(series, turn => {
    moves.push(Move { start, end: turn.last, from: series[start], to: series[turn.last] })
    start = turn.last
  })

  last = series.last() else return moves
  moves.push(Move { start, end: series.size - 1, from: series[start], to: last })
  moves
}

pub spec fn moves_lie_within(moves: [Move], size: Int) -> Bool {
  every move in moves { move.start <= move.end < size }
}

pub fn Move.height(self) -> F64 { (@to - @from).abs() }

// Each move but the last ends at a turning point.
pub fn turning_points_between(moves: [Move]) -> Size { max(moves.size - 1, 0) }

// Returns the height of the lower of the moves before and after move k.
pub fn least_beside(moves: [Move], k: Size) -> F64 {
  [k - 1, k + 1].filter_map(beside => moves.get(beside)?.height()).min() else F64.infinity()
}

// Returns the greatest height among `count` whole moves in a row whose rises are alike, and whose
// falls are too, or 0 if there are none.
pub fn steady_height(moves: [Move], count: Size) -> F64 {
  var greatest = 0.0
  for start in 1..moves.size - count {
    run = moves[start..start + count]
    if is_steady(run) {
      for move in run { greatest = max(greatest, move.height()) }
    }
  }

  greatest
}

fn is_steady(run: [Move]) -> Bool {
  for k in 2..run.size {
    (a, b) = (run[k - 2], run[k])
    (a_length, b_length) = (F64(a.end - a.start), F64(b.end - b.start))
    lasts_as_long = (a_length - b_length).abs() <= 1.0 or are_alike(a_length, b_length)
    if not (lasts_as_long and are_alike(a.height(), b.height())) { return false }
  }

  true
}

fn are_alike(a: F64, b: F64) -> Bool { max(a, b) <= 1.25 * min(a, b) }
