import ../tests/rules { count_turns }

fn heights(series: [F64]) -> List<F64> { made_by(series).map(move => move.height()) }

test "moves run from one turning point to the next, through any pause" {
  expect heights([]) == [] and heights([3.0]) == [0.0]
  expect heights([0.0, 1.0, 1.0, 4.0, 4.0, 2.0, 3.0]) == [4.0, 2.0, 1.0]
}

test "there's a turning point between each move and the next" (levels: List<i8>) {
  series = levels.map(level => F64(level))
  expect turning_points_between(made_by(series)) == count_turns(series)
}

test "the move beside an end has only one neighbor" {
  moves = made_by([0.0, 4.0, 2.0, 3.0])
  expect [0, 1, 2].map(k => least_beside(moves, k)) == [2.0, 1.0, 2.0]
}

test "moves are steady if they repeat to within a quarter, leaving out those at the ends" {
  expect steady_height(made_by([-50.0, 4.0, 3.0, 7.0, 6.0, 11.0, 10.0, 99.0]), 5) == 5.0
  expect steady_height(made_by([-50.0, 4.0, 3.0, 7.0, 6.0, 11.5, 10.5, 99.0]), 5) == 0.0
}

test "moves that are alike in height aren't steady unless they last as long" {
  expect steady_height(made_by([0.0, 4.0, 3.0, 7.0, 6.0, 7.0, 8.0, 10.0, 9.0, 99.0]), 5) == 0.0
}
