import ../tests/signals { Level, series_of }

fn plain_sign_changes(numbers: [Int]) -> Int {
  var signs = numbers.filter(number => number != 0).map(number => number > 0)
  signs.dedup()
  max(signs.size - 1, 0)
}

test count_turning_points {
  []                        => 0
  [1.0, 2.0]                => 0
  [0.0, 1.0, 0.0]           => 1
  [0.0, 1.0, 1.0, 0.0]      => 1
  [0.0, 1.0, 1.0, 2.0]      => 0
  [1.0, 1.0, 0.0, 0.0]      => 0
  [0.0, 2.0, 1.0, 3.0, 0.0] => 3
}

test count_zero_crossings {
  []                    => 0
  [1.0, -1.0, 1.0]      => 2
  [1.0, 0.0, 0.0, -1.0] => 1
  [1.0, 0.0, 1.0]       => 0
  [1.0, -0.0, 1.0]      => 0
  [0.0, 1.0, 0.0]       => 0
  [1e-300, -1e-300]     => 1
}

test is_clean {
  [-1.0, 1.0, -1.0, 1.0]      => true
  [0.0, 1.0, -1.0, 0.0]       => true
  [-1.0, 2.0, 1.0, 2.0, -1.0] => true
  [1.0, 2.0, 1.0, 2.0]        => false
}

test "a flat turn lies at the middle of its run" {
  turns = find_turns([0.0, 2.0, 2.0, -1.0, -1.0, -1.0, 3.0, 0.0])
  expect turns.peaks == [Point { at: 1.5, value: 2.0 }, Point { at: 6.0, value: 3.0 }]
  expect turns.troughs == [Point { at: 4.0, value: -1.0 }]
}

test "the counts agree with a plain model" (levels: List<Level>) {
  series = series_of(levels)
  steps = List.filled_by(max(levels.size - 1, 0), i => levels[i + 1] - levels[i])
  expect count_zero_crossings(series) == plain_sign_changes(levels.map(level => Int(level)))
  expect count_turning_points(series) == plain_sign_changes(steps)

  turns = find_turns(series)
  expect turns.peaks.size + turns.troughs.size == plain_sign_changes(steps)
}
