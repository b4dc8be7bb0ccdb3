import ../tests/signals { distance, tone }

type Length = Int where 1 <= it <= 300

test "a tone is carried on in step, and fades out" {
  period = each(2.5, 7.3, 40.0)
  whole = tone(203, period, phase: each(0.0, 1.0, 2.0))
  tail = after(whole[..200])
  expect distance(tail[..3], whole[200..]) < 0.02
  expect tail.all(value => value.abs() <= 1.0 + 1e-9)
  expect tail[tail.size - 1].abs() < 0.01
}

test "the pace is that of the last cycle" {
  expect distance(after(tone(100, 10.0) + tone(205, 50.0))[..3], tone(208, 50.0)[205..]) < 0.001
}

test "silence stays silent" { expect after([0.0, 0.0, 0.0]).all(value => value == 0.0) }

test "a curve that's running away is turned back" {
  expect after(List.filled_by(100, i => (F64(i - 99) / 50.0).exp())).all(value => value.abs() < 1.5)
}

// The best fit here is far faster than sampling allows, and would grow without limit.
test "samples that are nothing like a sine don't run away" {
  values = List.filled(200, 0.0) + [1e-3, -1.0]
  expect after(values).all(value => value.abs() < 2.0)
}

// Each run is a level and how long it's held, so a slow wave can end on a steep step.
test "what follows is never much larger than what came before" (
  first: i8,
  runs: List<(i8, Length)>,
  last: i8,
) {
  held = runs.flat_map(((level, length)) => List.filled(length, F64(level)))
  values = [F64(first)] + held + [F64(last)]
  largest = values.map(value => value.abs()).max() else 0.0
  expect after(values).all(value => value.abs() <= 2.0 * largest)
}
