import ../tests/by_hand { built, three_oscillations, times }

fn joined(found: Decomposition, least: F64) -> List<List<Int>> {
  join_alike(found, least).map(group => group.members)
}

test "the faster pair is joined on a tie, and then compared afresh" {
  found = three_oscillations(each(1.0, 0.3, 3e307, 5e-324))
  expect joined(found, 0.8) == [[0], [1], [2]]
  expect joined(found, 0.165) == [[0, 1], [2]]
  expect joined(found, 0.164) == [[0, 1, 2]]
}

test "a tie doesn't depend on the oscillations' sizes" {
  (a, c) = (F64(each(4..8)), F64(each(1..8)))
  expect joined(built([[a, -a, a, -a], [2.0, 0.0, 0.0, -2.0], [c, c, -c, -c]]), 0.5)
    == [[0, 1], [2]]
}

test "the likest pair is joined first, even if it's the slower" {
  expect joined(built([[9.0, 0.0], [1.0, 2.0], [0.0, 9.0]]), 0.2) == [[0], [1, 2]]
}

test "a join can make the faster neighbor alike" {
  expect joined(built([[0.0, 1.0], [2.0, 0.0], [2.0, 2.0]]), 0.4) == [[0, 1, 2]]
}

test "a likeness that just reaches the setting is enough" {
  found = built([[1.0, 1.0, 1.0, 1.0], [1.0, 0.0, 0.0, 0.0]])
  expect joined(found, 0.5) == [[0, 1]]
  expect joined(found, (0.5).nextafter(1.0)) == [[0], [1]]
}

test "opposites aren't joined, and nor is anything across zeros" {
  wave = [1.0, -2.0, 3.0]
  found = built([times(wave, -1.0), wave, times(wave, 0.0), wave])
  expect joined(found, 5e-324) == [[0], [1], [2], [3]]
}

test "tiny oscillations are compared as well as the huge ones beside them" {
  found = built([[1e300, 1e300], [1e-300, -1e-300], [3e-300, -3e-300]])
  expect joined(found, 1.0) == [[0], [1, 2]]
}
