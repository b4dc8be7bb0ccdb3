import ../tests/by_hand { built, three_oscillations }

fn shares_of(found: Decomposition, lists: [List<Int>]) -> List<F64> {
  shares(lists.map(members => Group(found, members)))
}

test "a share is a group's energy over the total, at any scale" {
  found = three_oscillations((1.0).ldexp(each(0, 1000, 1021, -1000, -1074)))
  expect shares_of(found, [[0], [1], [2]]) == [25.0 / 52.0, 2.0 / 52.0, 25.0 / 52.0]
  expect shares_of(found, [[0, 1], [2]]) == [37.0 / 62.0, 25.0 / 62.0]
  expect shares_of(found, [[0, 2], [1]]) == [25.0 / 26.0, 1.0 / 26.0]
}

test "with no energy, every share is 0" {
  expect shares_of(built([[0.0], [1.0], [-1.0]]), [[0], [1, 2]]) == [0.0, 0.0]
}

test "a group of zeros doesn't hide a tiny one" {
  expect shares_of(built([[0.0], [5e-324]]), [[0], [1]]) == [0.0, 1.0]
}
