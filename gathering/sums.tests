import ../tests/by_hand { built, three_oscillations, twice }

test "only the members are added up" {
  found = three_oscillations()
  expect add_up(found, []).samples() == List.filled(8, 0.0)
  expect add_up(found, [1]).samples() == found.oscillations[1].values
  expect add_up(found, [0, 2]).samples() == twice([10.0, 0.0, 0.0, -10.0])
}

test "the smallest floats are kept beside the largest" {
  found = built([[F64.max_value(), 5e-324], [0.0, 5e-324]])
  expect add_up(found, [0, 1]).samples() == [F64.max_value(), 1e-323]
}

test "a sum may be too large on the way" {
  found = built([[1e308, 1.0], [1e308, 2.0], [-1e308, 3.0]])
  expect add_up(found, [0, 1]).samples() == [F64.infinity(), 3.0]
  expect add_up(found, [0, 1, 2]).samples() == [1e308, 6.0]
}
