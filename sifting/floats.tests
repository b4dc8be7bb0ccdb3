test "a series of any size scales to the same values, and back exactly" {
  exponent = each(0, 1021, -1074)
  series = [3.0, -6.0, 0.0].map(value => value.ldexp(exponent))
  scaled = Scaled(series)
  expect scaled.values == [0.375, -0.75, 0.0] and scaled.scale(series[0]) == 0.375
  expect scaled.values.map(value => scaled.unscale(value)) == series
}

test "zeros aren't scaled" {
  expect Scaled([0.0]) == Scaled { values: [0.0], exponent: 0 }
}
