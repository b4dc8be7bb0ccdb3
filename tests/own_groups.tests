// Gathering the groups that a caller lists.

import emd { Options, Refusal }
import ./by_hand { built, three_oscillations, times, twice }
import ./checked
import ./gathering_rules { members_of, shares_of }
import ./signals { chirp, plus, tone, white_noise }

test "my groups become rhythms, ordered by their lowest numbers, at any scale" {
  factor = (1.0).ldexp(each(0, 1000, -1000))
  found = three_oscillations(factor)

  apart = checked.gather_groups(found, [[2], [1]])
  expect members_of(apart) == [[1], [2]]
  expect shares_of(apart) == [2.0 / 52.0, 25.0 / 52.0]
  expect apart.leftover == found.oscillations[0].values

  together = checked.gather_groups(found, [[2, 0]])
  expect members_of(together) == [[0, 2]]
  expect shares_of(together) == [25.0 / 26.0]
  expect members_of(checked.gather_groups(found, [[1], [2, 0]])) == [[0, 2], [1]]

  nothing = checked.gather_groups(found, [])
  expect nothing.rhythms == []
  expect nothing.leftover == times(twice([12.0, 0.0, 0.0, -12.0]), factor)
}

test "a group that's empty, out of range or lists a number again is refused" {
  found = three_oscillations()
  expect emd.gather_groups(found, 1.0, [[0, 1], [1]]) fails :listed_twice(1)
  expect emd.gather_groups(found, 1.0, [[2, 0, 2]]) fails :listed_twice(2)
  expect emd.gather_groups(found, 1.0, [[3]]) fails :out_of_range(3)
  expect emd.gather_groups(found, 1.0, [[0, -1]]) fails :out_of_range(-1)
  expect emd.gather_groups(found, 1.0, [[0], []]) fails :empty_group(1)
}

test "two clean oscillations needn't make a clean rhythm" {
  found = emd.decompose(plus(chirp(), tone(4000, 1000.0 / 3.0)))
  expect found.oscillations[0].is_clean and found.oscillations[1].is_clean
  expect not checked.gather_groups(found, [[0, 1]]).rhythms[0].is_clean
}

test "a rhythm of one oscillation is measured exactly as that was" {
  series = times(white_noise(100, 0), each(1.0, 1e300, 1e-315))
  found = emd.decompose(series, Options { sample_rate: 44.1 })
  for number, oscillation in found.oscillations {
    rhythm = checked.gather_groups(found, [[number]], 44.1).rhythms[0]
    expect rhythm.values == oscillation.values and rhythm.is_clean == oscillation.is_clean
    expect rhythm.frequency == oscillation.frequency and rhythm.amplitude == oscillation.amplitude
  }
}

test "a rhythm's measures are those of its sum, and its loud part sets its typical frequency" {
  // Each half is an oscillation of its own. The second is twice as fast, with 9 times the energy.
  silence = List.filled(1000, 0.0)
  found = built([silence + tone(1000, 20.0, 3.0), tone(1000, 40.0) + silence])
  rhythm = checked.gather_groups(found, [[0, 1]], 40.0).rhythms[0]
  expect rhythm.frequency[500].is_near(1.0, 0.01) and rhythm.frequency[1500].is_near(2.0, 0.01)
  expect rhythm.amplitude[500].is_near(1.0, 0.01) and rhythm.amplitude[1500].is_near(3.0, 0.01)
  expect rhythm.typical_frequency.is_near(1.9, 0.01)
}

test "a group of zeros is a rhythm, with no frequency and no share" {
  rhythm = checked.gather_groups(built([tone(50, 7.0), tone(50, 7.0, -1.0)]), [[0, 1]]).rhythms[0]
  expect rhythm.typical_frequency == 0.0 and rhythm.share == 0.0
}

test "oscillations of one sample, or of none, are gathered" {
  rhythm = checked.gather_groups(built([[-1.0], [-2.0]]), [[0, 1]]).rhythms[0]
  expect rhythm.values == [-3.0] and rhythm.frequency == [0.0] and rhythm.amplitude == [3.0]
  expect shares_of(checked.gather_groups(built([[], []]), [[1]])) == [0.0]
}

test "only what I'd get back can be too large" {
  huge = twice(twice([1e308, -1e308]))
  found = built([huge, huge, times(huge, -1.0)])
  expect emd.gather_groups(found, 1.0, [[0, 1]]) fails :overflow
  expect emd.gather_groups(found, 1.0, [[2]]) fails :overflow
  expect checked.gather_groups(found, [[0, 1, 2]]).rhythms[0].values == huge
  expect checked.gather_groups(found, []).leftover == huge

  square = built([twice([1.7e308, 1.7e308, -1.7e308, -1.7e308])])
  expect emd.gather_groups(square, 1.0, [[0]]) fails :overflow  // Its amplitude doesn't fit.
  expect checked.gather_groups(square, []).leftover == square.oscillations[0].values
}

test "gather_groups refuses an altered decomposition" {
  var found = three_oscillations()
  found.trend[7] = F64.infinity()
  expect emd.gather_groups(found, 1.0, []) fails :trend_not_finite
  found.oscillations[2].values[0] = F64.nan()
  expect emd.gather_groups(found, 1.0, []) fails :values_not_finite(2)
  found.oscillations[1].values.push(0.0)
  expect emd.gather_groups(found, 1.0, [[]]) fails :wrong_length(1)
}

test "each refusal says what went wrong" {
  expect "{Refusal.wrong_length(2)}" == "oscillation 2 and the trend differ in length"
  expect "{Refusal.values_not_finite(1)}" == "oscillation 1 has a value that isn't a finite number"
  expect "{Refusal.trend_not_finite}" == "the trend has a value that isn't a finite number"
  expect "{Refusal.empty_group(0)}" == "the group at index 0 is empty"
  expect "{Refusal.out_of_range(3)}" == "there's no oscillation 3"
  expect "{Refusal.listed_twice(1)}" == "oscillation 1 is listed twice"
  expect "{Refusal.overflow}" == "a result is too large for a 64-bit float"
}
