// Joining and setting aside, as a caller sees them.

import emd { Decomposition, Gathered, Gathering }
import ./by_hand { built, three_oscillations, times, twice }
import ./checked
import ./gathering_rules { members_of, shares_of }
import ./signals { tone }

test "the settings decide the groups and the shares, at any scale" {
  factor = (1.0).ldexp(each(0, 1000, -1000, -1074))
  found = three_oscillations(factor)

  plain = emd.gather(found, 1.0)
  expect plain == checked.gather(found)
  expect members_of(plain) == [[0, 1], [2]] and shares_of(plain) == [37.0 / 62.0, 25.0 / 62.0]
  expect plain.rhythms[0].values == times(twice([7.0, -5.0, 5.0, -7.0]), factor)
  expect plain.leftover == List.filled(8, 0.0)

  eager = checked.gather(found, Gathering { likeness: 0.1 })
  expect members_of(eager) == [[0, 1, 2]] and shares_of(eager) == [1.0]

  strict = checked.gather(found, Gathering { likeness: 0.8 })
  expect shares_of(strict) == [25.0 / 52.0, 2.0 / 52.0, 25.0 / 52.0]

  loud = checked.gather(found, Gathering { likeness: 0.8, least_share: 0.05 })
  expect members_of(loud) == [[0], [2]] and shares_of(loud) == [25.0 / 52.0, 25.0 / 52.0]
  expect loud.leftover == found.oscillations[1].values
}

test "a share that equals the least is kept" {
  found = built([[3.0, 0.0], [0.0, 1.0]])
  expect members_of(checked.gather(found, Gathering { least_share: 0.1 })) == [[0], [1]]
  just_over = (0.1).nextafter(1.0)
  expect members_of(checked.gather(found, Gathering { least_share: just_over })) == [[0]]
  expect shares_of(checked.gather(built([tone(50, 7.0)]), Gathering { least_share: 1.0 })) == [1.0]
}

test "a least share of 0 keeps the faintest group, but not one of zeros" {
  found = built([[1e300, 1e300], [0.0, 0.0], [5e-324, -5e-324]])
  expect members_of(checked.gather(found, Gathering { least_share: 0.0 })) == [[0], [2]]
}

test "hiss accounts for 3 of its variances for each cycle and 30 more, at any scale or rate" {
  // The energy is 200 in 10 cycles, so the limit is a hiss of the square root of 200 / 60.
  (factor, sample_rate) = (each(1.0, 1e300, 1e-300), each(1.0, 5e-324, F64.max_value()))
  found = built([tone(400, 40.0, factor)])
  expect emd.gather(found, sample_rate, Gathering { hiss: 1.82 * factor }).rhythms.size == 1
  expect emd.gather(found, sample_rate, Gathering { hiss: 1.83 * factor }).rhythms.size == 0
}

test "hiss is judged rightly however far it is from the samples in size" {
  expect checked.gather(built([tone(50, 7.0, 1e-300)]), Gathering { hiss: 1e300 }).rhythms.size == 0
  expect checked.gather(built([tone(50, 7.0, 1e300)]), Gathering { hiss: 1e-300 }).rhythms.size == 1
}

test "a tone's false oscillations are set aside" {
  found = emd.decompose(tone(2000, 4.41))
  expect found.oscillations.size == 10

  gathered = checked.gather(found)
  expect members_of(gathered) == [[0]]
  (rhythm, oscillation) = (gathered.rhythms[0], found.oscillations[0])
  expect rhythm.values == oscillation.values and rhythm.is_clean == oscillation.is_clean
  expect rhythm.frequency == oscillation.frequency and rhythm.amplitude == oscillation.amplitude
  expect rhythm.share > 0.998 and 0.225 <= rhythm.typical_frequency <= 0.228
}

test "a rhythm or a leftover that's too large is refused" {
  huge = twice(twice([1e308, -1e308]))
  expect emd.gather(built([huge, huge]), 1.0) fails :overflow
  expect emd.gather(built([huge, huge]), 1.0, Gathering { hiss: 1.7e308 }) fails :overflow
}

test "a group that's too large isn't refused if it cancels in the leftover" {
  huge = twice(twice([1e308, -1e308]))
  found = built([huge, huge, times(huge, -1.0)])
  expect checked.gather(found, Gathering { least_share: 1.0 }).leftover == huge
}

test "gather refuses an altered decomposition" {
  short = Decomposition { ..three_oscillations(), trend: List.filled(7, 0.0) }
  expect emd.gather(short, 1.0) fails :wrong_length(0)

  var spoiled = three_oscillations()
  spoiled.oscillations[1].values[3] = F64.nan()
  expect emd.gather(spoiled, 1.0) fails :values_not_finite(1)
}

test "a series that's all trend has no rhythms" {
  expect checked.gather(emd.decompose([1.0, 2.0, 3.0]))
    == Gathered { rhythms: [], leftover: [0.0, 0.0, 0.0], trend: [1.0, 2.0, 3.0] }
  expect checked.gather(emd.decompose([])) == Gathered { rhythms: [], leftover: [], trend: [] }
}
