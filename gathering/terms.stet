// What a valid decomposition, a group and a sum are, for claims. Nothing here is shared with the
// code that gathers.

import ../emd { Decomposition, Gathered, Rhythm }
import ../sifting/definitions { counts_as_clean, is_finite_series }

pub spec fn is_whole_and_finite(found: Decomposition) -> Bool {
  is_finite_series(found.trend, found.trend.size)
    and every each in found.oscillations { is_finite_series(each.values, found.trend.size) }
}

pub spec fn are_in_range(numbers: [Int], count: Int) -> Bool {
  every number in numbers { 0 <= number < count }
}

pub spec fn is_finite_rhythm(rhythm: Rhythm, size: Int) -> Bool {
  is_finite_series(rhythm.values, size)
    and is_finite_series(rhythm.frequency, size)
    and is_finite_series(rhythm.amplitude, size)
    and rhythm.typical_frequency.is_finite()
    and rhythm.share.is_finite()
}

pub spec fn has_right_mark(rhythm: Rhythm) -> Bool {
  rhythm.is_clean == counts_as_clean(rhythm.values)
}

// The numbers of at least one oscillation, in rising order.
pub spec fn is_group(members: [Int], count: Int) -> Bool {
  members.size > 0 and are_in_range(members, count) and every later in 0..members.size {
    every earlier in 0..later { members[earlier] < members[later] }
  }
}

// No group is empty, and each number is in range and appears in only one place.
pub spec fn are_listed_once(groups: [List<Int>], count: Int) -> Bool {
  every a, group in groups {
    group.size > 0 and are_in_range(group, count) and every i, number in group {
      not group[..i].has(number) and every b in 0..a { not groups[b].has(number) }
    }
  }
}

// The first group has the lower first number, and no number is in both.
pub spec fn comes_before(first: [Int], second: [Int]) -> Bool {
  first.size > 0
    and second.size > 0
    and first[0] < second[0]
    and every number in first { not second.has(number) }
}

// No oscillation is in two rhythms, or twice in one, and they're all in order.
pub spec fn are_apart(rhythms: [Rhythm], count: Int) -> Bool {
  (every rhythm in rhythms { is_group(rhythm.members, count) }) and every later in 0..rhythms.size {
    every earlier in 0..later {
      comes_before(rhythms[earlier].members, rhythms[later].members)
    }
  }
}

pub spec fn in_no_rhythm(rhythms: [Rhythm], count: Int) -> [Int] {
  range_list(0, count).filter(number => not rhythms.any(rhythm => rhythm.members.has(number)))
}

// Each value is what adding up the members in order gives, unless that overflows somewhere.
pub spec fn is_sum_of(values: [F64], found: Decomposition, members: [Int]) -> Bool {
  (any i in 0..values.size { not sum_at(found, members, i).is_finite() })
    or every i, value in values { identical(value, sum_at(found, members, i)) }
}

pub spec fn sum_at(found: Decomposition, members: [Int], i: Int) -> F64 {
  last = members.last() else return 0.0
  sum_at(found, members[..members.size - 1], i) + sample(found, last, i)
}

spec fn sample(found: Decomposition, number: Int, i: Int) -> F64 {
  oscillation = found.oscillations.get(number) else return F64.nan()
  oscillation.values.get(i) else F64.nan()
}

// Each oscillation is added into exactly one rhythm, or else into the leftover.
pub spec fn uses_each_once(gathered: Gathered, found: Decomposition) -> Bool {
  count = found.oscillations.size
  are_apart(gathered.rhythms, count)
    and (every rhythm in gathered.rhythms { is_sum_of(rhythm.values, found, rhythm.members) })
    and is_sum_of(gathered.leftover, found, in_no_rhythm(gathered.rhythms, count))
}
