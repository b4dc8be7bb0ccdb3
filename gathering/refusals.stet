// What can't be gathered, and why.

import ../emd { Decomposition }
import ../sifting/floats { are_finite }
import ./terms { are_listed_once, is_whole_and_finite }

pub type Refusal =
  | wrong_length(Int)       // This oscillation's values differ in length from the trend.
  | values_not_finite(Int)  // This oscillation's values hold a NaN or an infinity.
  | trend_not_finite
  | empty_group(Int)   // The group at this index lists no oscillations.
  | out_of_range(Int)  // No oscillation has this number.
  | listed_twice(Int)  // This number is in two groups, or twice in one.
  | overflow           // A result would be too large for an F64.

pub Refusal is Shown {
  fn text(self) -> Text {
    match self {
      :wrong_length(number) => "oscillation {number} and the trend differ in length"
      :values_not_finite(number) => "oscillation {number} has a value that isn't a finite number"
      :trend_not_finite => "the trend has a value that isn't a finite number"
      :empty_group(index) => "the group at index {index} is empty"
      :out_of_range(number) => "there's no oscillation {number}"
      :listed_twice(number) => "oscillation {number} is listed twice"
      :overflow => "a result is too large for a 64-bit float"
    }
  }
}

pub fn check_decomposition(found: Decomposition) fails Refusal {
  claim succeeds == is_whole_and_finite(found)

  for number, oscillation in found.oscillations {
    if oscillation.values.size != found.trend.size { fail :wrong_length(number) }
    if not are_finite(oscillation.values) { fail :values_not_finite(number) }
  }

  if not are_finite(found.trend) { fail :trend_not_finite }
}

// `count` is the number of oscillations.
pub fn check_groups(groups: [List<Int>], count: Size) fails Refusal {
  claim succeeds == are_listed_once(groups, count)

  var is_listed = List.filled(count, false)
  for index, group in groups {
    if group.is_empty() { fail :empty_group(index) }
    for at, number in group {
      invariant every n in 0..count {
        is_listed[n] == (group[..at].has(n) or any b in 0..index { groups[b].has(n) })
      }

      if not (0 <= number < count) { fail :out_of_range(number) }
      if is_listed[number] { fail :listed_twice(number) }
      is_listed[number] = true
    }
  }
}
