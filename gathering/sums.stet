// Adds oscillations up, sample by sample, without overflowing on the way.

import ../emd { Decomposition }
import ../sifting/floats { are_finite }
import ./terms { are_in_range, is_sum_of, is_whole_and_finite, sum_at }

// The sum is each of `values` times 2^exponent, which may be too large for an F64.
pub data Sum { values: List<F64>, exponent: Int } where 0 <= exponent <= headroom

// No list has over 2^48 items, so this many halvings make room for any sum.
const headroom = 64

// Adds up the oscillations that have these numbers.
pub fn add_up(found: Decomposition, members: [Int]) -> Sum {
  proved require is_whole_and_finite(found), are_in_range(members, found.oscillations.size)
  claim result.values.size == found.trend.size and is_sum_of(result.samples(), found, members)

  // Halving loses the last bits of the smallest floats, so it's only done when it's needed.
  values = add_up_times(found, members, 1.0)
  if are_finite(values) { return Sum { values, exponent: 0 } }
  Sum { values: add_up_times(found, members, (1.0).ldexp(-headroom)), exponent: headroom }
}

// Returns the sum's samples, with an infinity for any that's too large.
pub fn Sum.samples(self) -> List<F64> {
  if @exponent == 0 { @values } else { @values.map(value => value.ldexp(@exponent)) }
}

fn add_up_times(found: Decomposition, members: [Int], factor: F64) -> List<F64> {
  proved require is_whole_and_finite(found), are_in_range(members, found.oscillations.size)
  claim result.size == found.trend.size
  claim if factor == 1.0 {
    every i, total in result { identical(total, sum_at(found, members, i)) }
  }

  var totals = List.filled(found.trend.size, 0.0)
  for member in members {
    values = found.oscillations[member].values
    for i, edit total in totals { total += factor * values[i] }

    prove every i in 0..totals.size { identical(1.0 * values[i], values[i]) }
  }

  totals
}
