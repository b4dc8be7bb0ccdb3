// A group of oscillations, and what's measured from their sum. Each group is kept at a scale of its
// own, so that no square overflows or underflows, however far apart the groups are in size.

import math
import ../emd { Decomposition }
import ../frequency/instantaneous { Measures }
import ../frequency/typical
import ../sifting/floats { Scaled }
import ./likeness { Precise, sum_of_products }
import ./sums
import ./terms { are_in_range, comes_before, is_group, is_whole_and_finite }

// The group's values are `scaled` times 2^exponent, and the largest of `scaled` is from 1/2 to 1 in
// size, unless they're all zeros. `energy` is that of `scaled`.
pub data Group { members: List<Int>, scaled: List<F64>, exponent: Exponent, energy: Precise }

// All that's measured from a group's sum, with frequencies in cycles per sample. An amplitude
// that's too large is an infinity.
pub data Summary { frequency: List<F64>, amplitude: List<F64>, typical_frequency: F64 }

type Exponent = Int where -1200 <= it <= 1200

pub fn Group.new(found: Decomposition, take members: List<Int>) -> Group {
  proved require is_whole_and_finite(found), are_in_range(members, found.oscillations.size)
  claim result.members == old members and result.scaled.size == found.trend.size

  sum = sums.add_up(found, members)
  Scaled { values: scaled, exponent } = Scaled(sum.values)
  energy = sum_of_products(scaled, scaled)
  Group { members, scaled, exponent: sum.exponent + exponent, energy }
}

pub spec fn Group.is_from(self, found: Decomposition) -> Bool {
  is_group(@members, found.oscillations.size) and @scaled.size == found.trend.size
}

pub spec fn are_in_order(groups: [Group]) -> Bool {
  every later in 0..groups.size {
    every earlier in 0..later { comes_before(groups[earlier].members, groups[later].members) }
  }
}

pub fn Group.likeness(self, other: Group) -> F64 {
  require other.scaled.size == @scaled.size

  likeness.from_sums(sum_of_products(@scaled, other.scaled), @energy, other.energy)
}

pub fn Group.summarize(self) -> Summary {
  claim result.frequency.size == @scaled.size and result.amplitude.size == @scaled.size

  Measures { frequency, amplitude } = instantaneous.measure(@scaled)
  typical_frequency = typical.frequency_of(@scaled, frequency, amplitude)
  Summary { frequency, amplitude: amplitude.map(each => each.ldexp(@exponent)), typical_frequency }
}

// Whether white noise with a standard deviation of `hiss` could have made the group.
pub fn Group.could_be_hiss(self, summary: Summary, hiss: F64) -> Bool {
  cycles = summary.typical_frequency * F64(@scaled.size)

  // If this overflows or underflows, it's so far from the energy that the answer is still right.
  scaled_hiss = hiss.ldexp(-@exponent)
  @energy.high <= scaled_hiss * scaled_hiss * (3.0 * cycles + 30.0)
}

// Returns each group's energy over the total, or zeros if there's no energy at all.
pub fn shares(groups: [Group]) -> List<F64> {
  // A group of zeros has no scale, and its exponent could hide tiny groups.
  exponents =
    groups.filter_map(group => if group.energy.high > 0.0 { group.exponent } else { none })
  top = exponents.max() else return List.filled(groups.size, 0.0)
  energies = groups.map(group => group.energy.high.ldexp(2 * (group.exponent - top)))
  total = math.exact_sum(energies)
  energies.map(energy => energy / total)
}
