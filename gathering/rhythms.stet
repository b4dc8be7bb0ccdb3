// Makes rhythms of some groups, and adds the others up as the leftover.

import ../emd { Decomposition, Gathered, Rhythm }
import ../sifting/definitions { is_finite_series }
import ../sifting/floats { are_finite }
import ../sifting/shape
import ./groups { Group, Summary, are_in_order }
import ./refusals { Refusal }
import ./sums
import ./terms {
  are_apart, are_in_range, comes_before, has_right_mark, in_no_rhythm, is_finite_rhythm, is_sum_of,
  is_whole_and_finite, uses_each_once,
}

// `summarize_if_kept` is given each group and its share, and returns none to set the group aside.
// Measuring takes most of the time, so it's done at most once for a group.
pub fn gather(
  found: Decomposition,
  all: [Group],
  sample_rate: F64,
  summarize_if_kept: fn(Group, F64) -> Summary?,
) -> Gathered fails Refusal {
  proved require is_whole_and_finite(found), every group in all { group.is_from(found) }
  proved require are_in_order(all)
  claim if succeeds { uses_each_once(result, found) }
  claim if succeeds {
    every rhythm in result.rhythms {
      is_finite_rhythm(rhythm, found.trend.size) and has_right_mark(rhythm)
    }
  }

  claim if succeeds { is_finite_series(result.leftover, found.trend.size) }
  claim if succeeds { identical(result.trend, found.trend) } else { fails :overflow }

  shares = groups.shares(all)
  var rhythms = List<Rhythm>()
  for k, group in all {
    invariant are_apart(rhythms, found.oscillations.size)
    invariant every rhythm in rhythms {
      is_sum_of(rhythm.values, found, rhythm.members)
        and every later in k..all.size { comes_before(rhythm.members, all[later].members) }
    }

    summary = summarize_if_kept(group, shares[k]) else continue
    rhythms.push(build_or_refuse_rhythm(found, group.members, summary, shares[k], sample_rate))
  }

  numbers = List.filled_by(found.oscillations.size, number => number)
  set_aside = numbers.filter(number => not rhythms.any(rhythm => rhythm.members.has(number)))
  prove set_aside == in_no_rhythm(rhythms, found.oscillations.size)
  leftover = sums.add_up(found, set_aside).samples()
  if not are_finite(leftover) { fail :overflow }
  Gathered { rhythms, leftover, trend: found.trend }
}

// Builds a group's rhythm in the caller's units, or refuses if any of it is too large for an F64.
fn build_or_refuse_rhythm(
  found: Decomposition,
  members: [Int],
  take summary: Summary,
  share: F64,
  sample_rate: F64,
) -> Rhythm fails Refusal {
  proved require is_whole_and_finite(found), are_in_range(members, found.oscillations.size)
  proved require summary.frequency.size == found.trend.size
  proved require summary.amplitude.size == found.trend.size
  claim if succeeds {
    is_finite_rhythm(result, found.trend.size) and has_right_mark(result)
  }

  claim if succeeds { is_sum_of(result.values, found, members) }
  claim if succeeds { result.members == members } else { fails :overflow }

  // A group's scaled values may have lost those that are tiny beside its largest.
  values = sums.add_up(found, members).samples()
  frequency = summary.frequency.map(cycles => cycles * sample_rate)
  typical_frequency = summary.typical_frequency * sample_rate
  if not (are_finite(values) and are_finite(frequency) and are_finite(summary.amplitude)) {
    fail :overflow
  }

  if not are_finite([typical_frequency, share]) { fail :overflow }

  is_clean = shape.is_clean(values)
  Rhythm {
    members,
    values,
    frequency,
    amplitude: summary.amplitude,
    is_clean,
    typical_frequency,
    share,
  }
}
