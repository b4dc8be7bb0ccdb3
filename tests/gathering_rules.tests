// The rules of any gathering, written plainly and without any of the package's own helpers.

import emd { Decomposition, Gathered, Rhythm }
import math
import ./rules { count_turns, expect_cycles_counted, sign_changes }

pub fn members_of(gathered: Gathered) -> List<List<Int>> {
  gathered.rhythms.map(rhythm => rhythm.members)
}

pub fn shares_of(gathered: Gathered) -> List<F64> { gathered.rhythms.map(rhythm => rhythm.share) }

// README.md's words, for a sample rate of 1 and values of an ordinary size.
pub fn typical_frequency(rhythm: Rhythm) -> F64 {
  (values, frequency) = (rhythm.values, rhythm.frequency)
  var bounds = List<Int>(), last_value = 0.0
  for i, value in values {
    if value * last_value < 0.0 {
      is_end = bounds.last() is some(start)
        and value * values[start] > 0.0
        and math.sum(frequency[start..i]) >= 0.75
      if bounds.is_empty() or is_end { bounds.push(i) }
    }

    if value != 0.0 { last_value = value }
  }

  if bounds.size < 2 { return math.sum(frequency) / F64(values.size) }

  times = bounds.map(i => F64(i - 1) + values[i - 1] / (values[i - 1] - values[i]))
  var counts = 0.0, durations = 0.0
  for k in 1..bounds.size {
    amplitudes = rhythm.amplitude[bounds[k - 1]..bounds[k]]
    weight = (math.sum(amplitudes) / F64(amplitudes.size)).powi(2)
    counts += weight * math.sum(frequency[bounds[k - 1]..bounds[k]]).round()
    durations += weight * (times[k] - times[k - 1])
  }

  min(counts / durations, 0.5)
}

pub fn expect_gathered(found: Decomposition, gathered: Gathered, sample_rate: F64 = 1.0) {
  size = found.trend.size
  expect gathered.trend == found.trend
  expect math.sum(shares_of(gathered)) <= 1.0 + 1e-14
  expect members_of(gathered).is_sorted()

  for rhythm in gathered.rhythms {
    expect not rhythm.members.is_empty() and rhythm.members.is_sorted()
    expect_sum(found, rhythm.members, rhythm.values)
    difference = count_turns(rhythm.values) - sign_changes(rhythm.values)
    expect rhythm.is_clean == (difference.abs() <= 1)

    expect rhythm.frequency.size == size and rhythm.amplitude.size == size
    expect rhythm.frequency.all(frequency => 0.0 <= frequency <= sample_rate / 2.0)
    expect_cycles_counted(rhythm.values, rhythm.frequency, sample_rate)
    expect 0.0 <= rhythm.typical_frequency <= sample_rate / 2.0
    expect 0.0 <= rhythm.share <= 1.0
    expect rhythm.amplitude.all(amplitude => amplitude.is_finite() and amplitude >= 0.0)
  }

  held = members_of(gathered).flat_map(members => members)
  expect Set.of(held).size == held.size
  numbers = List.filled_by(found.oscillations.size, number => number)
  expect_sum(found, numbers.filter(number => not held.has(number)), gathered.leftover)
}

// Each addition may round by half an epsilon of the sum so far.
fn expect_sum(found: Decomposition, members: [Int], values: [F64]) {
  expect values.size == found.trend.size
  parts = members.map(number => found.oscillations[number].values)
  largest = parts.flat_map(part => part.map(value => value.abs())).max() else 0.0
  allowed = largest * (F64.epsilon() * F64(members.size * (members.size - 1)) / 2.0)
  for i, value in values {
    expect math.exact_sum(parts.map(part => part[i]) + [-value]).abs() <= allowed
  }
}
