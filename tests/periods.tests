// A period is one over the frequency that goes with it, or none where that isn't finite.

import emd { Decomposition, Noise, Options, Oscillation, Rhythm }
import math
import ./by_hand { built, twice }
import ./checked { only_rhythm }
import ./signals { chirp, plus, tone }

fn is_between(period: F64?, low: F64, high: F64) -> Bool {
  period is some(length) and low <= length <= high
}

fn is_within_a_percent(period: F64?, truth: F64) -> Bool {
  is_between(period, 0.99 * truth, 1.01 * truth)
}

fn hourly_tide(sample_rate: emd.Positive) -> Decomposition {
  emd.decompose(tone(2000, 12.42), Options { sample_rate })
}

fn oscillation_with(frequency: [F64], values: [F64] = []) -> Oscillation {
  Oscillation { values, frequency, amplitude: [], is_clean: true }
}

test "a tide's periods are in hours at one sample an hour" {
  found = hourly_tide(1.0)
  periods = found.oscillations[0].periods()
  expect periods.size == 2000
  expect periods[100..1900].all(period => is_between(period, 12.3, 12.55))
  expect is_between(only_rhythm(found, 1.0).typical_period(), 12.41, 12.43)
}

test "a tide's periods are in days at 24 samples a day" {
  found = hourly_tide(24.0)
  periods = found.oscillations[0].periods()
  expect periods.size == 2000
  expect periods[100..1900].all(period => is_between(period, 0.512, 0.523))
  expect is_between(only_rhythm(found, 24.0).typical_period(), 0.517, 0.518)
}

test "a chirp's periods shorten as it speeds up" {
  found = emd.decompose(chirp(), Options { sample_rate: 1000.0 })
  for periods in [found.oscillations[0].periods(), only_rhythm(found, 1000.0).periods()] {
    expect is_within_a_percent(periods[1000], 1.0 / 30.0)
    expect is_within_a_percent(periods[2000], 1.0 / 40.0)
    expect is_within_a_percent(periods[3000], 1.0 / 50.0)
  }
}

test "a typical period isn't the mean of the periods" {
  rhythm = only_rhythm(emd.decompose(chirp(), Options { sample_rate: 1000.0 }), 1000.0)
  expect is_within_a_percent(rhythm.typical_period(), 0.025)
  expect math.sum(rhythm.periods().filter_map(period => period)) / 4000.0 > 0.027
}

test "rhythms that were joined after noise have their periods in years" {
  set_time_limit(120s)
  monthly = plus(tone(720, 12.0, 3.0), tone(720, 60.0))
  options = Options { sample_rate: 12.0 }
  found = emd.decompose_with_noise(monthly, Noise { seed: each(0..3) }, options)
  rhythms = emd.gather(found, 12.0).rhythms
  expect rhythms.size == 2
  expect rhythms[0].periods()[120..600].all(period => is_between(period, 0.98, 1.02))
  expect is_between(rhythms[0].typical_period(), 0.99, 1.01)
  expect is_between(rhythms[1].typical_period(), 4.9, 5.1)

  mine = emd.gather_groups(found, 12.0, [rhythms[1].members]).rhythms[0]
  expect mine.periods() == rhythms[1].periods()
  expect mine.typical_period() == rhythms[1].typical_period()
}

test "periods come from the frequencies that an oscillation holds, and not from its values" {
  values = [1.0, -1.0, 1.0, -1.0]
  expect oscillation_with([0.5, 0.25, 0.125, 8.0], values).periods() == [2.0, 4.0, 8.0, 0.125]
  expect oscillation_with([], values).periods() == []
  expect oscillation_with([]).periods() == []
}

test "my own group has periods" {
  rhythm = emd.gather_groups(built([twice([5.0, 5.0, -5.0, -5.0])]), 100.0, [[0]]).rhythms[0]
  periods = rhythm.periods()
  expect periods.size == 8 and periods.all(period => is_within_a_percent(period, 0.04))
  expect is_within_a_percent(rhythm.typical_period(), 0.04)
}

test "a rhythm of zeros, of one sample or of none has no typical period" {
  for values in [List.filled(8, 0.0), [3.0], []] {
    rhythm = emd.gather_groups(built([values]), 1.0, [[0]]).rhythms[0]
    expect rhythm.typical_period() is none
    expect rhythm.periods() == List.filled(values.size, none)
  }
}

test "a rhythm's periods follow the frequencies that I change by hand" {
  rhythm = Rhythm { ..only_rhythm(hourly_tide(1.0), 1.0), frequency: [4.0], typical_frequency: 0.5 }
  expect rhythm.periods() == [0.25] and rhythm.typical_period() == 2.0
}

test "where a staircase's phase stands still there's no period, and other samples keep theirs" {
  found = emd.decompose(tone(3650, 365.0, 20.0).map(value => value.round()))
  oscillation = found.oscillations[0]
  periods = oscillation.periods()
  expect oscillation.frequency.has(0.0) and periods.size == 3650
  for i, frequency in oscillation.frequency {
    expect periods[i] == if frequency == 0.0 { none } else { 1.0 / frequency }
  }

  expect only_rhythm(found, 1.0).periods() == periods
}

test "a period that's too large for a float is none, and no shorter one is" {
  too_slow = (1.0).ldexp(-1024)
  just_fits = F64.from_bits(too_slow.bits() + 1)
  periods = oscillation_with([too_slow, just_fits]).periods()
  expect periods[0] is none and is_between(periods[1], 1.79e308, F64.max_value())

  found = hourly_tide(1e-308)
  expect found.oscillations[0].periods() == List.filled(2000, none)
  expect only_rhythm(found, 1e-308).typical_period() is none
}

test "odd frequencies that I put in by hand never give me a NaN or an infinity" {
  frequencies = [0.0, -0.0, F64.nan(), -4.0, F64.infinity()]
  expect oscillation_with(frequencies).periods() == [none, none, none, -0.25, 0.0]
}
