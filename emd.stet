// Separates a signal into oscillations, from fast to slow, by empirical mode decomposition, and
// gathers those into rhythms.

pub module

// This covers all the code that a call reaches. It also proves that the Fourier transform's
// recursion fits the stack, which a `never panics` claim can't.
must not panic

import ./frequency/instantaneous
import ./frequency/periods { are_one_over, is_finite_if_given, is_one_over, period_of }
import ./gathering/terms {
  are_listed_once, has_right_mark, is_finite_rhythm, is_whole_and_finite, uses_each_once,
}
import ./gathering/joining
import ./gathering/listing
import ./gathering/refusals
import ./gathering/rhythms
import ./sifting/adding_back { adds_back }
import ./sifting/definitions {
  counts_as_clean, is_all_trend, is_finite_series, is_first_not_finite, turning_points,
}
import ./sifting/extraction
import ./sifting/floats { are_finite }
import ./sifting/methods
import ./sifting/shape
import ./sifting/sift
import ./sifting/stopping { were_all_needed }

pub type Problem = extraction.Problem
pub type Refusal = refusals.Refusal

// For a number from outside your program, `Positive.of(x)`, `Count.of(n)` and so on return none if
// it's out of range.
pub type Positive = F64 where it > 0.0 and it.is_finite()
pub type Count = Int where it >= 1
pub type Likeness = F64 where it > 0.0 and it <= 1.0
pub type Share = F64 where it >= 0.0 and it <= 1.0
pub type Hiss = F64 where it >= 0.0 and it.is_finite()

pub data Options {
  // Samples per unit of time. Frequencies are in cycles per that unit.
  sample_rate: Positive = 1.0,
  // An oscillation is sifted until the average of its envelopes is at most this fraction of its
  // own size, and after that only in the places that keep it from being clean.
  tolerance: Positive = 0.02,
  // After this many sifts, an oscillation is taken as it is, clean or not.
  max_sifts: Count = 1000,
  // A series that needs more oscillations than this is refused. Each usually halves the turning
  // points, so a million samples need about 20.
  give_up_after: Count = 100,
}

pub data Noise {
  // Each pair is one copy of the series with some noise added, and one with it subtracted.
  pairs: Count = 50,
  // The white noise's standard deviation, as a fraction of that of what oscillates in the remainder
  // being sifted. Its trend doesn't count.
  strength: Positive = 0.2,
  seed: Int = 0,
}

pub data Gathering {
  // Neighbors are joined while they're at least this alike. Two groups' likeness is the sum of
  // their products, over the square root of the product of their energies.
  likeness: Likeness = 0.2,
  // A group with less than this share of the energy is set aside.
  least_share: Share = 0.001,
  // The standard deviation of the white noise in the samples. A group that it could have made is
  // set aside.
  hiss: Hiss = 0.0,
}

pub data Oscillation {
  values: List<F64>,
  // From 0 to half the sample rate. It means little where the amplitude is near 0.
  frequency: List<F64>,
  amplitude: List<F64>,
  // Whether the counts of turning points and zero crossings in `values` differ by at most one.
  is_clean: Bool,
}

// The oscillations go from fast to slow. Every list has an item for each sample of the series.
pub data Decomposition { oscillations: List<Oscillation>, trend: List<F64> }

// The sum of some oscillations. Its frequency, amplitude and mark are measured from that sum, just
// as an oscillation's are.
pub data Rhythm {
  // The numbers of its oscillations, from 0, in order.
  members: List<Int>,
  values: List<F64>,
  frequency: List<F64>,
  amplitude: List<F64>,
  is_clean: Bool,
  // The mean frequency of its whole cycles, with each moment weighted by the square of its cycle's
  // mean amplitude. README.md gives it exactly.
  typical_frequency: F64,
  // Its energy over the total for all groups, including those that were set aside.
  share: F64,
}

// The rhythms are ordered by their lowest members, which is from fast to slow. The leftover is the
// sum of the oscillations that are in no rhythm.
pub data Gathered { rhythms: List<Rhythm>, leftover: List<F64>, trend: List<F64> }

// Separates evenly spaced samples into oscillations and a trend, which add back to them.
pub fn decompose(series: [F64], options: Options = Options {}) -> Decomposition fails Problem
    uses nothing {
  claim if succeeds {
    adds_back(series, values_of(result.oscillations), result.trend)
  }

  claim if succeeds {
    is_marked_rightly(result) and turning_points(result.trend) < 3
  }

  claim if succeeds {
    were_all_needed(series, values_of(result.oscillations), result.trend)
  }

  claim if is_all_trend(series) { succeeds and result.oscillations.is_empty() }
  claim if succeeds { has_finite_samples(result, series.size) }
  claim (fails :not_finite(_)) == series.any(value => not value.is_finite())
  claim if fails :not_finite(index) { is_first_not_finite(series, index) }
  claim if fails :gave_up(count) { count == options.give_up_after }
  claim if succeeds { result.oscillations.size <= options.give_up_after }
  claim terminates
  claim never panics except ["deep recursion"]

  parts = methods.without_noise(series, options.give_up_after, options.settings())
  build_or_refuse_decomposition(parts, options.sample_rate)
}

// Like `decompose`, but averages each oscillation over many noisy copies of the series. That keeps
// a rhythm that comes and goes apart from slower ones. The parts still add back to the series, but
// an average is less often clean, and some oscillations hold little but leftover noise.
pub fn decompose_with_noise(
  series: [F64],
  noise: Noise = Noise {},
  options: Options = Options {},
) -> Decomposition fails Problem uses nothing {
  claim if succeeds {
    adds_back(series, values_of(result.oscillations), result.trend)
  }

  claim if succeeds {
    is_marked_rightly(result) and turning_points(result.trend) < 3
  }

  claim if succeeds {
    were_all_needed(series, values_of(result.oscillations), result.trend)
  }

  claim if is_all_trend(series) { succeeds and result.oscillations.is_empty() }
  claim if succeeds { has_finite_samples(result, series.size) }
  claim (fails :not_finite(_)) == series.any(value => not value.is_finite())
  claim if fails :not_finite(index) { is_first_not_finite(series, index) }
  claim if fails :gave_up(count) { count == options.give_up_after }
  claim if succeeds { result.oscillations.size <= options.give_up_after }
  claim terminates
  claim never panics except ["deep recursion"]

  parts = methods.with_noise(series, noise, options.give_up_after, options.settings())
  build_or_refuse_decomposition(parts, options.sample_rate)
}

// Joins neighboring oscillations that are alike into rhythms, and sets aside those that are faint
// or could be hiss. The rhythms, the leftover and the trend add back to the series.
pub fn gather(
  found: Decomposition,
  sample_rate: Positive,
  settings: Gathering = Gathering {},
) -> Gathered fails Refusal uses nothing {
  claim if succeeds {
    every rhythm in result.rhythms { has_right_mark(rhythm) }
  }

  claim if succeeds { uses_each_once(result, found) }
  claim if succeeds { is_all_finite(result, found.trend.size) }
  claim if succeeds { identical(result.trend, found.trend) }
  claim is_whole_and_finite(found)
    != (fails :wrong_length(_) or fails :values_not_finite(_) or fails :trend_not_finite)
  claim if is_whole_and_finite(found) { succeeds or fails :overflow }
  claim terminates
  claim never panics except ["deep recursion"]

  refusals.check_decomposition(found)
  joined = joining.join_alike(found, settings.likeness)
  rhythms.gather(found, joined, sample_rate, (group, share) => {
    if share < settings.least_share { return none }
    summary = group.summarize()
    if group.could_be_hiss(summary, settings.hiss) { none } else { summary }
  })
}

// Makes a rhythm of each group of oscillation numbers, however faint, and sets the rest aside.
pub fn gather_groups(found: Decomposition, sample_rate: Positive, groups: [List<Int>]) -> Gathered
    fails Refusal uses nothing {
  claim if succeeds {
    every rhythm in result.rhythms { has_right_mark(rhythm) }
  }

  claim if succeeds { uses_each_once(result, found) }
  claim if succeeds { is_all_finite(result, found.trend.size) }
  claim if succeeds { identical(result.trend, found.trend) }
  claim is_whole_and_finite(found)
    != (fails :wrong_length(_) or fails :values_not_finite(_) or fails :trend_not_finite)
  claim (fails :empty_group(_) or fails :out_of_range(_) or fails :listed_twice(_))
    == (is_whole_and_finite(found) and not are_listed_once(groups, found.oscillations.size))
  claim terminates
  claim never panics except ["deep recursion"]

  refusals.check_decomposition(found)
  refusals.check_groups(groups, found.oscillations.size)
  rhythms.gather(found, listing.with_unlisted(found, groups), sample_rate, (group, _) => {
    if groups.any(listed => listed.has(group.members[0])) { group.summarize() } else { none }
  })
}

// Returns one over each of its frequencies, in the sample rate's unit of time. An item is none
// where that isn't finite, as for a frequency of 0. Each call works out the whole list.
pub fn Oscillation.periods(self) -> List<F64?> uses nothing {
  claim are_one_over(result, @frequency)
  claim every period in result { is_finite_if_given(period) }
  claim terminates

  @frequency.map(period_of)
}

// Returns one over each of its frequencies, just as an oscillation's `periods` does.
pub fn Rhythm.periods(self) -> List<F64?> uses nothing {
  claim are_one_over(result, @frequency)
  claim every period in result { is_finite_if_given(period) }
  claim terminates

  @frequency.map(period_of)
}

// Returns one over its typical frequency, or none if that isn't finite, as for a rhythm of zeros.
// This isn't the mean of its periods.
pub fn Rhythm.typical_period(self) -> F64? uses nothing {
  claim is_one_over(result, @typical_frequency)
  claim is_finite_if_given(result)
  claim terminates

  period_of(@typical_frequency)
}

spec fn values_of(oscillations: [Oscillation]) -> [List<F64>] {
  oscillations.map(each => each.values)
}

spec fn is_marked_rightly(found: Decomposition) -> Bool {
  every each in found.oscillations { each.is_clean == counts_as_clean(each.values) }
}

spec fn has_finite_samples(found: Decomposition, size: Int) -> Bool {
  is_finite_series(found.trend, size) and every each in found.oscillations {
    is_finite_series(each.values, size)
      and is_finite_series(each.amplitude, size)
      and is_finite_series(each.frequency, size)
  }
}

spec fn is_all_finite(gathered: Gathered, size: Int) -> Bool {
  is_finite_series(gathered.trend, size)
    and is_finite_series(gathered.leftover, size)
    and every rhythm in gathered.rhythms { is_finite_rhythm(rhythm, size) }
}

fn Options.settings(self) -> sift.Settings {
  sift.Settings { tolerance: @tolerance, max_sifts: @max_sifts }
}

// Measures and marks each oscillation, or refuses if a measure is too large for an F64.
fn build_or_refuse_decomposition(take parts: extraction.Parts, sample_rate: F64) -> Decomposition
    fails Problem {
  claim if succeeds {
    identical(values_of(result.oscillations), (old parts).oscillations[..])
      and identical(result.trend, (old parts).trend)
  }

  claim if succeeds { is_marked_rightly(result) } else { fails :overflow }
  claim if (old parts).oscillations.is_empty() { succeeds }
  claim if succeeds {
    every each in result.oscillations {
      is_finite_series(each.amplitude, each.values.size)
        and is_finite_series(each.frequency, each.values.size)
    }
  }

  var oscillations = List<Oscillation>()
  for values in take parts.oscillations {
    instantaneous.Measures { frequency: per_sample, amplitude } = instantaneous.measure(values)
    frequency = per_sample.map(cycles => cycles * sample_rate)
    if not (are_finite(frequency) and are_finite(amplitude)) { fail :overflow }
    is_clean = shape.is_clean(values)
    oscillations.push(Oscillation { values, frequency, amplitude, is_clean })
  }

  Decomposition { oscillations, trend: parts.trend }
}
