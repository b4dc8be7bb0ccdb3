// Takes oscillations off a series one after another, until only the trend is left.

import ./adding_back { adds_back }
import ./definitions { is_all_trend, is_finite_series, is_first_not_finite, turning_points }
import ./envelopes
import ./floats { are_finite }
import ./ripples
import ./stopping { were_all_needed }

pub data Parts { oscillations: List<List<F64>>, trend: List<F64> }

// Why a series couldn't be decomposed.
pub type Problem =
  | not_finite(Int)  // The sample at this index is a NaN or an infinity.
  | overflow         // A result would be too large for an F64.
  | gave_up(Int)     // The remainder still had envelopes after this many oscillations.

pub Problem is Shown {
  fn text(self) -> Text {
    match self {
      :not_finite(index) => "the sample at index {index} isn't a finite number"
      :overflow => "a result is too large for a 64-bit float"
      :gave_up(count) => "the trend wasn't reached within {count} oscillations (see give_up_after)"
    }
  }
}

// `slow_part` is given the remainder and the depth of a rounding ripple, and proposes the next
// remainder. Whatever it proposes, the oscillation is the difference, so the parts add back.
pub fn extract(series: [F64], give_up_after: Int, slow_part: fn([F64], F64) -> List<F64>) -> Parts
    fails Problem {
  require give_up_after >= 0
  claim if fails :gave_up(count) { count == give_up_after }
  claim if succeeds { result.oscillations.size <= give_up_after }
  claim (fails :not_finite(_)) == series.any(value => not value.is_finite())
  claim if fails :not_finite(index) { is_first_not_finite(series, index) }
  claim if succeeds { adds_back(series, result.oscillations, result.trend) }
  claim if succeeds { turning_points(result.trend) < 3 }
  claim if succeeds { were_all_needed(series, result.oscillations, result.trend) }
  claim if is_all_trend(series) { succeeds and result.oscillations.is_empty() }
  claim if succeeds { is_finite_series(result.trend, series.size) }
  claim if succeeds {
    every values in result.oscillations { is_finite_series(values, series.size) }
  }

  if series.find_where(value => not value.is_finite()) is some(index) { fail :not_finite(index) }

  ripple_depth = ripples.rounding_depth(series)
  var oscillations = List<List<F64>>(), remainder = copy series
  ripples.flatten(edit remainder, ripple_depth)
  proof adding_back.at_the_start(series, remainder, ripple_depth)

  while envelopes.can_be_drawn(remainder) {
    // What's claimed of the trend holds of each remainder on the way.
    invariant adds_back(series, oscillations, remainder)

    // No oscillation so far was taken from a remainder that was already a trend.
    invariant were_all_needed(series, oscillations, remainder)

    // Nothing makes sifting converge. A remainder can even gain turning points, as after spikes.
    if oscillations.size >= give_up_after { fail :gave_up(oscillations.size) }

    proposed = slow_part(remainder, ripple_depth)
    if proposed.size != series.size { never }
    if not are_finite(proposed) { fail :overflow }

    // This has to be the very oscillation that sifting found clean, so nothing is flattened first.
    fast = flat_difference(remainder, proposed, ripple_depth)
    slow = next_remainder(remainder, fast, proposed, ripple_depth)
    proof adding_back.after_extracting(series, oscillations, remainder, fast, slow, ripple_depth)

    oscillations.push(fast)
    remainder = slow
  }

  Parts { oscillations, trend: remainder }
}

// The proposal is preferred, since it has none of the oscillation's rounding errors. But where
// flattening moves a sample in both parts, it can be twice the depth from what's really left.
fn next_remainder(remainder: [F64], fast: [F64], take proposed: List<F64>, depth: F64) -> List<F64>
    fails Problem {
  require fast.size == remainder.size, proposed.size == remainder.size
  claim if succeeds { result.size == remainder.size } else { fails :overflow }
  claim if succeeds and depth >= 0.0 and is_finite_series(old proposed, remainder.size) {
    is_finite_series(result, remainder.size)
  }

  claim if succeeds and depth >= 0.0 {
    every i, value in result { ((remainder[i] - fast[i]) - value).abs() <= depth }
  }

  ripples.flatten(edit proposed, depth)
  for i, value in proposed {
    if not (((remainder[i] - fast[i]) - value).abs() <= depth) {
      return flat_difference(remainder, fast, depth)
    }
  }

  proposed
}

fn flat_difference(whole: [F64], part: [F64], depth: F64) -> List<F64> fails Problem {
  require part.size == whole.size
  claim if succeeds { result.size == whole.size } else { fails :overflow }
  claim if succeeds and depth >= 0.0 { is_finite_series(result, whole.size) }

  var difference = List.filled_by(whole.size, i => whole[i] - part[i])
  if not are_finite(difference) { fail :overflow }
  ripples.flatten(edit difference, depth)
  difference
}
