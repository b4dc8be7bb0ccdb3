// What a valid decomposition, a group and a sum are, for claims. Nothing here is shared with the
// code that gathers.

import ../emd { Decomposition, Rhythm }
import ../sifting/definitions { is_finite_series, turning_points, zero_crossings }

pub spec fn is_whole_and_finite(found: Decomposition) -> Bool {
  is_finite_series(found.trend, found.trend.size)
    and every each in found.oscillations { is_finite_series(each.values, found.trend.size) }
}

pub spec fn are_in_range(numbers: [Int], count: Int) -> Bool {
  every number in numbers { 0 <= number < count }
}

pub spec fn is_finite_rhythm(rhythm: Rhythm, size: Int) -> Bool {
  is_finite_series(rhythm.values, size)
    and is_finite_series(rhythm.frequency, size)
    and is_finite_series(rhythm.amplitude, size)
    and rhythm.typical_frequency.is_finite()
    and rhythm.share.is_finite()
}

pub spec fn has_right_mark(rhythm: Rhythm) -> Bool {
  rhythm.is_clean == (-1 <= turning_points(rhythm.values) - zero_crossings(rhythm.values) <= 1)
}
