// Keeps the work within what an F64 can hold.

import ./ripples

// A series over 2^exponent, so that its largest value is from 1/2 to 1 in size, unless it's all
// zeros. Squares, products and sums of those values are clear of overflow and underflow. Scaling by
// a power of two is exact, except for values that are tiny beside the largest, so an answer doesn't
// depend on the size of the series.
pub data Scaled { values: List<F64>, exponent: Exponent }

type Exponent = Int where -1100 <= it <= 1100

pub fn Scaled.new(series: [F64]) -> Scaled {
  claim result.values.size == series.size

  (_, exponent) = ripples.magnitude(series).frexp()
  Scaled { values: series.map(value => value.ldexp(-exponent)), exponent }
}

// Takes a number in the series' own unit to that of the scaled values.
pub inline fn Scaled.scale(self, number: F64) -> F64 { number.ldexp(-@exponent) }

// Takes a number in the unit of the scaled values back to the series' own.
pub inline fn Scaled.unscale(self, number: F64) -> F64 { number.ldexp(@exponent) }

// Says whether the values are free of NaNs and infinities. A result that isn't has overflowed.
pub fn are_finite(values: [F64]) -> Bool { values.all(value => value.is_finite()) }
