// How alike two series are. The plain formula rounds six times, which is enough to split a tie, or
// to leave a series just short of a likeness of 1 to three times itself. So the work is done with
// twice the usual digits, and rounded at the end.

import math

// A number that's `high` + `low`, where `low` is what rounding left out of `high`.
pub data Precise { high: F64, low: F64 }

// The products have to fit.
pub fn sum_of_products(a: [F64], b: [F64]) -> Precise {
  require a.size == b.size

  var total = math.ExactSum.new()
  total.add_dot(a, b)
  high = total.value()
  total.add(-high)
  Precise { high, low: total.value() }
}

// Returns the sum of two series' products over the square root of the product of their energies.
pub fn from_sums(products: Precise, a: Precise, b: Precise) -> F64 {
  if a.high == 0.0 or b.high == 0.0 { return 0.0 }

  // Each `mul_add` finds exactly what the step before it lost.
  both = a.high * b.high
  both_low = a.high.mul_add(b.high, -both) + a.high * b.low + a.low * b.high
  root = both.sqrt()
  root_low = (root.mul_add(-root, both) + both_low) / (2.0 * root)
  ratio = products.high / root
  ratio + (ratio.mul_add(-root, products.high) + products.low - ratio * root_low) / root
}
