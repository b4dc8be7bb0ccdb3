// What it means for the parts to add back within rounding, and why each extraction keeps it so.

// Subtracting the oscillations from the series one by one leaves the trend, give or take 2e-14 of
// `top` for each part. `top` is any bound on the series, the oscillations and the differences on
// the way.
pub spec fn adds_back(series: [F64], oscillations: [List<F64>], trend: [F64]) -> Bool {
  every top: F64 {
    every i in 0..series.size {
      if bounds(top, series) {
        adds_back_at(series[i], oscillations, i, sample(trend, i), top)
      }
    }
  }
}

spec fn adds_back_at(value: F64, oscillations: [List<F64>], i: Int, trend: F64, top: F64) -> Bool {
  oscillations.size > most_oscillations
    or not stays_within(value, oscillations, i, top)
    or (left_over(value, oscillations, i) - trend).abs() <= allowance(oscillations.size, top)
}

// The prover follows rounding only where numbers are far from overflow and underflow.
const most_oscillations = 1_000_000
spec fn is_in_reach(top: F64) -> Bool { 1e-30 <= top <= 1e50 }

spec fn bounds(top: F64, series: [F64]) -> Bool {
  is_in_reach(top) and every value in series { value.abs() <= top }
}

spec fn allowance(count: Int, top: F64) -> F64 { F64(count + 1) * (2e-14 * top) }

spec fn left_over(value: F64, oscillations: [List<F64>], i: Int) -> F64 {
  last = oscillations.last() else return value
  left_over(value, oscillations[..oscillations.size - 1], i) - sample(last, i)
}

spec fn stays_within(value: F64, oscillations: [List<F64>], i: Int, top: F64) -> Bool {
  last = oscillations.last() else return true
  earlier = oscillations[..oscillations.size - 1]
  stays_within(value, earlier, i, top)
    and left_over(value, earlier, i).abs() <= top
    and sample(last, i).abs() <= top
}

spec fn sample(series: [F64], i: Int) -> F64 {
  if 0 <= i < series.size { series[i] } else { F64.nan() }
}

// Says that flattening ripples of this depth costs only a small part of the allowance.
pub spec fn is_shallow(depth: F64, series: [F64]) -> Bool {
  every top: F64 {
    if bounds(top, series) { depth <= 4e-15 * top }
  }
}

pub proof fn at_the_start(series: [F64], remainder: [F64], depth: F64) {
  require is_shallow(depth, series), remainder.size == series.size
  require every i in 0..series.size { (series[i] - remainder[i]).abs() <= depth }
  claim adds_back(series, [], remainder)

  prove every top: F64 {
    if is_in_reach(top) { 4e-15 * top <= allowance(0, top) }
  } by {
    if is_in_reach(top) { first_allowance(top) }
  }
}

proof fn first_allowance(top: F64) {
  require is_in_reach(top)
  claim 4e-15 * top <= allowance(0, top)
}

pub proof fn after_extracting(
  series: [F64],
  earlier: [List<F64>],
  remainder: [F64],
  fast: List<F64>,
  slow: [F64],
  depth: F64,
) {
  require is_shallow(depth, series), adds_back(series, earlier, remainder)
  require remainder.size == series.size, fast.size == series.size, slow.size == series.size
  require every i in 0..series.size { ((remainder[i] - fast[i]) - slow[i]).abs() <= depth }
  claim adds_back(series, earlier + [fast], slow)

  prove every top: F64 {
    every i in 0..series.size {
      if bounds(top, series) { adds_back_at(series[i], earlier + [fast], i, slow[i], top) }
    }
  } by {
    if bounds(top, series) {
      at_one_sample(series[i], earlier, i, remainder[i], fast, slow[i], top)
    }
  }
}

proof fn at_one_sample(
  value: F64,
  earlier: [List<F64>],
  i: Int,
  rest: F64,
  fast: List<F64>,
  slow: F64,
  top: F64,
) {
  require is_in_reach(top), 0 <= i < fast.size, adds_back_at(value, earlier, i, rest, top)
  require ((rest - fast[i]) - slow).abs() <= 4e-15 * top
  claim adds_back_at(value, earlier + [fast], i, slow, top)

  if earlier.size < most_oscillations and stays_within(value, earlier + [fast], i, top) {
    left = left_over(value, earlier, i)
    allowance_grows(earlier.size, top)
    error_grows_less(left, rest, slow, fast[i], allowance(earlier.size, top), top)
  }
}

proof fn allowance_grows(count: Int, top: F64) {
  require is_in_reach(top), 0 <= count <= most_oscillations
  claim 0.0 <= allowance(count, top) <= top
  claim allowance(count, top) + 1.5e-14 * top <= allowance(count + 1, top)
}

// `left` is what subtraction has left so far, and `rest` is the remainder that extraction holds.
proof fn error_grows_less(left: F64, rest: F64, slow: F64, fast: F64, allowed: F64, top: F64) {
  require is_in_reach(top), 0.0 <= allowed <= top, left.abs() <= top, fast.abs() <= top
  require (left - rest).abs() <= allowed, ((rest - fast) - slow).abs() <= 4e-15 * top
  claim ((left - fast) - slow).abs() <= allowed + 1.5e-14 * top

  sizes_are_near(left, rest, slow, fast, top)
  errors_add(left, rest, slow, fast, top)
  bounds_add((left - fast) - slow, left - rest, (rest - fast) - slow, allowed, top)
}

proof fn sizes_are_near(left: F64, rest: F64, slow: F64, fast: F64, top: F64) {
  require is_in_reach(top), left.abs() <= top, fast.abs() <= top
  require (left - rest).abs() <= top, ((rest - fast) - slow).abs() <= 4e-15 * top
  claim rest.abs() <= 3.0 * top
  claim slow.abs() <= 5.0 * top
}

proof fn errors_add(left: F64, rest: F64, slow: F64, fast: F64, top: F64) {
  require is_in_reach(top), left.abs() <= top, fast.abs() <= top
  require rest.abs() <= 3.0 * top, slow.abs() <= 5.0 * top
  claim ((left - fast) - slow).abs() <= 10.0 * top
  claim (((left - fast) - slow) - (left - rest) - ((rest - fast) - slow)).abs() <= 5e-15 * top
}

proof fn bounds_add(error: F64, earlier: F64, added: F64, allowed: F64, top: F64) {
  require is_in_reach(top), 0.0 <= allowed <= top, error.abs() <= 10.0 * top
  require earlier.abs() <= allowed, added.abs() <= 4e-15 * top
  require (error - earlier - added).abs() <= 5e-15 * top
  claim error.abs() <= allowed + 1.5e-14 * top
}
