// Measures an oscillation's frequency and amplitude at each sample. The oscillation and its Hilbert
// transform trace a point that circles the origin, and those two are its speed and its radius.

import math { pi, tau }
import ../sifting/definitions { is_finite_series, was_positive, zero_crossings }
import ../sifting/ripples
import ./continuation
import ./hilbert
import ./rests

// The frequency is in cycles per sample, from 0 to 1/2.
pub data Measures { frequency: List<F64>, amplitude: List<F64> }

pub fn measure(values: [F64]) -> Measures {
  require values.size >= 2

  // The prover can't follow `atan2`, or the sizes in a Fourier transform.
  tested claim if is_finite_series(values, values.size) {
    every cycles in result.frequency { 0.0 <= cycles <= 0.5 }
  }

  // Scaling by a power of two is exact, and keeps products clear of overflow and underflow.
  (_, exponent) = ripples.magnitude(values).frexp()
  x = values.map(value => value.ldexp(-exponent))
  var y = List<F64>()
  for end in rests.stretch_ends(x) { y.append(transform(x[y.size..end])) }

  // A sample's frequency is the mean of the steps before and after it, and an end has only one.
  steps = advances(angles_swept(x, y))
  Measures {
    frequency: List.filled_by(x.size, i => {
      (steps[max(i - 1, 0)] + steps[min(i, x.size - 2)]) / (2.0 * tau)
    }),
    amplitude: List.filled_by(x.size, i => x[i].hypot(y[i]).ldexp(exponent)),
  }
}

// Returns the Hilbert transform of a stretch that's carried on past both its ends.
fn transform(stretch: [F64]) -> List<F64> {
  claim result.size == stretch.size

  if stretch.size < 2 { return stretch.map(_ => 0.0) }
  lead_in = continuation.after(stretch.reversed()).reversed()
  whole = hilbert.transform(lead_in + stretch + continuation.after(stretch))
  copy whole[lead_in.size..lead_in.size + stretch.size]
}

// Returns how much new ground the phase gains at each step. The point can slip backward, as it does
// at each level of a staircase, and then it gains nothing until it has made that up. No step can
// show more than half a turn, so any more is left for the next.
fn advances(take angles: List<F64>) -> List<F64> {
  claim result.size == (old angles).size

  var uncounted = 0.0
  for edit angle in angles {
    uncounted += angle
    angle = uncounted.clamp(0.0, pi)
    uncounted -= angle
  }

  angles
}

// Returns the angle from each point to the next, which is negative for a slip. The point only gets
// from one half of the plane to the other when x crosses zero, so it can't circle in a silence,
// whatever y does there.
fn angles_swept(x: [F64], y: [F64]) -> List<F64> {
  require x.size >= 1, y.size == x.size
  claim result.size == x.size - 1

  angles = angles_within_halves(x, y)
  turns = half_turns(x, angles)
  List.filled_by(
    x.size - 1,
    i => angles[i + 1] - angles[i] + pi * (F64(turns[i + 1]) - F64(turns[i])),
  )
}

// Returns how far the point is through its half of the plane, from -π/2 to π/2. A zero is in the
// half of the samples before it, or at the start of the first half.
fn angles_within_halves(x: [F64], y: [F64]) -> List<F64> {
  require y.size == x.size
  claim result.size == x.size

  var angles = List<F64>(), side = 0.0
  for i, value in x {
    if value != 0.0 {
      side = if value > 0.0 { 1.0 } else { -1.0 }
    }

    angles.push(if side == 0.0 { -pi / 2.0 } else { (side * y[i]).atan2(value.abs()) })
  }

  angles
}

// Returns the half turns that the point has gained by each sample.
fn half_turns(x: [F64], angles: [F64]) -> List<Int> {
  require angles.size == x.size
  claim result.size == x.size
  claim every i, turns in result { turns <= zero_crossings(x[..i + 1]) }

  (full_low, full_high) = ((x.min() else 0.0) / 2.0, (x.max() else 0.0) / 2.0)
  var all = List<Int>(), turns = 0, is_positive: Bool? = none
  var turns_when_full = -1, was_positive_when_full: Bool? = none
  for i, value in x {
    invariant is_positive == was_positive(x[..i]) and -i <= turns <= zero_crossings(x[..i]) <= i
    invariant if is_positive is none { was_positive_when_full is none }
    invariant turns_when_full + Int(is_positive != was_positive_when_full or is_positive is none)
      <= zero_crossings(x[..i])
    invariant all.size == i and every k, each in all { each <= zero_crossings(x[..k + 1]) }

    if value > 0.0 or value < 0.0 {
      // Samples can't tell a step backward from the rest of a turn forward. An oscillation moves by
      // up to half a turn a sample, so this takes whichever is nearer to that range.
      if i > 0 and is_positive == (value < 0.0) {
        turns += if angles[i] - angles[i - 1] > pi / 2.0 { -1 } else { 1 }
      }

      is_positive = value > 0.0
    }

    // A swing of full size is never a slip, even if something slower has pushed y off center.
    if (value <= full_low or value >= full_high) and is_positive != was_positive_when_full {
      turns = max(turns, turns_when_full + 1)
      turns_when_full = turns
      was_positive_when_full = is_positive
    }

    all.push(turns)
  }

  all
}
