// Measures an oscillation's frequency and amplitude at each sample. The oscillation and its Hilbert
// transform trace a point that circles the origin, and those two are its speed and its radius.

import math { pi, tau }
import ../sifting/definitions { is_finite_series }
import ../sifting/floats { Scaled }
import ./continuation
import ./half_turns
import ./hilbert
import ./rests

// The frequency is in cycles per sample, from 0 to 1/2.
pub data Measures { frequency: List<F64>, amplitude: List<F64> }

pub fn measure(values: [F64]) -> Measures {
  claim result.frequency.size == values.size and result.amplitude.size == values.size

  // The prover can't follow `atan2`, or the sizes in a Fourier transform.
  tested claim if is_finite_series(values, values.size) {
    every cycles in result.frequency { 0.0 <= cycles <= 0.5 }
  }

  // A phase can't move within one sample.
  if values.size < 2 {
    return Measures { frequency: values.map(_ => 0.0), amplitude: values.map(value => value.abs()) }
  }

  scaled = Scaled(values)
  x = scaled.values
  var y = List<F64>()
  for end in rests.stretch_ends(x) { y.append(transform(x[y.size..end])) }

  // A sample's frequency is the mean of the steps before and after it, and an end has only one.
  steps = advances(angles_swept(x, y))
  Measures {
    frequency: List.filled_by(x.size, i => {
      (steps[max(i - 1, 0)] + steps[min(i, x.size - 2)]) / (2.0 * tau)
    }),
    amplitude: List.filled_by(x.size, i => scaled.unscale(x[i].hypot(y[i]))),
  }
}

// Returns the Hilbert transform of a stretch that's carried on past both its ends.
fn transform(stretch: [F64]) -> List<F64> {
  claim result.size == stretch.size

  if stretch.size < 2 { return stretch.map(_ => 0.0) }
  lead_in = continuation.after(stretch.reversed()).reversed()
  whole = hilbert.transform(lead_in + stretch + continuation.after(stretch))
  copy whole[lead_in.size..lead_in.size + stretch.size]
}

// Returns how much new ground the phase gains at each step. The point can slip backward, as it does
// at each level of a staircase, and then it gains nothing until it has made that up. No step can
// show more than half a turn, so any more is left for the next.
fn advances(take angles: List<F64>) -> List<F64> {
  claim result.size == (old angles).size

  var uncounted = 0.0
  for edit angle in angles {
    uncounted += angle
    angle = uncounted.clamp(0.0, pi)
    uncounted -= angle
  }

  angles
}

// Returns the angle from each point to the next, which is negative for a slip. The point only gets
// from one half of the plane to the other when x crosses zero, so it can't circle in a silence,
// whatever y does there.
fn angles_swept(x: [F64], y: [F64]) -> List<F64> {
  require x.size >= 1, y.size == x.size
  claim result.size == x.size - 1

  angles = angles_within_halves(x, y)
  turns = half_turns.gained_by_each_sample(x, angles)
  List.filled_by(
    x.size - 1,
    i => angles[i + 1] - angles[i] + pi * (F64(turns[i + 1]) - F64(turns[i])),
  )
}

// Returns how far the point is through its half of the plane, from -π/2 to π/2. A zero is in the
// half of the samples before it, or at the start of the first half.
fn angles_within_halves(x: [F64], y: [F64]) -> List<F64> {
  require y.size == x.size
  claim result.size == x.size

  var angles = List<F64>(), side = 0.0
  for i, value in x {
    if value != 0.0 {
      side = if value > 0.0 { 1.0 } else { -1.0 }
    }

    angles.push(if side == 0.0 { -pi / 2.0 } else { (side * y[i]).atan2(value.abs()) })
  }

  angles
}
