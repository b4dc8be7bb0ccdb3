// Measures an oscillation's frequency and amplitude at each sample. The oscillation and its Hilbert
// transform trace a point that circles the origin, and those two are its speed and its radius.

import math { pi, tau }
import ../sifting/definitions { is_finite_series }
import ../sifting/ripples
import ./continuation
import ./hilbert

// The frequency is in cycles per sample, from 0 to 1/2.
pub data Measures { frequency: List<F64>, amplitude: List<F64> }

pub fn measure(values: [F64]) -> Measures {
  require values.size >= 2

  // The prover can't follow `atan2`, or the sizes in a Fourier transform.
  tested claim if is_finite_series(values, values.size) {
    every cycles in result.frequency { 0.0 <= cycles <= 0.5 }
  }

  // Scaling by a power of two is exact, and keeps products clear of overflow and underflow.
  (_, exponent) = ripples.magnitude(values).frexp()
  scaled = values.map(value => value.ldexp(-exponent))
  lead_in = continuation.after(scaled.reversed()).reversed()
  x = lead_in + scaled + continuation.after(scaled)
  y = hilbert.transform(x)

  start = lead_in.size
  angles = advances(List.filled_by(values.size + 1, i => angle_swept(x, y, start + i)))
  Measures {
    frequency: List.filled_by(values.size, i => (angles[i] + angles[i + 1]) / (2.0 * tau)),
    amplitude: List.filled_by(values.size, i => x[start + i].hypot(y[start + i]).ldexp(exponent)),
  }
}

// Returns how much new ground the phase gains at each step. The point can slip backward, as it does
// at each level of a staircase, and then it gains nothing until it has made that up. No step can
// show more than half a turn, so any more is left for the next.
fn advances(take angles: List<F64>) -> List<F64> {
  claim result.size == (old angles).size

  var uncounted = 0.0
  for edit angle in angles {
    uncounted += angle
    angle = uncounted.clamp(0.0, pi)
    uncounted -= angle
  }

  angles
}

// Returns the angle from the point before to the one at sample i, which is negative for a slip.
// Samples can't tell a step backward from the rest of a turn forward. An oscillation moves by up to
// half a turn a sample, so this takes whichever is nearer to that range.
fn angle_swept(x: [F64], y: [F64], i: Int) -> F64 {
  require 1 <= i < x.size, y.size == x.size

  cross = x[i - 1] * y[i] - y[i - 1] * x[i]
  dot = x[i - 1] * x[i] + y[i - 1] * y[i]
  if cross == 0.0 and dot == 0.0 { return 0.0 }

  angle = cross.atan2(dot)
  if angle < -pi / 2.0 { angle + tau } else { angle }
}
