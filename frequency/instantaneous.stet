// Measures an oscillation's frequency and amplitude at each sample. The oscillation and its Hilbert
// transform trace a point that circles the origin, and those two are its speed and its radius.

import math { tau }
import ../sifting/definitions { is_finite_series }
import ../sifting/ripples
import ./continuation
import ./hilbert

// The frequency is in cycles per sample, from 0 to 1/2.
pub data Measures { frequency: List<F64>, amplitude: List<F64> }

pub fn measure(values: [F64]) -> Measures {
  require values.size >= 2

  // The prover can't follow `atan2`, or the sizes in a Fourier transform.
  tested claim if is_finite_series(values, values.size) {
    every cycles in result.frequency { 0.0 <= cycles <= 0.5 }
  }

  // Scaling by a power of two is exact, and keeps products clear of overflow and underflow.
  (_, exponent) = ripples.magnitude(values).frexp()
  scaled = values.map(value => value.ldexp(-exponent))
  lead_in = continuation.after(scaled.reversed()).reversed()
  x = lead_in + scaled + continuation.after(scaled)
  y = hilbert.transform(x)

  start = lead_in.size
  angles = List.filled_by(values.size + 1, i => angle_swept(x, y, start + i))
  Measures {
    frequency: List.filled_by(values.size, i => (angles[i] + angles[i + 1]) / (2.0 * tau)),
    amplitude: List.filled_by(values.size, i => x[start + i].hypot(y[start + i]).ldexp(exponent)),
  }
}

// Returns the angle between the point at sample i and the one before. The point can briefly go
// backward where it passes close to the origin, and that counts as speed too, since a real signal
// has no negative frequencies.
fn angle_swept(x: [F64], y: [F64], i: Int) -> F64 {
  require 1 <= i < x.size, y.size == x.size

  cross = x[i - 1] * y[i] - y[i - 1] * x[i]
  dot = x[i - 1] * x[i] + y[i - 1] * y[i]
  if cross == 0.0 and dot == 0.0 { 0.0 } else { cross.abs().atan2(dot) }
}
