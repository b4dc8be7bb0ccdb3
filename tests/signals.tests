// Signals whose parts are known, and ways to compare them, for the other tests.

import math { tau }
import random

// The period is in samples, and the phase in radians.
pub fn tone(size: Size, period: F64, amplitude: F64 = 1.0, phase: F64 = 0.0) -> List<F64> {
  List.filled_by(size, i => amplitude * (tau * F64(i) / period + phase).sin())
}

pub fn white_noise(size: Size, seed: Int) -> List<F64> {
  var rng = random.new(seed), noise = List<F64>()
  for _ in 0..size { noise.push(rng.normal()) }
  noise
}

// None of these has more than two turning points, so each is a trend.
pub type Shape = line | bowl | cubic | one_cycle | growth | settling | s_curve

// The drift spans about `height`, and a negative height turns it over.
pub fn drift(size: Size, shape: Shape, height: F64) -> List<F64> {
  List.filled_by(size, i => {
    t = F64(i) / F64(size)
    height * match shape {
      :line => t
      :bowl => (2.0 * t - 1.0).powi(2)
      :cubic => 5.0 * (t - 0.1) * (t - 0.5) * (t - 0.9)
      :one_cycle => (tau * t).sin() / 2.0
      :growth => (5.0 * (t - 1.0)).exp()
      :settling => (1.0 + 10.0 * t).ln() / 2.4
      :s_curve => (10.0 * (t - 0.5)).tanh() / 2.0
    }
  })
}

pub fn plus(a: [F64], b: [F64]) -> List<F64> { List.filled_by(a.size, i => a[i] + b[i]) }

pub fn minus(a: [F64], b: [F64]) -> List<F64> { List.filled_by(a.size, i => a[i] - b[i]) }

// Returns the largest difference, leaving out `margin` samples at each end. It's NaN if any is.
pub fn distance(a: [F64], b: [F64], margin: Size = 0) -> F64 {
  require a.size == b.size

  var largest = 0.0
  for i in margin..a.size - margin { largest = max(largest, (a[i] - b[i]).abs()) }
  largest
}

pub fn median(values: [F64]) -> F64 { values.sorted()[values.size / 2] }

// Four seconds at 1000 Hz, of a rhythm that goes from 20 Hz to 60 Hz.
pub fn chirp() -> List<F64> {
  List.filled_by(4000, i => {
    t = F64(i) / 1000.0
    (tau * (20.0 * t + 5.0 * t * t)).sin()
  })
}

// Goes from about 0 to about `height`, most steeply at its middle, and is level at both ends.
pub fn rise(size: Size, height: F64) -> List<F64> {
  List.filled_by(size, i => height / (1.0 + (F64(size / 2 - i) / (F64(size) / 20.0)).exp()))
}
