// Signals whose parts are known, and ways to compare them, for the other tests.

import math { tau }
import random

// The period is in samples, and the phase in radians.
pub fn tone(size: Size, period: F64, amplitude: F64 = 1.0, phase: F64 = 0.0) -> List<F64> {
  List.filled_by(size, i => amplitude * (tau * F64(i) / period + phase).sin())
}

pub fn white_noise(size: Size, seed: Int) -> List<F64> {
  var rng = random.new(seed), noise = List<F64>()
  for _ in 0..size { noise.push(rng.normal()) }
  noise
}

// A tone whose amplitude falls by a factor of e in each `decay_time` samples.
pub fn dying_tone(size: Size, period: F64, decay_time: F64, amplitude: F64 = 1.0) -> List<F64> {
  ringing = tone(size, period, amplitude)
  List.filled_by(size, i => (-F64(i) / decay_time).exp() * ringing[i])
}

// With so few levels, generated series are full of flat runs, ties and zeros.
pub type Level = Int where -2 <= it <= 2

pub fn series_of(levels: [Level]) -> List<F64> { levels.map(level => F64(level)) }

pub fn plus(a: [F64], b: [F64]) -> List<F64> { List.filled_by(a.size, i => a[i] + b[i]) }

pub fn minus(a: [F64], b: [F64]) -> List<F64> { List.filled_by(a.size, i => a[i] - b[i]) }

// Returns the largest difference, leaving out `margin` samples at each end. It's NaN if any is.
pub fn distance(a: [F64], b: [F64], margin: Size = 0) -> F64 {
  require a.size == b.size

  var largest = 0.0
  for i in margin..a.size - margin { largest = max(largest, (a[i] - b[i]).abs()) }
  largest
}

// The root mean square of the error, over that of the truth.
pub fn miss(values: [F64], truth: [F64]) -> F64 {
  root_mean_square(minus(values, truth)) / root_mean_square(truth)
}

pub fn root_mean_square(values: [F64]) -> F64 {
  (math.dot(values, values) / F64(values.size)).sqrt()
}

pub fn median(values: [F64]) -> F64 { values.sorted()[values.size / 2] }

// About a year of hourly samples.
pub fn tide() -> List<F64> { tone(8000, 12.42) }

// Four seconds at 1000 Hz, of a rhythm that goes from 20 Hz to 60 Hz.
pub fn chirp() -> List<F64> {
  List.filled_by(4000, i => {
    t = F64(i) / 1000.0
    (tau * (20.0 * t + 5.0 * t * t)).sin()
  })
}
