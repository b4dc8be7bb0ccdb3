// Carries an oscillation on past its end. The Hilbert transform sees a sudden stop as a burst of
// every frequency, which would spoil several cycles at each end.

import math { pi }
import ../sifting/ripples

// Returns samples that could follow the oscillation: a sine wave that starts with its last value
// and slope, at the pace of its last cycle, and fades to nothing. The squares of the values have to
// fit.
pub fn after(values: [F64]) -> List<F64> {
  require values.size >= 2
  claim result.size >= 1

  recent = last_cycle(values)
  pull = restoring_pull(recent)
  size = min(4 * recent.size, values.size) + 16

  var value = values[values.size - 1], tail = List<F64>()
  largest = ripples.magnitude(values.last_items(size))
  var slope = limit_slope(value - values[values.size - 2], value, pull, largest)
  for i in 0..size {
    slope -= pull * value
    value += slope
    tail.push(value * (0.5 + 0.5 * (pi * F64(i) / F64(size)).cos()))
  }

  tail
}

// A slow wave that starts on a steep step, such as a glitch or an edge, would swing far beyond the
// oscillation. The wave is a cosine of the size of `value`, plus a sine whose size depends on the
// slope. This keeps that sine near the size of the `largest` sample, which may have missed a peak.
fn limit_slope(slope: F64, value: F64, pull: F64, largest: F64) -> F64 {
  cosine_slope = value * pull / 2.0
  steepest_sine = 1.25 * largest * (pull * (1.0 - pull / 4.0)).sqrt()
  slope.clamp(cosine_slope - steepest_sine, cosine_slope + steepest_sine)
}

// Returns the samples from the third zero crossing before the end, or all if there aren't three.
fn last_cycle(values: [F64]) -> [F64] {
  var crossings = 0
  for i in reverse 1..values.size {
    if (values[i] > 0.0) != (values[i - 1] > 0.0) { crossings += 1 }
    if crossings == 3 { return values[i - 1..] }
  }

  values
}

// A sine wave's second difference is its value times -pull, where pull goes from 0 for the slowest
// wave to 4 for the fastest. This returns the pull that fits best, by least squares.
fn restoring_pull(recent: [F64]) -> F64 {
  var restoring = 0.0, energy = 0.0
  for i in 1..recent.size - 1 {
    restoring += recent[i] * ((recent[i] - recent[i - 1]) + (recent[i] - recent[i + 1]))
    energy += recent[i] * recent[i]
  }

  // Samples that are nothing like a sine can fit a pull with which the wave would run away. So it
  // has to turn within their span, and be no faster than sampling allows.
  weakest = (pi / F64(recent.size)).powi(2)
  if energy > 0.0 { (restoring / energy).clamp(weakest, 4.0) } else { weakest }
}
