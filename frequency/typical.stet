// Sums up an oscillation's frequencies as one.

import math
import ../sifting/shape

// Returns the mean frequency of the whole cycles, in cycles per sample. Each moment is weighted by
// the square of its cycle's mean amplitude. Its own amplitude would favor a wave's sharp edges,
// where the phase races.
pub fn frequency_of(values: [F64], frequency: [F64], amplitude: [F64]) -> F64 {
  require frequency.size == values.size, amplitude.size == values.size

  crossings = shape.find_zero_crossings(values)
  var start = crossings.first() else 0, cycles = 0.0, weighted_cycles = 0.0, weighted_time = 0.0
  for k in 2..crossings.size by 2 {
    end = crossings[k]
    cycles += math.sum(frequency[crossings[k - 2]..end])

    // Hiss can make crossings at a cycle's start and at its middle, which don't end it.
    if cycles < 0.75 { continue }

    // Beside a sharp edge, a sample's phase can be far from that of the crossing. Rounding undoes
    // that.
    weight = (math.sum(amplitude[start..end]) / F64(end - start)).powi(2)
    weighted_cycles += weight * cycles.round()
    weighted_time += weight * (time_of_crossing(values, end) - time_of_crossing(values, start))
    start = end
    cycles = 0.0
  }

  if weighted_time == 0.0 { return math.sum(frequency) / F64(max(values.size, 1)) }

  // Crossings can be under a sample apart, but no frequency can be measured above this.
  min(weighted_cycles / weighted_time, 0.5)
}

// Returns where a straight line from the sample before to sample i meets zero.
fn time_of_crossing(values: [F64], i: Int) -> F64 {
  require 1 <= i < values.size

  F64(i) - values[i] / (values[i] - values[i - 1])
}
