// Decompositions that a caller could build, for the tests of gathering.

import emd { Decomposition, Oscillation, Rhythm }
import ./checked

// The trend is zeros. The measures are left out, and the mark may be wrong.
pub fn built(oscillations: [List<F64>]) -> Decomposition {
  Decomposition {
    oscillations: oscillations.map(values => {
      Oscillation { values, frequency: [], amplitude: [], is_clean: true }
    }),
    trend: List.filled(oscillations[0].size, 0.0),
  }
}

// Measures any values as a rhythm, and checks the rules of gathering on it.
pub fn rhythm_of(values: [F64]) -> Rhythm {
  checked.gather_groups(built([values]), [[0]]).rhythms[0]
}

pub fn twice(values: [F64]) -> List<F64> { copy values + values }

pub fn times(values: [F64], factor: F64) -> List<F64> { values.map(value => value * factor) }

// Their energies are 200, 16 and 200, and each pair of neighbors has a likeness of 0.707.
pub fn three_oscillations(factor: F64 = 1.0) -> Decomposition {
  cycles = [[5.0, -5.0, 5.0, -5.0], [2.0, 0.0, 0.0, -2.0], [5.0, 5.0, -5.0, -5.0]]
  built(cycles.map(cycle => times(twice(cycle), factor)))
}
