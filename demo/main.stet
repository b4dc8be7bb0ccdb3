// Mixes a rhythm that speeds up, one that swells and a slow drift, and then gets them back.

import emd
import math { tau }

const sample_rate = 500.0

// The first rhythm goes from 10 Hz to 20 Hz in ten seconds, and the second stays at 2 Hz while its
// amplitude goes from 1 to 3.
fn signal_at(seconds: F64) -> F64 {
  speeding = (tau * (10.0 * seconds + 0.5 * seconds * seconds)).sin()
  swelling = (1.0 + 0.2 * seconds) * (tau * 2.0 * seconds).sin()
  drift = 0.5 * seconds
  speeding + swelling + drift
}

fn print_row(label: Str, cell: fn(Int) -> F64) {
  cells = [1000, 2000, 3000, 4000].map(sample => cell(sample).to_fixed(1).pad_start(7))
  Console.print("{label.pad_end(16)}{cells.join("")}")
}

fn main() {
  series = List.filled_by(5000, i => signal_at(F64(i) / sample_rate))
  found = emd.decompose(series, emd.Options { sample_rate })

  print_row("time (s)", i => F64(i) / sample_rate)
  for k, oscillation in found.oscillations {
    mark = if oscillation.is_clean { "clean" } else { "not clean" }
    Console.print("oscillation {k + 1} is {mark}")
    print_row("  frequency (Hz)", i => oscillation.frequency[i])
    print_row("  amplitude", i => oscillation.amplitude[i])
  }

  print_row("trend", i => found.trend[i])
}
