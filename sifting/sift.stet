// Sifts the fastest oscillation out of a series.

import math
import ./envelopes
import ./riding_waves
import ./ripples
import ./shape

pub data Settings { tolerance: F64, max_sifts: Int }

// Returns what's left of a series without its fastest oscillation, which is all of it if it has too
// few turning points for envelopes. Wiggles up to `ripple_depth` are put down to rounding.
pub fn slow_part(series: [F64], ripple_depth: F64, settings: Settings) -> List<F64> {
  // Scaling by a power of two is exact, and keeps the splines clear of overflow and underflow.
  (_, exponent) = ripples.magnitude(series).frexp()
  scaled = series.map(value => value.ldexp(-exponent))
  slow = sum_of_midlines(scaled, ripple_depth.ldexp(-exponent), settings)
  slow.map(value => value.ldexp(exponent))
}

// The slow part is kept as a sum of splines, and not found by subtracting the oscillation at the
// end, so that it doesn't pick up the oscillation's rounding errors.
fn sum_of_midlines(series: [F64], ripple_depth: F64, settings: Settings) -> List<F64> {
  var slow = List.filled(series.size, 0.0), fast = copy series, is_centered = false
  for sifts_done in 0..settings.max_sifts {
    turns = shape.find_turns(fast)
    if turns.peaks.size + turns.troughs.size < envelopes.fewest_turning_points {
      return if sifts_done == 0 { fast } else { slow }
    }

    // There's always one sift, or a faint slow rhythm would stay inside a strong fast one.
    var midline = envelopes.midline(fast, turns)
    if sifts_done > 0 and not is_centered {
      is_centered = total_size(midline) <= settings.tolerance * total_size(fast)
    }

    if is_centered {
      if shape.is_clean(fast) { break }

      // A long series nearly always has a riding wave somewhere, and each sift of all of it makes a
      // few more. Sifting just around them ends sooner, and spares the amplitude elsewhere.
      for i, weight in riding_waves.weights(series.size, turns) { midline[i] *= weight }
    }

    for i in 0..series.size {
      slow[i] += midline[i]
      fast[i] = series[i] - slow[i]
    }

    ripples.flatten(edit fast, ripple_depth)
  }

  slow
}

fn total_size(series: [F64]) -> F64 { math.sum_of(series, value => value.abs()) }
