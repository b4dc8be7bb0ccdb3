// Sifts the fastest oscillation out of a series.

import math
import ./envelopes
import ./floats { Scaled }
import ./riding_waves
import ./ripples
import ./shape { points_lie_within }

pub data Settings { tolerance: F64, max_sifts: Int }

// Returns what's left of a series without its fastest oscillation, which is all of it if it has too
// few turning points for envelopes. Wiggles up to `ripple_depth` are put down to rounding.
pub fn slow_part(series: [F64], ripple_depth: F64, settings: Settings) -> List<F64> {
  claim result.size == series.size
  claim never panics
  claim terminates

  scaled = Scaled(series)
  slow = sum_of_midlines(scaled.values, scaled.scale(ripple_depth), settings)
  slow.map(value => scaled.unscale(value))
}

// The slow part is kept as a sum of splines, and not found by subtracting the oscillation at the
// end, so that it doesn't pick up the oscillation's rounding errors.
fn sum_of_midlines(series: [F64], ripple_depth: F64, settings: Settings) -> List<F64> {
  claim result.size == series.size

  limits = slow_limits(series)
  var slow = List.filled(series.size, 0.0), fast = copy series, is_centered = false
  for sifts_done in 0..settings.max_sifts {
    turns = shape.find_turns(fast)
    if turns.peaks.size + turns.troughs.size < envelopes.fewest_turning_points {
      return if sifts_done == 0 { fast } else { slow }
    }

    // There's always one full sift, or a faint slow rhythm would stay inside a strong fast one.
    var midline = List<F64>()
    if not is_centered {
      midline = envelopes.midline(fast, turns, :smooth)
      cut_off(edit midline, slow, limits)
      is_centered = sifts_done > 0 and total_size(midline) <= settings.tolerance * total_size(fast)
    }

    if is_centered {
      if shape.is_clean(fast) { break }
      midline = midline_near_riding_waves(fast, turns)
      cut_off(edit midline, slow, limits)
    }

    for i in 0..series.size {
      slow[i] += midline[i]
      fast[i] = series[i] - slow[i]
    }

    ripples.flatten(edit fast, ripple_depth)
  }

  slow
}

// Where a series doesn't turn for a long time, nothing holds the envelopes, and a swing there can
// grow with every sift. So the slow part has to stay near the series' range. It needs some room
// beyond it: a trend can end outside it, and cutting off every small overshoot would make new
// turning points as fast as extraction removes them.
fn slow_limits(series: [F64]) -> (F64, F64) {
  (low, high) = (series.min() else 0.0, series.max() else 0.0)
  room = (high - low) / 8.0
  (low - room, high + room)
}

// Drops whatever of a midline would take the slow part beyond its limits. No sift could remove
// that, so it mustn't count against the tolerance.
fn cut_off(edit midline: [F64], slow: [F64], limits: (F64, F64)) {
  require midline.size == slow.size

  (lowest, highest) = limits
  for i, edit step in midline { step = step.clamp(lowest - slow[i], highest - slow[i]) }
}

// A long series nearly always has a riding wave somewhere, and each sift of all of it makes a few
// more. Sifting just around them ends sooner, and spares the amplitude elsewhere. The envelopes are
// tight, since ones that cross each other can average to zero there, and leave the wave for good.
fn midline_near_riding_waves(series: [F64], turns: shape.Turns) -> List<F64> {
  require series.size >= 1, turns.peaks.size >= 1, turns.troughs.size >= 1
  proved require points_lie_within(turns.peaks, series.size)
    and points_lie_within(turns.troughs, series.size)
  claim result.size == series.size

  var midline = envelopes.midline(series, turns, :tight)
  for i, weight in riding_waves.weights(series.size, turns) { midline[i] *= weight }
  midline
}

fn total_size(series: [F64]) -> F64 { math.sum_of(series, value => value.abs()) }
