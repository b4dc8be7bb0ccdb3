// The two ways to split a series into oscillations and a trend. Start here to follow the sifting.
//
// Both run `extraction.extract`, which takes off one oscillation in each round. For that it needs
// the remainder's slow part, which is all of it but its fastest oscillation. Four functions return
// a slow part. Each calls those below it, and adds one thing:
//
// 1. `slope.sift_on_the_level` takes a straight drift off first, and puts it back afterward.
// 2. `Ensemble.average_with_noise` sifts many noisy copies, and averages what they leave.
// 3. `drift.sift_keeping_drift` sees that a drift hasn't been taken for an oscillation. The
//    ensemble has its average checked in the same way, by `drift.keep_in`, and not each copy.
// 4. `sift.slow_part` does the sifting itself, by subtracting the average of the envelopes.
//
// With noise, a round starts at 1. Without noise, it starts at 3.

import ../emd { Noise }
import ./drift
import ./ensemble { Ensemble }
import ./extraction { Parts, Problem }
import ./sift { Settings }
import ./slope

pub fn without_noise(series: [F64], give_up_after: Int, settings: Settings) -> Parts fails Problem {
  require give_up_after >= 0

  extraction.extract(series, give_up_after, (remainder, ripple_depth) => {
    drift.sift_keeping_drift(remainder, ripple_depth, settings)
  })
}

pub fn with_noise(series: [F64], noise: Noise, give_up_after: Int, settings: Settings) -> Parts
    fails Problem {
  require give_up_after >= 0

  line = line_to_take_off(series, give_up_after, settings)
  var ensemble = Ensemble(series.size, noise.pairs, noise.strength, noise.seed, settings)
  extraction.extract(series, give_up_after, (remainder, ripple_depth) => {
    slope.sift_on_the_level(remainder, line, edit ensemble, ripple_depth)
  })
}

// Returns the series' straight drift, going by the trend that's found without noise.
fn line_to_take_off(series: [F64], give_up_after: Int, settings: Settings) -> List<F64> {
  require give_up_after >= 0
  claim result.size == series.size

  // A series that's refused without noise may not be with it, and just gets no line.
  parts = without_noise(series, give_up_after, settings) catch _ {
    return List.filled(series.size, 0.0)
  }

  slope.straight_drift(series, parts.trend)
}
