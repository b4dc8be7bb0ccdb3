// Sifts many noisy copies of a remainder, and averages what they leave. The noise gives every
// stretch of the series turning points at the scale being sifted, so a rhythm that comes and goes
// doesn't trade places with a slower one.
//
// This follows the improved complete ensemble method of Colominas, Schlotthauer and Torres (2014).
// The noise is itself sifted, and each round adds only its next oscillation.

import parallel
import random
import ./drift
import ./envelopes
import ./ripples
import ./sift
import ./spread

// How many pairs are sifted side by side. It limits the memory, and doesn't change the result.
const batch_size = 16

// Each of `noises` is what's left of one pair's white noise, which began with a variance of 1.
pub type Ensemble {
  pub readonly size: Size,
  noises: List<List<F64>>,
  strength: F64,
  pub readonly settings: sift.Settings,
}
  claim every noise in @noises { noise.size == @size }

data Trial { slow: List<F64>, noise_left: List<F64> }

pub fn Ensemble.new(
  size: Size,
  pairs: Int,
  strength: F64,
  seed: Int,
  settings: sift.Settings,
) -> Ensemble {
  require pairs >= 0
  claim result.size == size

  noises = List.filled_by(pairs, pair => white_noise(size, seed, pair))
  Ensemble { size, noises, strength, settings }
}

// Returns the average slow part of a remainder's noisy copies, and moves on to the noise's next
// scale.
pub fn Ensemble.average_with_noise(edit self, remainder: [F64], ripple_depth: F64) -> List<F64> {
  require remainder.size == @size
  claim result.size == @size and @size == old @size
  claim never panics
  claim terminates

  // Once the noise has run out, all the copies would be the same.
  if not @noises.any(noise => envelopes.can_be_drawn(noise)) {
    return drift.sift_keeping_drift(remainder, ripple_depth, @settings)
  }

  (gain, settings, pairs) = (@strength * spread.about_trend(remainder), @settings, @noises.size)

  var average = List.filled(remainder.size, 0.0)
  for start in 0..pairs by batch_size {
    batch = @noises[start..min(start + batch_size, pairs)]
    trials = parallel.map(batch, noise => sift_pair(remainder, noise, gain, ripple_depth, settings))

    for k, trial in take trials {
      for i, value in trial.slow { average[i] += value / F64(pairs) }
      @noises[start + k] = trial.noise_left
    }
  }

  // Averaging leaves a little noise behind, which makes wiggles where a drift is level.
  drift.keep_in(average, remainder, ripple_depth, settings)
}

// Sifts one copy with the noise's fastest oscillation added, and one with it subtracted, so that
// most of the noise cancels in their average.
fn sift_pair(
  remainder: [F64],
  noise: [F64],
  gain: F64,
  ripple_depth: F64,
  settings: sift.Settings,
) -> Trial {
  require noise.size == remainder.size
  claim result.slow.size == remainder.size and result.noise_left.size == remainder.size
  claim never panics
  claim terminates

  noise_depth = ripples.rounding_depth(noise)
  var noise_left = sift.slow_part(noise, noise_depth, settings)
  ripples.flatten(edit noise_left, noise_depth)

  var slow = List.filled(remainder.size, 0.0)
  for signed_gain in [gain, -gain] {
    noisy =
      List.filled_by(remainder.size, i => remainder[i] + signed_gain * (noise[i] - noise_left[i]))
    for i, value in sift.slow_part(noisy, ripple_depth, settings) { slow[i] += value / 2.0 }
  }

  Trial { slow, noise_left }
}

fn white_noise(size: Size, seed: Int, pair: Int) -> List<F64> {
  claim result.size == size

  var rng = random.stream(seed, pair), noise = List<F64>()
  for _ in 0..size { noise.push(rng.normal()) }
  noise
}
