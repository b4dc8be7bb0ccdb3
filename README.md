# emd
A Stet package that separates a signal into oscillations, from fast to slow, by empirical mode decomposition. It suits rhythms that speed up and slow down too much for a fixed frequency to describe them.

It draws spline envelopes through the peaks and troughs, and subtracts their average until one clean oscillation remains. It removes that and starts again, until what's left has fewer than three turning points. You get each oscillation with its frequency and amplitude at every sample, and the leftover trend.

## Using it
Add the package to your project with `stet add PATH/TO/THIS/FOLDER signals/emd`, and then:

```stet
import math { tau }
import signals/emd

fn main() {
  // Four seconds at 1000 Hz, of a rhythm that goes from 20 Hz to 60 Hz, on a steady 3 Hz one.
  series = List.filled_by(4000, i => {
    t = F64(i) / 1000.0
    (tau * (20.0 * t + 5.0 * t * t)).sin() + (tau * 3.0 * t).sin()
  })

  options = emd.Options { sample_rate: 1000.0 }
  found = emd.decompose(series, options)
  fastest = found.oscillations[0]
  Console.print("{fastest.frequency[2000].to_fixed(0)} Hz after two seconds")  // 40 Hz

  assisted = emd.decompose_with_noise(series, emd.Noise { seed: 7 }, options)
  Console.print("{assisted.oscillations.size} oscillations with noise")
}
```

demo/main.stet is a longer example. The samples have to be evenly spaced. Both calls return a `Decomposition`, which has a `trend` and a list of `oscillations`. That list is empty if the series has fewer than three turning points.

| An oscillation's | Is |
|-|-|
| `values` | Its share of each sample |
| `frequency` | Its frequency at each sample, from 0 to half the sample rate. Added up and divided by the sample rate, they count its cycles |
| `amplitude` | Its amplitude at each sample. Both of these come from its Hilbert transform |
| `is_clean` | Whether its counts of turning points and zero crossings differ by at most one |

| `Options` | Default | |
|-|-|-|
| `sample_rate` | 1 | Samples per unit of time. Frequencies are in cycles per that unit |
| `tolerance` | 0.02 | How small the envelopes' average has to get, beside the oscillation. Less separates close rhythms better, and takes longer |
| `max_sifts` | 1000 | After this many sifts, an oscillation is taken as it is, and is marked clean only if it is |
| `give_up_after` | 100 | A series that needs more oscillations is refused. A million samples of noise need about 18 |

| `Noise` | Default | |
|-|-|-|
| `pairs` | 50 | Each pair is a copy with noise added, and a copy with the same noise subtracted |
| `strength` | 0.2 | The noise's standard deviation, as a fraction of that of what oscillates in the remainder being sifted. The trend, straight or curved, doesn't count |
| `seed` | 0 | The same seed gives the same answer |

Every setting but the seed has to be finite and above zero, and building an `Options` or a `Noise` with one that isn't is a panic. Test a number from outside your program with `emd.Positive.of(x)` or `emd.Count.of(n)`.

A call fails with an `emd.Problem`: `:not_finite(index)` for a NaN or an infinity, `:overflow` if a result is too large for an F64, or `:gave_up(count)`.

## What to expect
- **Use noise when a rhythm comes and goes.** Without it, the first oscillation holds the fast rhythm where there is one, and a slower rhythm elsewhere. With it, the parts still add back, but about half aren't clean, the first few may hold only leftover noise, and one rhythm may be shared between two neighbors. The method is the improved complete ensemble of Colominas, Schlotthauer and Torres (2014).
- **A drift doesn't make the noise stronger, but a large slow oscillation does.** That counts toward `strength`, so lower it if you want a faint rhythm on top of one. A rhythm that's too faint to make turning points on its drift stays in the trend, with or without noise. The spread is measured about cubics that each span a few of the slowest cycles. So a drift that adds under 3% to it isn't noticed, and one that jumps or bends sharply within those few cycles counts in part.
- **Trust the middle most.** Envelopes and frequencies are extrapolated near the ends, which affects a cycle or two, and less beyond. A silence needn't come out silent. There's nothing to draw envelopes through there, and oscillations can swing to two or three times the series' range and cancel each other. Noise prevents most of that.
- **Look at the amplitude too.** What sifting misses comes out as extra oscillations. They reach 5% of a tone at about 7 samples to a cycle, and a third of it at 2.5. A frequency means little where its amplitude is near zero.
- **Average the frequency of a rounded tone.** It may jitter from sample to sample, but the jitter averages out. Where the phase slips backward, the frequency is 0 until the ground is made up. The phase doesn't go around for a cycle that's much fainter than the rest of its oscillation, so the count leaves out a few in a hundred for noise, and the tail of a tone that dies away.
- **Not every rhythm can be separated.** Rhythms less than about an octave apart come out as one that beats. A rhythm that's too faint to make turning points stays inside the slower one.
- **Clean up the samples first.** Rounding is judged by the largest sample of all. So a huge marker for a missing value, such as 1e36, makes the rest count as rounding, and it's lost.
- **Time and memory.** A million samples of white noise took 8 s and 600 MB. With the default noise, 100,000 took 16 s on four cores, and 150 MB.

## What's proved
All of this is for both calls. Rounding here means 16 × 2^-52 of the largest sample, or of the smallest normal float if that's larger.

**Every call ends, and none panics,** for any series and any valid settings. That doesn't limit its time, or cover running out of memory, as a huge `pairs` can. Neither call can reach a clock, a file or the system's random numbers.

Whenever a call returns a result:
- **The parts add back.** Subtracting the oscillations from a sample leaves the trend, within 2e-14 × T for each part. T is any number from 1e-30 to 1e50 that bounds the series, the oscillations and the differences on the way. This covers up to a million oscillations.
- An oscillation is marked clean exactly when its counts of turning points and zero crossings differ by at most one.
- **Extraction stops neither early nor late.** The trend has fewer than three turning points, and each oscillation came from a remainder that had at least three. The first remainder is the series, and each later one is the one before minus its oscillation, within rounding at each step. The proof would still allow an extra oscillation made only of rounding, which is left to the tests.
- There are at most `give_up_after` oscillations.
- Every list has an item for each sample. Values, frequencies, amplitudes and the trend are finite. That's checked on every call, which fails with `:overflow` otherwise.

About refusals:
- A call fails with `:not_finite` exactly when a sample is a NaN or an infinity, and it names the first.
- A finite series with fewer than three turning points is never refused, and gets no oscillations.
- `:gave_up` holds the caller's `give_up_after`.

The proofs assume the claims of Stet's own libraries. They say nothing about which oscillation sifting finds, or what its frequency and amplitude are.

## What's only tested
- That a finite series with three or more turning points gets a result, and not a needless `:gave_up` or `:overflow`.
- That known rhythms come out separately and from fast to slow, with the right frequencies and amplitudes, with and without noise. Where two neighbors share a rhythm, the test adds their amplitudes.
- That seven shapes of drift leave the noise's strength within 10% of what it is on a level, and that a tone comes off each of them.
- That across a silence, no oscillation swings beyond three times the series' range.
- That a glitch or an edge at the end of a series doesn't make amplitudes run away.
- That frequencies stay in their range, that they add up to the cycles of steady waves, rounded or not, and that a slip of the phase and its recovery don't count.
- That sifting without noise makes oscillations clean, and that no wiggle as shallow as rounding is left in any part.
- That the defaults are those above, and that `sample_rate`, `tolerance`, `max_sifts` and the noise's settings do what the tables say.
- That the parts add back within 5e-15 of the largest sample for each part, from the smallest floats to the largest.
- That a seed repeats its answer, also on real threads.
