# emd
This Stet package finds the rhythms in a series of evenly spaced samples, such as the tide in a record of the sea's level. It suits rhythms that speed up and slow down too much for a fixed frequency to describe them. It gives you each rhythm, with its frequency, period and amplitude at every sample, and the trend that's left.

## From a series to its rhythms
Add the package to your project with `stet add PATH/TO/THIS/FOLDER signals/emd`. Then take three steps:
1. Call `emd.decompose` to split your series into *oscillations*, from fast to slow, and a *trend*.
2. Call `emd.gather` to make *rhythms* of those oscillations. It joins the ones that belong together, and sets the faint ones aside.
3. Ask each rhythm for its `typical_period()`, or for its `periods()` at every sample.

Give both calls your sample rate, and the periods are in its unit of time. With 12 samples a year and a rate of 12, they're in years.

```stet
import math { tau }
import signals/emd

fn main() {
  // Four seconds at 1000 samples a second. One rhythm speeds up from 20 Hz to 60 Hz, and the other
  // stays at 3 Hz.
  series = List.filled_by(4000, i => {
    t = F64(i) / 1000.0
    (tau * (20.0 * t + 5.0 * t * t)).sin() + (tau * 3.0 * t).sin()
  })

  sample_rate = 1000.0
  found = emd.decompose(series, emd.Options { sample_rate })
  gathered = emd.gather(found, sample_rate)

  for rhythm in gathered.rhythms {
    // A rhythm with a frequency of 0 has no period.
    period = rhythm.typical_period() else continue
    Console.print("A rhythm with a typical period of {period.to_fixed(3)} s")

    (early, late) = (rhythm.frequency[1000], rhythm.frequency[3000])
    Console.print("  is at {early.to_fixed(0)} Hz after 1 s, and {late.to_fixed(0)} Hz after 3 s.")
  }
}
```

It prints this:

```text
A rhythm with a typical period of 0.025 s
  is at 30 Hz after 1 s, and 50 Hz after 3 s.
A rhythm with a typical period of 0.333 s
  is at 3 Hz after 1 s, and 3 Hz after 3 s.
```

If a rhythm comes and goes, call `emd.decompose_with_noise(series, emd.Noise {}, emd.Options { sample_rate })` for the first step. It's slower, but it keeps such a rhythm apart from slower ones. demo/main.stet is a longer example.

The next two sections describe the calls. Read [the limits](#limits) before you rely on an answer.

## Decomposing
The method is empirical mode decomposition. It draws smooth *envelopes* through the peaks and the troughs, and subtracts their average until one clean oscillation remains, which is called *sifting*. It removes that oscillation and starts again on the *remainder*, until that has fewer than three turning points and is the trend. With noise, it sifts many noisy copies and averages them, by the improved complete ensemble method of Colominas, Schlotthauer and Torres (2014). sifting/methods.stet is the place to start reading the code.

Both calls return a `Decomposition`, which has a `trend` and a list of `oscillations`. Those add back to the series.

| An oscillation's | Is |
|-|-|
| `values` | Its share of each sample |
| `frequency` | Its frequency at each sample, from 0 to half the sample rate. Added up and divided by the sample rate, they count its cycles, and never exceed half its zero crossings plus two |
| `periods()` | One over each of those frequencies, in the sample rate's unit of time |
| `amplitude` | Its amplitude at each sample. This and the frequency come from its Hilbert transform |
| `is_clean` | Whether its counts of turning points and zero crossings differ by at most one |

Periods are worked out each time you ask, so keep the list if you read it in a loop. It's a `List<F64?>`, with an item for each frequency. **An item is none where its frequency is 0,** which happens with ordinary samples, or so near 0 that its period is too large for an F64.

| `Options` | Default | |
|-|-|-|
| `sample_rate` | 1 | Samples per unit of time. Frequencies are in cycles per that unit, and periods are in that unit |
| `tolerance` | 0.02 | How small the envelopes' average has to get, beside the oscillation. Less separates close rhythms better, and takes longer |
| `max_sifts` | 1000 | After this many sifts, an oscillation is taken as it is, and is marked clean only if it is |
| `give_up_after` | 100 | A series that needs more oscillations is refused. A million samples of noise need about 18 |

| `Noise` | Default | |
|-|-|-|
| `pairs` | 50 | Each pair is a copy with noise added, and a copy with the same noise subtracted |
| `strength` | 0.2 | The noise's standard deviation, as a fraction of that of what oscillates in the remainder being sifted. The trend, straight or curved, doesn't count |
| `seed` | 0 | The same seed gives the same answer |

Every setting but the seed has to be finite and above zero, and building an `Options` or a `Noise` with one that isn't is a panic. Test a number from outside your program with `emd.Positive.of(x)` or `emd.Count.of(n)`.

Decomposing fails with an `emd.Problem`: `:not_finite(index)` for a NaN or an infinity, `:overflow` if a result is too large for an F64, or `:gave_up(count)`.

## Gathering
`emd.gather(found, sample_rate, emd.Gathering { … })` takes a decomposition that was made with or without noise. The sample rate has no default, and the settings can be left out. It returns a `Gathered`, which has the `rhythms` from fast to slow, the `leftover` and the unchanged `trend`. Those add back to the series.

| A rhythm's | Is |
|-|-|
| `members` | Its oscillations' numbers, from 0, in order |
| `values` | Their sum |
| `frequency`, `amplitude`, `is_clean` | Measured from those values, just as an oscillation's are |
| `periods()` | One over each of its frequencies, in the sample rate's unit of time, or none, just as for an oscillation |
| `typical_frequency` | The mean frequency of its cycles, in which louder ones count for more. Its exact rule is [below](#a-typical-frequency) |
| `typical_period()` | One over its typical frequency, in the sample rate's unit of time, and not the mean of its periods. It's none if that frequency is 0, or too near 0 |
| `share` | Its energy over the total for all groups, whether set aside or not, or 0 if that total is 0 |

Each oscillation starts as a group, whose values are the sum of its members, and whose energy is the sum of its squared values. Two groups' likeness is the sum of their products, over the square root of the product of their energies, or 0 if either is all zeros. The likest neighbors are joined, again and again, and the faster pair on a tie. Then some groups are set aside and added up as the leftover, and the others are the rhythms.

| `Gathering` | Default | Range | |
|-|-|-|-|
| `likeness` | 0.2 | Above 0, up to 1 | Neighbors are joined while their likeness reaches this |
| `least_share` | 0.001 | 0 to 1 | A group with a smaller share is set aside |
| `hiss` | 0 | Finite, 0 or more | The standard deviation of the white noise in your samples. A group is set aside if its energy is at most hiss² × (3 × cycles + 30), where cycles are its typical frequency times the number of samples, over the sample rate |

A setting that's out of range is a panic, and so is a sample rate that isn't finite and above zero. Test a number with `emd.Likeness.of(x)`, `emd.Share.of(x)`, `emd.Hiss.of(x)` or `emd.Positive.of(x)`.

To choose the groups yourself, call `emd.gather_groups(found, sample_rate, [[2, 0], [3]])`. Each becomes a rhythm, however faint, and they're ordered by their lowest numbers. An unlisted oscillation counts as a group by itself, and is set aside.

| Gathering fails with an `emd.Refusal` | If |
|-|-|
| `:wrong_length(number)` | That oscillation's values differ in length from the trend |
| `:values_not_finite(number)`, `:trend_not_finite` | That oscillation's values, or the trend, hold a NaN or an infinity |
| `:empty_group(index)` | The group at that index of your list is empty |
| `:out_of_range(number)`, `:listed_twice(number)` | You listed a number that no oscillation has, or listed one twice |
| `:overflow` | A rhythm or the leftover is too large for an F64 |

## Limits
### Your samples
- **Clean them up first.** Any marker for a missing value, even −999, spoils the answer.
- **A huge sample hides the others.** *Rounding* is 16 × 2^-52 of the largest sample, or of the smallest normal float if that's larger. A wiggle that's no deeper is flattened, and never becomes an oscillation. So a sample such as 1e36 makes the rest count as rounding, and their rhythms are lost.

### Oscillations
- **Not every rhythm can be separated.** Rhythms less than about an octave apart come out as one that beats. A rhythm that's too faint to make turning points stays inside the slower one.
- **Use noise when a rhythm comes and goes.** Without it, the first oscillation holds the fast rhythm where there is one, and a slower rhythm elsewhere. With it, the parts still add back, but about half aren't clean, the first few may hold only leftover noise, and one rhythm may be shared between neighbors, which `gather` joins if they're alike.
- **Trust the middle most.** Envelopes and frequencies are extrapolated near the ends, which affects a cycle or two, and less beyond. So are the frequencies and amplitudes beside a rest, where an oscillation holds a level for longer than a cycle.
- **A silence needn't come out silent.** There's nothing to draw envelopes through there, and oscillations can swing to two or three times the series' range and cancel each other. Noise prevents most of that.
- **Look at the amplitude too.** What sifting misses comes out as extra oscillations. They reach 5% of a tone at about 7 samples to a cycle, and a third of it at 2.5. A frequency means little where its amplitude is near zero.

### Frequencies and periods
- **Don't average periods.** They're huge wherever the phase nearly stops. Use `typical_period()`, or average the frequencies.
- **Average the frequency of a rounded tone.** It may jitter from sample to sample, but the jitter averages out. Where the phase slips backward, the frequency is 0 until the ground is made up.
- **Faint cycles may not be counted.** The phase doesn't go around for a cycle that's much fainter than the rest of its oscillation, so the count leaves out a few in a hundred for noise, and the tail of a tone that dies away. Nor does it go around without crossing zero, so cycles that were rounded away aren't counted.

### Gathered rhythms
- **One rhythm may be gathered as several.** Without noise, hiss or rounded samples can split one tone into two rhythms. With noise, a rhythm that sweeps widely may be gathered as several.
- **A rhythm may absorb hiss.** Only whole groups are set aside, so the hiss in a rhythm's own oscillations stays in it, and so does a neighbor of hiss that was alike enough to be joined.
- **What sifting misses may pass for a faint rhythm,** if its share reaches `least_share`. Raise that if you don't want faint ones.
- **The hiss rule is only for white noise.** Noise that's stronger at slow frequencies, such as a random walk, can still come back as rhythms.

### Drifts and the trend
- **The trend isn't the mean.** Without noise, the trend of rare events or of a long rest lies between the envelopes, far from the mean. A rest can then lengthen the typical period.
- **Some rhythms stay in the trend.** One that's too faint to make turning points on its drift does, with or without noise, unless hiss makes some for it. One with under 1¾ cycles may. So may one with under three, on a drift that's over 85% as steep as the rhythm ever is, or on a gentler one if there's hiss too.
- **A lone step or spike that dwarfs the wiggles stays in the trend.** So does what sifting misses of a sharp onset, which is most of a ring that dies away within two cycles.
- **A drift that climbs in like steps,** at even intervals, may pass for a rhythm.
- **With noise, a straight drift is taken off before each sifting,** so a rhythm comes off it as whole as it does off a level. A curved drift isn't, and where it's steep, part of a rhythm can stay in the trend.
- **A drift doesn't make the noise stronger, but a large slow oscillation does.** That counts toward `strength`, so lower it if you want a faint rhythm on top of one. The spread that sets the noise's size is measured about cubics that each span a few of the slowest cycles. So a drift that adds under 3% to it isn't noticed, and one that jumps or bends sharply within those few cycles counts in part.

### Time and memory
These were measured on white noise, with the default settings, on a machine with four cores. Only the call with noise uses more than one of them.

| To | Samples | Time | Peak memory |
|-|-|-|-|
| Decompose | 1,000,000 | 2.8 s | 650 MB |
| Decompose and then gather | 1,000,000 | 3.4 s | 900 MB |
| Decompose with noise | 100,000 | 5.0 s | 150 MB |

## Two exact rules
### A drift or a slow rhythm
Shallow wiggles don't turn a drift into an oscillation, with or without noise. One rule tells a drift from a slow rhythm:
- If flattening wiggles of some depth would leave fewer than three turning points, what swings over three times that far is drift, and stays in the remainder, unless it repeats.
- It repeats if three cycles in a row are alike, to within a quarter, in the height and the length of their rises and of their falls.
- With under six turning points, those that there are have to be alike, and it may then swing only twelve times that far.

### A typical frequency
Every moment of one cycle counts alike, so a steady wave of any shape has its own period:
- The first cycle starts at the first zero crossing. A cycle ends, and the next starts, at the first crossing in the same direction by which its count has reached 3/4. Its count is the sum of its samples' frequencies, over the sample rate. What comes before the first cycle or after the last is left out.
- A cycle's duration runs between its two crossings, each of which is where a straight line between the samples meets zero. Its weight is the square of its samples' mean amplitude.
- The typical frequency is the sum of weight × count over the sum of weight × duration, with each count rounded to a whole number. It's at most half the sample rate.
- A rhythm with no whole cycle gets the plain mean of its frequencies, which is 0 if it's all zeros.

## What's proved
The proofs cover how the parts fit together, and not whether they're your series' true rhythms.

**Every call ends, and none panics,** for any input and any valid settings. That doesn't limit its time, or cover running out of memory, as a huge `pairs` can. No call can reach a clock, a file or the system's random numbers. The proofs assume the claims of Stet's own libraries.

### Of decomposing
All of this is for both `decompose` and `decompose_with_noise`.

Whenever a call returns a result:
- **The parts add back.** Subtracting the oscillations from a sample leaves the trend, within 2e-14 × T for each part. T is the size of the largest number among the series, the oscillations and the differences on the way, or 1e-30 if that's larger. This is proved for a T of up to 1e50, and up to a million oscillations.
- An oscillation is marked clean exactly when its counts of turning points and zero crossings differ by at most one.
- **Extraction stops when fewer than three turning points are left.** The trend has fewer than three, and each oscillation came from a remainder that had at least three. A remainder is the series minus the oscillations so far, within rounding at each step.
- There are at most `give_up_after` oscillations.
- Every list has an item for each sample. Values, frequencies, amplitudes and the trend are finite. That's checked on every call, which fails with `:overflow` otherwise.

About refusals:
- A call fails with `:not_finite` exactly when a sample is a NaN or an infinity, and it names the first.
- A finite series with fewer than three turning points is never refused, and gets no oscillations.
- `:gave_up` holds the caller's `give_up_after`.

### Of gathering
All of this is for both `gather` and `gather_groups`, on any decomposition, even one built by hand.

Whenever a call returns a result:
- **Each oscillation goes into exactly one rhythm or the leftover.** No rhythm is without members, its members are in order, and rhythms are ordered by their lowest members.
- A rhythm's values are exactly what adding up its members in order gives, and the leftover is the same for all the other oscillations, unless that sum overflows on the way. The trend is unchanged.
- A rhythm is marked clean exactly when its own counts of turning points and zero crossings differ by at most one.
- Values, frequencies, amplitudes and the leftover have an item for each sample. They're finite, and so are typical frequencies and shares. That's checked on every call, which fails with `:overflow` otherwise.

A decomposition is refused as malformed exactly when its values and trend differ in length or aren't finite. If it's sound, your groups are refused exactly when one is empty, or a number is out of range or listed twice. The only other refusal is `:overflow`.

### Of periods
All of this is for `periods()` and `typical_period()`, on any oscillation or rhythm, even one whose frequencies you set by hand.
- **Every period that you're given is exactly one over the frequency that goes with it,** as an F64 divides. `periods()` has an item for each frequency, in the same order.
- No period is a NaN or an infinity. That's checked on every call, and you get none exactly when one over the frequency isn't finite.
- Every frequency from 1e-50 to 1e50 has a period, and it's above 0.

## What's only tested
A test covers only the series that it tries.

**Which oscillations sifting finds, and what it leaves in the trend:**
- Known rhythms come out separately and from fast to slow, with and without noise.
- Sifting without noise makes oscillations clean. No oscillation is made only of rounding, and no wiggle that shallow is left in any part.
- Seven shapes of drift leave the noise's strength within 10% of what it is on a level, and a tone comes off each of them. With noise, a steady tone of four or more cycles comes whole off a line that's up to 95% as steep as it is.
- A tone or hiss doesn't turn any of seven drifts that level off into an oscillation, and slow rhythms still come out.
- Across a silence, no oscillation swings beyond three times the series' range.

**What the frequencies and amplitudes are.** A period is only as right as its frequency.
- Known rhythms have the right frequencies and amplitudes. Where two neighbors share a rhythm, the test adds their amplitudes.
- Frequencies stay in their range, and add up to the cycles of steady waves, rounded or not. A slip of the phase and its recovery don't count, every swing between half an oscillation's lowest value and half its highest does, and no count exceeds half the zero crossings plus two.
- Cycles have their own frequency and amplitude from three cycles away from a rest of any length. A glitch or an edge at the end of a series doesn't make amplitudes run away.
- A typical frequency follows its rule, and a steady wave of any shape has its own period.
- A tide, a chirp and monthly cycles have the right periods and typical periods, in the sample rate's unit. Every finite frequency from 1e-308 up has a period above 0.

**Which oscillations are joined or set aside, and their shares:**
- `gather` joins and sets aside by its rules, `gather_groups` makes rhythms of just your groups, and the shares are right, from the smallest floats to the largest. These are compared with a model in whole numbers.
- A chirp, bursts and tones in hiss come back as whole rhythms, with the right typical frequencies. A rhythm of one oscillation has exactly that oscillation's measures.

**Sums, refusals and settings:**
- The oscillations and the trend add back within 5e-15 of the largest sample for each part, from the smallest floats to the largest. The rhythms, the leftover and the trend add back to the series within rounding, and a sum that overflows only on the way comes out right.
- No call fails with a needless `:overflow` or `:gave_up`, and a refusal to gather gives the right reason and number.
- The defaults are those in the tables, and the settings do what the tables say. A seed repeats its answer, also on real threads.
- Gathering a million samples of white noise takes no longer than decomposing them.
- The example above prints what's shown.
