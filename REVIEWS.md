# Reviews

## 2027-01-09, at 62e2fe6
I called the package from a program that isn't committed. I tried about 40 known shapes and 800 tones on drifts, with and without noise, then 6,000 random mixtures, trains of bursts, a dozen kinds of series of 300,000 samples, the shortest series, scales from 2^−1060 to 2^1020, and extreme settings. Nothing panicked, was refused or was slow. I read the code for gathering and periods, and found no fault there.

Samples are numbered i from 0, and settings are the defaults unless given. An amplitude is the median over the series.

### Bugs
**1. With noise, a straight drift still takes most of a rhythm.**
- **Input:** `decompose_with_noise` of 8 sin(2π i/365) + 40 i/365, for 3,650 samples. That's the station of the ticket on drift, moving 40 mm a year and not 30.
- **Right answer:** a yearly rhythm of amplitude 8, and a straight trend, by rule 4. The series has all 20 of the cycle's turning points, so the exception for a rhythm that makes none doesn't apply. Without noise, the answer is exact.
- **What it did:** `gather` gives one rhythm, of amplitude 2.98, 2.48 and 2.27 for the seeds 0, 1 and 2. The rest of the cycle is in the trend, which is up to 6.1 off the line. Nothing warns of it.
- **Also:** at 35 mm a year the amplitudes are 3.4 to 3.8, and at 30 they're 8.0. It happens with 1,825 and 5,475 samples too. A gentler drift can do it for one seed: sin(2π i/275) + 0.3 × 2π i/275, for 4,000 samples, has an amplitude of 0.65 with seed 0, and is right with seeds 1 to 3.

**2. An oscillation's frequencies count hundreds of cycles that it doesn't go through.**
- **Input:** `decompose` of a struck bell: 100 exp(−i/20) sin(2π i/8), rounded to whole numbers, for 1,000 samples.
- **Right answer:** oscillation 0's frequencies add up to about 13, by rule 8. It crosses zero 26 times, and is exactly 0 from sample 103 on. The rule lets faint cycles go uncounted, but doesn't let any be invented. README.md says that a frequency means little at a tiny amplitude, but promises the sum, and warns only of counting too few.
- **What it did:** they add up to 461.3, and the oscillation is marked clean. Through the silence, the frequency is about 0.5 and the period about 2.
- **Also, with noise:** take 1 where i mod 100 < 50, and else 0, for 1,000 samples. Oscillation 0 has 342 zero crossings and 407 turning points, so about 200 cycles at most, and counts 452.5.
- **Also, at slow frequencies:** in the last series of bug 1, with seed 0, oscillation 5 has two zero crossings, and counts 20.5 cycles.

### For the owner to decide
These follow the rules as they're written, or are limits of the method, but could hurt a user. README.md doesn't give the first three.
- **Should a steady wave with sharp edges have its own period as its typical period?** Take office hours: 1 where i mod 24 is from 9 to 16, and else 0, for 2,400 samples. That's one clean rhythm, whose frequencies rightly count 100 cycles, but its typical period is 15.4 hours and not 24. A square wave of period 100 gets 49.5, and a sawtooth 38.2. It's the weighted mean that you asked for, and the edges weigh most.
- **Should the advice to use noise cover hiss and rounding too?** Without noise, either can split one steady tone into two rhythms. sin(2π i/12.42) plus 0.3 times the `hiss()` of tests/whole_rhythms.tests, for 2,000 samples, gathered with a hiss of 0.09, has typical periods of 12.8 and 14.5, with shares of 0.71 and 0.28. With noise, it's one rhythm.
- **Should the warning about markers cover small ones?** Put −999 at sample 500 of sin(2π i/50), for 1,000 samples. There are seven rhythms, with or without noise, and each is at least nine times as large as the tone.
- **Should a huge marker be refused?** With 1e36 there, the call succeeds with no oscillations, and the tone is lost. README.md warns of it, and you've accepted it before.
- **Should a period be given where the phase has nearly stopped?** For 20 sin(2π i/365), rounded, over 3,650 samples, 98 periods are none, and the others run from 134 to 2.4 million days. Their mean is 3,285 days. README.md says to average frequencies, but doesn't warn against averaging periods.
- **Are the other limits in README.md still acceptable?** sin(2π i/2.5) sheds a false rhythm of period 5, with a share of 0.04. A random walk comes back as six rhythms, though `hiss` is the size of its steps. A silence before a burst of hiss held swings of 0.3 of the series' range.
