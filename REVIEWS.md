# Reviews

## 2027-01-09, at 62e2fe6
I called the package from a program that isn't committed. I tried about 40 known shapes and 800 tones on drifts, with and without noise, then 6,000 random mixtures, trains of bursts, a dozen kinds of series of 300,000 samples, the shortest series, scales from 2^−1060 to 2^1020, and extreme settings. Nothing panicked, was refused or was slow. I read the code for gathering and periods, and found no fault there.

Samples are numbered i from 0, and settings are the defaults unless given. An amplitude is the median over the series.

### Bugs
**1. With noise, a straight drift still takes most of a rhythm.**
- **Input:** `decompose_with_noise` of 8 sin(2π i/365) + 40 i/365, for 3,650 samples. That's the station of the ticket on drift, moving 40 mm a year and not 30.
- **Right answer:** a yearly rhythm of amplitude 8, and a straight trend, by rule 4. The series has all 20 of the cycle's turning points, so the exception for a rhythm that makes none doesn't apply. Without noise, the answer is exact.
- **What it did:** `gather` gives one rhythm, of amplitude 2.98, 2.48 and 2.27 for the seeds 0, 1 and 2. The rest of the cycle is in the trend, which is up to 6.1 off the line. Nothing warns of it.
- **Also:** at 35 mm a year the amplitudes are 3.4 to 3.8, and at 30 they're 8.0. It happens with 1,825 and 5,475 samples too. A gentler drift can do it for one seed: sin(2π i/275) + 0.3 × 2π i/275, for 4,000 samples, has an amplitude of 0.65 with seed 0, and is right with seeds 1 to 3.

**2. An oscillation's frequencies count hundreds of cycles that it doesn't go through.**
- **Input:** `decompose` of a struck bell: 100 exp(−i/20) sin(2π i/8), rounded to whole numbers, for 1,000 samples.
- **Right answer:** oscillation 0's frequencies add up to about 13, by rule 8. It crosses zero 26 times, and is exactly 0 from sample 103 on. The rule lets faint cycles go uncounted, but doesn't let any be invented. README.md says that a frequency means little at a tiny amplitude, but promises the sum, and warns only of counting too few.
- **What it did:** they add up to 461.3, and the oscillation is marked clean. Through the silence, the frequency is about 0.5 and the period about 2.
- **Also, with noise:** take 1 where i mod 100 < 50, and else 0, for 1,000 samples. Oscillation 0 has 342 zero crossings and 407 turning points, so about 200 cycles at most, and counts 452.5.
- **Also, at slow frequencies:** in the last series of bug 1, with seed 0, oscillation 5 has two zero crossings, and counts 20.5 cycles.

### For the owner to decide
These follow the rules as they're written, or are limits of the method, but could hurt a user. README.md doesn't give the first three.
- **Should a steady wave with sharp edges have its own period as its typical period?** Take office hours: 1 where i mod 24 is from 9 to 16, and else 0, for 2,400 samples. That's one clean rhythm, whose frequencies rightly count 100 cycles, but its typical period is 15.4 hours and not 24. A square wave of period 100 gets 49.5, and a sawtooth 38.2. It's the weighted mean that you asked for, and the edges weigh most.
- **Should the advice to use noise cover hiss and rounding too?** Without noise, either can split one steady tone into two rhythms. sin(2π i/12.42) plus 0.3 times the `hiss()` of tests/whole_rhythms.tests, for 2,000 samples, gathered with a hiss of 0.09, has typical periods of 12.8 and 14.5, with shares of 0.71 and 0.28. With noise, it's one rhythm.
- **Should the warning about markers cover small ones?** Put −999 at sample 500 of sin(2π i/50), for 1,000 samples. There are seven rhythms, with or without noise, and each is at least nine times as large as the tone.
- **Should a huge marker be refused?** With 1e36 there, the call succeeds with no oscillations, and the tone is lost. README.md warns of it, and you've accepted it before.
- **Should a period be given where the phase has nearly stopped?** For 20 sin(2π i/365), rounded, over 3,650 samples, 98 periods are none, and the others run from 134 to 2.4 million days. Their mean is 3,285 days. README.md says to average frequencies, but doesn't warn against averaging periods.
- **Are the other limits in README.md still acceptable?** sin(2π i/2.5) sheds a false rhythm of period 5, with a share of 0.04. A random walk comes back as six rhythms, though `hiss` is the size of its steps. A silence before a burst of hiss held swings of 0.3 of the series' range.

## 2027-01-09, second review, at d2aebc8
I looked where the first review didn't, through a caller that isn't committed. I checked the trend as well as the tone on a dozen curved drifts, and tried 4,200 tones of 3 to 30 cycles, 1,500 pairs of bursts around a faint or stuck stretch, sweeps, and periods from 2 to 10 samples. Twelve kinds of record, such as rain, prices and dropouts, ran at 40,000 samples with weak noise, one pair or a small tolerance. Nothing panicked or was wrongly refused, and the slowest call took 30 s. `gather_groups` matched a model on some 270 decompositions. Negating, reversing or changing the unit of a series changed its first oscillation only by rounding.

The code hasn't changed, so the first review's two bugs are still open. Samples and settings are as there.

### Bugs
**3. Without noise, a drift that levels off comes back as large false rhythms, and the real one is set aside.**
- **Input:** `decompose` and then `gather` of sin(2π i/12.42) + 200 / (1 + exp((4000 − i)/400)), for 8,000 samples. That's an hourly tide on a level that rises smoothly from 0 to 200, and never falls. The series has all 1,288 of the tide's turning points.
- **Right answer:** one rhythm, of period 12.42 and amplitude 1, and the rise as the trend. The rise alone gives no oscillations. With noise, or with a period of 12 in place of 12.42, the answer is right. README.md allows that what sifting misses may pass for a *faint* rhythm, and advises noise only for a rhythm that comes and goes.
- **What it did:** there are two rhythms, with typical periods of 3,316 and 5,881, which swing to 15 and 53. Neither is the tide, which is in the leftover, since they take nearly all the energy. The trend starts at −41.8, though no sample is below −1. Every oscillation is marked clean, and nothing warns of it.
- **Also:** on 200 (i/4000 − 1)³, the only rhythm is half of the drift, the tide is set aside, and the trend runs from −100 to 100, and not from −200 to 200. On 30 exp(−i/1000), a false rhythm of period 5,316 has a share of 0.93. Small drifts do it too: the first input with 3 in place of 200 has two false rhythms, with 0.30 of the energy.

**4. Before a long rest, cycles of full size aren't counted, and have no period.**
- **Input:** `decompose` of 10 − 10 cos(2π i/24) for i below 720, and 0 from then on, for 8,760 samples. That's a daily cycle that runs for 30 days, and rests for the remainder of the year.
- **Right answer:** the frequencies add up to about 30, by rule 8, and are about 1/24 while the cycle runs, by rule 4. The one oscillation is clean and crosses zero 60 times. All 30 cycles swing from −10 to 10, and none of its values is larger, so the exception for faint cycles doesn't apply.
- **What it did:** they add up to 17.3. The frequency is exactly 0, and the period is none, from sample 414 to 719, which is nearly 13 whole cycles. The amplitude there reaches 32 and not 10, so README.md's advice to look at the amplitude doesn't help. The typical period is 684.
- **Also:** it counts 19.3 if the samples are rounded, 20.3 with 30 cycles of period 24.3, and 27.2 with 2,400 samples. A sensor that sticks does it too: 30 cycles of cos(2π i/24), then 7,200 samples of 1, then 30 more cycles, count 42.2 and not 60. With noise, the first input's first rhythm counts 29.9 over those 30 days, and has a typical period of 24.1.
- This counts too few cycles where the oscillation is loud, and bug 2 counts too many where it's silent.

### For the owner to decide
These follow the rules as they're written, but could hurt a user. README.md gives neither.
- **Should one rhythm that sweeps widely be gathered whole?** README.md says that with noise, `gather` joins a rhythm that's shared between neighbors. But neighbors that hold it at different times aren't alike, by the formula that you asked for. sin(2π i/20 + 30 sin(2π i/1000)), for 2,000 samples, is one rhythm without noise. With it, there are two, with typical periods of 15 and 39, for each of the seeds 0, 1 and 2. sin(π (exp(i/400) − 1)) goes from one rhythm to five or six.
- **Should the trend of rare events be near their mean?** Take 1 where i mod 30 is 0, and else 0, for 3,000 samples. Without noise the trend is 0.5 throughout, halfway between the envelopes, though the mean is 0.033. With noise it's from 0.008 to 0.026. Bug 4's trend is likewise 10 all year, though the series is 0 for eleven months.
