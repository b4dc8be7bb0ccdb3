# Notes

## Rules that must always hold
1. The parts add back to my series within rounding. That's so of the oscillations and the trend, with or without noise. It's so of the rhythms, the leftover and the trend too, since each oscillation goes into exactly one rhythm or the leftover.
2. An oscillation or a rhythm is marked clean only if its own counts of turning points and zero crossings differ by at most one.
3. Extraction goes on until the remainder has fewer than three turning points, which are too few for envelopes, and then it stops. No series keeps it going forever.
4. Rhythms that are well apart come out separately, from fast to slow, each with the frequency and amplitude that it has at each moment. The first and last few cycles, at an end or beside a rest, may be less exact. With noise, neighboring oscillations may share one rhythm. This doesn't cover a rhythm that makes no turning points, and one with few samples to a cycle may shed a false one.
5. I never get a NaN or an infinity. A series that can't be decomposed is refused, with the reason, and so is a decomposition or a list of groups that can't be gathered. A period is one over the frequency that goes with it, and where that isn't finite, as for a frequency of 0, I get none in its place.
6. The same series, options and seed give me the same answer.
7. A drift doesn't make the added noise stronger.
8. An oscillation's frequencies, added up and divided by the sample rate, count its cycles of full size, however long the rest before or after them, and never exceed half its zero crossings plus two. So do a rhythm's. Each stays between 0 and half the sample rate. A swing is of full size if it goes from half the lowest value to half the highest, or back. Cycles that are far fainter than the others needn't be counted.
9. Very large or small samples alone are no reason to refuse to gather, or to group differently.
10. A steady wave of any shape has its own period as its typical period.
11. Shallow wiggles on a drift don't turn it into an oscillation far larger than they are, with or without noise. README.md gives the rule that tells a drift from a slow rhythm.
12. With noise too, a steady rhythm that makes all its turning points on a straight drift comes out whole, though neighbors may share it. Where this clashes with rule 11, that one wins: a rhythm of under three cycles, on a line that's over 85% as steep as the rhythm ever is, may stay in the trend, as README.md says.

## Other rules
- A flat peak or trough is one turning point, at its middle. A pause on a slope isn't one, and nor is either end of the series.
- A zero crossing is a change of sign between samples that aren't zero. Touching zero and going back isn't one.
- Every oscillation is sifted at least once, even if the remainder is already clean. So a faint slow rhythm is still separated from a strong fast one.
- What sifting leaves stays within the range of what it sifted, give or take an eighth of that range. In a silence, a swing is cut off level there.
- With noise, a drift counts as straight if the trend that's found without noise strays from its best line by under a fifth of that line's standard deviation, and the line adds over 3% to the series'. If that line would hide what the noise leaves of a rhythm, the last oscillation is sifted without noise.
- A phase that seems to slip by over a quarter of a turn as the values cross zero has gone forward by the rest of the turn. What's beyond half a turn is counted in the next samples. A swing of full size is never taken for a slip.
- A rest is a half cycle that's held for longer than each of the two whole cycles beside it takes, on average. It's measured apart from them, so it has about its own level as its amplitude. One or two cycles alone between rests are counted, but their frequency and amplitude can be far off.
- Gathering reads only the oscillations' values and the trend. Their frequencies, amplitudes and marks may be stale or missing.
- A likeness is rounded once, at the end. So pairs that are equally alike tie, and an oscillation and a multiple of it reach a setting of 1.
- A group that's all zeros is set aside even with no hiss, unless I listed it.
- A rhythm of a single sample has a frequency of 0, and the size of that sample as its amplitude.
- A sum that's too large on the way to a rhythm or the leftover is no reason to refuse, if what I'd get back fits.
- A refusal to gather names the first fault, looking at the oscillations in order, then the trend, and then my groups as I listed them.
