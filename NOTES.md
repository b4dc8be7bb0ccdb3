# Notes

## Open questions
- Is it right that rule 13 wins over rule 14 for a rhythm with under three cycles, on a line that's over 85% as steep as it ever is? Its two shallow wiggles look like those on a drift that levels off, so most of it stays in the trend, with or without noise.

## Rules that must always hold
1. The oscillations and the trend add back to my series within rounding, with or without noise.
2. An oscillation or a rhythm is marked clean only if its own counts of turning points and zero crossings differ by at most one.
3. Extraction goes on until the remainder has too few turning points for envelopes, and then it stops. No series keeps it going forever.
4. Rhythms that are well apart come out separately, from fast to slow, each with the frequency and amplitude that it has at each moment. The first and last few cycles, at an end or beside a rest, may be less exact. With noise, neighboring oscillations may share one rhythm. This doesn't cover a rhythm that makes no turning points, and one with few samples to a cycle may shed a false one.
5. I never get a NaN or an infinity. A series that can't be decomposed is refused, with the reason, and so is a decomposition or a list of groups that can't be gathered.
6. The same series, options and seed give me the same answer.
7. A drift doesn't make the added noise stronger.
8. An oscillation's frequencies, added up and divided by the sample rate, count its cycles of full size, however long the rest before or after them, and never exceed half its zero crossings plus two. So do a rhythm's. Each stays between 0 and half the sample rate. Cycles that are far fainter than the rest of their oscillation needn't be counted.
9. When I gather, each oscillation goes into exactly one rhythm or the leftover, so the rhythms, the leftover and the trend add back to my series within rounding.
10. Very large or small samples alone are no reason to refuse to gather, or to group differently.
11. Every period that I'm given is one over the frequency that goes with it. Where that would be a NaN or an infinity, as for a frequency of 0, rule 5 holds, and I get none in its place.
12. A steady wave of any shape has its own period as its typical period.
13. Shallow wiggles on a drift don't turn it into an oscillation far larger than they are, with or without noise. README.md gives the rule that tells a drift from a slow rhythm.
14. With noise too, a steady rhythm that makes all its turning points on a straight drift comes out whole. Neighbors may share it.

## Other rules
- Fewer than three turning points are too few for envelopes, so a single cycle stays in the trend.
- A flat peak or trough is one turning point, at its middle. A pause on a slope isn't one, and nor is either end of the series.
- A zero crossing is a change of sign between samples that aren't zero. Touching zero and going back isn't one.
- A wiggle no deeper than 16 × 2^-52 of the largest sample is taken for rounding. It's flattened, and never becomes an oscillation. Below the smallest normal float, that depth stays at 16 of the smallest steps.
- Every oscillation is sifted at least once, even if the remainder is already clean. So a faint slow rhythm is still separated from a strong fast one.
- What sifting leaves stays within the range of what it sifted, give or take an eighth of that range. In a silence, a swing is cut off level there.
- With noise, a drift counts as straight if the trend that's found without noise strays from its best line by under a fifth of that line's standard deviation, and the line adds over 3% to the series'. If that line would hide what the noise leaves of a rhythm, the last oscillation is sifted without noise.
- A phase that slips backward and then makes up the ground hasn't advanced, so the frequency is 0 through both movements.
- A phase that seems to slip by over a quarter of a turn as the values cross zero has gone forward by the rest of the turn. What's beyond half a turn is counted in the next samples.
- A swing is of full size if it goes from half the lowest value of its oscillation or rhythm to half the highest, or back. It's never taken for a slip.
- A rest is a half cycle that's held for longer than each of the two whole cycles beside it takes, on average. It's measured apart from them, so it has about its own level as its amplitude. One or two cycles alone between rests are counted, but their frequency and amplitude can be far off.
- `:not_finite` names the first bad sample.
- Gathering reads only the oscillations' values and the trend. Their frequencies, amplitudes and marks may be stale or missing.
- A likeness is rounded once, at the end. So pairs that are equally alike tie, and an oscillation and a multiple of it reach a setting of 1.
- A group that's all zeros is set aside even with no hiss, unless I listed it.
- A rhythm of a single sample has a frequency of 0, and the size of that sample as its amplitude.
- Only what I'd get back can be too large: a rhythm's values or amplitudes, or the leftover. A sum on the way to them can't.
- A refusal to gather names the first fault, looking at the oscillations in order, then the trend, and then my groups as I listed them.
- Periods read only the frequencies that are held, even if I built or changed them by hand. A negative frequency has a negative period, an infinite one has a period of 0, and a NaN has none.
