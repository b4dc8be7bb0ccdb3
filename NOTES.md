# Notes

## Open questions
- **How few turning points are too few for envelopes?** SPEC.md doesn't say. We take fewer than three, since one peak and one trough can only give two level lines. So a single cycle stays in the trend.
- **What if sifting never gives a clean oscillation?** SPEC.md says to repeat until it does, but nothing makes that end. We stop after a number of sifts that the caller can change, and return the oscillation without the clean mark if it hasn't earned it.
- **What if the remainder never runs out of turning points?** Nothing in the method rules that out, though no series is known to do it. We refuse the series after 100 oscillations, which the caller can change, and never return a trend that still oscillates.
- **With noise, does a rhythm have to come out in just one oscillation?** Rule 4 reads that way, but the method often shares one between two neighbors, even a steady tone. Each then has the rhythm's frequency and part of its amplitude. We return both, and don't merge them.
- **Should rounding be judged near each sample?** We judge it by the largest sample of all. So one marker of 1e37 for a missing value flattens a whole tone of amplitude 1, with no refusal. We could refuse such a series, or judge locally.
- **Should a silence come out silent?** Without noise, oscillations can swing there to two or three times the series' range, and cancel each other. Keeping them at zero would need a rule for what counts as a silence.
- **How far does rule 4 reach?** Envelopes go through the samples at turning points. So a rhythm that's too faint to make any isn't separated, and one with few samples to a cycle sheds a false slower one. Finding turns in the slope, or between samples, would help, but SPEC.md's method does neither.

## Rules that must always hold
1. The oscillations and the trend add back to my series within rounding, with or without noise.
2. An oscillation is marked clean only if its counts of turning points and zero crossings differ by at most one.
3. Extraction goes on until the remainder has too few turning points for envelopes, and then it stops. No series keeps it going forever.
4. Rhythms that are well apart come out separately, from fast to slow, each with the frequency and amplitude that it has at each moment.
5. I never get a NaN or an infinity. A series that can't be decomposed is refused, with the reason.
6. The same series, options and seed give me the same answer.
7. A drift doesn't make the added noise stronger.
8. An oscillation's frequencies, added up and divided by the sample rate, count the cycles that it really goes through, and each stays between 0 and half the sample rate.

## Other rules
- A flat peak or trough is one turning point, at its middle. A pause on a slope isn't one, and nor is either end of the series.
- A zero crossing is a change of sign between samples that aren't zero. Touching zero and going back isn't one.
- A wiggle no deeper than 16 × 2^-52 of the largest sample is taken for rounding. It's flattened, and never becomes an oscillation. Below the smallest normal float, that depth stays at 16 of the smallest steps.
- Every oscillation is sifted at least once, even if the remainder is already clean. So a faint slow rhythm is still separated from a strong fast one.
- What sifting leaves stays within the range of what it sifted, give or take an eighth of that range. In a silence, a swing is cut off level there.
- With noise, shallow wiggles don't turn a drift into an oscillation. If sifting would take far more than all that oscillates, and the remainder is a trend but for wiggles no deeper than half the strongest noise, the last oscillation is just those wiggles.
- A phase that slips backward and then makes up the ground hasn't advanced, so the frequency is 0 through both movements.
- A phase that seems to slip by over a quarter of a turn in one sample has gone forward by the rest of the turn. What's beyond half a turn is counted in the next samples.
- `:not_finite` names the first bad sample.
