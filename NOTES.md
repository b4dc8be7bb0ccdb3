# Notes

## Open questions
- **How few turning points are too few for envelopes?** SPEC.md doesn't say. We take fewer than three, since one peak and one trough can only give two level lines. So a single cycle stays in the trend.
- **What if sifting never gives a clean oscillation?** SPEC.md says to repeat until it does, but nothing makes that end. We stop after a number of sifts that the caller can change, and return the oscillation without the clean mark.

## Rules that must always hold
1. The oscillations and the trend add back to my series within rounding, with or without noise.
2. An oscillation is marked clean only if its counts of turning points and zero crossings differ by at most one.
3. Extraction goes on until the remainder has too few turning points for envelopes, and then it stops. No series keeps it going forever.
4. Rhythms that are well apart come out separately, from fast to slow, each with the frequency and amplitude that it has at each moment.
5. I never get a NaN or an infinity. A series that can't be decomposed is refused, with the reason.
6. The same series, options and seed give me the same answer.
