# Notes

## Open questions about the spec
- **What makes a detection "confirmed"?** Here, one measurement that's precise enough: an error of at most `confirmed_error`, which is 5 sigma by default. Weaker ones never add up to a confirmation, since a long archive has a few by chance. They keep a candidate out of the high band, and ask for a search of the archive.
- **What form does the probability grid have?** Here, cells of equal width in right ascension and declination. A HEALPix map has to be resampled first.
- **Does a position outside the credible region rule a candidate out?** Here it only lowers the band, since one true counterpart in twenty lies outside a 95% region. So do a host at the wrong distance and slow fading.
- **Are two names at one position one candidate or two?** Here, two. Each is graded, on the reports of both, and names the other.

## Rules that must always hold
1. An image too shallow to show an object never counts as proof of its absence.
2. A confirmed detection before the event rules the candidate out.
3. Every candidate appears in exactly one band.
4. Duplicate reports add no weight.
5. A candidate is ruled out only if it was already there: seen before the event, or a listed variable star. Missing evidence never throws away the real counterpart.
6. Every candidate is given its reasons, and one that's still in the running is given an observation that could settle it.
