# Notes

## Open questions about the spec
There are none.

## Rules that must always hold
1. An image too shallow to show a light never counts as proof of its absence, so it never gets the light called new, late or vanished.
2. A confirmed detection before the event or a variable star rules a candidate out, under its own name or one of its other names. Nothing else does, so missing evidence never throws away the real counterpart.
3. Every candidate appears in exactly one band.
4. Duplicate reports add no weight.
5. Every candidate is given its reasons, and one that's still in the running is given an observation that could settle it.
6. A high candidate has a confirmed detection since the event.
7. A weak detection never gets a light called vanished, and never excuses one that its confirmed detections show to be late.
8. A fit whose least drop is at most `flare_drop` never gets a candidate called too fast.
9. A light with a pair of confirmed detections that's too fast, as README.md defines it, is never above low.
10. A fast fit in only one filter never earns `fast_in_two_filters`, even if all of that filter's reports are copied under a new filter name. That finding never lifts a candidate that's ruled out or low.
11. In a plan, no candidate goes without a slot for the sake of one that ranks below it.
12. No instrument is given more than its slots, or a candidate that it doesn't reach.
13. No candidate is planned together with one of its other names, and none that's ruled out is planned.

## Other rules that a user would notice
These use the terms that README.md defines.

### Reports
- Where the reports of one image differ, whatever their telescopes, a detection is believed over a limit, the smaller error and then the fainter magnitude among detections, and the shallower among limits. Where they agree, the earliest gives the image its time, and then the telescope whose name sorts first. A limit never joins two detections into one image. Rules 1 and 4 are about images in this sense.
- So a weak detection of a deep image itself cancels that limit, which then shows neither lateness nor vanishing. Counting both would let a copy add weight (rule 4).
- A detection at the very moment of the event isn't before it. One before it counts however old it is.
- Names of candidates, filters and instruments are compared exactly. Magnitudes and depths are rounded to thousandths.

### New and late lights
- An image shows that a light was absent only if it's from between the lookback and the discovery, which is the first counted detection since the event. It has to be deep enough for the discovery, in every filter that has a detection at that moment, and for the first detection in its own filter. With no detection in that filter, it shows nothing.
- The reason cites the latest such image. If that's from more than `peak_hours` after the event, the light is late instead of new, whatever earlier images show.
- With a weak detection before the event, only a light's confirmed detections can show that it's late. Of several detections before the event, the reason cites the most precise.
- A light that's late only on its confirmed detections has `appeared_late` in place of any other finding about earlier images, apart from `glimpsed_before_event`. The reason cites the latest image that's deep enough for those detections.

### Fading
- A filter's fit starts from its brightest detection within `peak_hours`, and uses weak detections too. A fast rate has to clear `fast_fade` by `fade_sigmas` errors, but its error bar may reach past `flare_fade`.
- A limit never overrules a fit. Nor does it settle the pace if a fit to the filter's confirmed detections alone names another (rule 7).
- A limit that would be too fast settles nothing if the light has a confirmed detection after it, in another filter and within the window.
- Where filters or limits disagree, too fast beats fast, and fast beats slow.
- Where only pairs of detections show a flare, the reason gives one from the filter that was seen first: of those that end earliest, the shortest.
- For two filters to count as one, a match may be just after the window, and errors have no say in it. Two filters that each count as one with a third may still be two.
- `fast_in_two_filters` names every filter whose fitted rate is fast, even those that count as one, in order of name, with capitals first: "fades fast in K, g and r". The two sightings that it needs may be in any filters.
- A least drop within one part in a billion of `flare_drop`, or for a pair of 1.5 times that, counts as equal to it.

### Positions and hosts
- Rates, distances and probabilities are compared with their thresholds to nine decimal places. Angles between positions are compared as they're computed.
- A position on a cell's border is in the cell to its north or east.
- A position is inside the region if the cells of higher probability density hold less than `credible_region`. The grid isn't rescaled. It's refused if its total is over 1, or under `credible_region`, by more than 0.01.
- A galaxy's offset in kpc is its angle times its distance, with no cosmological correction. A distance outside the event's range is first moved to the range's nearer end. A blank distance error is 0.
- A nearer galaxy of unknown distance may be the host, so listing it can take a candidate from low to high. It doesn't excuse a galaxy that disputes a plausible host.

### The next observation, and plans
- Unless a candidate is high, its next observation comes from its first reason. For a weak detection before the event, that's a search of the archive. A light that hasn't been seen twice, or has no confirmed detection since the event, gets a repeat image in place of a spectrum.
- An instrument with no slots still counts as seeing a position, so what only it reaches is `no_slot`.
- An instrument that sees from 0 to 360 sees every right ascension. One that sees from 360 to 0, or from a value to itself, sees just one. A position at a pole goes by the right ascension that it's listed with.
- In a plan, the latest detection counts even if it's weak, and it and a later limit count even after the window.
- `same_light` looks only at higher ranks. So a name that's left out keeps its own why, even if one of its other names is planned further down.
