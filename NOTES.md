# Notes

## Open questions about the spec
There are none.

## Rules that must always hold
1. An image too shallow to show a light never counts as proof of its absence, so it never gets the light called new, late or vanished.
2. A confirmed detection before the event or a variable star rules a candidate out, under its own name or one of its other names. Nothing else does, so missing evidence never throws away the real counterpart.
3. Every candidate appears in exactly one band.
4. Duplicate reports add no weight.
5. Every candidate is given its reasons, and one that's still in the running is given an observation that could settle it.
6. A high candidate has a confirmed detection since the event.
7. A weak detection never gets a light called vanished, and never excuses one that its confirmed detections show to be late.
8. A fit whose least drop is at most `flare_drop` never gets a candidate called too fast.
9. A light with a pair of confirmed detections that's too fast, as README.md defines it, is never above low.
10. A fast fit in only one filter never earns `fast_in_two_filters`, even if all of that filter's reports are copied under a new filter name. That finding never lifts a candidate that's ruled out or low.
11. In a plan, no candidate goes without a slot for the sake of one that ranks below it.
12. No instrument is given more than its slots, or a candidate that it doesn't reach.
13. No candidate is planned together with one of its other names, and none that's ruled out is planned.

## Other rules that a user would notice
- A confirmed detection is one measurement with an error of at most `confirmed_error`. Any other that's counted is weak. Weak ones never add up to a confirmation, since a long archive has a few by chance. Before the event, they keep a candidate out of the high band, and ask for a search of the archive, unless `fast_in_two_filters` makes it high.
- The probability grid has cells of equal width in right ascension and declination. A HEALPix map has to be resampled first.
- A position outside the credible region only lowers the band, since one true counterpart in twenty lies outside a 95% region. So do a host at the wrong distance and slow fading.
- Two names at one position are two candidates. Each is graded, on the reports and variable stars of both, and names the other. That goes no further, so another name's other names don't count. The reason names the matching star that's nearest to the candidate.
- A detection at the very moment of the event isn't before it. One before it counts however old it is.
- An image shows that an object is new only if it's from before the discovery, which may be after the event. It has to be deep enough for the discovery, in every filter that has a detection at that moment, and for the first detection in its own filter. With no detection in that filter, it shows nothing.
- If any such image was taken more than `peak_hours` after the event, the object is late instead of new, whatever earlier images show. Either reason cites the latest such image.
- No image shows that an object is new if it has a weak detection before the event, and only its confirmed detections can then show that it's late.
- An object that's late only on its confirmed detections has `appeared_late` in place of any other finding about earlier images, apart from `glimpsed_before_event`. The reason cites the latest image that's deep enough for those detections.
- A weak detection within `same_image_seconds` of a limit in its filter is the same image, and is believed. That limit then shows neither lateness nor vanishing, or a copy would add weight (rule 4).
- Reports have no exposure id and no mark on the original, since circulars and brokers seldom carry either. An image is known by its filter and time, and rules 1 and 4 are about images in that sense. So an exact copy changes nothing, but a near one can:
  - A copy whose time falls between two close exposures joins them, so only one counts. If the fainter was the discovery, an image that's too shallow for that exposure can get the light called new or late.
  - A shallow image from another telescope cancels a deep one that's within `same_image_seconds` of it. That can take a new light from high to medium, or one that vanished or was late from low to high.
  - A copy with an earlier time moves its image. That can make two sightings of one, move a limit to within `peak_hours`, or put a detection from the first seconds before the event, which rules it out.
  - A copy whose error was rounded down, as from 0.24 to 0.2, confirms a weak detection. Before the event, that rules the light out.
- Reports that each follow the last within `same_image_seconds` are all one image, whatever their telescopes, except that a limit never joins two detections. Where they differ, a detection beats a limit, the smaller error wins and then the fainter magnitude, and the shallower limit wins. Where they agree, the earliest gives the image its time.
- Names of candidates and filters are compared exactly, so r and R are two filters, unless they count as one for `fast_in_two_filters`. A match for that may be just after `fade_window_days`, and errors have no say in it. Two filters that each count as one with a third may still be two. Magnitudes are rounded to thousandths.
- Fading is fitted in each filter, from the brightest detection within `peak_hours`. If that leaves the pace open, a deep limit after the filter's last confirmed detection gives a least rate. That settles nothing if a fit to the filter's confirmed detections alone names another pace (rule 7). Nor does a limit that would be too fast, if the light has a confirmed detection after it, in another filter and within `fade_window_days`. A fast rate has to clear `fast_fade` by `fade_sigmas` errors, but its error bar may reach past `flare_fade`. Where filters or limits disagree, too fast beats fast, and fast beats slow.
- Fits use weak detections, and a limit never overrules a fit. So a weak detection in a vanished light's own filter can excuse it: 17.0 at 12 hours, 17.1 at 12.3 hours and a limit of 22.0 at 13 hours is too fast, but with 22.0 ± 0.35 at 36 hours, it fades fast.
- Where only pairs of detections show a flare, the reason gives one from the filter that was seen first: of those that end earliest, the shortest.
- `fast_in_two_filters` names every filter whose fitted rate is fast, even those that count as one, in order of name, with capitals first: "fades fast in K, g and r". The two sightings that it needs may be in any filters. With no confirmed detection since the event, such a light still has the finding, and its `+` in the rank.
- A rise that ends after `peak_hours` can be called slow, even if it could all have come before then: 21.0 at 2 hours and 19.0 at 73 hours is low. That's what clears out the supernovae, and it only lowers a band.
- A least drop within one part in a billion of `flare_drop`, or for a pair of 1.5 times that, counts as equal to it. Rates, distances and probabilities are compared with their thresholds to nine decimal places. Angles between positions are compared as they're computed.
- A position on a cell's border is in the cell to its north or east.
- A position is inside the region if the cells of higher probability density hold less than `credible_region`. The grid isn't rescaled. It's refused if its total is over 1, or under `credible_region`, by more than 0.01.
- A galaxy's offset in kpc is its angle times its distance, with no cosmological correction. A distance outside the event's range is first moved to the range's nearer end. A blank distance error is 0.
- A nearer galaxy of unknown distance excuses one at the wrong distance, since it may be the host. So listing it can take a candidate from low to high. It doesn't excuse one that disputes a plausible host.
- A high candidate's next observation is a spectrum. Any other's comes from its first reason, except that a light that hasn't been seen twice, or has no confirmed detection since the event, gets a repeat image in place of a spectrum.
- A candidate that's listed again within the match radius keeps its first position. One that's listed elsewhere is refused, as is a report of an unlisted candidate. Nothing is graded if any input is refused.
- In the grades, a band's candidates are in order of name, which says nothing about their merit. Only a plan ranks them.
- Instruments' names are compared exactly, and their depths are rounded to thousandths. One with no slots still counts as seeing a position, so what only it reaches is `no_slot`.
- An instrument that sees from 0 to 360 sees every right ascension. One that sees from 360 to 0, or from a value to itself, sees just one. A position at a pole goes by the right ascension that it's listed with.
- In a plan, the latest detection counts even if it's weak, and it and a later limit count even after `fade_window_days`.
- `same_light` looks only at higher ranks, and not at another name's other names. So a name that's left out keeps its own why, even if one of its other names is planned further down.
