# Reviews

## 2027-01-08, at f0b3268
Every case was run through the built command. The criteria are the defaults, the event is at 30 to 50 Mpc, and the candidate is inside the region, with no galaxy near. Reports are in r, with errors of 0.05, and times are counted from the event, unless a case says otherwise. "A host" is a galaxy at 40 ± 3 Mpc, 10 arcsec away.

### What was tried
- **Input:** misspelled, repeated and missing columns, empty files, rows cut short, a byte order mark, CRLF, stray quotes, Latin-1, a line break in a name, dates from year 1 to 9999, a leap second, the largest whole numbers as criteria and slots, links, pipes and a full disk. Each was read correctly or refused with a message. Nothing panicked.
- **Edges:** 500 ties on thresholds of time, most mixing MJDs with dates, and positions at the poles and at ra 0 and 360. All were right.
- **A separate model** of credible levels and plausible hosts agreed on all of 4,000 random candidates, on 40 grids.
- **Rules that meet:** flares, late lights, weak detections and copies, each with fast fading in two filters. This found the two bugs.
- **Size:** planning 20,000 candidates on 30 instruments of 500 slots took 8 s, and 2,000 on 2,000 instruments took 18 s. Grading 1,000 names of one light took 4 s, and 40,000 reports of one light took 2 s.

### Bugs
**1. A recognized flare becomes high once the star is seen the next night.**
- *Input:* 17.0 at 12 hours and 18.0 at 12.5 hours, in both g and r. That's low, "too fast for a counterpart: fades 48.00 ± 4.80 mag/day", and the next observation is a deep image "for a faint host or a flare star". Now add what that image finds: 21.0 at 36 hours, in both filters.
- *Right answer:* still low, with `fades_too_fast`. The light fell a magnitude in half an hour, at 14 times its error, and nothing contradicts those reports. README.md says that a counterpart fades at no more than 5 mag/day, and excuses only flares smaller than `flare_drop`.
- *What it did:* high, with a spectrum, "fades 3.55 ± 0.81 mag/day in g" and "fades fast in g and r". No reason mentions the flare. In a plan with one slot, it ranked first, and a new light with a host was `no_slot`.
- One filter is enough, given a limit of 20.0 at -24 hours. So is a well-sampled flare: a limit of 22.0 at -24 hours, and seven detections that fall from 17.0 to 20.0 in the hour from 12 hours, go from low to high when 22.0 at 36 hours is added.

**2. A weak detection before the event lifts a late light from low to high.**
- *Input:* a limit of 22.0 at 216 hours, and then 19.0 at 240 hours and 20.0 at 264 hours, in both g and r. That's low, with `appeared_late`. Now add 21.0 ± 0.3 at -24 hours, or at -9,000 hours.
- *Right answer:* not high. If the weak detection is real, the light was there before the event. If it's noise, the light was still absent on day 9. Neither is a counterpart, and a `!` finding shouldn't raise a band. README.md's table calls a light low if a deep image after `peak_hours` still lacks it.
- *What it did:* high, with a spectrum, `glimpsed_before_event` and `fast_in_two_filters`. No reason mentions the image from day 9.
- NOTES.md does say that such a light is never called late, and the ticket says that two fast filters outweigh the doubt. Each rule is followed, and the harm comes where they meet. Without the reports in g, the light is medium.

### For the owner to decide
These gaps are named in README.md or NOTES.md, and each was seen to change an answer. The owner has already accepted those marked *settled*.
- **A copy that renames its filter earns a spectrum.** 19.0 at 12 hours and 20.0 at 36 hours is medium. With a broker's copies in R, it's high: "fades fast in R and r". SPEC.md says that duplicate reports add no weight, so this is the one to decide first.
- **A rounded copy throws a candidate away.** 21.0 ± 0.24 at -9 days is a doubt. With a copy that says ± 0.2, the light is ruled out.
- **Copies 30 seconds off add weight** (settled). A limit of 22.0 at -24 hours, 19.0 at 12 hours and 19.22 at 14.4 hours is medium. With such copies of the two detections, it's high.
- **A shallow image cancels a deep one** (settled). With a host, a limit of 22.0 at 216 hours, 19.0 at 240 and 20.0 at 264, another telescope's limit of 17.0 at 216 hours hides the lateness, and the light is high.
- **A limit never overrules a fit.** A limit of 22.0 at -24 hours, 19.0 at 12 and 19.5 at 36 is high, even if the light is gone to 24.0 at 37 hours.
- **A small flare is high** (settled), given a host and an earlier limit: 19.0, and 19.6 after 18 minutes. So is one of 3 magnitudes in a fast camera's run, if it's seen once more.
- **Weak detections never add up.** A light that fades fast in two filters is high even with 21.0 ± 0.22 on each of the 30 nights before the event. The reason cites just one of them.
- **An unconfirmed light that fades fast in two filters is medium,** though the ticket says high. That's the open question in NOTES.md.
- **A rise that ends just after `peak_hours` is low** (settled): 21.0 at 2 hours and 19.0 at 73.
- **A galaxy of unknown distance excuses one at the wrong distance** (settled). One at 1.9 arcsec, beside one at 400 Mpc and 2 arcsec, takes a new, fast light from low to high.
- **A blank distance error is 0.** A light 2 arcsec from a galaxy at 50.1 Mpc with no error is low.
- **A chain of names takes two slots.** With A, B and C in a line, 1.4 arcsec apart, both A and C are planned.

These aren't named anywhere:
- An MJD with an exponent, as numpy writes it (6.141110000000000000e+04), is refused as "must be a number with all of its digits". Magnitudes, positions and distances may have one.
- An input file that's a link to outside the folder, as a shared galaxy list might be, is refused as "access is denied". A link to the whole folder works.
- A mistyped year counts as a second sighting. A new light with a host and one detection goes from medium to high with another dated 2072.
