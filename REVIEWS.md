# Reviews

## 2027-01-08, at f0b3268
Every case was run through the built command. The criteria are the defaults, the event is at 30 to 50 Mpc, and the candidate is inside the region, with no galaxy near. Reports are in r, with errors of 0.05, and times are counted from the event, unless a case says otherwise. "A host" is a galaxy at 40 ± 3 Mpc, 10 arcsec away.

### What was tried
- **Input:** misspelled, repeated and missing columns, empty files, rows cut short, a byte order mark, CRLF, stray quotes, Latin-1, a line break in a name, dates from year 1 to 9999, a leap second, the largest whole numbers as criteria and slots, links, pipes and a full disk. Each was read correctly or refused with a message. Nothing panicked.
- **Edges:** 500 ties on thresholds of time, most mixing MJDs with dates, and positions at the poles and at ra 0 and 360. All were right.
- **A separate model** of credible levels and plausible hosts agreed on all of 4,000 random candidates, on 40 grids.
- **Rules that meet:** flares, late lights, weak detections and copies, each with fast fading in two filters. This found the two bugs.
- **Size:** planning 20,000 candidates on 30 instruments of 500 slots took 8 s, and 2,000 on 2,000 instruments took 18 s. Grading 1,000 names of one light took 4 s, and 40,000 reports of one light took 2 s.

### Bugs
**1. A recognized flare becomes high once the star is seen the next night.**
- *Input:* 17.0 at 12 hours and 18.0 at 12.5 hours, in both g and r. That's low, "too fast for a counterpart: fades 48.00 ± 4.80 mag/day", and the next observation is a deep image "for a faint host or a flare star". Now add what that image finds: 21.0 at 36 hours, in both filters.
- *Right answer:* still low, with `fades_too_fast`. The light fell a magnitude in half an hour, at 14 times its error, and nothing contradicts those reports. README.md says that a counterpart fades at no more than 5 mag/day, and excuses only flares smaller than `flare_drop`.
- *What it did:* high, with a spectrum, "fades 3.55 ± 0.81 mag/day in g" and "fades fast in g and r". No reason mentions the flare. In a plan with one slot, it ranked first, and a new light with a host was `no_slot`.
- One filter is enough, given a limit of 20.0 at -24 hours. So is a well-sampled flare: a limit of 22.0 at -24 hours, and seven detections that fall from 17.0 to 20.0 in the hour from 12 hours, go from low to high when 22.0 at 36 hours is added.

**2. A weak detection before the event lifts a late light from low to high.**
- *Input:* a limit of 22.0 at 216 hours, and then 19.0 at 240 hours and 20.0 at 264 hours, in both g and r. That's low, with `appeared_late`. Now add 21.0 ± 0.3 at -24 hours, or at -9,000 hours.
- *Right answer:* not high. If the weak detection is real, the light was there before the event. If it's noise, the light was still absent on day 9. Neither is a counterpart, and a `!` finding shouldn't raise a band. README.md's table calls a light low if a deep image after `peak_hours` still lacks it.
- *What it did:* high, with a spectrum, `glimpsed_before_event` and `fast_in_two_filters`. No reason mentions the image from day 9.
- NOTES.md does say that such a light is never called late, and the ticket says that two fast filters outweigh the doubt. Each rule is followed, and the harm comes where they meet. Without the reports in g, the light is medium.

### For the owner to decide
These gaps are named in README.md or NOTES.md, and each was seen to change an answer. The owner has already accepted those marked *settled*.
- **A copy that renames its filter earns a spectrum.** 19.0 at 12 hours and 20.0 at 36 hours is medium. With a broker's copies in R, it's high: "fades fast in R and r". SPEC.md says that duplicate reports add no weight, so this is the one to decide first.
- **A rounded copy throws a candidate away.** 21.0 ± 0.24 at -9 days is a doubt. With a copy that says ± 0.2, the light is ruled out.
- **Copies 30 seconds off add weight** (settled). A limit of 22.0 at -24 hours, 19.0 at 12 hours and 19.22 at 14.4 hours is medium. With such copies of the two detections, it's high.
- **A shallow image cancels a deep one** (settled). With a host, a limit of 22.0 at 216 hours, 19.0 at 240 and 20.0 at 264, another telescope's limit of 17.0 at 216 hours hides the lateness, and the light is high.
- **A limit never overrules a fit.** A limit of 22.0 at -24 hours, 19.0 at 12 and 19.5 at 36 is high, even if the light is gone to 24.0 at 37 hours.
- **A small flare is high** (settled), given a host and an earlier limit: 19.0, and 19.6 after 18 minutes. So is one of 3 magnitudes in a fast camera's run, if it's seen once more.
- **Weak detections never add up.** A light that fades fast in two filters is high even with 21.0 ± 0.22 on each of the 30 nights before the event. The reason cites just one of them.
- **An unconfirmed light that fades fast in two filters is medium,** though the ticket says high. That's the open question in NOTES.md.
- **A rise that ends just after `peak_hours` is low** (settled): 21.0 at 2 hours and 19.0 at 73.
- **A galaxy of unknown distance excuses one at the wrong distance** (settled). One at 1.9 arcsec, beside one at 400 Mpc and 2 arcsec, takes a new, fast light from low to high.
- **A blank distance error is 0.** A light 2 arcsec from a galaxy at 50.1 Mpc with no error is low.
- **A chain of names takes two slots.** With A, B and C in a line, 1.4 arcsec apart, both A and C are planned.

These aren't named anywhere:
- An MJD with an exponent, as numpy writes it (6.141110000000000000e+04), is refused as "must be a number with all of its digits". Magnitudes, positions and distances may have one.
- An input file that's a link to outside the folder, as a shared galaxy list might be, is refused as "access is denied". A link to the whole folder works.
- A mistyped year counts as a second sighting. A new light with a host and one detection goes from medium to high with another dated 2072.

## 2027-01-08, second review, at 2ddfeae
The code is the same as above, and so is the setting of the cases. "An earlier limit" is 22.0 at -24 hours.

### What was tried
- **Made-up light curves,** where the first review had only a few points: flares of 2 to 4 magnitudes, measured every 5 to 15 minutes for 1 to 8 hours, and a power law followed for two weeks. This found bug 1.
- **Making the next observation,** to see whether it settles anything, and adding one weak detection after the event. These found bugs 2 and 3.
- **A separate model of fading,** written from the rules, agreed on the pace and the two-filter reason of all 20,000 random lights, under 100 sets of criteria. So the fit does what NOTES.md says, and the harm below is in the rules.
- **Input:** bare CRs, inch marks, unclosed quotes, extra cells, a repeated header, UTF-16, time zones, times with no zone, repeated and null criteria, huge floats, and control characters in names. Each was read correctly or refused with a message.
- **The command line:** options in any order, odd folder names, and instruments from a pipe. No fault, and nothing panicked.
- **Size:** 20,000 candidates and a million galaxies in a strip 4° wide took 3 s. One light with 30,000 limits and 30,000 detections took 5 s. Planning 20,000 candidates on spectrographs of up to 5,000 slots took under a second.

### Bugs
**1. Measuring a large flare better, on the same night, makes it high.** The first review's bug 1 needed a report from the next night. These don't, so test its fix on them too.
- *Input:* a host, an earlier limit, 17.0 at 12 hours and 20.0 at 13 hours. That's low, with `fades_too_fast`. Now add 19.0 at 12.25 hours.
- *Right answer:* still low. The light fell 3 magnitudes in an hour, and the new report only confirms that. Between each pair of reports it fades at 32 mag/day or more, and README.md allows a counterpart 5.
- *What it did:* high, with a spectrum, and "too early or too uncertain to judge: fades 62.77 ± 31.98 mag/day".
- *With its rise:* a host, an earlier limit, and 17.0, 19.0 and 20.8 at 101, 101.5 and 102 hours is low. Add 21.0 at 100 hours, and it's high: "brightens 4.66 ± 36.91 mag/day". The same four reports from 12 hours are low.
- *How often:* of 1,000 made-up flares at 12 hours, on a star of 21.0, with a host and an earlier limit, 10 were high when followed for 2 hours, 251 for 4 hours, and 970 for 8 hours. With no host, 826 were still high at 8 hours. Of 1,000 at 96 hours, followed from half an hour before the peak to 2 hours after it, all were high.

**2. A weak detection after the event lifts a late light from low to high.** The first review's bug 2 had one before the event. This one raises no `!` at all.
- *Input:* a limit of 22.0 at 216 hours, and then 19.0 at 240 hours and 20.0 at 264 hours, in both g and r. That's low, with `appeared_late`. Now add 21.0 ± 0.35 in i at 12 hours.
- *Right answer:* still low. Whether the weak detection is real or noise, the light was fainter than 22.0 on day 9, and 19.0 on day 10. README.md's table calls a light low if a deep image after `peak_hours` still lacks it.
- *What it did:* high, with a spectrum. No reason mentions the images from day 9 or the weak detection, and one says "no recent image can be compared with its discovery".
- With a host, the reports in r and the weak one are enough. NOTES.md does count only images from before the discovery, but doesn't say that a 3 sigma detection can be the discovery.

**3. A light that's found after `fade_window_days` is sent for an observation that can never count, with a false reason.**
- *Input:* an earlier limit, and 19.0 at 360 and 361 hours. That's medium, and the next observation is "measure its brightness over the next nights". Now do that: 19.0 on each of the 30 nights from day 15 to day 44.
- *Right answer:* a reason that says the reports are too late to use, and another observation. SPEC.md and rule 6 in NOTES.md promise one that could settle the candidate, and README.md says that later reports aren't used for fading.
- *What it did:* "too few reports in any one filter to measure fading", and the same next observation. A light that fades 1 mag/day from day 15 gets just the same answer. In a plan, the steady light took the only camera slot, and a light seen once was `no_slot`. With a host it's high, after a month without fading.

### For the owner to decide
Each follows a rule in README.md or NOTES.md, was seen to change an answer, and isn't listed above.
- **One weak detection can sink the real counterpart.** The ticket's fading light, with a host and an earlier limit, is high. Add 21.0 ± 0.35 in u at 36 hours and a limit of 22.0 in u at 37 hours, and it's low, as too fast. Decide this one first, since it loses a counterpart.
- **One can lift a supernova.** A light with an earlier limit, steady at 19.0 in g, r and i for 13 nights from 12 hours, is low. Add 21.0 ± 0.35 in u at 12 hours and a limit of 22.0 in u at 36 hours, and it's high. No reason mentions the steady filters.
- **One can excuse a flare that vanished.** A host, an earlier limit, 17.0 at 12 hours, 17.1 at 12.3 and a limit of 22.0 at 13 is low. Add 22.0 ± 0.35 in i at 36 hours, and it's high.
- **Fading that flattens ends up "too slow".** A light with a host and an earlier limit is 18.0 at 12 hours, and its flux falls as 1/t, like an afterglow's. Measured nightly in g and r, it's high after 10 nights and low after 14, though it has faded 3.6 magnitudes.
- **An archive search never clears a weak earlier detection.** A host, an earlier limit, 19.0 at 12 hours and 20.0 at 36 is high. With 21.0 ± 0.35 at -9,000 hours, it's medium and gets no slot. It's still sent to the archive once that gives limits of 24.0 at that very moment and an hour later.
- **A second name can lift a light.** The ticket's fading light is low at 4.5 arcsec from a galaxy at 400 ± 3 Mpc. Listed again under another name, 1 arcsec further out and with no new reports, it's both low and high.
- **A weak measurement's limit is dropped with it.** Forced photometry may give both in one row. A host, a limit of 22.0 at 216 hours, 19.0 at 240 and 20.0 at 264 is low. If the limit's row also has 24.1 ± 1.5, it's high.

These aren't named anywhere:
- A `grid_step_deg` of 0.2 is accepted for a grid of 1°, since each center is still a center. A high candidate away from the middle of its cell is then low: "the grid gives its position no probability".
- A lone `"` as a ditto mark, in an extra column of two rows, makes them one row, as CSV's rules say. A variable star in the second row was lost without warning, and its candidate was high.
