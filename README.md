# Follow-up candidate vetting

After a gravitational wave alert, telescopes report hundreds of new points of light across a large patch of sky, and nearly all of them have nothing to do with the event. This program helps a follow-up network decide which to look at first. It gives each candidate a band (high, medium, low or ruled out), the reasons for it, and the observation that could settle it. It can also [plan a night](#planning-a-night). It's a [library](#as-a-library) in Stet, with a small command.

Before you rely on it, read its [limits](#limits), and [what's proved and what's only tested](#whats-proved-and-whats-only-tested).

## Grading an event
The command reads [a folder of files](#input) about one event. From the top of this project, these lines build it, and print the start of its grades for the made-up event in example/:

    stet build
    tmp/main example | head -n 9

```
S270105a: 8 candidates

HIGH (1)
  AT2027aa
    . inside the 90% region, at the 0% level
    + 4.6 kpc from GAL-101 at 96.0 Mpc
    + absent down to 21.00 in r (North, 26.8 hours before the event)
    + fades 0.62 ± 0.07 mag/day in r
    next: take a spectrum
```

The other bands follow, as in test/example.out. Within a band, candidates are in order of name, and only a plan ranks them. Each reason states one *finding*, and its mark says how that counts: `+` supports the candidate, `!` raises a doubt, `-` is against it, and `x` rules it out. Missing evidence is marked `?`, and like `.`, it counts neither way.

Add `--json` to get the same for a program, with every plausible host. The command exits with 1 if its input is missing or wrong, with 2 if the command line is wrong, and with 3 if output was lost.

## Terms
Names such as `max_error` are [criteria](#criteria), which a network can set.

- A report is either a *detection*, which has a magnitude and an error, or a *limit*, which gives the depth of an image that didn't show the light. A larger magnitude is fainter.
- Reports of one light in one filter are of one *image* if each follows the last within `same_image_seconds`.
- A report is *counted* if it's used as evidence. A detection whose error is above `max_error` never is. Of several reports of one image, just one is believed and counted, by a rule in NOTES.md. But every detection from before the event counts, if its error allows.
- A counted detection is *confirmed* if its error is at most `confirmed_error`. Otherwise it's *weak*, and may be noise.
- An image is *deep enough* for a detection if its depth is more than `depth_margin` past that magnitude and error.
- A light has been *seen twice* if it has two counted detections since the event that are at least `repeat_minutes` apart.
- A candidate's *other names* are the other candidates within `match_radius_arcsec` of it. Each is graded on its own reports and variable stars, and on those of its other names. That goes no further, so another name's other names don't count.
- The *window* is the first `fade_window_days` after the event.

## Bands
A candidate is in the band of the first row that fits it.

| Band | Mark | When |
|-|-|-|
| ruled out | `x` | It has a confirmed detection before the event, or matches a variable star, under its own name or one of its other names |
| low | `-` | It's outside the credible region, sits on a galaxy at the wrong distance with no plausible host and no nearer galaxy of unknown distance, fades too slowly or too fast, or appeared late: a deep image from more than `peak_hours` after the event still lacks it, judged by all its detections or by the confirmed ones alone |
| high | `+` | It fades fast in two filters, and has a confirmed detection since the event. It needs no host and no earlier image, and any `!` findings are still listed |
| medium | `!` | It has a weak detection before the event, hasn't been seen twice since, has no confirmed detection since, or sits on a galaxy at the wrong distance that's nearer than its plausible hosts |
| high | `+` | It has at least two of these: a plausible host, a deep recent image without it, and fast fading |
| medium | | Otherwise |

### Fading
A counterpart fades faster than a supernova, and more slowly than a flare. The program fits a rate to each filter's detections within the window. If that leaves the pace open, and the light has *vanished* from an image that's deep enough and comes after that filter's last confirmed detection, that limit gives a least rate.

A fit's *least drop* is its rate, less `fade_sigmas` errors, times the time from the first to the last detection that it used. Over a few minutes, noise alone can give a huge rate, but only a small drop. So a fit is too fast only if its least drop is more than `flare_drop`. One that's too fast by its rate alone leaves the fading unknown in that filter, and a later limit or another filter may settle it. With `flare_drop` at 0, the rate alone decides. A light that vanishes needs no least drop.

A flare soon levels off, so one line through all its reports can hide it. So a light is also too fast if any *pair* of its confirmed detections, in one filter and within the window, is too fast when fitted on its own. Since a light has many pairs, a pair's least drop has to be more than 1.5 times `flare_drop`.

A light *fades fast in two filters* (`fast_in_two_filters`) if it has `fades_fast`, has been seen twice, and has a fast fitted rate in each of two filters that don't count as one. A least rate from a limit doesn't count. The finding is one more `+` in a plan's rank, whatever the band.

A broker may pass r on as R. So two filters *count as one* if each counted detection of one of them, within the window, has a match in the other: within `same_image_seconds`, and within 0.005 magnitudes.

## Input
The folder has to hold all seven of these files. A CSV has a header row, and may have other columns too. Positions are in degrees. A time is RFC 3339, or an MJD in UTC from 50000 to below 100000. An older time, from before 10 October 1995, has to be written as a date, such as 1955-03-01T00:00:00Z.

| File | Fields | |
|-|-|-|
| event.json | name, time, near_mpc, far_mpc, grid_step_deg | |
| criteria.json | any of those below | `{}` takes the defaults |
| grid.csv | ra, dec, probability | A row is a cell's center, with cells counted from ra 0 and dec -90. Improbable cells may be left out, if the rest hold the credible region |
| candidates.csv | name, ra, dec | |
| reports.csv | candidate, telescope, time, filter, magnitude, error, limit | A detection has a magnitude and an error. Otherwise both are blank, and limit is the image's depth |
| galaxies.csv | name, ra, dec, distance_mpc, distance_error_mpc | The last two may be blank |
| variable_stars.csv | name, ra, dec | |

A candidate that's listed again within the match radius keeps its first position. One that's listed elsewhere is refused, and so is a report of an unlisted candidate. Nothing is graded if any input is refused.

### Criteria
| Criterion | Default | Meaning |
|-|-|-|
| credible_region | 0.95 | The share of the probability that counts as inside |
| match_radius_arcsec | 2 | A variable star or another candidate this close is the same light |
| same_image_seconds | 10 | Reports of one light in one filter, this close in time, are one image |
| confirmed_error | 0.217 | A detection with at most this error, in magnitudes, is confirmed (5 sigma) |
| max_error | 0.362 | A measurement with a larger error is ignored (3 sigma) |
| depth_margin | 0.5 | An image has to go more than this past an object's magnitude and error to show that it was absent |
| lookback_days | 7 | How long before the event such an image may be |
| repeat_minutes | 15 | Detections this far apart are two sightings |
| fast_fade, flare_fade | 0.3, 5 | A counterpart fades at a rate between these, in magnitudes a day |
| flare_drop | 0.5 | A fitted rate above flare_fade is too fast only if its least drop is more than this, in magnitudes |
| fade_sigmas | 2 | How many errors a rate has to clear a threshold by |
| calibration_error | 0.05 | Added in quadrature to each error when a rate is fitted |
| peak_hours | 72 | A counterpart may brighten for this long, so nothing is called slow before then. A light that's still absent after it is late |
| fade_window_days | 14 | The window is this long, and later reports aren't used for fading. Once a light has a later counted detection, fading that's still unknown is "too late to measure", and asks for a spectrum in place of a light curve |
| host_offset_kpc | 50 | How far a counterpart may be from its host |
| distance_sigmas | 2 | How many errors a host's distance may be outside the event's range |
| overlap_arcsec | 5 | How close a candidate has to be to sit on any other galaxy |

## Planning a night
With `--plan FILE`, the command gives a night's telescope slots to the best candidates, and prints that plan in place of the grades.

    tmp/main example --plan example/instruments.csv

```
S270105a: 3 of 4 slots filled

North-Spec (spectrograph): 1 of 1 slots used
  1. AT2027aa (high) at ra 197.45037, dec -23.3815
    next: take a spectrum

South-Spec (spectrograph): 1 of 1 slots used
  3. AT2027ab (medium) at ra 196.8021, dec -23.7102
    next: measure the redshift of the galaxy under it

South-Cam (camera): 1 of 2 slots used
  2. AT2027ac (medium) at ra 197.912, dec -22.6441
    next: image it again, to see that it's real and stays put

NOT PLANNED (2)
  4. AT2027ae (low) at ra 196.304, dec -24.8011
    next: take a deep image, for a faint host or a flare star
    why: no instrument of the right kind that sees it is deep enough
  5. AT2027ad (low) at ra 198.2005, dec -23.2033
    next: take a spectrum
    why: the slots that it could use are all needed for higher ranks
```

With `--json`, it's `{"event": …, "plan": […]}`, with an entry for each ranked candidate, in order: `rank`, `name`, `band`, `next`, `instrument` and `why`. One of the last two is null.

FILE is a CSV like the others, with a row for each instrument:

| Fields | |
|-|-|
| name | No two may be the same |
| kind | `spectrograph` or `camera` |
| slots | A whole number, 0 or more |
| depth | A magnitude |
| min_dec, max_dec, from_ra, to_ra | The sky that it sees tonight, ends included. A from_ra above to_ra runs through 0, and 0 and 360 are one direction |

**Rank.** Every candidate that isn't ruled out is ranked: by band, then more `+` findings, then the lower credible level (with none last), then name.

**Reach.** A spectrum or a host's redshift needs a spectrograph. A repeat image, a light curve or a deep image needs a camera. An instrument of that kind reaches a candidate if it sees its position and is deep enough:
- Its depth has to be more than `depth_margin` past the magnitude and error of the latest counted detection since the event, in any filter, and of each one if several share that moment.
- If a later counted limit in that detection's filter is deep enough for it, the light has vanished, and the instrument also has to be deeper than every such limit.
- Any depth will do for a host's redshift, or with no detection since the event.

**Sharing out.** In order of rank, a candidate is planned unless one of these applies. The first that does is its `why`.

| Why | When |
|-|-|
| same_light | One of its other names is already planned |
| archive | Its next observation is an archive search, which needs no slot |
| no_instrument | None of the right kind sees its position |
| too_faint | None of those is deep enough |
| no_slot | It can't be fitted in together with all those already planned, however they're moved among the instruments that reach them |

Then each planned candidate, in order of rank, takes the first instrument in FILE that reaches it and still lets the rest be fitted in.

## As a library
`vet` in src/vetting.stet grades the candidates, and `plan` in src/planning.stet plans a night from its assessments. Neither uses files or a clock. src/reading.stet parses the formats above, or you can build the values yourself. From a file at the top of this project:

```stet
import ./src/assessment { Event }
import ./src/criteria { Criteria }
import ./src/hosts { DistanceRange }
import ./src/planning { plan }
import ./src/reading
import ./src/vetting { Catalogs, vet }
import time

fn main() {
  event = Event {
    name: "S1",
    time: time.parse("2027-01-05T12:00:00Z") else panic("that's a time"),
    grid: reading.read_grid("ra,dec,probability\n10.5,0.5,1\n", 1.0),
    distance: DistanceRange { near: 80.0, far: 120.0 },
  }

  candidates = reading.read_sources("name,ra,dec\nA,10.2,0.7\nB,10.8,0.3\n")
  reports = reading.read_reports(
    "candidate,telescope,time,filter,magnitude,error,limit\nA,North,61400,r,20.1,0.1,\n"
  )

  assessments = vet(event, candidates, reports, Catalogs {}, Criteria {})
  for each in assessments {
    Console.print("{each.candidate.name}: {each.grade.band.name}")  // B: medium, then A: ruled_out
  }

  instruments = reading.read_instruments(
    "name,kind,slots,depth,min_dec,max_dec,from_ra,to_ra\nCam,camera,2,22,-90,90,0,360\n"
  )

  for entry in plan(assessments, instruments, Criteria {}) {
    if entry.outcome is :planned(at) {
      Console.print("{entry.assessment.candidate.name} on {instruments[at].name}")  // B on Cam
    }
  }
}
```

## Limits
The tests use made-up data, and the default criteria haven't been tuned on real events.

### Reading the files
- An MJD with an exponent, such as `6.14111e4`, is refused. A magnitude may have one.
- A file in the folder is refused if it's a link to somewhere outside the folder. A link to the whole folder works.
- The grid's cells have to be equally wide in right ascension and declination, so a HEALPix map has to be resampled first.
- A `grid_step_deg` that's too fine can be accepted, as 0.2 is for a grid of 1°. A candidate away from the middle of its cell then has no probability, and is low.
- A lone `"` in each of two rows, such as a ditto mark, joins them into one row. The second is then lost without a warning.
- A row's limit is ignored if the row has a magnitude, even one that's too uncertain to count.
- A mistyped year isn't noticed. A detection that's dated decades ahead counts as a second sighting, and can make a candidate high.

### Telling images apart
A report has no exposure id and no mark on the original, so an image is known only by its filter and time. Set `same_image_seconds` above the rounding of the times, and below the fastest camera's cadence.
- A copy whose time is further off than `same_image_seconds` counts again.
- A copy that renames its filter counts again, for every finding but `fast_in_two_filters`. It counts for that too if it's further off than `same_image_seconds` or 0.005 magnitudes.
- Two cameras that shoot together in one filter give one image. So a shallow image cancels a deep one, which can take a new light from high to medium, or one that vanished or was late from low to high.
- A fast camera's whole run is one image, which can hide a flare.
- A copy that differs a little from its original can change a band, in three ways:
  - It can be believed in place of the original, which is common. If its error was rounded down from 0.24 to 0.2, it confirms a weak detection, and before the event that rules the light out. If its time is earlier, it moves the image, which can make two sightings of one, or bring a limit within `peak_hours`.
  - It can fall between two close exposures, and join them. If the fainter was the discovery, an image that's too shallow for that exposure can then get the light called new or late.
  - It can date a detection from the first seconds after the event to before it, which rules the light out.

### Judging a light
- Weak detections never add up to a confirmed one, since a long archive has a few by chance.
- A flare whose least drop is at most `flare_drop` isn't recognized, and may be graded high. One of up to 1.5 times that can be hidden by other reports.
- One badly wrong measurement can pass for a flare.
- A weak detection can excuse a flare that vanished, by giving its filter a fast fit. A light that's 17.0 at 12 hours and 17.1 at 12.3 hours, with a limit of 22.0 at 13 hours, is too fast. With 22.0 ± 0.35 at 36 hours as well, it fades fast.
- Noise can pass for fast fading. Of made-up steady lights with errors of 0.15, measured five to ten times over four to eight hours, one or two in a hundred are called fast. A larger `fade_sigmas` makes that rarer.
- Fading that flattens, as an afterglow's does, can end up slow, since it's fitted with one straight line.
- A rise that ends after `peak_hours` can be called slow, even if it could all have come before then. A light that's 21.0 at 2 hours and 19.0 at 73 hours is low.

### Planning
- A plan knows nothing of weather, exposure times, color, or fading since the last report. Every observation takes one slot, and an instrument has one depth for all filters.
- Two candidates can both get a slot if each is within the match radius of a third, but not of the other.

## What's proved, and what's only tested
`stet prove` checks the proofs, and `stet test --scripts` runs the tests. The proofs are about the decisions that are made from a measurement, such as an angle or a rate of fading. The measurements themselves are only tested.

### Proved of the grades
These hold of what `vet` returns, for any input and criteria.
- Every candidate appears exactly once, in the band that the table gives for its findings. It has a reason for each finding that holds, and for no other.
- A candidate is ruled out just if it has a confirmed detection before the event or matches a variable star, under its own name or one of its other names.
- Its other names are just the other candidates within the match radius. It matches a variable star just if a listed one is within that radius of it or of one of those, and the nearest such star is named.
- A high candidate has a confirmed detection since the event.
- A candidate has a plausible host just if a galaxy that may be in range is close enough. Only a galaxy whose distance is known counts against it.
- A light is called new, late or vanished only from a counted image that's deep enough. To show that it vanished, the image has to come after its last confirmed detection in that filter and within the window, and be deep enough for that one.
- A light with no detection before the event is called new or late whenever a counted image shows that it was absent, by the rule in NOTES.md. A light with a detection before the event is never called new.
- A light is called late whenever its counted limits and confirmed detections alone show that, unless it has a confirmed detection before the event.
- A fit whose least drop is at most `flare_drop` never gets a light called too fast. A light with a pair that's too fast is never above low.
- A light has `fast_in_two_filters` just as that's defined above. So a fast fit in one filter is never enough, even with a copy of its detections under another filter's name.
- Repeating or reordering the reports changes nothing in any grade or refusal.
- Of the limits, and of the detections since the event, only the report that's believed is counted for each image. A copy in its original's filter and within `same_image_seconds` of it changes no band, except in the [three ways above](#telling-images-apart).
- Every candidate has a reason, and has a next observation unless it's ruled out. That's a spectrum for a high candidate. It's never a spectrum for a light that hasn't been seen twice or has no confirmed detection since the event, and never a light curve for one with a counted detection after the window.
- The input is accepted just if the grid covers the credible region, each name that's listed again is within the match radius of its first position, and each report is of a listed candidate.

### Proved of a plan
These hold of what `plan` returns, for any assessments, instruments and criteria.
- It lists just the candidates that aren't ruled out, numbered from 1. They're in the order of rank, as long as no hand-made assessment has a credible level that's NaN.
- No instrument is given more than its slots, or a candidate that it doesn't reach.
- No candidate is planned together with one of its other names.
- Each why is the first that applies, and a candidate with none is planned. `no_slot` means that any arrangement which had the candidate would have to drop a planned one that ranks above it.
- No candidate could have an earlier instrument, unless somebody were dropped or a higher rank were moved.

### Only tested
- **The sky.** Only tests check the angle between two positions, and that it's never less than their difference in declination, which the search for matches relies on. The same goes for a position's credible level, how far short a grid may fall, and which positions an instrument sees.
- **Hosts.** Only tests check which galaxies are in range and close enough, and whether a nearby one at the wrong distance does count against a candidate.
- **Fading.** Only tests check a fit's rate, error and span of time, a limit's least rate, and the pace that follows from them. The same goes for whether a given pair is too fast, that no other pair gets a light called a flare, and that the rate alone decides when `flare_drop` is 0.
- **What changes nothing.** Only tests check that a telescope's name changes no band, that a shallow image changes none unless it cancels a deep one, and that copying all of a filter's reports under a new name changes no finding. The same goes for a weak detection, which neither changes another filter's pace, nor lets a limit overrule a fit by spoiling it.
- **The output.** Only tests check the wording of the reasons, which image is cited for a light that's late both with and without its weak detections, and the rest of the choice of the next observation.
- **The command.** Reading and printing are only tested, and so is that `vet` and `plan` don't panic. Numbers' ranges are checked at run time, as they're read.

## Speed
test/large.sh grades 4,000 candidates, with 400,000 reports, a million grid cells and a million galaxies. That takes one or two seconds and 340 MB.

test/large_light.sh grades one light with 100,000 detections in one filter, which takes about a fifth of a second.

test/large_plan.sh plans 4,000 candidates on 30 instruments of 50 slots each. That adds about a tenth of a second to grading them.
