# Follow-up candidate vetting

Grades new points of light as possible counterparts to a gravitational wave event. Each candidate gets a band, its reasons, and the observation that could settle it. It can also [plan a night](#planning-a-night), by giving the telescope slots to the best of them. It's a library in Stet, with a small command.

    stet build                  # writes tmp/main
    tmp/main example            # grades the made-up event in example/
    tmp/main example --json     # the same for programs, with every plausible host

```
S270105a: 8 candidates

HIGH (1)
  AT2027aa
    . inside the 90% region, at the 0% level
    + 4.6 kpc from GAL-101 at 96.0 Mpc
    + absent down to 21.00 in r (North, 26.8 hours before the event)
    + fades 0.62 ± 0.07 mag/day in r
    next: take a spectrum
…
```

It exits with 1 for input that's missing or wrong, 2 for a wrong command line, and 3 if output was lost.

## Bands
The first row that fits applies. Missing evidence, marked `?`, counts neither way.

| Band | Mark | When |
|-|-|-|
| ruled out | `x` | It has a confirmed detection before the event, or matches a variable star, under its own name or one of its other names |
| low | `-` | It's outside the credible region, sits on a galaxy at the wrong distance with no plausible host and no nearer galaxy of unknown distance, fades too slowly or too fast, or appeared late: a deep image from more than `peak_hours` after the event still lacks it, judged by all its detections or by the confirmed ones alone |
| high | `+` | It fades fast in two filters, and has a confirmed detection since the event. It needs no host and no earlier image, and any `!` findings are still listed |
| medium | `!` | It has a weak detection before the event, hasn't been seen twice since, has no confirmed detection since, or sits on a galaxy at the wrong distance that's nearer than its plausible hosts |
| high | `+` | It has at least two of these: a plausible host, a deep recent image without it, and fast fading |
| medium | | Otherwise |

A light *fades fast in two filters* (`fast_in_two_filters`) if it has `fades_fast`, has been seen twice, and has a fast fitted rate in each of two filters that don't count as one. A least rate from a limit doesn't count. The finding is one more `+` in a plan's rank, whatever the band.

A broker may pass r on as R. So two filters *count as one* if each counted detection of one of them, within `fade_window_days`, has a match in the other: within `same_image_seconds`, and within 0.005 magnitudes. That has two limits: **a copy that's further off still counts, and so does a renamed copy for every other finding.**

## Input
The folder has to hold all seven files. A CSV has a header row, and may have other columns too. Positions are in degrees. A time is RFC 3339, or an MJD in UTC from 50000 to below 100000. An older time, from before 10 October 1995, has to be written as a date, such as 1955-03-01T00:00:00Z.

| File | Fields | |
|-|-|-|
| event.json | name, time, near_mpc, far_mpc, grid_step_deg | |
| criteria.json | any of those below | `{}` takes the defaults |
| grid.csv | ra, dec, probability | A row is a cell's center, with cells counted from ra 0 and dec -90. Improbable cells may be left out, if the rest hold the credible region |
| candidates.csv | name, ra, dec | |
| reports.csv | candidate, telescope, time, filter, magnitude, error, limit | A detection has a magnitude and an error. Otherwise both are blank, and limit is the image's depth |
| galaxies.csv | name, ra, dec, distance_mpc, distance_error_mpc | The last two may be blank |
| variable_stars.csv | name, ra, dec | |

**An image is known only by its filter and time,** since a report has no exposure id, and no mark on the original. Reports of one light in one filter that each follow the last within `same_image_seconds` are one image, so:
- A copy whose time is further off than `same_image_seconds` counts again.
- Two cameras that shoot together in one filter give one image.
- So does a fast camera's whole run, which can hide a flare.

Set `same_image_seconds` above the rounding of the times, and below the fastest camera's cadence.

| Criterion | Default | Meaning |
|-|-|-|
| credible_region | 0.95 | The share of the probability that counts as inside |
| match_radius_arcsec | 2 | A variable star or another candidate this close is the same light |
| same_image_seconds | 10 | Reports of one light in one filter, this close in time, are one image |
| confirmed_error | 0.217 | A detection with at most this error, in magnitudes, is confirmed (5 sigma) |
| max_error | 0.362 | A measurement with a larger error is ignored (3 sigma) |
| depth_margin | 0.5 | An image has to go more than this past an object's magnitude and error to show that it was absent |
| lookback_days | 7 | How long before the event such an image may be |
| repeat_minutes | 15 | Detections this far apart are two sightings |
| fast_fade, flare_fade | 0.3, 5 | A counterpart fades at a rate between these, in magnitudes a day |
| flare_drop | 0.5 | A fitted rate above flare_fade is too fast only if its least drop is more than this, in magnitudes |
| fade_sigmas | 2 | How many errors a rate has to clear a threshold by |
| calibration_error | 0.05 | Added in quadrature to each error when a rate is fitted |
| peak_hours | 72 | A counterpart may brighten for this long, so nothing is called slow before then. A light that's still absent after it is late |
| fade_window_days | 14 | Later reports aren't used for fading. Once a light has a later counted detection, fading that's still unknown is "too late to measure", and asks for a spectrum in place of a light curve |
| host_offset_kpc | 50 | How far a counterpart may be from its host |
| distance_sigmas | 2 | How many errors a host's distance may be outside the event's range |
| overlap_arcsec | 5 | How close a candidate has to be to sit on any other galaxy |

A fit's *least drop* is its rate, less `fade_sigmas` errors, times the time from the first to the last detection that it used. Over a few minutes, noise alone can give a huge rate, but only a small drop. So a fit that's too fast by its rate alone leaves the fading unknown in that filter, and a later limit or another filter may settle it. The cost is that **a smaller flare isn't recognized**, and may be graded high. With `flare_drop` at 0, the rate alone decides. It doesn't apply to a light that vanishes from a deep image.

A flare soon levels off, so one line through all its reports can hide it. So a light is also too fast if any *pair* of its confirmed detections, in one filter and within `fade_window_days`, is too fast when fitted on its own. Since a light has many pairs, a pair's least drop has to be more than 1.5 times `flare_drop`. That has two limits: **a smaller flare can still be hidden by other reports, and one badly wrong measurement can pass for a flare.**

Noise can also pass for fast fading. Of made-up steady lights with errors of 0.15, measured five to ten times over four to eight hours, one or two in a hundred are called fast. A larger `fade_sigmas` makes that rarer.

## Planning a night
`--plan FILE` prints a plan in place of the grades.

    tmp/main example --plan example/instruments.csv

```
S270105a: 3 of 4 slots filled

North-Spec (spectrograph): 1 of 1 slots used
  1. AT2027aa (high) at ra 197.45037, dec -23.3815
    next: take a spectrum

South-Spec (spectrograph): 1 of 1 slots used
  3. AT2027ab (medium) at ra 196.8021, dec -23.7102
    next: measure the redshift of the galaxy under it

South-Cam (camera): 1 of 2 slots used
  2. AT2027ac (medium) at ra 197.912, dec -22.6441
    next: image it again, to see that it's real and stays put

NOT PLANNED (2)
  4. AT2027ae (low) at ra 196.304, dec -24.8011
    next: take a deep image, for a faint host or a flare star
    why: no instrument of the right kind that sees it is deep enough
  5. AT2027ad (low) at ra 198.2005, dec -23.2033
    next: take a spectrum
    why: the slots that it could use are all needed for higher ranks
```

With `--json`, it's `{"event": …, "plan": […]}`, with an entry for each ranked candidate, in order: `rank`, `name`, `band`, `next`, `instrument` and `why`. One of the last two is null.

**A plan knows nothing of weather, exposure times, color, or fading since the last report.** Every observation takes one slot, and an instrument has one depth for all filters.

FILE is a CSV like the others, with a row for each instrument:

| Fields | |
|-|-|
| name | No two may be the same |
| kind | `spectrograph` or `camera` |
| slots | A whole number, 0 or more |
| depth | A magnitude |
| min_dec, max_dec, from_ra, to_ra | The sky that it sees tonight, ends included. A from_ra above to_ra runs through 0, and 0 and 360 are one direction |

**Rank.** Every candidate that isn't ruled out is ranked: by band, then more `+` findings, then the lower credible level (with none last), then name.

**Reach.** A spectrum or a host's redshift needs a spectrograph. A repeat image, a light curve or a deep image needs a camera. An instrument of that kind reaches a candidate if it sees its position and is deep enough:
- Its depth has to be more than `depth_margin` past the magnitude and error of the latest counted detection since the event, in any filter, and of each one if several share that moment.
- If a later counted limit in that detection's filter is deep enough for it, the light has vanished, and the instrument also has to be deeper than every such limit.
- Any depth will do for a host's redshift, or with no detection since the event.

**Sharing out.** In order of rank, a candidate is planned unless one of these applies. The first that does is its `why`.

| Why | When |
|-|-|
| same_light | One of its other names is already planned |
| archive | Its next observation is an archive search, which needs no slot |
| no_instrument | None of the right kind sees its position |
| too_faint | None of those is deep enough |
| no_slot | It can't be fitted in together with all those already planned, however they're moved among the instruments that reach them |

Then each planned candidate, in order of rank, takes the first instrument in FILE that reaches it and still lets the rest be fitted in.

## As a library
`vet` in src/vetting.stet grades the candidates, and `plan` in src/planning.stet plans a night from its assessments. Neither uses files or a clock. src/reading.stet parses the formats above, or you can build the values yourself. From a file at the top of this project:

```stet
import ./src/assessment { Event }
import ./src/criteria { Criteria }
import ./src/hosts { DistanceRange }
import ./src/planning { plan }
import ./src/reading
import ./src/vetting { Catalogs, vet }
import time

fn main() {
  event = Event {
    name: "S1",
    time: time.parse("2027-01-05T12:00:00Z") else panic("that's a time"),
    grid: reading.read_grid("ra,dec,probability\n10.5,0.5,1\n", 1.0),
    distance: DistanceRange { near: 80.0, far: 120.0 },
  }

  candidates = reading.read_sources("name,ra,dec\nA,10.2,0.7\nB,10.8,0.3\n")
  reports = reading.read_reports(
    "candidate,telescope,time,filter,magnitude,error,limit\nA,North,61400,r,20.1,0.1,\n"
  )

  assessments = vet(event, candidates, reports, Catalogs {}, Criteria {})
  for each in assessments {
    Console.print("{each.candidate.name}: {each.grade.band.name}")  // B: medium, then A: ruled_out
  }

  instruments = reading.read_instruments(
    "name,kind,slots,depth,min_dec,max_dec,from_ra,to_ra\nCam,camera,2,22,-90,90,0,360\n"
  )

  for entry in plan(assessments, instruments, Criteria {}) {
    if entry.outcome is :planned(at) {
      Console.print("{entry.assessment.candidate.name} on {instruments[at].name}")  // B on Cam
    }
  }
}
```

## What's proved, and what's tested
These are proved of what `vet` returns, for any input and criteria. Each says where its proof stops, and two gaps run through several of them:
- **How fast a light fades is only tested.** That goes for a filter's fit, a pair's fit and a least rate from a limit.
- **A filter is known by its exact name.** A copy that gives r as R counts as another image, in a second filter, for every finding but `fast_in_two_filters`.

The rules:
- **One band each.** Every candidate appears exactly once.
- **The table of bands.** A candidate's band is the one that the table above gives for its findings. It has a reason for each finding that holds, and for no other. The credible level of a position and the reasons' wording are only tested.
- **High means confirmed.** A high candidate has a confirmed detection since the event, under its own name or one of its other names.
- **Ruling out.** A confirmed detection before the event rules a candidate out, under its own name or any of its other names. Nothing else does, apart from a match with a variable star.
- **Matching.** A candidate's other names are just the other candidates within the match radius, each at its first listed position. It matches a variable star if a listed one is within that radius of it or of one of its other names, and only then. The nearest such star is the one that's named. The angle between two positions is only tested, as is that it's never less than their difference in declination, which the search relies on.
- **Hosts.** A candidate has a plausible host just if a galaxy that may be in range is close enough, and only a galaxy whose distance is known counts against it. What's in range, what's close enough, and whether a nearby galaxy at the wrong distance does count against it are only tested.
- **Each image counts once.** Of the reports of one image, only the one that's believed is counted, by the rule in NOTES.md. That holds for limits, and for detections since the event. So no two that count are in one filter and within `same_image_seconds`, whatever their names, telescopes and magnitudes, and no limit changes which detections count.
- **Depth.** A light is called new, late or vanished only from an image that's deep enough: more than `depth_margin` past a detection's magnitude and error. That a shallow image changes no band is only tested, and it can change one by canceling a deep image within `same_image_seconds` of it.
  - *New or late:* just if a counted image from between the lookback and the discovery is deep enough for each detection at the discovery's moment, and for the first in the image's own filter. The latest such image is cited, and the light is late if that's from more than `peak_hours` after the event.
  - *Neither* by that rule, if the light has even a weak detection before the event.
  - *Also late,* and not new, if that rule makes it late on its counted, confirmed detections alone. So a weak detection never excuses such a light, unless it's of the deep image itself, which then isn't counted as a limit. Which image is cited for a light that's late both ways is only tested.
  - *Vanished:* the image has to come after the last confirmed detection in that filter, within `fade_window_days`, and be deep enough for it. That a weak detection in another filter changes nothing, and that one which spoils a fit doesn't let a limit overrule it, are only tested.
- **Exact copies.** Repeating reports, or reordering them, changes nothing in any assessment or refusal.
- **Near copies.** With three exceptions, a copy in its original's filter, and within `same_image_seconds` of it, changes no band, even with another telescope, magnitude or name for the light. That telescopes' names change no band is only tested. These copies can change a band, and NOTES.md has examples:
  - One that's believed in place of its original. This is common: it's enough to have a smaller error, the same error and a fainter magnitude, or a shallower limit. With the same reading, it's enough to have an earlier time, or the same time and a telescope whose name sorts first.
  - One that joins two images into one.
  - One that puts a detection from after the event before it.
- **Small drops.** A fit whose least drop is at most `flare_drop` never gets a candidate called too fast. The fit's rate, error and span of time are only tested, as is that the rate alone decides when `flare_drop` is 0.
- **Flares.** A light with a pair of counted, confirmed detections that's too fast is never above low, whatever else is reported. Whether a given pair is too fast is only tested, as is that no other pair gets a light called a flare.
- **Two filters.** A candidate has `fast_in_two_filters` just if it has `fades_fast`, has been seen twice, and has a fast fit in each of two filters that don't count as one. Each fit uses only its own filter's detections within `fade_window_days`, so one filter is never enough, even with a copy of its detections under another name, and a limit never supplies the second. That copying all of a filter's reports under a new name changes no finding is only tested, as are the filters' names in the reason.
- **What to do next.** Every candidate has a reason, and has a next observation unless it's ruled out. That's a spectrum for a high candidate, and never for a light that hasn't been seen twice, or has no confirmed detection since the event. It's never a light curve once the light has a counted detection after `fade_window_days`. The rest of the choice is only tested.
- **Refusals.** `vet` accepts its input just if the grid covers the credible region, each name that's listed again is within the match radius of its first position, and each report is of a listed candidate. How far short a grid may fall is only tested.

These are proved of what `plan` returns, for any assessments, instruments and criteria. Which positions an instrument sees is only tested.
- **Rank.** It lists just the candidates that aren't ruled out, numbered from 1 in the order above. The order is proved only if no credible level is NaN, as a hand-made one could be.
- **No overbooking.** No instrument is given more than its slots, or a candidate that it doesn't reach by the rules above.
- **Other names.** No candidate is planned together with one of its other names. Two that are each within the match radius of a third, but not of each other, can both get a slot.
- **Higher ranks come first.** Each why is the first that applies, and a candidate with none is planned. `no_slot` means that any arrangement which had the candidate would have to drop a planned one that ranks above it.
- **The first instrument.** No candidate could have an earlier instrument, unless somebody were dropped or a higher rank were moved.

Reading and printing are only tested, and so is that `vet` and `plan` don't panic. The tests use made-up data, and the defaults haven't been tuned on real events. Numbers' ranges are checked at run time, as they're read.

test/large.sh grades 4,000 candidates, with 400,000 reports, a million grid cells and a million galaxies. That takes one or two seconds and 340 MB.

test/large_light.sh grades one light with 100,000 detections in one filter, which takes about a fifth of a second.

test/large_plan.sh plans 4,000 candidates on 30 instruments of 50 slots each. That adds about a tenth of a second to grading them.
