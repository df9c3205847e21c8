import ./grading { Band, Finding, Grade }
import ./grid { Cell, Grid }
import ./hosts { Distance, DistanceRange }
import ./pace { fading_by_filter }
import ./photometry { Detection, Image, Magnitudes }
import ./samples { event_time, not_seen, relayed, seen }
import ./sky { Position }

// ## Helpers: an event, and what `vet` makes of it

// The grid is one cell around `source(_, 0.0)`, which ends 1,800 arcseconds north of it.
fn event(probability: F64 = 1.0) -> Event {
  grid = Grid(1.0, [Cell { ra: 30.5, dec: 0.5, probability }]) catch e { panic("{e}") }
  Event { name: "S1", time: event_time, grid, distance: DistanceRange { near: 80.0, far: 120.0 } }
}

fn source(name: Str, arcsec_north: F64) -> Source {
  Source { name, position: Position { ra: 30.5, dec: 0.5 + arcsec_north / 3600.0 } }
}

fn catalogs() -> Catalogs {
  Catalogs {
    galaxies: [
      Galaxy {
        name: "G",
        position: source("", 10.0).position,
        distance: Distance { value: 100.0 },
      },
    ],
    variable_stars: [source("V", 900.0)],
  }
}

fn of(name: Str, report: Report) -> Report { Report { ..report, candidate: name } }

fn kilonova(name: Str) -> List<Report> {
  [not_seen(-24h, 22.0), seen(12h, 19.0), seen(36h, 20.0)].map(report => of(name, report))
}

fn back_to_back() -> List<Report> {
  [
    seen(12h, 20.2, error: 0.1),
    seen(12h + 90s, 20.38, error: 0.1),
    seen(12h + 180s, 20.54, error: 0.1),
    seen(12h + 30m, 20.4, error: 0.1, filter: "g"),
  ]
}

fn vetted(candidates: [Source], reports: [Report]) -> List<Assessment> {
  vet(event(), candidates, reports, catalogs(), Criteria {})
}

fn bands(candidates: [Source], reports: [Report]) -> List<(Text, Band)> {
  vetted(candidates, reports).map(each => (each.candidate.name, each.grade.band))
}

// A light inside the region, beside a plausible host, that wasn't there a day before the event.
fn new_light(reports: [Report], criteria: Criteria = Criteria {}) -> Grade {
  vet(event(), [source("A", 0.0)], reports + [not_seen(-24h, 22.0)], catalogs(), criteria)[0].grade
}

fn Grade.detail(self, finding: Finding) -> Text? {
  @reasons.first_where(reason => reason.finding == finding)?.detail
}

// ## Helpers: generated input

// Generated reports use few values, so that they often share a candidate, a filter or an image.
// A and B are one light, and C is another.
type Name = a | b | c
type Filter = g | r
type HalfDays = Int where -6 <= it <= 10
type Step = Int where 0 <= it <= 5
type Draft { name: Name, filter: Filter, half_days: HalfDays, level: Step, noise: Step? }

fn Draft.report(self) -> Report {
  time = @half_days * 12h
  magnitude = Magnitudes(18) + Magnitudes(0.7) * @level
  report = if @noise is some(noise) {
    seen(time, magnitude, Magnitudes(0.08) * noise, @filter.name)
  } else {
    not_seen(time, magnitude, @filter.name)
  }

  of(@name.name, report)
}

fn trio() -> List<Source> { [source("a", 0.0), source("b", 1.0), source("c", 600.0)] }

fn findings(reports: [Report]) -> List<(Text, Band, List<Finding>)> {
  vetted(trio(), reports).map(each => {
    (each.candidate.name, each.grade.band, each.grade.reasons.map(reason => reason.finding))
  })
}

// These are an hour after a draft's time, so none is the same image as another kind of report.
fn weak_detections(drafts: [Draft]) -> List<Report> {
  drafts.map(draft => relayed(Draft { ..draft, name: :a, noise: 4 }.report(), 1h))
}

// Places along a meridian, 0.9 arcseconds apart, so that two steps match and three don't.
type Place = Int where -6 <= it <= 6
type Places = List<Place> where it.size <= 5

fn listed(prefix: Str, places: Places, offset: F64) -> List<Source> {
  List.filled_by(places.size, at => source("{prefix}{at}", F64(places[at]) * 0.9 + offset))
}

// Exposures in a row, which are only just far enough apart to be separate images.
type Pause = Int where 11 <= it <= 21
type Repeats = List<(Pause, Step, Step?)> where it.size <= 3
type Burst { first: Draft, repeats: Repeats }

fn Burst.reports(self) -> List<Report> {
  var reports: List<Report> = [@first.report()], delay = 0s
  for (pause, level, noise) in @repeats {
    delay += pause * 1s
    reports.push(relayed(Draft { ..@first, level, noise }.report(), delay))
  }

  reports
}

// A report that's moved by this many seconds is still of the same image.
type Shift = Int where -10 <= it <= 10

// A report of a draft's light, at nearly its time and in its filter. All the rest may differ.
type Telescope = archive | broker
type Account { name: Name, telescope: Telescope, shift: Shift, level: Step, noise: Step? }
type Accounts = List<Account> where it.size <= 4

fn Account.report(self, original: Draft) -> Report {
  name = if (@name == :c) == (original.name == :c) { @name } else { original.name }
  report = relayed(Draft { ..original, name, level: @level, noise: @noise }.report(), @shift * 1s)
  Report { ..report, image: Image { ..report.image, telescope: @telescope.name } }
}

// Measurements on two nights, of which the second straddles the end of the window.
type Minutes = Int where 0 <= it <= 360
type Tenths = Int where 0 <= it <= 30
type Visit { filter: Filter, is_last_night: Bool, minutes: Minutes, tenths: Tenths, noise: Step }

fn Visit.report(self) -> Report {
  time = @minutes * 1m + if @is_last_night { 333h } else { 12h }
  seen(time, Magnitudes(17) + Magnitudes(0.1) * @tenths, Magnitudes(0.06) * @noise, @filter.name)
}

// ## Helpers: slow models

fn is_beside(one: Report, other: Report) -> Bool {
  (one.candidate == "c") == (other.candidate == "c")
    and one.image.filter == other.image.filter
    and -10s <= one.image.time - other.image.time <= 10s
}

// A slow model of the rule in NOTES.md, which compares every report with every other.
fn is_believed(report: Report, reports: [Report]) -> Bool {
  rivals = reports.filter(other => match other.reading {
    :detected(_, error) => error <= 0.362
    :not_seen(_) => report.reading is :not_seen(_)
  })

  var image = rivals.filter(other => is_beside(other, report)), size = 0
  while image.size > size {
    size = image.size
    image = rivals.filter(other => image.any(member => is_beside(member, other)))
  }

  report == image.sorted_by(other => other.image).min_by(other => match other.reading {
    :detected(magnitude, error) => (0, F64(error), -F64(magnitude))
    :not_seen(depth) => (1, 0.0, F64(depth))
  })
}

// A slow model of a pair that's too fast by the default criteria. It uses no fit and no floats.
fn is_flare(earlier: Detection, later: Detection) -> Bool {
  drop = (later.magnitude - earlier.magnitude).units
  (one, other) = (earlier.error.units, later.error.units)
  seconds = (later.image.time - earlier.image.time).seconds()

  // In thousandths of a magnitude, times the seconds in a day. It has to be more than two errors.
  spare = i128(drop * 86_400 - max(750 * 86_400, 5000 * seconds))
  variance = i128(one * one + other * other + 2 * 50 * 50) * 86_400 * 86_400
  earlier.image.filter == later.image.filter
    and earlier.image.time < later.image.time <= event_time + 336h
    and max(one, other) <= 217
    and spare > 0
    and spare * spare > 4 * variance
}

// ## One band for each candidate

test "candidates are listed by band, best first" {
  candidates = [
    source("star", 901.9),
    source("out", 1801.0),
    source("unseen", 500.0),
    source("z", 0.0),
  ]
  expect bands(candidates, kilonova("star") + kilonova("out") + kilonova("z"))
    == [("z", :high), ("unseen", :medium), ("out", :low), ("star", :ruled_out)]
  expect bands([], []).is_empty()
}

test "a candidate that's listed twice is graded once" {
  expect bands([source("A", 0.0), source("B", 600.0), source("A", 1.0)], kilonova("A"))
    == [("A", :high), ("B", :medium)]
}

test "inputs that contradict each other are refused" {
  expect vetted([source("A", 0.0), source("A", 3.0)], []) fails :two_positions("A")
  expect vetted([source("A", 0.0)], kilonova("a")) fails :unknown_candidate("a")
  expect vet(event(0.9), [], [], catalogs(), Criteria {}) fails :grid_too_small(_, _)
}

test "each criterion for fading and hosts is the network's own" {
  (criteria, finding) = each<(Criteria, Finding)>(
    (Criteria { fast_fade: 1.5, peak_hours: 35 }, :fades_slowly),
    (Criteria { fast_fade: 1.5, peak_hours: 36 }, :fading_unknown),
    (Criteria { flare_fade: 0.7 }, :fades_too_fast),
    (Criteria { flare_fade: 0.9 }, :fading_unknown),
    (Criteria { fade_sigmas: 8.0 }, :fading_unknown),
    (Criteria { fast_fade: 1.5, peak_hours: 35, fade_sigmas: 6.0 }, :fading_unknown),
    (Criteria { calibration_error: 0.3 }, :fading_unknown),
    (Criteria { fade_window_days: 1 }, :fading_unknown),
    (Criteria { host_offset_kpc: 4.0 }, :no_known_host),
    (Criteria { distance_sigmas: 0.5 }, :no_known_host),
    (Criteria { distance_sigmas: 0.5, overlap_arcsec: 11.0 }, :wrong_distance),
  )

  // The light fades 1.0 ± 0.1 magnitudes a day, and is 5.8 kpc from this galaxy.
  galaxy = Galaxy { ..catalogs().galaxies[0], distance: Distance { value: 130.0, error: 10.0 } }
  for used in [Criteria {}, criteria] {
    grade = vet(
      event(),
      [source("A", 0.0)],
      kilonova("A"),
      Catalogs { galaxies: [galaxy] },
      used,
    )[0].grade
    expect (grade.detail(finding) is not none) == (used == criteria)
  }
}

test "odd reports and criteria are graded without a panic" (
  odd: List<(Name, Filter, Report)>,
  criteria: Criteria,
) {
  reports = odd.map(((name, filter, report)) => {
    Report { ..report, candidate: name.name, image: Image { ..report.image, filter: filter.name } }
  })

  expect vet(event(), trio(), reports, catalogs(), criteria).size == 3
}

// ## Ruling out

test "exactly the lights with a confirmed earlier detection are ruled out" (drafts: List<Draft>) {
  earlier = drafts.filter(draft => draft.half_days < 0 and draft.noise is some(0..=2))
  for (name, band) in bands(trio(), drafts.map(draft => draft.report())) {
    expect (band == :ruled_out) == earlier.any(draft => (draft.name == :c) == (name == "c"))
  }
}

test "an earlier detection under another name rules out both, but doesn't spread along a chain" {
  candidates = [source("old", 0.0), source("A", 1.5), source("B", 3.0)]
  expect bands(candidates, kilonova("B") + [of("old", seen(-9000h, 20.0))])
    == [("B", :high), ("A", :ruled_out), ("old", :ruled_out)]
}

test "a variable star just beyond the match radius is another object" {
  expect bands([source("A", 902.1)], kilonova("A")) == [("A", :high)]
}

test "of several variable stars, the nearest is named" {
  stars = Catalogs { variable_stars: [source("U", -1.5), source("V", 0.5), source("W", 1.0)] }
  expect vet(event(), [source("A", 0.0)], [], stars, Criteria {})[0].evidence.variable_star == "V"
}

test "a light is ruled out by the nearest star that matches any of its names" (
  names: Places,
  stars: Places,
) {
  // The stars are moved a little, so that no two on opposite sides are equally near.
  catalog = Catalogs { variable_stars: listed("V", stars, 0.1) }
  assessments = vet(event(), listed("C", names, 0.0), [], catalog, Criteria {})
  for at, place in names {
    same_light = names.filter(other => (other - place).abs() <= 2)
    nearest = List
      .filled_by(stars.size, star => star)
      .filter(star => same_light.any(other => (stars[star] - other).abs() <= 2))
      .min_by(star => (9 * (stars[star] - place) + 1).abs())
    grade = assessments.first_where(each => each.candidate.name == "C{at}")?.grade
      else panic("every candidate is graded")

    expect (grade.band == :ruled_out) == (nearest is not none)
    expect grade.detail(:variable_star) == nearest.map(star => "matches the variable star V{star}")
  }
}

// ## Names

test "the reports under a light's two names make one light curve" {
  reports = [of("A", seen(12h, 19.0)), of("B", seen(36h, 20.0))]
  expect vetted([source("A", 0.0), source("B", 1.0)], reports)
      .map(each => (each.aliases.join(" "), each.grade.band))
    == [("B", :high), ("A", :high)]
}

test "one image under two names is still one sighting" {
  reports = [of("A", seen(12h, 19.0)), of("B", relayed(seen(12h, 19.0), 2s))]
  for each in vetted([source("A", 0.0), source("B", 1.0)], reports) {
    expect each.evidence.curve.since_event.size == 1
  }
}

test "what the filters and telescopes are called changes no finding" (
  drafts: List<(Draft, Telescope)>,
) {
  reports = drafts.map(((draft, _)) => draft.report())
  renamed = drafts.map(((draft, telescope)) => {
    report = draft.report()
    filter = if draft.filter == :g { "z" } else { "r" }
    Report { ..report, image: Image { ..report.image, filter, telescope: telescope.name } }
  })

  expect findings(renamed) == findings(reports)
}

// ## Copies add no weight

test "a broker's copies, with their own name and rounded times, change no finding" (
  drafts: List<(Draft, Step)>,
) {
  reports = drafts.map(((draft, _)) => draft.report())
  copies = drafts.flat_map(((draft, count)) => {
    List.filled_by(count, at => relayed(draft.report(), at * 2s))
  })

  expect findings(copies + reports) == findings(reports)
}

test "many accounts of an image, under either name, weigh as much as the one that's believed" (
  drafts: List<(Draft, Accounts)>,
) {
  many = drafts.flat_map(((draft, others)) => {
    others.map(other => other.report(draft)) + [draft.report()]
  })

  var believed = List<Report>()
  for report in many.sorted_by(report => (report.image.time, report.image.filter[..])) {
    if is_believed(report, many) { believed.push_unique(report) }
  }

  for each in vetted(trio(), many) {
    own = believed.filter(report => (report.candidate == "c") == (each.candidate.name == "c"))
    since_event = own.filter(report => report.image.time >= event_time)
    expect each.evidence.curve.since_event == since_event.filter_map(report => report.detection())
    expect each.evidence.curve.limits == own.filter_map(report => report.limit())
  }

  // A detection that's timed just before the event counts even if a later account is believed.
  just_before = many.filter(report => {
    report.detection() is not none and event_time - 10s <= report.image.time < event_time
  })

  expect findings(many) == findings(believed + just_before)
}

test "a brighter copy doesn't make an earlier image deep enough, whoever's name it's under" {
  reports = [not_seen(-24h, 21.0), seen(12h, 20.4, 0.1), seen(13h, 20.0, filter: "g")]
  brighter = of(each("A", "B"), seen(12h + each(-1s, 0s, 1s), 20.39, 0.1))
  expect bands([source("A", 0.0), source("B", 1.0)], reports[..] + [brighter])
    == [("A", :medium), ("B", :medium)]
}

test "a detection between two others joins them, but a limit or noise doesn't" {
  (between, images) = each(
    (seen(12h, 18.0), 1),
    (not_seen(12h, 18.0), 2),
    (not_seen(12h, 25.0), 2),
    (seen(12h, 18.0, error: 0.363), 2),
  )
  curve = vetted(
    [source("A", 0.0)],
    [seen(12h - 2s, 18.0), between, seen(12h + 9s, 18.0)],
  )[0].evidence.curve
  expect curve.since_event.size == images and curve.limits.is_empty()
}

// The claim on near copies leaves these out.
test "a copy that's believed, joins two images or crosses the event can move a band" {
  (reports, added, plain, padded) = each<(List<Report>, Report, Band, Band)>(
    ([seen(12h, 20.0), seen(12h + 895s, 20.0)], seen(12h - 6s, 20.0), :medium, :high),
    ([seen(-48h, 21.0, 0.24), seen(12h, 20.0)], seen(-48h, 21.0, 0.2), :medium, :ruled_out),
    (
      [seen(12h, 21.6, 0.2), seen(12h + 16s, 21.3, 0.1), seen(13h, 21.0, filter: "g")],
      seen(12h + 8s, 21.6, 0.2),
      :medium,
      :high,
    ),
    ([seen(3s, 19.0), seen(24h, 20.0)], seen(-1s, 19.0), :high, :ruled_out),
  )
  expect new_light(reports).band == plain
  expect new_light(reports + [relayed(added, 0s)]).band == padded
}

// ## Shallow images prove nothing

test "images too shallow to show anything change no band" (
  drafts: List<Draft>,
  times: List<(Draft, Step)>,
) {
  reports = drafts.map(draft => draft.report())
  shallow = times.map(((draft, hours)) => {
    of(draft.name.name, not_seen(draft.half_days * 12h + (hours + 1) * 1h, 18.0, draft.filter.name))
  })

  expect bands(trio(), reports + shallow) == bands(trio(), reports)
}

test "shallow images among other reports do no more than cancel the limits beside them" (
  bursts: List<(Burst, Shift?, Name)>,
) {
  var reports = List<Report>(), shallow = List<Report>()
  for (burst, shift, name) in bursts {
    // Limits that are already one image would be canceled together.
    if reports.any(report => is_beside(report, burst.first.report())) { continue }

    for report in burst.reports() {
      reports.push(report)
      seconds = shift else continue
      shallow.push(Report {
        ..relayed(report, seconds * 1s),
        candidate: name.name,
        reading: :not_seen(18.0),
      })
    }
  }

  standing = reports.filter(report => {
    report.limit() is none or not shallow.any(image => is_beside(image, report))
  })

  expect bands(trio(), reports + shallow) == bands(trio(), standing)
}

test "a shallow image between two exposures doesn't make an earlier image deep enough" {
  // The image from before the event would have shown only the second of these.
  reports = [seen(12h, 21.6, 0.2), seen(12h + 16s, 21.3, 0.1), seen(13h, 21.0, filter: "g")]
  expect new_light(reports).band == :medium
  expect new_light(reports[..] + [not_seen(12h + 8s, 12.0)]) == new_light(reports)
}

test "a shallow camera that never stops doesn't make a night's detections one image" {
  flare = [seen(12h, 18.0), seen(12h + 30m, 19.5)]
  patrol = List.filled_by(181, at => not_seen(12h + at * 10s, 12.0))
  expect new_light(flare).band == :low
  expect new_light(patrol + flare) == new_light(flare)
}

test "a shallow account of a deep image cancels it" {
  reports = [seen(12h, 20.0), seen(13h, 20.0, filter: "g")]
  (delay, band) = each((10s, Band.medium), (10s + 1us, Band.high))
  expect new_light(reports[..] + [relayed(not_seen(-24h, 18.0), delay)]).band == band
}

// ## Weak detections

test "weak detections never earn a spectrum, however many there are" (drafts: List<Draft>) {
  // The errors are 0.24 and 0.32, and 0.4, which is noise.
  weak =
    drafts.map(draft => Draft { ..draft, noise: draft.noise.map(noise => Step(3 + noise % 3)) })
  for each in vetted(trio(), weak.map(draft => draft.report())) {
    expect each.grade.band != :high and each.grade.next != :spectrum
  }
}

test "a light that's late is late with any weak detections, and a glimpse is still listed" (
  drafts: List<Draft>,
  blips: List<Draft>,
) {
  // With a peak this early, many of the drawn lights are late.
  criteria = Criteria { peak_hours: 0 }
  sound = drafts.filter(
    draft => draft.noise is none or (draft.noise is some(0..=2) and draft.half_days > 2)
  )
  reports = sound.map(draft => of("a", draft.report()))
  before = vet(event(), [source("a", 0.0)], reports, catalogs(), criteria)[0].grade
  after = vet(
    event(),
    [source("a", 0.0)],
    reports + weak_detections(blips),
    catalogs(),
    criteria,
  )[0].grade

  if before.detail(:appeared_late) is not none {
    expect after.band == :low and after.detail(:appeared_late) is not none
  }

  is_glimpsed = blips.any(blip => blip.half_days < 0)
  expect (after.detail(:glimpsed_before_event) is not none) == is_glimpsed
  if is_glimpsed { expect after.detail(:new_object) is none }
}

// ## Appearing late

// Whatever else is reported, the light is first found on day 6, and a deep image missed it before.
test "a light that was still absent after peak_hours is never high, or called new" (
  drafts: List<Draft>,
  hours: Step,
) {
  others = drafts.filter(draft => draft.noise is none).map(draft => draft.report())
  found = [not_seen(73h + hours * 2h, 22.0), seen(144h, 19.0), seen(168h, 20.0)]
  for (_, band, reasons) in findings(others + found.map(report => of("a", report))) {
    expect band != :high and not reasons.has(:new_object)
  }
}

test "lateness is listed after slow fading, goes by peak_hours, and waits for a second sighting" {
  found = [not_seen(30h, 22.0), seen(40h, 19.0)]
  expect new_light(found, Criteria { peak_hours: 30 }).detail(:appeared_late) is none

  hasty = Criteria { peak_hours: 29 }
  expect new_light(found, hasty).band == :low and new_light(found, hasty).next == :repeat_image
  expect new_light(found + [seen(140h, 19.0)], hasty).reasons.map(reason => reason.finding)
    == [:fades_slowly, :appeared_late, :inside_region, :plausible_host]
}

// ## Too fast, and vanishing

test "a small, quick drop leaves the fading unknown" {
  grade = new_light(
    each(
      back_to_back(),
      back_to_back() + [seen(2h, 21.0, error: 0.1)],  // The fit leaves out this rise.
      [seen(12h, 19.0), seen(12h + 30m, 19.69)],
      [seen(12h, 19.0), seen(12h + 30m, 19.7)],  // The least drop is exactly flare_drop.
    )
  )
  expect grade.band == :high
  expect grade.next == :spectrum and grade.detail(:fading_unknown) is not none
}

test "a small, quick drop doesn't overrule another filter" {
  red = [seen(12h, 19.0), seen(36h, 19.8), seen(60h, 20.6)]
  infrared = [seen(13h, 19.0, filter: "z"), relayed(seen(13h, 19.3, filter: "z"), 20m)]
  grade = new_light(red[..] + infrared)
  expect grade.band == :high
  expect grade.detail(:fades_fast) == "fades 0.80 ± 0.05 mag/day in r"
}

test "a least drop above flare_drop is too fast, and so is vanishing, whatever flare_drop is" {
  (grade, change) = each(
    (new_light([seen(12h, 19.0), seen(12h + 30m, 19.71)]), "fades 34.08 ± 4.80 mag/day in r"),
    (new_light(back_to_back(), Criteria { flare_drop: 0 }), "fades 163.20 ± 75.89 mag/day in r"),
    (
      new_light([seen(12h, 18.1), not_seen(13h, 21.0)], Criteria { flare_drop: 5 }),
      "fades at least 68.40 mag/day, to below 21.00 in r (T, 13.0 hours after the event)",
    ),
  )
  expect grade.band == :low and grade.next == :deep_image
  expect grade.detail(:fades_too_fast) == "too fast for a counterpart: {change}"
}

test "a light is too fast just if a pair, a filter's fit or a limit shows it, and is then low" (
  visits: List<Visit>,
  drafts: List<Draft>,
) {
  reports = visits.map(visit => of("a", visit.report())) + drafts.map(draft => draft.report())
  for each in vetted(trio(), reports) {
    curve = each.evidence.curve
    is_too_fast = curve.since_event.any(one => curve.since_event.any(other => is_flare(one, other)))
      or fading_by_filter(curve, Criteria {}).any(fading => fading.pace == :too_fast)

    expect (each.grade.detail(:fades_too_fast) is not none) == is_too_fast
    if is_too_fast { expect each.grade.band is :low | :ruled_out }
  }
}

test "a flare that's seen again after the window is still too fast" {
  flare = [seen(11h, 18.1, filter: "g"), seen(12h, 18.1), not_seen(13h, 21.0)]
  expect new_light(flare).band == :low
  expect new_light(flare[..] + [seen(720h, 18.0, filter: each("g", "r"))]) == new_light(flare)
}

test "a limit that another filter puts in doubt doesn't hide what a later limit shows" {
  (limit, finding) =
    each((not_seen(15h, 22.0), Finding.fades_too_fast), (not_seen(36h, 21.5), Finding.fades_fast))
  reports = [seen(12h, 20.0), seen(14h, 20.0, filter: "i"), limit]
  expect new_light(reports).detail(finding) is not none

  // The light was seen in i after this image missed it.
  expect new_light(reports[..] + [not_seen(13h, 22.0)]) == new_light(reports)
}

// ## Fading fast in two filters

// Few generated lights fade fast in two filters, so this one starts out that way.
test "two fast filters make a light high just if it's confirmed, and nothing is against it" (
  drafts: List<Draft>,
  noise: Step,
) {
  fading = [Filter.g, :r].flat_map(filter => {
    List.filled_by(2, day => {
      Draft {
        name: :a,
        filter,
        half_days: 1 + 2 * day,
        level: 4 * day + Int(filter),
        noise,
      }.report()
    })
  })

  for each in vetted(trio(), fading + drafts.map(draft => draft.report())) {
    (curve, grade) = (each.evidence.curve, each.grade)
    fits = Filter.all.map(filter => {
      own = curve.since_event.filter(detection => detection.image.filter == filter.name)
      new_light(own.map(one => seen(one.image.time - event_time, one.magnitude, one.error)))
    })

    // Drawn readings are either the same or far apart.
    readings = Filter.all.map(filter => {
      own = curve.since_event.filter(detection => detection.image.filter == filter.name)
      Set.of(own.map(one => (one.image.time, one.magnitude)))
    })

    is_one_filter = readings[0].has_all(readings[1]) or readings[1].has_all(readings[0])
    is_fast_in_two = not is_one_filter and fits.all(alone => alone.detail(:fades_fast) is not none)
    expect (grade.detail(:fast_in_two_filters) is not none) == is_fast_in_two
    if is_fast_in_two {
      is_confirmed = curve.since_event.any(detection => detection.error <= 0.217)
      is_opposed = grade.reasons.any(reason => reason.finding.effect is :rules_out | :against)
      expect (grade.band == :high) == (is_confirmed and not is_opposed)
    }
  }
}

// The light starts out fading fast in r, so that a copy often has something to add.
test "copying a filter's reports under a new name changes no finding" (drafts: List<Draft>) {
  set_time_limit(120s)
  reports = kilonova("a") + drafts.map(draft => draft.report())
  (copied, name) = (each(Filter.all), each("R", "z"))
  copies = reports.filter(report => report.image.filter == copied.name).map(report => {
    Report { ..report, image: Image { ..report.image, filter: name } }
  })

  expect findings(reports + copies) == findings(reports)
}
