// These tests run the real main on a simulated machine, which starts with the files in example/.
import json
import time
import server/scenarios { CommandResult, read_file, run_command, write_file }

// ## Helpers: the files

const example = embed "../example/"
const expected: [u8] = embed "../test/example.out"
const expected_plan: [u8] = embed "../test/example_plan.out"

fn with_example(scene: fn()) {
  scenarios.run(main, autostart: false, () => {
    for (name, bytes) in example { write_file("in/{name}", bytes) }
    scene()
  })
}

fn add_row(file: Str, row: Str) {
  write_file(
    "in/{file}",
    ((read_file("in/{file}") else panic("the example has it")).bytes) + row + "\n",
  )
}

const event_time = "2027-01-05T12:00:00Z"

fn write_event(written_time: Str, grid_step: F64 = 1.0) {
  fields = `"name": "S1", "near_mpc": 30, "far_mpc": 50, "grid_step_deg": ` + "{grid_step}"
  write_file("in/event.json", "\{{fields}, \"time\": {written_time}}")
}

// Replaces the example with an event at 30 to 50 Mpc, whose grid has these rows. It has the default
// criteria, and no candidates yet.
fn with_night(cells: Str, scene: fn()) {
  with_example(() => {
    write_event("\"{event_time}\"")
    write_file("in/criteria.json", `{}`)
    write_file("in/grid.csv", "ra,dec,probability\n{cells}\n")
    write_file("in/candidates.csv", "name,ra,dec\n")
    write_file("in/reports.csv", "candidate,telescope,time,filter,magnitude,error,limit\n")
    scene()
  })
}

// Whether a light is 10 arcseconds from a plausible host, or has no galaxy near it.
type Setting = hosted | hostless

// A night with one light, A, that's inside the region.
fn with_light(setting: Setting, reports: [Text], scene: fn()) {
  with_night("30.5,0.5,1", () => {
    add_light("A", 30.5, 0.5, setting, reports)
    scene()
  })
}

fn add_light(name: Str, ra: F64, dec: F64, setting: Setting, reports: [Text]) {
  add_row("candidates.csv", "{name},{ra},{dec}")
  if setting == :hosted {
    add_row("galaxies.csv", "G{name},{ra},{dec + 10.0 / 3600.0},40,3")
  }

  add_reports(name, reports)
}

fn add_reports(name: Str, reports: [Text]) {
  for row in reports { add_row("reports.csv", name + row.trim_prefix("A")) }
}

fn source(name: Str, arcsec_north: F64) -> Text { "{name},30.5,{0.5 + arcsec_north / 3600.0}" }

// ## Helpers: reports, whose times are counted from the event

fn report(after: Duration, filter: Str, reading: Str) -> Text {
  event = time.parse(event_time) else panic("that's a time")
  "A,T,{time.format(event + after)},{filter},{reading}"
}

fn seen(after: Duration, magnitude: F64, error: F64 = 0.05, filter: Str = "r") -> Text {
  report(after, filter, "{magnitude},{error},")
}

fn not_seen(after: Duration, depth: F64, filter: Str = "r") -> Text {
  report(after, filter, ",,{depth}")
}

fn early_limit() -> Text { not_seen(-24h, 22.0) }

fn medium_reports() -> List<Text> { [seen(12h, 19.0), seen(13h, 19.0)] }

fn high_reports() -> List<Text> { medium_reports() + [early_limit()] }

fn fading_to(magnitude: F64, filter: Str) -> List<Text> {
  [seen(12h, 19.0, filter: filter), seen(36h, magnitude, filter: filter)]
}

fn fading_light() -> List<Text> { fading_to(20.0, "g") + fading_to(19.6, "r") }

fn flare_to(magnitude: F64, error: F64 = 0.05) -> List<Text> {
  [early_limit(), seen(12h, 17.0), seen(12h + 30m, magnitude, error)]
}

fn vanished_flare() -> List<Text> {
  [early_limit(), seen(12h, 17.0), seen(12h + 18m, 17.1), not_seen(13h, 22.0)]
}

// It fades fast in two filters from day 10, and an image from day 9 has this depth.
fn late_light(depth: F64 = 22.0) -> List<Text> {
  red = [seen(240h, 19.0), seen(264h, 20.0)]
  red[..] + [seen(240h, 19.2, filter: "g"), seen(264h, 20.4, filter: "g"), not_seen(216h, depth)]
}

// ## Helpers: grades

// Each candidate's name, band, findings and next observation.
fn verdicts() -> List<Text> {
  document = json.parse(run_command("in --json").stdout)
  document.at("candidates").items().map(entry => {
    findings = entry.at("reasons").items().map(reason => Text(reason.at("finding").text()))
    next = entry.at("next").opt_text() else "nothing"
    "{entry.at("name").text()} {entry.at("band").text()}: {findings.join(" ")}, next {next}"
  })
}

// The first candidate's band and first finding, as in "A low: fades_slowly".
fn headline() -> Text { verdicts()[0].words().list()[..3].join(" ") }

// The wording of the first candidate's reasons, most decisive first.
fn details() -> List<Text> {
  entry = json.parse(run_command("in --json").stdout).at("candidates").item(0)
  entry.at("reasons").items().map(reason => Text(reason.at("detail").text()))
}

const called_new = "A high: fading_unknown inside_region plausible_host new_object, next spectrum"

const called_late =
  "A low: appeared_late fading_unknown inside_region plausible_host, next spectrum"

const called_flare =
  "A low: fades_too_fast inside_region plausible_host new_object, next deep_image"

const only_fading = "no_earlier_image no_known_host inside_region fades_fast"
const called_fast_in_two = "A high: {only_fading} fast_in_two_filters, next spectrum"
const called_fast_in_one = "A medium: {only_fading}, next archive_search"

const fast_in_two = "inside_region fades_fast fast_in_two_filters"

// ## Helpers: plans

const plan_command = "in --plan in/instruments.csv"

fn spectrograph(slots: Int, depth: F64 = 22.0) -> Text {
  "Spec,spectrograph,{slots},{depth},-90,90,0,360"
}

fn camera(slots: Int, depth: F64 = 22.0) -> Text { "Cam,camera,{slots},{depth},-90,90,0,360" }

// Each ranked candidate's name, and its instrument or why.
fn planned_on(instruments: [Text]) -> Text {
  write_file("in/instruments.csv", "name,kind,slots,depth,min_dec,max_dec,from_ra,to_ra\n")
  for row in instruments { add_row("instruments.csv", row) }

  var outcomes = List<Text>()
  for at, entry in json.parse(run_command("{plan_command} --json").stdout).at("plan").items() {
    (instrument, why) = (entry.at("instrument").opt_text(), entry.at("why").opt_text())
    expect entry.at("rank").int() == at + 1 and (instrument is none) != (why is none)
    outcomes.push("{entry.at("name").text()} {instrument else ""}{why else ""}")
  }

  outcomes.join(", ")
}

// ## Printing the grades

test "the example's grades are printed as in test/example.out" with scenarios {
  with_example(() => {
    expect run_command("in") == CommandResult { stdout: expected.utf8_lossy() }
  })
}

test "the example's grades are printed as JSON" with scenarios {
  with_example(() => {
    document = json.parse(run_command("in --json").stdout)
    best = document.at("candidates").item(0)
    expect best.at("name").text() == "AT2027aa" and best.at("band").text() == "high"
    expect best.at("next").text() == "spectrum"
    expect best.at("reasons").item(3).at("finding").text() == "fades_fast"
    expect best.at("hosts").item(1).at("galaxy").text() == "GAL-102"
    expect best.at("fading").at("mag_per_day").float() == 0.6233

    vanished = document.at("candidates").item(4).at("fading")
    expect vanished.at("is_lower_bound").bool() and vanished.at("error").opt_float() is none

    worst = document.at("candidates").item(7)
    expect worst.at("band").text() == "ruled_out" and worst.at("next").opt_text() is none
    expect worst.at("aliases").item(0).text() == "AT2027ag"
  })
}

test "the network's criteria are used" with scenarios {
  with_example(() => {
    write_file("in/criteria.json", `{"credible_region": 0.3, "fast_fade": 1, "lookback_days": 1}`)
    expect run_command("in").stdout.contains("HIGH (0)\n\nMEDIUM (1)\n  AT2027aa\n")
  })
}

test "a name can't forge a line of the grades" with scenarios {
  with_example(() => {
    add_row("candidates.csv", "\"X\nHIGH (9)\",1,1")
    expect run_command("in").stdout.contains("  X\u{fffd}HIGH (9)\n")
  })
}

// ## Refusing input

test "a mistake in the input is named, and nothing is graded" with scenarios {
  (file, row, message) = each(
    ("galaxies.csv", "G,400,0,,", "galaxies.csv: ra: must be 0 to 360 degrees, on line 6"),
    ("grid.csv", "1,1,0", "grid.csv: ra 1, dec 1 isn't the center of a cell"),
    ("reports.csv", "X,T,61400,r,,,20", "there's a report of X, which isn't a listed candidate"),
  )
  with_example(() => {
    add_row(file, row)
    expect run_command("in") == CommandResult { exit_code: 1, stderr: "vet: {message}\n" }
  })
}

test "a criterion that's out of range is named" with scenarios {
  with_example(() => {
    write_file("in/criteria.json", `{"flare_drop": -1}`)
    expect run_command("in") == CommandResult {
      exit_code: 1,
      stderr: "vet: criteria.json: \"flare_drop\": must be 0 to 70\n",
    }
  })
}

test "a missing file exits with 1, and a wrong command line with 2" with scenarios {
  with_example(() => {
    expect run_command("x")
      == CommandResult { exit_code: 1, stderr: "vet: x/event.json: no such file or folder\n" }
    expect run_command("").exit_code == 2
  })
}

test "a time that isn't a real MJD is refused, in a report or as the event's" with scenarios {
  mjd = each("0", "2027.01", "46392", "49999.9")
  with_light(:hosted, high_reports(), () => {
    expect verdicts() == [called_new]

    rule = "must be a time such as 2027-01-08T06:15:00Z, or an MJD from 50000 to below 100000 "
      + "(an older time has to be written as a date)"
    add_row("reports.csv", "A,T,{mjd},r,19.1,0.05,")
    expect run_command("in")
      == CommandResult { exit_code: 1, stderr: "vet: reports.csv: time: {rule}, on line 5\n" }

    write_event(mjd)
    expect run_command("in")
      == CommandResult { exit_code: 1, stderr: "vet: event.json: \"time\": {rule}\n" }
  })
}

test "an MJD with an exponent is refused, though a magnitude may have one" with scenarios {
  with_light(:hostless, ["A,T,6.14111e4,r,19.0,0.05,"], () => {
    message = "reports.csv: time: must be a number with all of its digits, on line 2"
    expect run_command("in") == CommandResult { exit_code: 1, stderr: "vet: {message}\n" }
  })

  with_light(:hostless, ["A,T,61411.1,r,1.9e1,0.05,"], () => {
    expect details()[0]
      == "seen on one occasion only, at 19.00 ± 0.05 in r (T, 14.4 hours after the event)"
  })
}

test "a grid_step_deg that's too fine is accepted, and leaves a light off the grid" with scenarios {
  with_night("30.5,0.5,1", () => {
    add_light("A", 30.2, 0.5, :hostless, fading_to(20.0, "r") + [early_limit()])
    expect headline().starts_with("A high: ")

    write_event("\"{event_time}\"", grid_step: 0.2)
    expect headline() == "A low: outside_region"
    expect details()[0] == "the grid gives its position no probability"
  })
}

// ## Ruling out

test "the oldest MJD, or a date of any age, still rules a light out" with scenarios {
  written = each("50000", "1955-03-01T00:00:00Z", "1572-11-06T00:00:00Z")
  with_light(:hosted, high_reports() + ["A,T,{written},r,19.1,0.05,"], () => {
    expect verdicts()[0].starts_with("A ruled_out: seen_before_event ")
  })
}

test "a variable star rules out a light's other names, but not theirs" with scenarios {
  with_light(:hosted, high_reports(), () => {
    add_row("candidates.csv", source("B", 1.5))
    add_row("candidates.csv", source("C", -1.5))
    add_row("variable_stars.csv", source("V", 3.0))

    rest = "fading_unknown inside_region plausible_host new_object"
    expect verdicts() == [
      "C high: {rest}, next spectrum",
      "A ruled_out: variable_star {rest}, next nothing",
      "B ruled_out: variable_star {rest}, next nothing",
    ]
    expect run_command("in").stdout.count("    x matches the variable star V\n") == 2
  })
}

// ## Seen twice, and confirmed

test "two weak detections earn a repeat image, and not a spectrum" with scenarios {
  rest = "fading_unknown inside_region plausible_host new_object"
  doubted = "A medium: unconfirmed {rest}, next repeat_image"
  (error, verdict) = each<(F64, Text)>((0.35, doubted), (0.218, doubted), (0.217, called_new))
  with_light(:hosted, [early_limit(), seen(12h, 21.0, 0.35), seen(13h, 21.0, error)], () => {
    expect verdicts() == [verdict]
  })
}

test "an unconfirmed light outside the region gets a repeat image" with scenarios {
  with_light(:hosted, [early_limit(), seen(12h, 21.0, 0.35), seen(13h, 21.0, 0.35)], () => {
    write_file("in/grid.csv", "ra,dec,probability\n31.5,0.5,1\n")
    rest = "fading_unknown plausible_host new_object"
    expect verdicts() == ["A low: outside_region unconfirmed {rest}, next repeat_image"]
    expect run_command("in").stdout.contains("    ! no detection since the event is confirmed\n")
  })
}

test "a detection with a mistyped year counts as a second sighting" with scenarios {
  with_light(:hosted, [early_limit(), seen(12h, 19.0)], () => {
    rest = "fading_unknown inside_region plausible_host new_object"
    expect verdicts() == ["A medium: seen_once {rest}, next repeat_image"]

    add_row("reports.csv", "A,T,2072-01-06T00:00:00Z,r,19.0,0.05,")
    expect verdicts() == [called_new] and details()[0] == "too late to measure fading"
  })
}

// ## Appearing late

test "a light that turns up long after the event is low, whatever came before" with scenarios {
  earlier = each<List<Text>>([], [early_limit()], [not_seen(100h, 23.0)])
  with_light(:hosted, earlier + [not_seen(216h, 22.0), seen(240h, 19.0), seen(241h, 19.0)], () => {
    expect verdicts() == [called_late]
    expect run_command("in").stdout.contains(
      "    - appeared too late: absent down to 22.00 in r (T, 9.0 days after the event)\n"
    )
  })
}

test "an image has to be more than peak_hours after the event to make a light late" with scenarios {
  (taken, verdict) = each((72h, called_new), (72h + 1s, called_late))
  with_light(:hosted, [not_seen(taken, 22.0), seen(80h, 19.0), seen(81h, 19.0)], () => {
    expect verdicts() == [verdict]
  })
}

test "an image that's too shallow doesn't make a light late" with scenarios {
  (depth, verdict) = each((19.55, called_new), (19.551, called_late))
  with_light(
    :hosted,
    [early_limit(), not_seen(216h, depth), seen(240h, 19.0), seen(241h, 19.0)],
    () => { expect verdicts() == [verdict] },
  )
}

test "a weak detection before the event doesn't excuse a late light" with scenarios {
  rest = "glimpsed_before_event no_known_host {fast_in_two}, next spectrum"
  (depth, verdict) =
    each<(F64, Text)>((22.0, "A low: appeared_late {rest}"), (19.5, "A high: {rest}"))
  with_light(:hostless, late_light(depth) + [seen(-24h, 21.0, 0.3)], () => {
    expect verdicts() == [verdict]
    expect run_command("in").stdout
      .contains("    ! perhaps seen at 21.00 ± 0.30 in r (T, 24.0 hours before the event)\n")
  })
}

test "a weak detection after the event doesn't excuse a late light, but a confirmed one does"
    with scenarios {
  rest = "no_known_host {fast_in_two}, next spectrum"
  (error, verdict) = each<(F64, Text)>(
    (0.35, "A low: appeared_late {rest}"),
    (0.2, "A high: no_earlier_image {rest}"),
  )
  with_light(:hostless, late_light() + [seen(12h, 21.0, error, "i")], () => {
    expect verdicts() == [verdict]
  })
}

test "a light with only weak detections can still be late" with scenarios {
  with_light(
    :hostless,
    [not_seen(216h, 22.0), seen(240h, 21.0, 0.3), seen(264h, 21.0, 0.3)],
    () => { expect headline() == "A low: appeared_late" },
  )
}

test "a late light that was glimpsed twice cites the more precise glimpse" with scenarios {
  glimpses = [seen(-48h, 21.5, 0.25), seen(-24h, 21.0, 0.3)]
  late = [not_seen(216h, 22.0), seen(240h, 19.0), seen(241h, 19.0)]
  with_light(:hostless, glimpses[..] + late, () => {
    expect headline() == "A low: appeared_late"
    expect details()[..2] == [
      "appeared too late: absent down to 22.00 in r (T, 9.0 days after the event)",
      "perhaps seen at 21.50 ± 0.25 in r (T, 2.0 days before the event)",
    ]
  })
}

// ## Vanishing

test "a weak detection that's then missed doesn't sink a counterpart" with scenarios {
  rest = "inside_region plausible_host new_object"
  (error, verdict) = each<(F64, Text)>(
    (0.35, "A high: {rest} fades_fast fast_in_two_filters, next spectrum"),
    (0.2, "A low: fades_too_fast {rest}, next deep_image"),
  )
  blip = [early_limit(), seen(36h, 21.0, error, "u"), not_seen(37h, 22.0, "u")]
  with_light(:hosted, fading_light() + blip, () => { expect verdicts() == [verdict] })
}

test "a weak detection that's then missed doesn't lift a supernova" with scenarios {
  steady = List.filled_by(13, night => seen(12h + night * 24h, 19.0))
  blip = [early_limit(), seen(12h, 21.0, 0.35, "u"), not_seen(36h, 22.0, "u")]
  with_light(:hosted, steady + blip, () => { expect headline() == "A low: fades_slowly" })
}

test "only a confirmed detection shows that a vanished light came back" with scenarios {
  (error, verdict) = each((0.35, "A low: fades_too_fast"), (0.2, "A high: fading_unknown"))
  with_light(:hosted, vanished_flare() + [seen(36h, 22.0, error, "i")], () => {
    expect headline() == verdict
  })
}

test "a weak detection that spoils a fit doesn't let a limit overrule it" with scenarios {
  reports = fading_to(20.0, "r") + [early_limit(), not_seen(37h, 22.0)]
  stray = each(seen(30h, 22.5, 0.35), seen(60h, 19.0, 0.35))
  with_light(:hosted, reports + [stray], () => { expect verdicts() == [called_new] })
}

test "a weak detection can give a vanished light a fast fit, which no limit overrules"
    with scenarios {
  with_light(:hosted, vanished_flare(), () => {
    expect verdicts() == [called_flare]

    add_reports("A", [seen(36h, 22.0, 0.35)])
    expect headline().starts_with("A high: ")
    expect details().has("fades 4.99 ± 0.36 mag/day in r")
  })
}

// ## Flares

test "a flare stays low when it's measured the next night" with scenarios {
  with_light(:hosted, flare_to(18.0) + [seen(36h, 21.0)], () => {
    expect verdicts() == [called_flare]
    expect run_command("in").stdout
      .contains("    - too fast for a counterpart: fades 48.00 ± 4.80 mag/day in r\n")

    fading = json.parse(run_command("in --json").stdout).at("candidates").item(0).at("fading")
    expect fading.at("pace").text() == "too_fast" and fading.at("mag_per_day").float() == 48.0

    write_file("in/criteria.json", `{"flare_drop": 0.6}`)
    expect headline().starts_with("A high: ")
  })
}

test "a flare stays low when it's measured better on the same night" with scenarios {
  reports = each<List<Text>>(
    [seen(12h, 17.0), seen(12h + 15m, 19.0), seen(13h, 20.0)],
    [seen(100h, 21.0), seen(101h, 17.0), seen(101h + 30m, 19.0), seen(102h, 20.8)],
  )
  with_light(:hosted, reports + [early_limit()], () => { expect verdicts() == [called_flare] })
}

test "a flare's pair has to be confirmed, and drop more than 1.5 times flare_drop" with scenarios {
  next_night = [seen(36h, 21.0)]
  (reports, start) = each<(List<Text>, Text)>(
    (flare_to(17.951) + next_night, called_flare),
    (flare_to(17.95) + next_night, "A high: "),
    (flare_to(17.95), called_flare),
    (flare_to(19.0, 0.3) + next_night, "A high: "),
  )
  with_light(:hosted, reports, () => { expect verdicts()[0].starts_with(start) })
}

test "of flares in two filters, the reason gives the filter that was seen first" with scenarios {
  flares = [(12h, "r"), (14h, "g")].flat_map(((start, filter)) => {
    [(0h, 17.0), (30m, 18.0), (24h, 21.0)].map(
      ((delay, magnitude)) => seen(start + delay, magnitude, filter: filter)
    )
  })

  (earlier, cited) = each<(List<Text>, Text)>(([], "r"), ([seen(6h, 21.0, filter: "g")], "g"))
  with_light(:hostless, flares + earlier, () => {
    expect headline() == "A low: fades_too_fast"
    expect details()[0] == "too fast for a counterpart: fades 48.00 ± 4.80 mag/day in {cited}"
  })
}

test "of a flare's pairs, the reason gives the shortest that ends earliest" with scenarios {
  flare = [seen(12h, 17.0), seen(12h + 15m, 17.0), seen(12h + 30m, 18.0), seen(12h + 45m, 19.5)]
  with_light(:hostless, flare[..] + [seen(36h, 21.0)], () => {
    expect headline() == "A low: fades_too_fast"
    expect details()[0] == "too fast for a counterpart: fades 96.00 ± 9.60 mag/day in r"
  })
}

test "a fast camera's run is one image, unless same_image_seconds is below its cadence"
    with scenarios {
  flare = List.filled_by(361, at => seen(12h + at * 5s, 17.0 + F64(at) / 120.0))
  with_light(:hosted, flare + [early_limit()], () => {
    rest = "inside_region plausible_host new_object"
    expect verdicts() == ["A medium: seen_once fading_unknown {rest}, next repeat_image"]

    write_file("in/criteria.json", `{"same_image_seconds": 4}`)
    expect verdicts() == ["A low: fades_too_fast {rest}, next deep_image"]
  })
}

// ## Fading fast in two filters

test "a light that fades fast in two filters is high, and the reason names them" with scenarios {
  (more, filters) = each<(List<Text>, Text)>(
    ([], "g and r"),
    (fading_to(19.6, "i"), "g, i and r"),
    ([seen(12h, 19.0, filter: "K"), seen(96h, 19.0, filter: "K")], "g and r"),
    ([seen(12h, 19.0, filter: "z"), not_seen(36h, 21.0, "z")], "g and r"),
  )
  with_light(:hostless, fading_light() + more, () => {
    expect verdicts() == [called_fast_in_two]
    expect run_command("in").stdout.contains(
      "    + fades 1.00 ± 0.10 mag/day in g\n    + fades fast in {filters}\n    next: take a spectrum\n"
    )

    entry = json.parse(run_command("in --json").stdout).at("candidates").item(0)
    expect entry.at("reasons").item(4).at("effect").text() == "supports"
    expect entry.at("reasons").item(4).at("detail").text() == "fades fast in {filters}"
    expect entry.at("fading").at("filter").text() == "g"
  })
}

test "fast_in_two_filters needs a fast fit in the second filter too" with scenarios {
  second_telescope = [seen(13h, 19.04, filter: "g"), seen(37h, 20.04, filter: "g")]
  (more, verdict) = each<(List<Text>, Text)>(
    (fading_to(19.5, "r"), called_fast_in_two),
    (fading_to(19.49, "r"), called_fast_in_one),
    ([seen(12h, 19.0), not_seen(36h, 21.0)], called_fast_in_one),
    (second_telescope.map(row => row.replace(",T,", ",U,")), called_fast_in_one),
  )
  with_light(:hostless, fading_to(20.0, "g") + more, () => { expect verdicts() == [verdict] })
}

test "a copy that renames its filter isn't a second fast filter" with scenarios {
  (more, verdict) = each<(List<Text>, Text)>(
    ([seen(36h, 20.0, filter: "R")], called_fast_in_one),
    ([seen(36h, 20.0, filter: "R"), seen(60h, 21.0)], called_fast_in_one),
    ([seen(36h + 10s, 20.005, filter: "R")], called_fast_in_one),
    ([seen(36h, 20.006, filter: "R")], called_fast_in_two),
    ([seen(36h + 11s, 20.0, filter: "R")], called_fast_in_two),
  )
  with_light(:hostless, fading_to(20.0, "r") + more + [seen(12h, 19.0, filter: "R")], () => {
    expect verdicts() == [verdict]
  })
}

test "a renamed copy is still named, if two other filters fade fast" with scenarios {
  with_light(:hostless, fading_light() + fading_to(19.6, "R"), () => {
    expect verdicts() == [called_fast_in_two]
    expect run_command("in").stdout.contains("    + fades fast in R, g and r\n")
  })
}

test "two fast filters count for nothing if a third is too fast" with scenarios {
  flare = each(seen(13h, 21.0, filter: "u"), not_seen(37h, 30.0, "u"))
  with_light(:hostless, fading_light() + [seen(12h, 19.0, filter: "u"), flare], () => {
    expect verdicts()
      == ["A low: fades_too_fast no_earlier_image no_known_host inside_region, next deep_image"]
  })
}

test "two fast filters count only once the light has been seen twice" with scenarios {
  seen_once = "A medium: seen_once {only_fading}, next repeat_image"
  (minutes, verdict) =
    each<(Int, Text)>((2000, seen_once), (1441, seen_once), (1440, called_fast_in_two))
  with_light(:hostless, fading_light(), () => {
    write_file("in/criteria.json", "\{\"repeat_minutes\": {minutes}}")
    expect verdicts() == [verdict]
  })
}

test "two fast filters don't make a light high until one detection is confirmed" with scenarios {
  weak = [seen(12h, 20.2, 0.3, "g"), seen(36h, 22.2, 0.3, "g"), seen(36h, 22.0, 0.3)]
  doubted = "A medium: unconfirmed {only_fading} fast_in_two_filters, next repeat_image"
  (error, verdict) =
    each<(F64, Text)>((0.3, doubted), (0.218, doubted), (0.217, called_fast_in_two))
  with_light(:hostless, weak[..] + [seen(12h, 20.0, error)], () => {
    expect verdicts() == [verdict]
  })
}

test "two fast filters outweigh a glimpse before the event, but not a confirmed detection"
    with scenarios {
  (error, verdict) = each<(F64, Text)>(
    (0.3, "A high: glimpsed_before_event no_known_host {fast_in_two}, next spectrum"),
    (0.1, "A ruled_out: seen_before_event no_known_host {fast_in_two}, next nothing"),
  )
  with_light(:hostless, fading_light() + [seen(-24h, 21.0, error)], () => {
    expect verdicts() == [verdict]
  })
}

test "two fast filters outweigh a disputed host, but not a wrong distance" with scenarios {
  with_light(:hostless, fading_light(), () => {
    add_row("galaxies.csv", "{source("Far", 2.0)},400,3")
    expect verdicts() == ["A low: wrong_distance no_earlier_image {fast_in_two}, next spectrum"]

    add_row("galaxies.csv", "{source("Near", 10.0)},40,3")
    expect verdicts() == ["A high: host_disputed no_earlier_image {fast_in_two}, next spectrum"]
  })
}

// ## Too late to measure fading

test "a light that's seen after the window gets a spectrum, and not a light curve" with scenarios {
  (found, month) = ([360h, 361h], List.filled_by(29, night => (16 + night) * 24h))
  (times, detail, next) = each<(List<Duration>, Text, Text)>(
    (found, "too late to measure fading", "spectrum"),
    (month + found, "too late to measure fading", "spectrum"),
    ([335h, 337h], "too late to measure fading", "spectrum"),
    ([335h, 336h, 337h], "too late to measure fading", "spectrum"),
    ([335h, 336h], "too early or too uncertain to judge: ", "light_curve"),
  )
  with_light(:hostless, times.map(after => seen(after, 19.0)) + [early_limit()], () => {
    rest = "no_known_host inside_region new_object"
    expect verdicts() == ["A medium: fading_unknown {rest}, next {next}"]
    expect run_command("in").stdout.contains("    ? {detail}")
  })
}

test "a light that's seen only once, after the window, gets a repeat image" with scenarios {
  with_light(:hostless, [early_limit(), seen(360h, 19.0)], () => {
    rest = "fading_unknown no_known_host inside_region new_object"
    expect verdicts() == ["A medium: seen_once {rest}, next repeat_image"]
    expect run_command("in").stdout.contains("    ? too late to measure fading\n")
  })
}

test "only a counted detection after the window makes it too late to measure fading"
    with scenarios {
  too_early = "too early or too uncertain to judge: fades 0.00 ± 2.40 mag/day in r"
  (last, detail, next, outcome) = each(
    (seen(337h, 21.0, 0.362), "too late to measure fading", "spectrum", "A Spec"),
    (seen(337h, 21.0, 0.363), too_early, "light_curve", "A Cam"),
    // The camera is no deeper than the image that the light vanished from.
    (not_seen(337h, 22.0), too_early, "light_curve", "A too_faint"),
  )
  with_light(:hostless, [early_limit(), seen(335h, 19.0), seen(336h, 19.0), last], () => {
    rest = "no_known_host inside_region new_object"
    expect verdicts() == ["A medium: fading_unknown {rest}, next {next}"]
    expect details()[0] == detail
    expect planned_on([spectrograph(1), camera(1)]) == outcome

    fit = json.parse(run_command("in --json").stdout).at("candidates").item(0).at("fading")
    expect fit.at("pace").text() == "unclear"
    expect fit.at("mag_per_day").float() == 0.0 and fit.at("error").float() == 2.4
  })
}

// ## Printing a plan

test "the example's plan is printed as in test/example_plan.out" with scenarios {
  with_example(() => {
    expect run_command(plan_command) == CommandResult { stdout: expected_plan.utf8_lossy() }
  })
}

test "the example's plan is printed as JSON" with scenarios {
  with_example(() => {
    output = run_command("{plan_command} --json").stdout.replace(" ", "").replace("\n", "")
    expect output.starts_with(
      `{"event":"S270105a","plan":[{"rank":1,"name":"AT2027aa","band":"high","next":"spectrum",`
        + `"instrument":"North-Spec","why":null},`
    )
    expect output.ends_with(
      `{"rank":5,"name":"AT2027ad","band":"low","next":"spectrum",`
        + `"instrument":null,"why":"no_slot"}]}`
    )
  })
}

test "a name can't forge a line of a plan" with scenarios {
  with_example(() => {
    add_row("candidates.csv", "\"X\nY\",1,1")
    add_row("instruments.csv", "\"I\nJ\",camera,1,22,-90,90,0,10")
    expect run_command(plan_command).stdout
      .contains("\nI\u{fffd}J (camera): 1 of 1 slots used\n  6. X\u{fffd}Y (low) at ra 1, dec 1\n")
  })
}

test "any number of slots can be added up" with scenarios {
  with_example(() => {
    for name in ["I", "J"] {
      add_row("instruments.csv", "{name},camera,{Int.max_value()},22,-90,90,0,360")
    }

    expect run_command(plan_command).stdout
      .starts_with("S270105a: 4 of 18446744073709551618 slots filled\n")
  })
}

// ## Refusing a list of instruments

test "a bad list of instruments is named, and nothing is planned" with scenarios {
  (row, message) = each(
    ("B,radio,1,22,-90,90,0,360", "kind: must be one of the allowed values (spectrograph, camera)"),
    ("B,camera,-1,22,-90,90,0,360", "slots: can't be negative"),
    ("B,camera,1.5,22,-90,90,0,360", "slots: must be a whole number"),
    ("B,camera,1,,-90,90,0,360", "depth: is empty, but must be a number"),
    ("B,camera,1,22,-90,90,0,361", "to_ra: must be 0 to 360 degrees"),
    ("B,camera,1,22,10,-10,0,360", "min_dec is above max_dec"),
  )
  with_example(() => {
    add_row("instruments.csv", row)
    expect run_command(plan_command)
      == CommandResult { exit_code: 1, stderr: "vet: in/instruments.csv: {message}, on line 5\n" }
    expect run_command("in") == CommandResult { stdout: expected.utf8_lossy() }
  })
}

test "a repeated instrument is refused, and so is a list that's missing" with scenarios {
  with_example(() => {
    for _ in 0..2 { add_row("instruments.csv", "Cam,camera,1,22,-90,90,0,360") }
    expect run_command(plan_command) == CommandResult {
      exit_code: 1,
      stderr: "vet: in/instruments.csv: the instrument Cam is listed twice\n",
    }

    expect run_command("in --plan x.csv")
      == CommandResult { exit_code: 1, stderr: "vet: x.csv: no such file or folder\n" }
    expect run_command("in --plan").exit_code == 2
  })
}

// ## Rank, and sharing out

test "the best candidates get the slots of their kind" with scenarios {
  with_night("30.5,0.5,0.6\n31.5,0.5,0.3\n32.5,0.5,0.1", () => {
    add_light("A", 30.2, 0.5, :hostless, medium_reports())
    add_light("B", 31.5, 0.5, :hosted, medium_reports())
    add_light("C", 30.4, 0.5, :hosted, medium_reports())
    add_light("D", 30.6, 0.5, :hosted, medium_reports())
    add_light("E", 32.5, 0.5, :hosted, high_reports())
    add_light("F", 40.5, 0.5, :hosted, high_reports())
    add_light("G", 30.8, 0.5, :hosted, [seen(-24h, 19.0)])

    rest = "E Spec, C Cam, D Cam, B no_slot, A no_slot"
    expect planned_on([spectrograph(1), camera(2)]) == "{rest}, F no_slot"
    expect planned_on([spectrograph(2), camera(2)]) == "{rest}, F Spec"
  })
}

test "fading fast in two filters is one more + in the rank" with scenarios {
  with_night("30.5,0.5,1", () => {
    add_light("A", 30.2, 0.5, :hosted, high_reports())
    add_light("B", 30.5, 0.5, :hostless, fading_light())
    add_light("C", 30.8, 0.5, :hosted, fading_light())

    expect run_command("in").stdout.contains("HIGH (3)\n")
    expect planned_on([spectrograph(3)]) == "C Spec, A Spec, B Spec"
    expect planned_on([spectrograph(2)]) == "C Spec, A Spec, B no_slot"
  })
}

test "a candidate takes the first instrument that leaves room for the rest" with scenarios {
  pair: List<Text> = [
    "South,spectrograph,1,22,-90,10,0,360", "North,spectrograph,1,22,-10,90,0,360",
  ]
  with_night("30.5,0.5,0.7\n30.5,-40.5,0.3", () => {
    add_light("A", 30.5, 0.5, :hosted, high_reports())
    expect planned_on(pair) == "A South"

    add_light("B", 30.5, -40.5, :hosted, high_reports())
    expect planned_on(pair) == "A North, B South"
  })
}

test "one light takes one slot, whatever it's called" with scenarios {
  with_light(:hosted, high_reports(), () => {
    add_row("candidates.csv", source("B", 1.0))
    add_light("C", 30.8, 0.8, :hosted, high_reports())

    expect planned_on([spectrograph(3)]) == "A Spec, B same_light, C Spec"
    expect run_command(plan_command).stdout.starts_with("S1: 2 of 3 slots filled\n")
    expect planned_on([spectrograph(0)]) == "A no_slot, B no_slot, C no_slot"
  })
}

// ## What an instrument reaches

test "an instrument has to be more than depth_margin past the latest detection" with scenarios {
  with_light(:hosted, high_reports(), () => {
    expect planned_on([spectrograph(1, 19.55)]) == "A too_faint"
    expect planned_on([spectrograph(1, 19.551)]) == "A Spec"

    write_file("in/criteria.json", `{"depth_margin": 0.501}`)
    expect planned_on([spectrograph(1, 19.551)]) == "A too_faint"

    write_file("in/criteria.json", `{}`)
    add_reports("A", [seen(36h, 20.0)])
    expect planned_on([spectrograph(1, 19.551)]) == "A too_faint"
  })
}

test "a light that has vanished needs a deeper instrument than the image" with scenarios {
  (filter, depth, outcome) =
    each(("r", 21.0, "A too_faint"), ("r", 21.001, "A Spec"), ("g", 21.0, "A Spec"))
  with_light(:hosted, high_reports() + [not_seen(60h, 21.0, filter)], () => {
    expect planned_on([spectrograph(1, depth)]) == outcome
  })
}

test "an archive needs no slot, and a redshift or an unseen light no depth" with scenarios {
  with_night("30.5,0.5,1", () => {
    add_light("A", 30.5, 0.5, :hostless, medium_reports())
    add_row("galaxies.csv", "{source("GA", 2.0)},,")
    add_light("B", 30.2, 0.5, :hosted, medium_reports() + [seen(-24h, 21.0, 0.3)])
    add_light("C", 30.8, 0.5, :hosted, [])

    expect planned_on([spectrograph(1, 15.0), camera(1, 15.0)]) == "B archive, C Cam, A Spec"
    expect planned_on([]) == "B archive, C no_instrument, A no_instrument"
    expect run_command(plan_command).stdout.starts_with(
      "S1: 0 of 0 slots filled\n\nNOT PLANNED (3)\n  1. B (medium) at ra 30.2, dec 0.5\n"
    )
  })
}

test "an instrument's sky can run through right ascension 0" with scenarios {
  with_night("350.5,0.5,0.3\n0.5,0.5,0.3\n10.5,0.5,0.3\n20.5,0.5,0.1", () => {
    for (name, ra) in [("A", 350.0), ("B", 0.5), ("C", 10.0), ("D", 10.5)] {
      add_light(name, ra, 0.5, :hosted, high_reports())
    }

    expect planned_on(["Spec,spectrograph,4,22,-90,90,350,10"])
      == "A Spec, B Spec, C Spec, D no_instrument"
  })
}
