import random
import ./fading { days }
import ./photometry { Limit, Magnitudes, Report }
import ./samples { Brightness, Threshold, event_time, not_seen, relayed, seen, thousandths }

// The final answer, which `vet` gives.
fn fading(reports: [Report], criteria: Criteria = Criteria {}) -> Fading? {
  curve = LightCurve(reports, event_time, criteria)
  overall_fading(fading_by_filter(curve, criteria), curve, criteria)
}

fn pace(reports: [Report], criteria: Criteria = Criteria {}) -> Pace? {
  fading(reports, criteria)?.pace
}

// What the filters' fits and limits give. A test of those uses this wherever a pair of detections
// could be too fast, and so could hide a fault in them.
fn without_pairs(reports: [Report], criteria: Criteria = Criteria {}) -> Fading? {
  most_telling(fading_by_filter(LightCurve(reports, event_time, criteria), criteria))
}

fn rate(reports: [Report]) -> F64 {
  match fading(reports)?.estimate else panic("there's no estimate") {
    :fitted(slope) => slope.value
    :at_least(least, _) => least
  }
}

test "a kilonova is fast, a supernova is slow and a flare is too fast" {
  kilonova = [seen(12h, 17.3), seen(36h, 17.9), seen(60h, 18.5)]
  expect pace(kilonova) == :fast and rate(kilonova).is_near(0.6, 1e-9)
  expect pace([seen(12h, 19.0), seen(108h, 19.2)]) == :slow
  expect pace([seen(12h, 19.0), seen(108h, 18.0)]) == :slow
  expect without_pairs([seen(12h, 18.0), seen(13h, 19.5)])?.pace == :too_fast
}

test "a drop within the errors settles nothing" {
  expect pace([seen(12h, 19.0, error: 0.2), seen(36h, 19.6, error: 0.2)]) == :unclear
  expect pace([seen(12h, 19.0, error: 0.001), seen(12h + 10m, 19.08, error: 0.001)]) == :unclear
  expect pace([seen(12h, 19.0), seen(12h + 30m, 19.25)]) == :unclear
}

test "a rate that just clears fast_fade is fast, however bright the light is" {
  start = each(Magnitudes(15.6), 15.9)
  expect pace([seen(12h, start), seen(36h, start + 0.5)]) == :fast
}

test "an early rise isn't held against an object" {
  rising = [seen(2h, 21.0), seen(26h, 19.0)]
  expect pace(rising) == :unclear and rate(rising).is_near(-2.0, 1e-9)

  whole = rising[..] + [seen(50h, 19.6), seen(98h, 20.8)]
  expect pace(whole) == :fast and rate(whole).is_near(0.6, 1e-9)
}

test "a rise that ends after peak_hours can be slow" {
  expect pace([seen(2h, 21.0), seen(72h, 19.0)]) == :unclear
  expect pace([seen(2h, 21.0), seen(73h, 19.0)]) == :slow
}

test "a late blip isn't taken for the peak" {
  expect pace([seen(24h, 19.0), seen(120h, 19.0), seen(240h, 18.9), seen(241h, 19.0)]) == :slow
}

test "a color isn't fading, and the blue filter may fade first" {
  expect fading([seen(12h, 18.0, filter: "i"), seen(36h, 20.0, filter: "g")]) is none

  red = [seen(12h, 19.0, filter: "z"), seen(108h, 19.1, filter: "z")]
  blue = [seen(13h, 19.0, filter: "g"), seen(37h, 20.0, filter: "g")]
  expect fading(red[..] + blue) is some(Fading { filter: "g", pace: :fast, .. })
}

test "of two filters with the same pace, the one that was seen first is given" {
  (start, filter) = each((6h, "z"), (18h, "r"))
  infrared = [seen(start, 19.0, filter: "z"), seen(start + 24h, 20.0, filter: "z")]
  expect fading(infrared[..] + [seen(12h, 19.0), seen(36h, 20.0)])?.filter == filter
}

test "too fast in one filter beats fast in another, whichever is seen first" {
  start = each(6h, 18h)
  flare = [seen(start, 18.0, filter: "g"), seen(start + 1h, 19.5, filter: "g")]
  expect without_pairs(flare[..] + [seen(12h, 19.0), seen(36h, 20.0)])?.pace == :too_fast
}

test "reports from before the event or after the window are left out" {
  expect fading([seen(-24h, 18.0), seen(24h, 20.0), seen(337h, 20.0), not_seen(338h, 30.0)]) is none
}

test "vanishing from a deep image gives a least rate" {
  vanished = [seen(12h, 20.0), not_seen(36h, 21.05), not_seen(108h, 22.05)]
  expect pace(vanished) == :fast and rate(vanished).is_near(1.0, 1e-9)
  expect pace([seen(12h, 20.0), not_seen(252h, 21.0)]) == :unclear
  expect pace([seen(12h, 20.0), not_seen(13h, 21.0)]) == :too_fast
}

test "a least rate is judged by the network's thresholds" {
  (criteria, expected) = each<(Criteria, Pace)>(
    (Criteria { fast_fade: 1.01 }, :unclear),
    (Criteria { fast_fade: 1.0, flare_fade: 1.0 }, :fast),
    (Criteria { flare_fade: 0.99 }, :too_fast),
  )
  expect pace([seen(12h, 20.0), not_seen(36h, 21.05)], criteria) == expected
}

test "if neither a fit nor a limit settles the pace, the fit is given" {
  expect fading([seen(12h, 20.0), seen(13h, 20.0), not_seen(252h, 21.0)])
    is some(Fading { pace: :unclear, estimate: :fitted(_), .. })
}

test "vanishing from a shallow image, or one in another filter, shows nothing" {
  expect fading([seen(12h, 20.0), not_seen(13h, 20.55)]) is none
  expect fading([seen(12h, 20.0), not_seen(36h, 25.0, filter: "g")]) is none
}

test "a limit doesn't overrule detections" {
  expect pace([seen(12h, 20.0), not_seen(13h, 22.0), seen(36h, 20.0)]) == :unclear
  expect pace([seen(12h, 20.0), not_seen(13h, 22.0), seen(14h, 20.0, filter: "i")]) == :unclear
  expect pace([seen(12h, 20.0), seen(108h, 20.0), not_seen(132h, 22.0)]) == :slow
}

test "after a small, quick drop, a later limit or another filter may settle the pace" {
  dip = [seen(12h, 19.0), seen(12h + 30m, 19.69)]
  expect pace(dip) == :unclear
  expect pace(dip[..] + [not_seen(36h, 21.0)]) == :fast
  expect pace(dip[..] + [not_seen(13h, 21.0)]) == :too_fast
  expect pace(dip[..] + [not_seen(13h, 20.2)]) == :unclear
  expect pace(dip[..] + [seen(12h, 19.0, filter: "g"), seen(108h, 19.1, filter: "g")]) == :slow

  flare = [seen(13h, 18.0, filter: "g"), seen(14h, 19.5, filter: "g")]
  expect without_pairs(dip[..] + flare)?.pace == :too_fast
}

test "if the brightest detection is the last, the drop is taken over all of them" {
  // The last is too uncertain to have much say in the fit, whose least drop is about 0.9.
  reports = [
    seen(12h, 19.0, error: 0.001),
    seen(12h + 30m, 19.9, error: 0.001),
    seen(12h + 31m, 18.9, error: 0.3),
  ]
  expect pace(reports, Criteria { fade_sigmas: 0.0, flare_drop: 0.8 }) == :too_fast
  expect pace(reports, Criteria { fade_sigmas: 0.0, flare_drop: 1.0 }) == :unclear
}

test "copies of two reports don't shrink the error" {
  reports = [seen(12h, 19.0, error: 0.2), seen(36h, 19.6, error: 0.2)]
  copies = List.filled_by(100, at => relayed(reports[at % 2], at * 100ms))
  expect fading(reports + copies) == fading(reports)
}

test "of 1,000 noisy kilonovae on their first night, none is too fast" {
  var rng = random.new(1), too_fast = 0
  for _ in 0..1000 {
    reports = List.filled_by(15, at => {
      time = 12h + at * 90s
      measured = 20.0 + 0.8 * days(time) + 0.15 * rng.normal()
      magnitude = Magnitudes.from_float(measured, :half_even) else panic("it's near 20")
      seen(time, magnitude, error: 0.15, filter: ["g", "r", "i"][at / 5])
    })

    if pace(reports) == :too_fast { too_fast += 1 }
  }

  expect too_fast == 0
}

// Exposures this far apart are separate images, on one night.
type GapSeconds = Int where 11 <= it <= 3600

// Each exposure is off by up to 2.5 errors, in steps of half an error.
type Offset = Int where -5 <= it <= 5
type Scatter = List<Offset> where 2 <= it.size <= 10

fn steady_light(scatter: Scatter, gap: GapSeconds) -> List<Report> {
  List.filled_by(scatter.size, at => {
    seen(12h + at * gap * 1s, thousandths(20_000 + 50 * scatter[at]), error: 0.1)
  })
}

test "ordinary scatter within a night is never too fast" (scatter: Scatter, gap: GapSeconds) {
  // Sorted scatter looks most like fading. Over more than an hour, it can pass for a kilonova's.
  judged = pace(steady_light(each(scatter, scatter.sorted()), gap))
  span = (scatter.size - 1) * gap * 1s
  expect judged == :unclear or (judged == :fast and span > 1h)
}

test "with flare_drop at 0, the rate alone decides" (scatter: Scatter, gap: GapSeconds) {
  estimated = without_pairs(steady_light(scatter.sorted(), gap), Criteria { flare_drop: 0 })
  some(:fitted(slope)) = estimated?.estimate else panic("two detections give a fit")
  expect (estimated?.pace == :too_fast) == ((slope.value - 2.0 * slope.error).round_to(9) > 5.0)
}

test "a flare's least drop has to be more than flare_drop, to the thousandth" (
  threshold: Threshold,
  peak: Brightness,
  gap: GapSeconds,
) {
  criteria = Criteria { flare_drop: thousandths(threshold), fast_fade: 0.0, flare_fade: 0.0 }
  unused = [seen(1h, 25.0), seen(40h, 20.0, filter: "g"), seen(400h, 30.0)]
  for excess in -1..=1 {
    // The drop between two of these detections has an error of 0.1, and has to clear two of those.
    pair = [
      seen(12h, thousandths(peak)),
      seen(12h + gap * 1s, thousandths(peak + 200 + threshold + excess)),
    ]
    expect without_pairs(unused[..] + pair, criteria)?.pace
      == if excess > 0 { Pace.too_fast } else { :unclear }
  }
}

test "a rate is judged against each threshold to the thousandth" (
  threshold: Threshold,
  peak: Brightness,
) {
  (span, rate) = (each(1..=3), F64(threshold) / 1000.0)
  base = Criteria {
    flare_drop: 0,
    peak_hours: 0,
    depth_margin: 0,
    fast_fade: 0.0,
    flare_fade: 99.0,
  }

  fast = Criteria { ..base, fast_fade: rate }
  flare = Criteria { ..base, flare_fade: rate }

  for excess in -1..=1 {
    // A fit has to clear two errors of 0.1, and a limit the detection's error of 0.05.
    end = thousandths(peak + threshold * span + excess)
    (first, time) = (seen(12h, thousandths(peak)), 12h + span * 24h)
    expect (pace([first, seen(time, end + 0.2)], fast) == :fast) == (excess >= 0)
    expect (pace([first, seen(time, end - 0.2)], fast) == :slow) == (excess < 0)
    expect (without_pairs([first, seen(time, end + 0.2)], flare)?.pace == :too_fast) == (excess > 0)
    if threshold * span > 200 {
      expect (pace([first, seen(time, end)], flare) == :fast) == (excess <= 0)
    }

    expect (pace([first, not_seen(time, end + 0.05)], fast) == :fast) == (excess >= 0)
    expect (pace([first, not_seen(time, end + 0.05)], flare) == :too_fast) == (excess > 0)
  }
}

// Generated reports fall in the first day after some start, where they can show any pace.
type Filter = g | r
type Hour = Int where 1 <= it <= 24
type Level = Int where 0 <= it <= 5
type Draft { filter: Filter, hour: Hour, level: Level }
type Drafts = List<Draft> where it.size <= 4

fn detections(drafts: [Draft], start: Duration = 0s) -> List<Report> {
  drafts.map(draft => {
    seen(
      start + draft.hour * 1h,
      thousandths(18_000 + 300 * draft.level),
      filter: draft.filter.name,
    )
  })
}

// These are on the half hour, so none is the same image as a detection.
fn limits(drafts: [Draft], start: Duration = 0s) -> List<Report> {
  drafts.map(draft => {
    not_seen(
      start + draft.hour * 1h + 30m,
      thousandths(19_000 + 800 * draft.level),
      draft.filter.name,
    )
  })
}

test "reports from outside the window change no fading" (
  inside: (Drafts, Drafts),
  outside: (Drafts, Drafts),
) {
  reports = detections(inside.0) + limits(inside.1)
  start = each(-25h, 336h)
  padded = reports + detections(outside.0, start) + limits(outside.1, start)
  expect fading(padded) == fading(reports) and without_pairs(padded) == without_pairs(reports)
}

test "the pace is the most telling that any one limit would give" (
  sightings: Drafts,
  images: List<Draft>,
) {
  reports = detections(sightings) + limits(images) + [seen(0s, 18.0)]
  curve = LightCurve(reports, event_time, Criteria {})
  choices = curve.limits.map(limit => List.filled(1, limit)) + [List<Limit>()]
  paces = choices.filter_map(alone => {
    most_telling(fading_by_filter(LightCurve { ..curve, limits: alone }, Criteria {}))?.pace
  })

  expect without_pairs(reports)?.pace == paces.min_by(each => Int(each))
}

fn fast_in(reports: [Report]) -> List<Text> {
  fast_filters(fading_by_filter(LightCurve(reports, event_time, Criteria {}), Criteria {}))
}

test "the filters whose fit is fast are listed by name, whichever was seen first" {
  reports = [("r", 10h), ("K", 11h), ("g", 12h)].flat_map(((filter, start)) => {
    List.filled_by(2, day => seen(start + day * 24h, Magnitudes(19 + day), filter: filter))
  })

  expect fast_in(reports) == ["K", "g", "r"]
}

test "only a fit makes a filter fast, and a later limit doesn't undo it" {
  (later, is_fast) = each<(List<Report>, Bool)>(
    ([seen(36h, 20.0)], true),
    ([seen(36h, 20.0), not_seen(37h, 23.0)], true),
    ([not_seen(36h, 21.0)], false),
    ([seen(13h, 19.0), not_seen(36h, 21.0)], false),
    ([seen(13h, 21.0)], false),
    ([seen(96h, 19.0)], false),
    ([seen(337h, 30.0)], false),
  )
  expect fast_in(later + [seen(12h, 19.0)]).has("r") == is_fast
}

test "a filter is fast just if its detections alone would be" (
  sightings: (Drafts, Drafts),
  images: Drafts,
) {
  found = detections(sightings.0) + detections(sightings.1, 24h)
  alone = Filter.all.filter(filter => {
    without_pairs(found.filter(report => report.image.filter == filter.name))?.pace == :fast
  })

  expect fast_in(found + limits(images, 24h)) == alone.map(filter => Text(filter.name))
}

// These are at a quarter past the hour, so none is the same image as a detection or a limit.
fn weak_detections(drafts: [Draft]) -> List<Report> {
  drafts.map(draft => {
    seen(draft.hour * 2h + 15m, thousandths(16_000 + 1200 * draft.level), 0.3, draft.filter.name)
  })
}

fn fading_of(filter: Filter, reports: [Report]) -> Fading? {
  curve = LightCurve(reports, event_time, Criteria {})
  fading_by_filter(curve, Criteria {}).first_where(fading => fading.filter == filter.name)
}

test "weak detections change a filter's pace only by a fit in that filter" (
  sightings: Drafts,
  images: Drafts,
  blips: Drafts,
) {
  (filter, start) = (each(Filter.all), each(0h, 12h))
  sound = detections(sightings) + limits(images, start)
  (before, after) = (fading_of(filter, sound), fading_of(filter, sound + weak_detections(blips)))

  if not blips.any(blip => blip.filter == filter) { expect after == before }
  if after is some(fading) and fading.estimate is :at_least(_, _) {
    expect fading.pace == before?.pace
  }

  if before is some(fading) and fading.estimate is :at_least(_, _) and fading.pace != :unclear {
    expect after == before or (after?.estimate is some(:fitted(_)) and after?.pace != :unclear)
  }
}
