import ./photometry { Report }
import ./samples { event_time, not_seen, relayed, seen }

fn fading(reports: [Report]) -> Fading? {
  fading_of(LightCurve(reports, event_time, Criteria {}), Criteria {})
}

fn pace(reports: [Report]) -> Pace? { fading(reports)?.pace }

fn rate(reports: [Report]) -> F64 {
  match fading(reports)?.estimate else panic("there's no estimate") {
    :fitted(slope) => slope.value
    :at_least(least, _) => least
  }
}

test "a kilonova, a supernova and a flare" {
  kilonova = [seen(12h, 17.3), seen(36h, 17.9), seen(60h, 18.5)]
  expect pace(kilonova) == :fast and rate(kilonova).is_near(0.6, 1e-9)
  expect pace([seen(12h, 19.0), seen(108h, 19.2)]) == :slow
  expect pace([seen(12h, 19.0), seen(108h, 18.0)]) == :slow
  expect pace([seen(12h, 18.0), seen(13h, 19.5)]) == :too_fast
}

test "a drop within the errors settles nothing" {
  expect pace([seen(12h, 19.0, error: 0.2), seen(36h, 19.6, error: 0.2)]) == :unclear
  expect pace([seen(12h, 19.0, error: 0.001), seen(12h + 10m, 19.08, error: 0.001)]) == :unclear
  expect pace([seen(12h, 19.0), seen(12h + 30m, 19.25)]) == :unclear
}

test "an early rise isn't held against an object" {
  rising = [seen(2h, 21.0), seen(26h, 19.0)]
  expect pace(rising) == :unclear and rate(rising).is_near(-2.0, 1e-9)

  whole = rising[..] + [seen(50h, 19.6), seen(98h, 20.8)]
  expect pace(whole) == :fast and rate(whole).is_near(0.6, 1e-9)
}

test "a late blip isn't taken for the peak" {
  expect pace([seen(24h, 19.0), seen(120h, 19.0), seen(240h, 18.9), seen(241h, 19.0)]) == :slow
}

test "a color isn't fading, and the blue filter may fade first" {
  expect fading([seen(12h, 18.0, filter: "i"), seen(36h, 20.0, filter: "g")]) is none

  red = [seen(12h, 19.0, filter: "z"), seen(108h, 19.1, filter: "z")]
  blue = [seen(13h, 19.0, filter: "g"), seen(37h, 20.0, filter: "g")]
  expect fading(red[..] + blue) is some(Fading { filter: "g", pace: :fast, .. })
}

test "reports from before the event or after the window are left out" {
  expect fading([seen(-24h, 18.0), seen(24h, 20.0), seen(337h, 20.0), not_seen(338h, 30.0)]) is none
}

test "vanishing from a deep image gives a least rate" {
  vanished = [seen(12h, 20.0), not_seen(36h, 21.05), not_seen(108h, 22.05)]
  expect pace(vanished) == :fast and rate(vanished).is_near(1.0, 1e-9)
  expect pace([seen(12h, 20.0), not_seen(252h, 21.0)]) == :unclear
  expect pace([seen(12h, 20.0), not_seen(13h, 21.0)]) == :too_fast
}

test "vanishing from a shallow image, or one in another filter, shows nothing" {
  expect fading([seen(12h, 20.0), not_seen(13h, 20.55)]) is none
  expect fading([seen(12h, 20.0), not_seen(36h, 25.0, filter: "g")]) is none
}

test "a limit doesn't overrule detections" {
  expect pace([seen(12h, 20.0), not_seen(13h, 22.0), seen(36h, 20.0)]) == :unclear
  expect pace([seen(12h, 20.0), not_seen(13h, 22.0), seen(14h, 20.0, filter: "i")]) == :unclear
  expect pace([seen(12h, 20.0), seen(108h, 20.0), not_seen(132h, 22.0)]) == :slow
}

test "copies of two reports don't shrink the error" {
  reports = [seen(12h, 19.0, error: 0.2), seen(36h, 19.6, error: 0.2)]
  copies = List.filled_by(100, at => relayed(reports[at % 2], at * 100ms))
  expect fading(reports + copies) == fading(reports)
}
