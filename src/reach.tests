import ./photometry { Report }
import ./samples { event_time, not_seen, relayed, seen }

fn to_beat(reports: [Report], criteria: Criteria = Criteria {}) -> Magnitudes? {
  depth_to_beat(LightCurve(reports, event_time, criteria), criteria)
}

test "the latest detection sets the depth, in whatever filter" {
  expect to_beat([seen(12h, 19.0)]) == 19.55
  expect to_beat([seen(12h, 19.0)], Criteria { depth_margin: 1 }) == 20.05
  expect to_beat([seen(12h, 21.0), seen(13h, 19.0, filter: "g")]) == 19.55
  expect to_beat([seen(12h, 19.0), seen(720h, 21.0, 0.3)]) == 21.8
}

test "each detection at the latest moment counts, with its own error and limits" {
  together = [seen(12h, 19.2, 0.01, "g"), seen(12h, 19.0, 0.3, "i"), seen(12h, 18.0)]
  expect to_beat(together) == 19.8
  expect to_beat(together[..] + [not_seen(13h, 21.0, each("g", "i", "r"))]) == 21.0
}

test "a light that has vanished needs more than the deepest image that missed it" {
  expect to_beat([seen(12h, 19.0), not_seen(13h, 20.0), not_seen(720h, 21.5), not_seen(721h, 21.0)])
    == 21.5
}

test "other reports ask for no more depth" {
  others = each<List<Report>>(
    [not_seen(11h, 22.0)],
    [not_seen(13h, 22.0, "g")],
    [seen(11h, 19.0, filter: "g"), not_seen(13h, 22.0, "g")],
    [not_seen(13h, 19.55)],
    [not_seen(13h, 22.0), relayed(not_seen(13h, 18.0), 2s)],  // The shallower is believed.
    [relayed(not_seen(12h, 22.0), 2s)],                       // It's the detection's own image.
    [seen(13h, 22.0, 0.4)],                                   // It's noise.
  )
  expect to_beat(others + [seen(12h, 19.0)]) == 19.55
}

test "any depth will do with no detection since the event" {
  expect to_beat([]) is none
  expect to_beat([seen(-24h, 21.0, 0.3), not_seen(12h, 23.0)]) is none
}
