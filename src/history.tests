import ./photometry { Report }
import ./samples { event_time, not_seen, seen }

fn history(reports: [Report]) -> History {
  history_of(LightCurve(reports, event_time, Criteria {}), Criteria {})
}

fn is_present(reports: [Report]) -> Bool {
  history(reports) is History { sighting: some(:present(_)), imaging: none }
}

// For a light that has no counted detection before the event.
fn imaging(reports: [Report]) -> Imaging {
  found = history(reports)
  expect found.sighting is none
  found.imaging else panic("with no sighting, the images are judged")
}

test "a confirmed detection before the event counts, however old and whatever came after" {
  age = each(1us, 24h, 3650 * 24h)
  expect is_present([seen(-age, 21.0, error: 0.217), not_seen(0s, 25.0), seen(1h, 19.0)])
}

test "a detection at the moment of the event isn't before it" {
  expect imaging([seen(0s, 19.0)]) == :unknown
}

test "another account of the same image can't hide an earlier detection" {
  expect is_present([not_seen(-24h, 23.0), seen(-24h, 20.0)])
  expect is_present([seen(-1s, 20.0, error: 0.1), seen(1s, 20.0, error: 0.01)])
}

test "weak detections don't add up to a confirmed one, but nothing proves absence beside them" {
  weak = [seen(-72h, 21.0, error: 0.218), seen(-48h, 21.0, error: 0.362)]
  expect history(weak + [not_seen(-1h, 25.0), seen(1h, 19.0)])
    is History { sighting: some(:glimpsed(_)), imaging: none }
}

test "noise isn't a sighting" {
  expect imaging([seen(-48h, 23.0, error: 0.363), not_seen(-1h, 22.0), seen(1h, 19.0)])
    is :absent(_)
}

test "only a deep enough image proves absence" {
  expect imaging([not_seen(-24h, 20.551), seen(5h, 20.0)]) is :absent(_)
  expect imaging([not_seen(-24h, 20.55), seen(5h, 20.0)]) is :too_shallow(_)
  expect imaging(List.filled_by(100, at => not_seen(-1h - at * 1h, 19.9)) + [seen(5h, 20.0)])
    is :too_shallow(_)
}

test "an image isn't made deep enough by the object brightening later" {
  expect imaging([not_seen(-24h, 20.0), seen(5h, 21.0), seen(90h, 17.0)]) is :too_shallow(_)
  expect imaging([not_seen(-24h, 20.0), seen(5h, 21.0, filter: "g"), seen(90h, 17.0)])
    is :too_shallow(_)
}

test "a discovery in several filters at once is as faint as the faintest" {
  discovery = [seen(5h, 19.0), seen(5h, 21.5, filter: each("g", "z")), seen(60h, 19.0, filter: "i")]
  expect imaging(discovery[..] + [not_seen(-24h, 21.0, filter: "i")]) is :too_shallow(_)
  expect imaging(discovery[..] + [not_seen(-24h, 22.1, filter: "i")]) is :absent(_)
}

test "an image is judged by a detection in its own filter" {
  red = [not_seen(-24h, 21.0, filter: "g"), seen(5h, 19.0, filter: "i")]
  expect imaging(red) == :unknown
  expect imaging(red + [seen(6h, 21.5, filter: "g")]) is :too_shallow(_)
  expect imaging(red + [seen(6h, 20.0, filter: "g")]) is :absent(_)
}

test "the image has to be from between the lookback and the discovery" {
  (time, counts) = each((-168h - 1s, false), (-168h, true), (2h, true), (6h, false))
  expect (imaging([not_seen(time, 23.0), seen(5h, 20.0)]) is :absent(_)) == counts
}

test "without a detection, no depth is enough" {
  expect imaging([not_seen(-1h, 30.0)]) == :unknown
  expect imaging([]) == :unknown
}

test "a light that's late either way cites the image that's deep enough for its weak discovery" {
  limits = [not_seen(100h, 23.0), not_seen(200h, 20.0)]
  (weak, cited) = each((seen(230h, 21.0, error: 0.3), 100h), (seen(12h, 21.0, error: 0.3), 200h))
  expect imaging(limits[..] + [weak, seen(240h, 19.0)]) is :late(limit)
    and limit.image.time == event_time + cited
}

test "a confirmed detection before the event is never lateness" {
  expect is_present([seen(-24h, 21.0), not_seen(216h, 22.0), seen(240h, 19.0)])
}

test "a limit that's another account of a weak detection's image doesn't make a light late" {
  reports = [seen(216h, 21.9, error: 0.35), seen(240h, 19.0)]
  expect history(reports[..] + [not_seen(216h, 22.0)]) == history(reports)
}
