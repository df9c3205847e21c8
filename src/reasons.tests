import ./history { History, history_of }
import ./photometry { Report }
import ./samples { event_time, not_seen, relayed, seen }

fn curve_of(reports: [Report]) -> LightCurve { LightCurve(reports, event_time, Criteria {}) }

test "a cell is inside the region if the likelier cells don't already fill it" {
  expect position_reason(0.949, Criteria {})
    == Reason(:inside_region, "inside the 95% region, at the 94.9% level")
  expect position_reason(0.95, Criteria {}).finding == :outside_region
  expect position_reason(none, Criteria {}).finding == :outside_region
}

test "a reason names the image behind it" {
  (report, detail) = each(
    (seen(-90m, 20.5), "seen at 20.50 ± 0.05 in r (T, 90.0 minutes before the event)"),
    (not_seen(3h, 22.0), "absent down to 22.00 in r (T, 3.0 hours after the event)"),
    (
      seen(-60h, 21.0, error: 0.3),
      "perhaps seen at 21.00 ± 0.30 in r (T, 2.5 days before the event)",
    ),
  )
  History { sighting, imaging } = history_of(curve_of([report, seen(5h, 20.0)]), Criteria {})
  reason = sighting.map(found => sighting_reason(found, event_time))
    else imaging.map(shown => imaging_reason(shown, event_time))
  expect reason?.detail == detail
}

fn doubt(reports: [Report]) -> Finding? {
  reason_to_repeat(curve_of(reports), Criteria {})?.finding
}

test "a second sighting has to be a quarter of an hour later, in any filter" {
  first = seen(5h, 20.0)
  expect doubt([not_seen(5h, 20.0)]) == :not_seen_since_event
  expect doubt([first, first, relayed(first, 1s)]) == :seen_once
  expect doubt([first, seen(5h + 14m, 20.0)]) == :seen_once
  expect doubt([first, seen(5h + 15m, 20.0, filter: "g")]) is none
}

test "only a light that was seen twice is unconfirmed, and any one detection confirms it" {
  weak = [seen(5h, 21.0, error: 0.3), seen(6h, 21.0, error: 0.3)]
  expect doubt(weak[..1]) == :seen_once
  expect doubt(weak) == :unconfirmed
  expect doubt(weak + [seen(-1h, 21.0)]) == :unconfirmed
  expect doubt(weak + [seen(each(0s, 5h, 720h), 21.0, filter: each("g", "r"))]) is none
  expect reason_to_repeat(curve_of(weak), Criteria { confirmed_error: 0.3 }) is none
}
