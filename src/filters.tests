import ./photometry { Report }
import ./samples { event_time, seen }

fn are_separate(reports: [Report], criteria: Criteria = Criteria {}) -> Bool {
  names = Set.of(reports.map(report => report.image.filter)).keys()
  are_any_two_separate(names, LightCurve(reports, event_time, criteria), criteria)
}

test "a match may be early or late, brighter or fainter, and have any error" {
  (sign, criteria) = (each(-1, 1), Criteria { same_image_seconds: 30 })
  (delay, gap, is_separate) = each<(Duration, Magnitudes, Bool)>(
    (30s, 0.005, false),
    (30s + 1us, 0.005, true),
    (30s, 0.006, true),
  )
  renamed = seen(12h + sign * delay, gap * each(-1, 1) + 19.0, error: 0.3, filter: "R")
  expect are_separate([seen(12h, 19.0), renamed], criteria) == is_separate
}

test "only detections within the window need a match, which may be just after it" {
  shared = [seen(336h, 19.0), seen(336h + 5s, 19.0, filter: "R"), seen(12h, 18.0, filter: "R")]
  expect not are_separate(shared[..] + [seen(337h, 20.0)])
  expect are_separate(shared[..] + [seen(335h, 20.0)])
}

test "two filters are separate even if each counts as one with a third" {
  both = [seen(12h, 19.0), seen(36h, 20.0)]
  (first, second) = (seen(12h, 19.0, filter: "R"), seen(36h, 20.0, filter: "r'"))
  expect not are_separate(both[..] + [first]) and not are_separate(both[..] + [second])
  expect are_separate(both[..] + [first, second])
}
