import ./samples { not_seen, relayed, seen }

test "an image has to reach past the error bar and the margin to show an object" {
  detection = seen(1h, 20.0, error: 0.1).detection() else panic("it's a detection")
  depth = each(Magnitude(19.0), 20.0, 20.6, 20.601)
  limit = not_seen(-1h, depth).limit() else panic("it's a limit")
  expect limit.would_show(detection, 0.5) == (depth == 20.601)
}

test "repeats are dropped wherever they are in the list" {
  expect distinct_reports([seen(2h, 20.0), seen(1h, 19.0), seen(2h, 20.0)])
    == [seen(1h, 19.0), seen(2h, 20.0)]
}

test "an image that's passed on with another name and a rounded time counts once" {
  report = seen(1h, 20.0)
  expect one_per_image([relayed(report, 10s), report, relayed(report, 3s)], 10s) == [report]
}

test "another filter or a later time is another image" {
  reports = [seen(1h, 20.0, filter: "g"), seen(1h, 20.0), seen(1h + 11s, 20.0)]
  expect one_per_image(reports, 10s) == reports
}

test "where accounts of one image differ, the safer one is kept" {
  (safer, other) = each(
    (seen(1h, 20.0), not_seen(1h, 22.0)),
    (seen(1h, 20.0, error: 0.05), seen(1h, 19.9, error: 0.2)),
    (seen(1h, 20.0), seen(1h, 19.999)),
    (not_seen(1h, 19.0), not_seen(1h, 22.0)),
  )
  expect one_per_image([safer, other], 10s) == [safer]
  expect one_per_image([other, safer], 10s) == [safer]
}
