// What more reports can and can't do to a light curve.

part of light_curve

proof fn same_reports_same_lists(
  detections: [Detection],
  limits: [Limit],
  since: Moment,
  a: [Report],
  b: [Report],
  tolerance: Duration,
) {
  require every report in a { b.has(report) }, every report in b { a.has(report) }
  claim if lists_detections(detections, since, a, tolerance) {
    lists_detections(detections, since, b, tolerance)
  }

  claim if lists_limits(limits, a, tolerance) { lists_limits(limits, b, tolerance) }

  same_reports_same_beliefs(a, b, tolerance)
}

pub proof fn same_reports_same_count(
  curve: LightCurve,
  a: [Report],
  b: [Report],
  criteria: Criteria,
) {
  require every report in a { b.has(report) }, every report in b { a.has(report) }
  require curve.counts_each_image_once(a, criteria)
  claim curve.counts_each_image_once(b, criteria)

  LightCurve { since_event, limits, event_time, .. } = curve
  tolerance = criteria.same_image_seconds * 1s
  same_reports_same_lists(
    since_event,
    limits,
    event_time,
    sightings(a, criteria),
    sightings(b, criteria),
    tolerance,
  )
  same_reports_same_lists(
    since_event,
    limits,
    event_time,
    usable_reports(a, criteria),
    usable_reports(b, criteria),
    tolerance,
  )
}
