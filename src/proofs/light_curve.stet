// What more reports can and can't do to a light curve.

part of light_curve

proof fn same_reports_same_lists(
  detections: [Detection],
  limits: [Limit],
  since: Moment,
  a: [Report],
  b: [Report],
  tolerance: Duration,
) {
  require every report in a { b.has(report) }, every report in b { a.has(report) }
  claim if lists_detections(detections, since, a, tolerance) {
    lists_detections(detections, since, b, tolerance)
  }

  claim if lists_limits(limits, a, tolerance) { lists_limits(limits, b, tolerance) }

  same_reports_same_beliefs(a, b, tolerance)
}

pub proof fn same_reports_same_count(
  curve: LightCurve,
  a: [Report],
  b: [Report],
  criteria: Criteria,
) {
  require every report in a { b.has(report) }, every report in b { a.has(report) }
  require curve.counts_each_image_once(a, criteria)
  claim curve.counts_each_image_once(b, criteria)

  LightCurve { since_event, limits, event_time, .. } = curve
  tolerance = criteria.same_image_seconds * 1s
  same_reports_same_lists(
    since_event,
    limits,
    event_time,
    sightings(a, criteria),
    sightings(b, criteria),
    tolerance,
  )
  same_reports_same_lists(
    since_event,
    limits,
    event_time,
    usable_reports(a, criteria),
    usable_reports(b, criteria),
    tolerance,
  )
}

pub proof fn counted_images_are_apart(curve: LightCurve, reports: [Report], criteria: Criteria) {
  require curve.counts_each_image_once(reports, criteria)
  claim curve.has_no_copies(criteria)

  tolerance = criteria.same_image_seconds * 1s
  detected = sightings(reports, criteria)
  usable = usable_reports(reports, criteria)
  detections_are_apart(curve.since_event, curve.event_time, detected, tolerance)
  limits_are_apart(curve.limits, usable, tolerance)
}

proof fn detections_are_apart(
  listed: [Detection],
  since: Moment,
  reports: [Report],
  tolerance: Duration,
) {
  require lists_detections(listed, since, reports, tolerance)
  claim every at, detection in listed {
    every i in 0..at { not detection.image.is_near(listed[i].image, tolerance) }
  }
}

proof fn limits_are_apart(listed: [Limit], reports: [Report], tolerance: Duration) {
  require lists_limits(listed, reports, tolerance)
  claim every at, limit in listed {
    every i in 0..at { not limit.image.is_near(listed[i].image, tolerance) }
  }

  claim every limit in listed {
    every report in reports {
      if report.reading is :detected(_, _) { not limit.image.is_near(report.image, tolerance) }
    }
  }
}

pub proof fn copies_change_no_curve(
  a: LightCurve,
  b: LightCurve,
  reports: [Report],
  padded: [Report],
  criteria: Criteria,
) {
  require a.counts_each_image_once(reports, criteria), b.counts_each_image_once(padded, criteria)
  require a.event_time == b.event_time, is_padded_with_copies(reports, padded, criteria)
  claim a.since_event == b.since_event and a.limits == b.limits

  tolerance = criteria.same_image_seconds * 1s
  copies_change_no_detections(
    a.since_event,
    b.since_event,
    a.event_time,
    sightings(reports, criteria),
    sightings(padded, criteria),
    tolerance,
  )
  copies_change_no_limits(
    a.limits,
    b.limits,
    usable_reports(reports, criteria),
    usable_reports(padded, criteria),
    tolerance,
  )
}

proof fn copies_change_no_detections(
  a: [Detection],
  b: [Detection],
  since: Moment,
  reports: [Report],
  padded: [Report],
  tolerance: Duration,
) {
  require lists_detections(a, since, reports, tolerance),
    lists_detections(b, since, padded, tolerance)
  require adds_only_copies(reports, padded, tolerance)
  claim a == b

  copies_change_no_belief(reports, padded, tolerance)
  same_members_sorted(a, b, (x, y) => x.image.is_before(y.image))
}

proof fn copies_change_no_limits(
  a: [Limit],
  b: [Limit],
  reports: [Report],
  padded: [Report],
  tolerance: Duration,
) {
  require lists_limits(a, reports, tolerance), lists_limits(b, padded, tolerance)
  require adds_only_copies(reports, padded, tolerance)
  claim a == b

  copies_change_no_belief(reports, padded, tolerance)
  same_members_sorted(a, b, (x, y) => x.image.is_before(y.image))
}
