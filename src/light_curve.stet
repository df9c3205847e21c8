// One object's reports, sorted out around the time of the event. The code asks here whether a
// detection is confirmed, and when the window ends. Claims spell both out, so that they check it.

part proofs/light_curve

import ./criteria { Criteria }
import ./photometry {
  Detection, Limit, Report, adds_only_copies, are_the_believed, copies_change_no_belief,
  one_per_image, same_reports_same_beliefs,
}

// `since_event` and `limits` have one entry for each image, in order of time.
pub data LightCurve {
  event_time: Moment,
  before_event: List<Detection>,
  since_event: List<Detection>,
  limits: List<Limit>,
}

pub spec fn LightCurve.is_in_order(self) -> Bool {
  @since_event.sorted((a, b) => a.image.time < b.image.time)
    and @limits.sorted((a, b) => a.image.time < b.image.time)
}

pub spec fn LightCurve.is_seen_twice(self, criteria: Criteria) -> Bool {
  any at, later in @since_event {
    any earlier in @since_event[..at] {
      later.image.time - earlier.image.time >= criteria.repeat_minutes * 1m
    }
  }
}

pub spec fn LightCurve.is_confirmed(self, criteria: Criteria) -> Bool {
  any detection in @since_event { detection.error <= criteria.confirmed_error }
}

// The reports that say whether the object was there.
pub spec fn usable_reports(reports: [Report], criteria: Criteria) -> [Report] {
  reports.filter(report => report.reading is :not_seen(_) or is_sighting(report, criteria))
}

pub spec fn sightings(reports: [Report], criteria: Criteria) -> [Report] {
  reports.filter(report => is_sighting(report, criteria))
}

spec fn is_sighting(report: Report, criteria: Criteria) -> Bool {
  report.reading is :detected(_, error) and error <= criteria.max_error
}

// The curve has the account of each image that's believed, once, and no other.
pub spec fn LightCurve.counts_each_image_once(self, reports: [Report], criteria: Criteria) -> Bool {
  opaque
  tolerance = criteria.same_image_seconds * 1s
  lists_detections(@since_event, @event_time, sightings(reports, criteria), tolerance)
    and lists_limits(@limits, usable_reports(reports, criteria), tolerance)
}

spec fn lists_detections(
  listed: [Detection],
  since: Moment,
  reports: [Report],
  tolerance: Duration,
) -> Bool {
  listed.strictly_sorted((a, b) => a.image.is_before(b.image)) and every detection: Detection {
    listed.has(detection)
      == (detection.image.time >= since and any report in reports {
        report.detection() == detection and report.is_believed(reports, tolerance)
      })
  }
}

spec fn lists_limits(listed: [Limit], reports: [Report], tolerance: Duration) -> Bool {
  listed.strictly_sorted((a, b) => a.image.is_before(b.image)) and every limit: Limit {
    listed.has(limit) == any report in reports {
      report.limit() == limit and report.is_believed(reports, tolerance)
    }
  }
}

// No two of its entries could be copies of one report.
pub spec fn LightCurve.has_no_copies(self, criteria: Criteria) -> Bool {
  tolerance = criteria.same_image_seconds * 1s
  (every at, detection in @since_event {
    every i in 0..at {
      not detection.image.is_near(@since_event[i].image, tolerance)
    }
  })
    and (every at, limit in @limits {
      every i in 0..at { not limit.image.is_near(@limits[i].image, tolerance) }
    })
    and every limit in @limits {
      every detection in @since_event { not limit.image.is_near(detection.image, tolerance) }
    }
}

pub spec fn is_padded_with_copies(reports: [Report], padded: [Report], criteria: Criteria) -> Bool {
  tolerance = criteria.same_image_seconds * 1s
  adds_only_copies(sightings(reports, criteria), sightings(padded, criteria), tolerance)
    and adds_only_copies(
      usable_reports(reports, criteria),
      usable_reports(padded, criteria),
      tolerance,
    )
}

pub fn LightCurve.new(reports: [Report], event_time: Moment, criteria: Criteria) -> LightCurve {
  claim result.event_time == event_time and result.is_in_order()
  claim result.counts_each_image_once(reports, criteria)
  claim every detection: Detection {
    result.before_event.has(detection)
      == (detection.image.time < event_time
        and detection.error <= criteria.max_error
        and reports.any(report => report.detection() == detection))
  }

  claim every report in reports {
    if report.is_detection_before(event_time, criteria.max_error) {
      report.detection() is some(detection) and result.before_event.has(detection)
    }
  }

  claim every limit in result.limits { reports.any(report => report.limit() == limit) }
  claim every detection in result.since_event {
    detection.image.time >= event_time and reports.any(report => report.detection() == detection)
  }

  usable = reports.filter(report => not is_noise(report, criteria))

  // Detections are merged by themselves, or a run of shallow images could join any two of them.
  detected = usable.filter(report => report.reading is :detected(_, _))
  tolerance = criteria.same_image_seconds * 1s
  since_event = detections_since(event_time, detected, tolerance)
  limits = limits_among(usable, tolerance)
  proof same_reports_same_lists(
    since_event,
    limits,
    event_time,
    detected,
    sightings(reports, criteria),
    tolerance,
  )

  // The limits are merged with all the usable reports, so they need a step of their own.
  proof same_reports_same_lists(
    since_event,
    limits,
    event_time,
    usable,
    usable_reports(reports, criteria),
    tolerance,
  )

  LightCurve {
    event_time,
    // These are never counted, so all are kept, and merging images can't lose an earlier sighting.
    before_event: detections_before(event_time, detected),
    since_event,
    limits,
  }
}

// Any other detection that's counted is weak, and may be noise.
pub fn is_confirmed(detection: Detection, criteria: Criteria) -> Bool {
  detection.error <= criteria.confirmed_error
}

pub fn only_confirmed(take detections: List<Detection>, criteria: Criteria) -> List<Detection> {
  detections.retain(detection => is_confirmed(detection, criteria))
  detections
}

// A counterpart may brighten until this moment.
pub fn latest_peak(event_time: Moment, criteria: Criteria) -> Moment {
  event_time + criteria.peak_hours * 1h
}

// Fading is measured within the window, which runs from the event to this moment, ends included.
pub fn LightCurve.window_end(self, criteria: Criteria) -> Moment {
  @event_time + criteria.fade_window_days * 24h
}

// One filter's detections within the window, in order of time.
pub fn LightCurve.in_window(self, filter: Str, criteria: Criteria) -> List<Detection> {
  end = @window_end(criteria)
  @since_event.filter(detection => detection.image.filter == filter and detection.image.time <= end)
}

// The light has been seen after the window, so no new report could be used for its fading.
pub fn LightCurve.is_past_window(self, criteria: Criteria) -> Bool {
  end = @window_end(criteria)
  @since_event.any(detection => detection.image.time > end)
}

// The filters that have a detection since the event, with the one that was seen first at the front.
pub fn LightCurve.filters(self) -> List<Text> {
  claim result.all_distinct(name => name)
  claim every detection in @since_event { result.has(detection.image.filter) }

  var names = Set<Text>()
  for at, detection in @since_event {
    invariant every i in 0..at { names.has(@since_event[i].image.filter) }

    // Asking first saves a copy of the name for each detection.
    if not names.has(detection.image.filter) { names.add(detection.image.filter) }
  }

  names.keys()
}

fn detections_before(time: Moment, reports: [Report]) -> List<Detection> {
  claim every detection: Detection {
    result.has(detection)
      == (detection.image.time < time and reports.any(report => report.detection() == detection))
  }

  reports.filter_map(report => report.detection()).filter(detection => detection.image.time < time)
}

fn detections_since(since: Moment, reports: [Report], tolerance: Duration) -> List<Detection> {
  proved require tolerance >= 0s
  claim lists_detections(result, since, reports, tolerance)

  images_of(reports, tolerance)
    .filter_map(report => report.detection())
    .filter(detection => detection.image.time >= since)
}

fn limits_among(reports: [Report], tolerance: Duration) -> List<Limit> {
  proved require tolerance >= 0s
  claim lists_limits(result, reports, tolerance)

  images_of(reports, tolerance).filter_map(report => report.limit())
}

fn images_of(reports: [Report], tolerance: Duration) -> List<Report> {
  proved require tolerance >= 0s
  claim result.strictly_sorted((a, b) => a.image.is_before(b.image))
  claim are_the_believed(result, reports, tolerance)

  one_per_image(reports, tolerance)
    .sorted_by(report => (report.image.time, report.image.filter[..]))
}

// A measurement this uncertain shows neither that the object was there nor that it wasn't.
fn is_noise(report: Report, criteria: Criteria) -> Bool {
  report.reading is :detected(_, error) and error > criteria.max_error
}
