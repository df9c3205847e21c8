// One object's reports, sorted out around the time of the event.

import ./criteria { Criteria }
import ./photometry { Detection, Limit, Report, one_per_image }

// `since_event` and `limits` have one entry for each image, in order of time.
pub data LightCurve {
  event_time: Moment,
  before_event: List<Detection>,
  since_event: List<Detection>,
  limits: List<Limit>,
}

pub spec fn LightCurve.is_in_order(self) -> Bool {
  @since_event.sorted((a, b) => a.image.time < b.image.time)
}

pub spec fn LightCurve.is_seen_twice(self, criteria: Criteria) -> Bool {
  any at, later in @since_event {
    any earlier in @since_event[..at] {
      later.image.time - earlier.image.time >= criteria.repeat_minutes * 1m
    }
  }
}

pub fn LightCurve.new(reports: [Report], event_time: Moment, criteria: Criteria) -> LightCurve {
  claim result.event_time == event_time and result.is_in_order()
  claim every detection: Detection {
    result.before_event.has(detection)
      == (detection.image.time < event_time
        and detection.error <= criteria.max_error
        and reports.any(report => report.detection() == detection))
  }

  claim every report in reports {
    if report.is_detection_before(event_time, criteria.max_error) {
      report.detection() is some(detection) and result.before_event.has(detection)
    }
  }

  claim every limit in result.limits { reports.any(report => report.limit() == limit) }
  claim every detection in result.since_event {
    detection.image.time >= event_time and reports.any(report => report.detection() == detection)
  }

  usable = reports.filter(report => not is_noise(report, criteria))

  // Detections are merged by themselves, or a run of shallow images could join any two of them.
  detected = usable.filter(report => report.reading is :detected(_, _))

  LightCurve {
    event_time,
    // These are never counted, so all are kept, and merging images can't lose an earlier sighting.
    before_event: detected
      .filter_map(report => report.detection())
      .filter(detection => detection.image.time < event_time),
    since_event: images_of(detected, criteria)
      .filter_map(report => report.detection())
      .filter(detection => detection.image.time >= event_time),
    limits: images_of(usable, criteria).filter_map(report => report.limit()),
  }
}

fn images_of(reports: [Report], criteria: Criteria) -> List<Report> {
  one_per_image(reports, criteria.same_image_seconds * 1s).sorted_by(report => report.image.time)
}

// A measurement this uncertain shows neither that the object was there nor that it wasn't.
fn is_noise(report: Report, criteria: Criteria) -> Bool {
  report.reading is :detected(_, error) and error > criteria.max_error
}
