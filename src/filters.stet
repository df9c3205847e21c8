// Whether two filters are really one, as when a broker passes r on as R.

import ./criteria { Criteria }
import ./light_curve { LightCurve }
import ./photometry { Detection, Magnitudes }

// A copy's magnitude may have been rounded to hundredths.
const max_rounding = Magnitudes(0.005)

// Two of the filters don't count as one.
pub spec fn has_separate_filters(names: [Text], curve: LightCurve, criteria: Criteria) -> Bool {
  any one in names {
    any other in names {
      not is_copied_from(one, other, curve, criteria)
        and not is_copied_from(other, one, curve, criteria)
    }
  }
}

// Each detection in `filter` that's within the window has a match in `source`.
pub spec fn is_copied_from(
  filter: Str,
  source: Str,
  curve: LightCurve,
  criteria: Criteria,
) -> Bool {
  opaque
  every own in curve.since_event {
    if own.image.filter == filter
        and own.image.time - curve.event_time <= criteria.fade_window_days * 24h {
      any other in curve.since_event {
        other.image.filter == source and is_match(own, other, criteria)
      }
    }
  }
}

spec fn is_match(one: Detection, other: Detection, criteria: Criteria) -> Bool {
  tolerance = criteria.same_image_seconds * 1s
  one.image.time - other.image.time <= tolerance
    and other.image.time - one.image.time <= tolerance
    and -0.005 <= one.magnitude - other.magnitude <= 0.005
}

// Whether some two of the filters don't count as one.
pub fn are_any_two_separate(names: [Text], curve: LightCurve, criteria: Criteria) -> Bool {
  proved require curve.is_in_order()
  claim result == has_separate_filters(names, curve, criteria)

  by_filter =
    names.map(name => curve.since_event.filter(detection => detection.image.filter == name))
  window_end = curve.window_end(criteria)
  prove every i in 0..names.size {
    every j in 0..names.size {
      is_copied_from(names[i], names[j], curve, criteria)
        == all_match(by_filter[i], by_filter[j], window_end, criteria)
    }
  }

  prove every name in names { is_copied_from(name, name, curve, criteria) }

  for at, one in by_filter {
    for other in by_filter[..at] {
      if not all_match(one, other, window_end, criteria)
          and not all_match(other, one, window_end, criteria) {
        return true
      }
    }
  }

  false
}

fn all_match(
  detections: [Detection],
  others: [Detection],
  window_end: Moment,
  criteria: Criteria,
) -> Bool {
  proved require others.sorted((a, b) => a.image.time < b.image.time)
  claim result == every own in detections {
    if own.image.time <= window_end {
      any other in others { is_match(own, other, criteria) }
    }
  }

  detections.all(own => own.image.time > window_end or has_match(own, others, criteria))
}

fn has_match(own: Detection, others: [Detection], criteria: Criteria) -> Bool {
  proved require others.sorted((a, b) => a.image.time < b.image.time)
  claim result == any other in others { is_match(own, other, criteria) }

  tolerance = criteria.same_image_seconds * 1s
  first = others.partition_point(other => own.image.time - other.image.time > tolerance)
  end = others.partition_point(other => other.image.time - own.image.time <= tolerance)
  others[first..end].any(other => (other.magnitude - own.magnitude).abs() <= max_rounding)
}
