// Whether an object was there before the event, or turned up too long after it.

import ./criteria { Criteria }
import ./light_curve { LightCurve, is_confirmed, latest_peak }
import ./photometry { Detection, Limit, is_within_reach }

// Each part that's there gives the object one reason.
pub data History {
  sighting: Sighting?,
  imaging: Imaging?,  // With a sighting it's none, unless an object that was only glimpsed is late.
}

// The most precise detection before the event.
pub type Sighting =
  | present(Detection)   // It's confirmed.
  | glimpsed(Detection)  // It's weak.

// What the images from before the discovery show.
pub type Imaging =
  | absent(Limit)       // A recent image would have shown the object, and didn't.
  | late(Limit)         // So would this, from after a counterpart's peak.
  | too_shallow(Limit)  // There are recent images, and even this, the deepest, proves nothing.
  | unknown

// The object is called absent or late if an image shows that it was absent, and only then. The
// latest such image is cited, and decides which. For lateness, the confirmed detections are enough.
pub spec fn History.judges_depth(self, curve: LightCurve, criteria: Criteria) -> Bool {
  opaque
  (@sighting is none) == curve.before_event.is_empty() and match @imaging {
    none => @sighting is not none
    some(:absent(limit)) => @sighting is none
      and is_latest_absence(limit, curve.since_event, curve, criteria)
      and not is_after_peak(limit, curve, criteria)
    some(:late(limit)) => @sighting is not some(:present(_))
      and is_after_peak(limit, curve, criteria)
      and ((@sighting is none and is_latest_absence(limit, curve.since_event, curve, criteria))
        or is_latest_absence(limit, confirmed_since_event(curve, criteria), curve, criteria))
    some(:too_shallow(_) | :unknown) => @sighting is none
      and not curve.limits.any(
        limit => shows_absence(limit, curve.since_event, curve.event_time, criteria)
      )
  }
}

// If its confirmed detections show that the object is late, it's called so, whatever weak ones say.
pub spec fn History.excuses_no_lateness(self, curve: LightCurve, criteria: Criteria) -> Bool {
  @sighting is some(:present(_))
    or @imaging is some(:late(_))
    or not is_late_when_confirmed(curve, criteria)
}

spec fn is_late_when_confirmed(curve: LightCurve, criteria: Criteria) -> Bool {
  opaque
  curve.limits.any(limit => {
    is_after_peak(limit, curve, criteria)
      and shows_absence(limit, confirmed_since_event(curve, criteria), curve.event_time, criteria)
  })
}

spec fn confirmed_since_event(curve: LightCurve, criteria: Criteria) -> [Detection] {
  curve.since_event.filter(detection => detection.error <= criteria.confirmed_error)
}

spec fn is_after_peak(limit: Limit, curve: LightCurve, criteria: Criteria) -> Bool {
  limit.image.time - curve.event_time > criteria.peak_hours * 1h
}

spec fn is_latest_absence(
  limit: Limit,
  detections: [Detection],
  curve: LightCurve,
  criteria: Criteria,
) -> Bool {
  curve.limits.has(limit)
    and shows_absence(limit, detections, curve.event_time, criteria)
    and every other in curve.limits {
      if shows_absence(other, detections, curve.event_time, criteria) {
        other.image.time <= limit.image.time
      }
    }
}

// The image is from between the lookback and the discovery, which is the first of `detections`.
// It's deep enough both for each of them at that moment and for the first in its own filter.
spec fn shows_absence(
  limit: Limit,
  detections: [Detection],
  event_time: Moment,
  criteria: Criteria,
) -> Bool {
  [discovery, ..] = detections else return false
  event_time - limit.image.time <= criteria.lookback_days * 24h
    and limit.image.time < discovery.image.time
    and (every found in detections {
      if found.image.time == discovery.image.time {
        is_within_reach(found, limit, criteria.depth_margin)
      }
    })
    and any at, first in detections {
      first.image.filter == limit.image.filter
        and is_within_reach(first, limit, criteria.depth_margin)
        and every i in 0..at { detections[i].image.filter != limit.image.filter }
    }
}

pub fn history_of(curve: LightCurve, criteria: Criteria) -> History {
  proved require curve.is_in_order()
  claim (result.sighting is some(:present(_)))
    == curve.before_event.any(detection => detection.error <= criteria.confirmed_error)
  claim result.judges_depth(curve, criteria)
  claim result.excuses_no_lateness(curve, criteria)

  sighting = sighting_of(curve, criteria)
  imaging: Imaging? = match sighting {
    some(:present(_)) => none
    some(:glimpsed(_)) => late_by_confirmed(curve, criteria)
    none => match imaging_of(curve, criteria) {
      :late(limit) => :late(limit)  // This image is deep enough for a weak discovery too.
      other => late_by_confirmed(curve, criteria) else other
    }
  }

  History { sighting, imaging }
}

fn sighting_of(curve: LightCurve, criteria: Criteria) -> Sighting? {
  best = try curve.before_event.min_by(detection => detection.error)
  if is_confirmed(best, criteria) { :present(best) } else { :glimpsed(best) }
}

// What the images show of an object that has no detection before the event.
fn imaging_of(curve: LightCurve, criteria: Criteria) -> Imaging {
  proved require curve.is_in_order() and curve.before_event.is_empty()
  claim History { sighting: none, imaging: result }.judges_depth(curve, criteria)

  // An image between the event and the discovery also shows that the object is new.
  discovery = curve.since_event.first() else return :unknown
  earliest = curve.event_time - criteria.lookback_days * 24h
  filters = curve.filters()
  recent = curve.limits.filter(limit => {
    earliest <= limit.image.time < discovery.image.time and filters.has(limit.image.filter)
  })

  if latest_absence(recent, curve.since_event, criteria) is some(limit) {
    is_late = limit.image.time > latest_peak(curve.event_time, criteria)
    return if is_late { :late(limit) } else { :absent(limit) }
  }

  deepest = recent.max_by(limit => limit.depth) else return :unknown
  :too_shallow(deepest)
}

// Whether a weak detection is real or noise, it can't make a late light a counterpart. So lateness
// is also judged as if the object had only its confirmed detections.
fn late_by_confirmed(curve: LightCurve, criteria: Criteria) -> Imaging? {
  proved require curve.is_in_order()
  claim if result is some(imaging) {
    imaging is :late(limit)
      and is_after_peak(limit, curve, criteria)
      and is_latest_absence(limit, confirmed_since_event(curve, criteria), curve, criteria)
  } else {
    not is_late_when_confirmed(curve, criteria)
  }

  peak = latest_peak(curve.event_time, criteria)
  after_peak = curve.limits[curve.limits.partition_point(limit => limit.image.time <= peak)..]
  confirmed = curve.since_event.filter(detection => is_confirmed(detection, criteria))
  :late(try latest_absence(after_peak, confirmed, criteria))
}

// The last of `limits` to show that the object was absent before the first of `detections`.
fn latest_absence(limits: [Limit], detections: [Detection], criteria: Criteria) -> Limit? {
  limits.last_where(limit => proves_absence(limit, detections, criteria))
}

// An object's color is unknown, so only a detection in the image's own filter says what the image
// should have shown. That one may come after the object brightened, so the discovery counts too.
fn proves_absence(limit: Limit, detections: [Detection], criteria: Criteria) -> Bool {
  discovery = detections.first() else return false
  if limit.image.time >= discovery.image.time { return false }
  same_filter =
    detections.first_where(found => found.image.filter == limit.image.filter) else return false

  // Some cameras take several filters at once, and then each of those is the discovery.
  limit.would_show(same_filter, criteria.depth_margin) and detections.all(found => {
    found.image.time != discovery.image.time or limit.would_show(found, criteria.depth_margin)
  })
}
