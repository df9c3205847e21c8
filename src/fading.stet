// Two ways to estimate how fast an object has faded in one filter: a fit to its detections, and a
// least rate from an image that it had vanished from. pace.stet chooses among the estimates. Rates
// are in magnitudes a day, and are negative for an object that's brightening.

import ./criteria { Criteria }
import ./light_curve { LightCurve, is_confirmed, latest_peak }
import ./line_fit { Point, Slope, fit_slope }
import ./photometry { Detection, Limit, is_within_reach }
import ./rounding { without_float_error }

// Where filters disagree, the earliest of these wins: a kilonova fades first in the blue.
pub type Pace =
  | too_fast  // like a flare, or something that moved away
  | fast      // like a kilonova
  | slow      // like a supernova
  | unclear

pub type Estimate =
  | fitted(Slope)
  | at_least(rate: F64, limit: Limit)  // It had vanished from this image.

pub data Fading { filter: Text, pace: Pace, estimate: Estimate }

// A small drop can't be told from noise, however quickly it came.
pub spec fn Fading.mistakes_noise_for_flare(self, criteria: Criteria) -> Bool {
  :fitted(slope) = @estimate else return false
  least_drop = (slope.value - criteria.fade_sigmas * slope.error) * slope.span
  @pace == :too_fast and not (least_drop > F64(criteria.flare_drop))
}

// An object is taken to have vanished only from an image that's deep enough for the last confirmed
// detection before it in its filter, and only if none there shows it again within the window.
pub spec fn Fading.judges_depth(self, curve: LightCurve, criteria: Criteria) -> Bool {
  opaque
  :at_least(_, limit) = @estimate else return true
  window_end = curve.event_time + criteria.fade_window_days * 24h
  curve.limits.has(limit) and any last in curve.since_event {
    last.image.filter == limit.image.filter
      and last.error <= criteria.confirmed_error
      and last.image.time < limit.image.time <= window_end
      and is_within_reach(last, limit, criteria.depth_margin)
      and every other in curve.since_event {
        if other.image.filter == limit.image.filter and other.error <= criteria.confirmed_error {
          not (last.image.time < other.image.time <= window_end)
        }
      }
  }
}

// The fit to `detections`, which are in one filter and in order of time.
pub fn measured_fading(detections: [Detection], event_time: Moment, criteria: Criteria) -> Fading? {
  claim if result is some(fading) { fading.estimate is :fitted(_) }
  claim if result is some(fading) { not fading.mistakes_noise_for_flare(criteria) }

  last = try detections.last()

  // A counterpart may brighten at first, so its rise is left out, unless that's all there is.
  rise_end = latest_peak(event_time, criteria)
  early = detections[..detections.count(detection => detection.image.time <= rise_end)]
  peak = early.find_min_by(detection => detection.magnitude) else 0
  points = detections.map(detection => Point {
    x: days(detection.image.time - event_time),
    y: F64(detection.magnitude),
    error: F64(detection.error).hypot(F64(criteria.calibration_error)),
  })

  slope = try (fit_slope(points[peak..]) else fit_slope(points))

  pace = measured_pace(slope, is_past_peak: last.image.time > rise_end, criteria: criteria)
  Fading { filter: last.image.filter, pace, estimate: :fitted(slope) }
}

// A pace is named only if the whole error bar is on its side of the threshold, except that a fast
// rate's bar may reach past `flare_fade`.
fn measured_pace(slope: Slope, is_past_peak: Bool, criteria: Criteria) -> Pace {
  margin = criteria.fade_sigmas * slope.error
  rate = without_float_error(slope.value)
  slowest = without_float_error(slope.value - margin)
  fastest = without_float_error(slope.value + margin)
  if slowest > criteria.flare_fade {
    return if exceeds_drop(slope, F64(criteria.flare_drop), criteria) {
      :too_fast
    } else {
      :unclear
    }
  }

  if slowest >= criteria.fast_fade and rate <= criteria.flare_fade { return :fast }
  if fastest < criteria.fast_fade and is_past_peak { return :slow }
  :unclear
}

// Over a few minutes, noise alone can give a huge rate, so a flare also needs a large drop.
pub fn exceeds_drop(slope: Slope, threshold: F64, criteria: Criteria) -> Bool {
  least_drop = (slope.value - criteria.fade_sigmas * slope.error) * slope.span

  // The fit's rounding mustn't tip a tie. The allowance is relative, so any drop still exceeds 0.
  least_drop > threshold and not least_drop.is_near(threshold, threshold * 1e-9)
}

// The least that an object must have faded, if a deep image missed it after the last of
// `confirmed`, which are its confirmed detections in one filter and within the window.
pub fn vanishing(confirmed: [Detection], curve: LightCurve, criteria: Criteria) -> Fading? {
  last = try confirmed.last()
  window_end = curve.window_end(criteria)
  later = curve.limits.filter(limit => {
    limit.image.filter == last.image.filter
      and last.image.time < limit.image.time <= window_end
      and limit.would_show(last, criteria.depth_margin)
  })

  latest = curve.since_event.last_where(detection => {
    detection.image.time <= window_end and is_confirmed(detection, criteria)
  }) else panic("`last` is confirmed, and in the window")

  // The highest rate may be from an image that's doubted, so the most telling pace comes first.
  limit = try later.min_by(limit => {
    (Int(vanishing_pace(last, limit, latest.image.time, criteria)), -least_rate(last, limit))
  })

  Fading {
    filter: last.image.filter,
    pace: vanishing_pace(last, limit, latest.image.time, criteria),
    estimate: :at_least(least_rate(last, limit), limit),
  }
}

fn least_rate(last: Detection, limit: Limit) -> F64 {
  F64(limit.depth - last.magnitude - last.error) / days(limit.image.time - last.image.time)
}

// A lower bound can never show that fading is slow. And if an object vanished at once but was then
// confirmed in another filter, the image is likelier to be at fault.
fn vanishing_pace(last: Detection, limit: Limit, last_seen: Moment, criteria: Criteria) -> Pace {
  rate = without_float_error(least_rate(last, limit))
  if rate > criteria.flare_fade {
    return if last_seen > limit.image.time { :unclear } else { :too_fast }
  }

  if rate >= criteria.fast_fade { :fast } else { :unclear }
}

pub fn days(duration: Duration) -> F64 { duration.float_seconds() / 86_400.0 }
