// A flare that shows in two detections. One line through a filter's reports can hide it, since a
// flare soon levels off.

import ./criteria { Criteria }
import ./fading { Fading, exceeds_drop, measured_fading, most_telling }
import ./light_curve { LightCurve }
import ./photometry { Detection }

// A light has many pairs, so each needs this many times `flare_drop`.
const pair_drop_factor = 1.5

// Two confirmed detections, in one filter and within the window, are too fast on their own.
pub spec fn has_flare_pair(curve: LightCurve, criteria: Criteria) -> Bool {
  any detection in curve.since_event { has_flare_pair_in(detection.image.filter, curve, criteria) }
}

spec fn has_flare_pair_in(filter: Str, curve: LightCurve, criteria: Criteria) -> Bool {
  opaque
  any earlier in curve.since_event {
    any later in curve.since_event {
      earlier.image.filter == filter
        and later.image.filter == filter
        and earlier.image.time < later.image.time
        and later.image.time - curve.event_time <= criteria.fade_window_days * 24h
        and max(earlier.error, later.error) <= criteria.confirmed_error
        and flare_between(earlier, later, curve.event_time, criteria) is not none
    }
  }
}

spec fn is_fitted_flare(fading: Fading, criteria: Criteria) -> Bool {
  fading.pace == :too_fast
    and fading.estimate is :fitted(_)
    and not fading.mistakes_noise_for_flare(criteria)
}

// The most telling of the filters' `fadings`, unless only a pair of detections shows a flare.
pub fn overall_fading(fadings: [Fading], curve: LightCurve, criteria: Criteria) -> Fading? {
  proved require curve.is_in_order()
  claim if has_flare_pair(curve, criteria) { result?.pace == :too_fast }
  claim identical(result, most_telling(fadings))
    or (result is some(flare) and is_fitted_flare(flare, criteria))

  best = most_telling(fadings)
  if best?.pace == :too_fast { return best }

  for filter in Set.of(curve.since_event.map(detection => detection.image.filter)).keys() {
    if flare_in(filter, curve, criteria) is some(flare) { return flare }
  }

  best
}

fn flare_in(filter: Str, curve: LightCurve, criteria: Criteria) -> Fading? {
  proved require curve.is_in_order()
  claim if result is some(flare) { is_fitted_flare(flare, criteria) }
  claim if has_flare_pair_in(filter, curve, criteria) { result is not none }

  window_end = curve.event_time + criteria.fade_window_days * 24h
  confirmed = curve.since_event.filter(detection => {
    detection.image.filter == filter
      and detection.image.time <= window_end
      and detection.error <= criteria.confirmed_error
  })

  first_flare(confirmed, curve.event_time, criteria)
}

// `detections` are in one filter, and in order of time.
fn first_flare(detections: [Detection], event_time: Moment, criteria: Criteria) -> Fading? {
  claim if result is some(flare) { is_fitted_flare(flare, criteria) }
  claim (result is none) == every at, later in detections {
    every i in 0..at {
      flare_between(detections[i], later, event_time, criteria) is none
    }
  }

  for at, later in detections {
    for back in reverse 0..at {
      if flare_between(detections[back], later, event_time, criteria) is some(flare) {
        return flare
      }
    }
  }

  none
}

fn flare_between(
  earlier: Detection,
  later: Detection,
  event_time: Moment,
  criteria: Criteria,
) -> Fading? {
  claim if result is some(flare) { is_fitted_flare(flare, criteria) }

  fading = try measured_fading([earlier, later], event_time, criteria)
  :fitted(slope) = fading.estimate else panic("a measured fading is a fit")
  threshold = pair_drop_factor * F64(criteria.flare_drop)
  if fading.pace == :too_fast and exceeds_drop(slope, threshold, criteria) { fading } else { none }
}
