// A flare that shows in two detections. One line through a filter's reports can hide it, since a
// flare soon levels off.

import ./criteria { Criteria }
import ./fading { Fading, days, exceeds_drop, measured_fading }
import ./light_curve { LightCurve, only_confirmed }
import ./photometry { Detection }

// A light has many pairs, so each needs this many times `flare_drop`.
const pair_drop_factor = 1.5

// Two confirmed detections, in one filter and within the window, are too fast on their own.
pub spec fn has_flare_pair(curve: LightCurve, criteria: Criteria) -> Bool {
  any detection in curve.since_event { has_flare_pair_in(detection.image.filter, curve, criteria) }
}

spec fn has_flare_pair_in(filter: Str, curve: LightCurve, criteria: Criteria) -> Bool {
  opaque
  any earlier in curve.since_event {
    any later in curve.since_event {
      earlier.image.filter == filter
        and later.image.filter == filter
        and earlier.image.time < later.image.time
        and later.image.time - curve.event_time <= criteria.fade_window_days * 24h
        and max(earlier.error, later.error) <= criteria.confirmed_error
        and flare_between(earlier, later, curve.event_time, criteria) is not none
    }
  }
}

pub spec fn is_fitted_flare(fading: Fading, criteria: Criteria) -> Bool {
  fading.pace == :too_fast
    and fading.estimate is :fitted(_)
    and not fading.mistakes_noise_for_flare(criteria)
}

// The fit to a pair that's too fast. Of the filters that have one, it's in the first to be seen.
pub fn find_flare(curve: LightCurve, criteria: Criteria) -> Fading? {
  proved require curve.is_in_order()
  claim if result is some(flare) { is_fitted_flare(flare, criteria) }
  claim if has_flare_pair(curve, criteria) { result is not none }

  for filter in curve.filters() {
    if flare_in(filter, curve, criteria) is some(flare) { return flare }
  }

  none
}

fn flare_in(filter: Str, curve: LightCurve, criteria: Criteria) -> Fading? {
  proved require curve.is_in_order()
  claim if result is some(flare) { is_fitted_flare(flare, criteria) }
  claim if has_flare_pair_in(filter, curve, criteria) { result is not none }

  confirmed = only_confirmed(curve.in_window(filter, criteria), criteria)
  first_flare(confirmed, curve.event_time, criteria)
}

// Of the pairs that are too fast, the shortest of those that end earliest. `detections` are in one
// filter, and in order of time.
fn first_flare(detections: [Detection], event_time: Moment, criteria: Criteria) -> Fading? {
  claim if result is some(flare) { is_fitted_flare(flare, criteria) }
  claim (result is none) == every at, later in detections {
    every i in 0..at {
      flare_between(detections[i], later, event_time, criteria) is none
    }
  }

  // The leads are only here for speed, since trying every pair of a long light curve takes minutes.
  // The least lead up to each detection says whether a pair could start there or any earlier.
  var least_leads = List<F64>(), least = F64.infinity()
  for at, later in detections {
    invariant least_leads.size == at and not least.is_nan()
    invariant every i in 0..at { not (lead(detections[i], event_time, criteria) < least) }
    invariant every back, floor in least_leads {
      not floor.is_nan()
        and every i in 0..=back { not (lead(detections[i], event_time, criteria) < floor) }
    }

    own = lead(later, event_time, criteria)
    for back in reverse 0..at {
      if not (least_leads[back] < own) { break }
      if flare_between(detections[back], later, event_time, criteria) is some(flare) {
        return flare
      }
    }

    if own < least { least = own }
    least_leads.push(least)
  }

  none
}

// How far a detection is ahead of a light that fades at `flare_fade`, in magnitudes. In a pair
// that's too fast, the later one has the greater lead.
fn lead(detection: Detection, event_time: Moment, criteria: Criteria) -> F64 {
  F64(detection.magnitude) - criteria.flare_fade * days(detection.image.time - event_time)
}

fn flare_between(
  earlier: Detection,
  later: Detection,
  event_time: Moment,
  criteria: Criteria,
) -> Fading? {
  claim if result is some(flare) { is_fitted_flare(flare, criteria) }

  // Nearly every pair fails one of these, which cost much less than a fit.
  if later.magnitude - earlier.magnitude <= criteria.flare_drop { return none }
  if not (lead(earlier, event_time, criteria) < lead(later, event_time, criteria)) { return none }

  fading = try measured_fading([earlier, later], event_time, criteria)
  :fitted(slope) = fading.estimate else panic("a measured fading is a fit")
  threshold = pair_drop_factor * F64(criteria.flare_drop)
  if fading.pace == :too_fast and exceeds_drop(slope, threshold, criteria) { fading } else { none }
}
