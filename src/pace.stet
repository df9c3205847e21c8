// Decides a light's pace, in three steps:
//
// 1. Each filter gives at most one estimate: its fit, or else a limit's least rate (`fading_in`).
// 2. The most telling of those stands for the light (`most_telling`).
// 3. If that isn't too fast, but some pair of detections is, the pair wins (`overall_fading`).

import ./criteria { Criteria }
import ./fading { Fading, Pace, measured_fading, vanishing }
import ./flares { find_flare, has_flare_pair, is_fitted_flare }
import ./light_curve { LightCurve, only_confirmed }
import ./photometry { Detection }

// The fit to this filter's own detections, within the window, is fast. No limit has a say.
pub spec fn has_fast_fit(filter: Str, curve: LightCurve, criteria: Criteria) -> Bool {
  opaque
  window_end = curve.event_time + criteria.fade_window_days * 24h
  own = curve.since_event.filter(detection => {
    detection.image.filter == filter and detection.image.time <= window_end
  })

  measured_fading(own, curve.event_time, criteria)?.pace == :fast
}

// `names` has each filter with a fast fit, once and in order, and no other.
pub spec fn lists_fast_fits(names: [Text], curve: LightCurve, criteria: Criteria) -> Bool {
  names.strictly_sorted((a, b) => a < b)
    and every filter: Text { names.has(filter) == has_fast_fit(filter, curve, criteria) }
}

pub spec fn shows_fast_fit(fadings: [Fading], filter: Str) -> Bool {
  any fading in fadings {
    fading.filter == filter and fading.pace == :fast and fading.estimate is :fitted(_)
  }
}

// The final answer. `fadings` are those of `fading_by_filter`.
pub fn overall_fading(fadings: [Fading], curve: LightCurve, criteria: Criteria) -> Fading? {
  proved require curve.is_in_order()
  claim if has_flare_pair(curve, criteria) { result?.pace == :too_fast }
  claim identical(result, most_telling(fadings))
    or (result is some(flare) and is_fitted_flare(flare, criteria))

  best = most_telling(fadings)
  if best?.pace == :too_fast { best } else { find_flare(curve, criteria) else best }
}

// `Pace` lists its cases from the most telling to the least. In a tie, the first filter wins.
fn most_telling(fadings: [Fading]) -> Fading? {
  claim if result is some(best) {
    any fading in fadings { identical(fading, best) }
  }

  fadings.min_by(fading => Int(fading.pace))
}

// An estimate for each filter that gives one. Filters are never mixed, or a color would look like
// fading.
pub fn fading_by_filter(curve: LightCurve, criteria: Criteria) -> List<Fading> {
  proved require curve.is_in_order()
  claim every fading in result { fading.judges_depth(curve, criteria) }
  claim every fading in result { not fading.mistakes_noise_for_flare(criteria) }
  claim result.all_distinct(fading => fading.filter)
  claim every filter: Text {
    shows_fast_fit(result, filter) == has_fast_fit(filter, curve, criteria)
  }

  filters = curve.filters()
  var fadings = List<Fading>()
  for at, filter in filters {
    invariant fadings.all_distinct(fading => fading.filter)
    invariant every fading in fadings { filters[..at].has(fading.filter) }
    invariant every name: Text {
      shows_fast_fit(fadings, name)
        == (filters[..at].has(name) and has_fast_fit(name, curve, criteria))
    }

    if fading_in(filter, curve, criteria) is some(fading) { fadings.push(fading) }
  }

  fadings
}

// A limit never overrules a fit. It only speaks where the fit leaves the pace open.
fn fading_in(filter: Str, curve: LightCurve, criteria: Criteria) -> Fading? {
  proved require curve.is_in_order()
  claim if result is some(fading) { fading.judges_depth(curve, criteria) }
  claim if result is some(fading) { not fading.mistakes_noise_for_flare(criteria) }
  claim if result is some(fading) { fading.filter == filter }
  claim has_fast_fit(filter, curve, criteria)
    == (result is some(fading) and fading.pace == :fast and fading.estimate is :fitted(_))

  detections = curve.in_window(filter, criteria)
  fit = measured_fading(detections, curve.event_time, criteria)
  if pace_of(fit) != :unclear { return fit }

  // A weak detection may be noise, so it can't show that a light was there to vanish.
  confirmed = only_confirmed(detections, criteria)
  vanished = vanishing(confirmed, curve, criteria)
  if limit_settles(pace_of(vanished), confirmed, curve.event_time, criteria) {
    vanished
  } else {
    fit else vanished
  }
}

// A limit has to name a pace, and the fit to the confirmed detections mustn't name another. Or a
// weak detection could let the limit overrule them, just by spoiling their fit.
fn limit_settles(
  pace: Pace,
  confirmed: [Detection],
  event_time: Moment,
  criteria: Criteria,
) -> Bool {
  if pace == :unclear { return false }

  fitted = pace_of(measured_fading(confirmed, event_time, criteria))
  fitted == :unclear or fitted == pace
}

fn pace_of(estimate: Fading?) -> Pace { estimate?.pace else :unclear }

// The filters whose fitted rate is fast, in order of name. A least rate from a limit doesn't count.
pub fn fast_filters(fadings: [Fading]) -> List<Text> {
  proved require fadings.all_distinct(fading => fading.filter)
  claim result.strictly_sorted((a, b) => a < b)
  claim every filter: Text { result.has(filter) == shows_fast_fit(fadings, filter) }

  fadings
    .filter(fading => fading.pace == :fast and fading.estimate is :fitted(_))
    .map(fading => fading.filter)
    .sorted()
}
