// Chooses the reasons that a candidate's evidence gives. grading.stet weighs them, and
// wording.stet words them.

import ./criteria { Criteria }
import ./evidence { Evidence }
import ./fading { Fading }
import ./filters { are_any_two_separate }
import ./grading { Finding, Grade, Reason, grade }
import ./history { Imaging, Sighting }
import ./hosts { Hosting }
import ./light_curve { LightCurve, is_confirmed }
import ./wording

pub fn grade_for(evidence: Evidence, criteria: Criteria) -> Grade {
  proved require evidence.curve.is_in_order()
  claim evidence.justifies(result, criteria)
  claim not result.reasons.is_empty()
  claim (result.next is none) == (result.band == :ruled_out)

  grade(reasons_for(evidence, criteria))
}

fn reasons_for(evidence: Evidence, criteria: Criteria) -> List<Reason> {
  proved require evidence.curve.is_in_order()
  claim not result.is_empty()
  claim every finding: Finding {
    result.any(reason => reason.finding == finding) == evidence.shows(finding, criteria)
  }

  claim if evidence.curve.is_past_window(criteria) {
    every reason in result { reason.settled_by != :light_curve }
  }

  claim support_count(result) == shown_support_count(evidence, criteria)

  Evidence { curve, history, fading, fast_filters, .. } = evidence
  var reasons: List<Reason> = [
    position_reason(evidence.credible_level, criteria),
    hosting_reason(evidence.hosting),
    fading_reason(fading, curve, criteria),
  ]

  if history.sighting is some(sighting) {
    reasons.push(sighting_reason(sighting, curve.event_time))
  }

  if history.imaging is some(imaging) { reasons.push(imaging_reason(imaging, curve.event_time)) }
  prove support_count(reasons) == shown_support_count(evidence, criteria)

  if reason_to_repeat(curve, criteria) is some(reason) { reasons.push(reason) }
  if evidence.variable_star is some(star) {
    reasons.push(Reason(:variable_star, wording.of_variable_star(star)))
  }

  // Noise can pass for fast fading in one filter, but hardly ever in two.
  if fading?.pace == :fast
      and is_repeated(curve, criteria)
      and are_any_two_separate(fast_filters, curve, criteria) {
    reasons.push(Reason(:fast_in_two_filters, wording.of_fast_filters(fast_filters)))
  }

  reasons
}

spec fn support_count(reasons: [Reason]) -> Int {
  reasons.count(reason => reason.finding is :plausible_host | :new_object | :fades_fast)
}

spec fn shown_support_count(evidence: Evidence, criteria: Criteria) -> Int {
  [Finding.plausible_host, :new_object, :fades_fast].count(
    finding => evidence.shows(finding, criteria)
  )
}

fn position_reason(credible_level: F64?, criteria: Criteria) -> Reason {
  level = credible_level else return Reason(:outside_region, wording.off_the_grid)
  is_inside = level < criteria.credible_region
  Reason(
    if is_inside { :inside_region } else { :outside_region },
    wording.of_position(is_inside, level, criteria.credible_region),
  )
}

fn sighting_reason(sighting: Sighting, event_time: Moment) -> Reason {
  finding: Finding = match sighting {
    :present(_) => :seen_before_event
    :glimpsed(_) => :glimpsed_before_event
  }

  Reason(finding, wording.of_sighting(sighting, event_time))
}

fn imaging_reason(imaging: Imaging, event_time: Moment) -> Reason {
  finding: Finding = match imaging {
    :absent(_) => :new_object
    :late(_) => :appeared_late
    :too_shallow(_) => :earlier_images_shallow
    :unknown => :no_earlier_image
  }

  Reason(finding, wording.of_imaging(imaging, event_time))
}

fn hosting_reason(hosting: Hosting) -> Reason {
  finding: Finding = match hosting {
    :plausible(_) => :plausible_host
    :disputed(_, _) => :host_disputed
    :wrong_distance(_) => :wrong_distance
    :unmeasured(_) => :host_distance_unknown
    :hostless => :no_known_host
  }

  Reason(finding, wording.of_hosting(hosting))
}

fn fading_reason(estimated: Fading?, curve: LightCurve, criteria: Criteria) -> Reason {
  finding: Finding = match estimated?.pace else :unclear {
    :too_fast => :fades_too_fast
    :fast => :fades_fast
    :slow => :fades_slowly
    :unclear => :fading_unknown
  }

  // Once a light curve can't count, a spectrum is all that could tell what the light is.
  if finding == :fading_unknown and curve.is_past_window(criteria) {
    return Reason { finding, detail: wording.too_late_to_measure, settled_by: :spectrum }
  }

  fading = estimated else return Reason(finding, wording.too_few_to_measure)
  Reason(finding, wording.of_fading(fading, curve.event_time))
}

// Until a light has been seen twice in one place, it may be an asteroid or a flaw in the image.
// Until a detection is confirmed, it may be only a poor subtraction of the galaxy under it.
fn reason_to_repeat(curve: LightCurve, criteria: Criteria) -> Reason? {
  proved require curve.is_in_order()
  claim (result is none) == (curve.is_seen_twice(criteria) and curve.is_confirmed(criteria))
  claim if result is some(reason) {
    reason.finding
      == if curve.since_event.is_empty() {
        Finding.not_seen_since_event
      } else if curve.is_seen_twice(criteria) {
        :unconfirmed
      } else {
        :seen_once
      }
  }

  first = curve.since_event.first()
    else return Reason(:not_seen_since_event, wording.not_seen_since_event)

  if not is_repeated(curve, criteria) {
    return Reason(:seen_once, wording.of_only_occasion(first, curve.event_time))
  }

  if curve.since_event.any(detection => is_confirmed(detection, criteria)) { return none }

  Reason(:unconfirmed, wording.unconfirmed)
}

fn is_repeated(curve: LightCurve, criteria: Criteria) -> Bool {
  proved require curve.is_in_order()
  claim result == curve.is_seen_twice(criteria)

  first = curve.since_event.first() else return false
  curve.since_event[1..].any(later => {
    later.image.time - first.image.time >= criteria.repeat_minutes * 1m
  })
}
