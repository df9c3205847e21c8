// All that's known about one candidate, and the reasons that it gives.

import ./criteria { Criteria }
import ./fading { Fading }
import ./filters { are_at_least_two, has_separate_filters }
import ./grading { Band, Finding, Grade, Reason, grade }
import ./history { History, Imaging, Sighting }
import ./hosts { Hosting }
import ./light_curve { LightCurve, is_confirmed }
import ./wording

pub data Evidence {
  credible_level: F64?,
  variable_star: Text?,
  curve: LightCurve,
  history: History,
  hosting: Hosting,
  fading: Fading?,
  fast_filters: List<Text>,  // Those whose fitted rate is fast, in order of name.
}

// What each finding means.
pub spec fn Evidence.shows(self, finding: Finding, criteria: Criteria) -> Bool {
  is_inside = @credible_level is some(level) and level < criteria.credible_region
  match finding {
    :inside_region => is_inside
    :outside_region => not is_inside
    :variable_star => @variable_star is not none
    :seen_before_event => @history.sighting is some(:present(_))
    :glimpsed_before_event => @history.sighting is some(:glimpsed(_))
    :new_object => @history.imaging is some(:absent(_))
    :appeared_late => @history.imaging is some(:late(_))
    :earlier_images_shallow => @history.imaging is some(:too_shallow(_))
    :no_earlier_image => @history.imaging is some(:unknown)
    :not_seen_since_event => @curve.since_event.is_empty()
    :seen_once => not @curve.since_event.is_empty() and not @curve.is_seen_twice(criteria)
    :unconfirmed => @curve.is_seen_twice(criteria) and not @curve.is_confirmed(criteria)
    :plausible_host => @hosting is :plausible(_)
    :host_disputed => @hosting is :disputed(_, _)
    :wrong_distance => @hosting is :wrong_distance(_)
    :host_distance_unknown => @hosting is :unmeasured(_)
    :no_known_host => @hosting is :hostless
    :fades_too_fast => @fading?.pace == :too_fast
    :fades_fast => @fading?.pace == :fast
    :fast_in_two_filters => @fading?.pace == :fast
      and @curve.is_seen_twice(criteria)
      and has_separate_filters(@fast_filters, @curve, criteria)
    :fades_slowly => @fading?.pace == :slow
    :fading_unknown => @fading is none or @fading?.pace == :unclear
  }
}

// The table of bands in README.md. It doesn't use the findings' effects, so that it checks them.
pub spec fn Evidence.band(self, criteria: Criteria) -> Band {
  if @shows(:seen_before_event, criteria) or @shows(:variable_star, criteria) { return :ruled_out }

  is_unlikely = @shows(:outside_region, criteria)
    or @shows(:wrong_distance, criteria)
    or @shows(:fades_slowly, criteria)
    or @shows(:fades_too_fast, criteria)
    or @shows(:appeared_late, criteria)
  if is_unlikely { return :low }
  if @shows(:fast_in_two_filters, criteria) and @curve.is_confirmed(criteria) { return :high }

  is_doubtful = @shows(:glimpsed_before_event, criteria)
    or not @curve.is_seen_twice(criteria)
    or not @curve.is_confirmed(criteria)
    or @shows(:host_disputed, criteria)
  if is_doubtful { return :medium }

  match (
    @shows(:plausible_host, criteria),
    @shows(:new_object, criteria),
    @shows(:fades_fast, criteria),
  ) {
    (true, true, _) | (true, _, true) | (_, true, true) => :high
    else => :medium
  }
}

// The grade has the table's band, and a reason for each finding that holds and for no other. A
// spectrum is asked of every high candidate, and never of a light that may not be real. A light
// curve is never asked of one whose reports are already too late to count.
pub spec fn Evidence.justifies(self, graded: Grade, criteria: Criteria) -> Bool {
  graded.band == @band(criteria)
    and (if graded.band == :high { graded.next == :spectrum })
    and (if graded.next == :spectrum {
      @curve.is_seen_twice(criteria) and @curve.is_confirmed(criteria)
    })
    and (if graded.next == :light_curve {
      every detection in @curve.since_event {
        detection.image.time - @curve.event_time <= criteria.fade_window_days * 24h
      }
    })
    and every finding: Finding {
      graded.reasons.any(reason => reason.finding == finding) == @shows(finding, criteria)
    }
}

pub fn Evidence.grade(self, criteria: Criteria) -> Grade {
  proved require @curve.is_in_order()
  claim @justifies(result, criteria)
  claim not result.reasons.is_empty()
  claim (result.next is none) == (result.band == :ruled_out)

  grade(@reasons(criteria))
}

fn Evidence.reasons(self, criteria: Criteria) -> List<Reason> {
  proved require @curve.is_in_order()
  claim not result.is_empty()
  claim every finding: Finding {
    result.any(reason => reason.finding == finding) == @shows(finding, criteria)
  }

  claim result.count(reason => reason.finding is :plausible_host | :new_object | :fades_fast)
    == [Finding.plausible_host, :new_object, :fades_fast].count(
      finding => @shows(finding, criteria)
    )

  var reasons: List<Reason> = [
    position_reason(@credible_level, criteria),
    hosting_reason(@hosting),
    fading_reason(@fading, @curve, criteria),
  ]

  if @history.sighting is some(sighting) {
    reasons.push(sighting_reason(sighting, @curve.event_time))
  }

  if @history.imaging is some(imaging) { reasons.push(imaging_reason(imaging, @curve.event_time)) }

  if reason_to_repeat(@curve, criteria) is some(reason) { reasons.push(reason) }
  if @variable_star is some(star) {
    reasons.push(Reason(:variable_star, wording.of_variable_star(star)))
  }

  // Noise can pass for fast fading in one filter, but hardly ever in two.
  if @fading?.pace == :fast
      and is_repeated(@curve, criteria)
      and are_at_least_two(@fast_filters, @curve, criteria) {
    reasons.push(Reason(:fast_in_two_filters, wording.of_fast_filters(@fast_filters)))
  }

  reasons
}

fn position_reason(credible_level: F64?, criteria: Criteria) -> Reason {
  level = credible_level else return Reason(:outside_region, wording.off_the_grid)
  is_inside = level < criteria.credible_region
  Reason(
    if is_inside { :inside_region } else { :outside_region },
    wording.of_position(is_inside, level, criteria.credible_region),
  )
}

fn sighting_reason(sighting: Sighting, event_time: Moment) -> Reason {
  finding: Finding = match sighting {
    :present(_) => :seen_before_event
    :glimpsed(_) => :glimpsed_before_event
  }

  Reason(finding, wording.of_sighting(sighting, event_time))
}

fn imaging_reason(imaging: Imaging, event_time: Moment) -> Reason {
  finding: Finding = match imaging {
    :absent(_) => :new_object
    :late(_) => :appeared_late
    :too_shallow(_) => :earlier_images_shallow
    :unknown => :no_earlier_image
  }

  Reason(finding, wording.of_imaging(imaging, event_time))
}

fn hosting_reason(hosting: Hosting) -> Reason {
  finding: Finding = match hosting {
    :plausible(_) => :plausible_host
    :disputed(_, _) => :host_disputed
    :wrong_distance(_) => :wrong_distance
    :unmeasured(_) => :host_distance_unknown
    :hostless => :no_known_host
  }

  Reason(finding, wording.of_hosting(hosting))
}

fn fading_reason(estimated: Fading?, curve: LightCurve, criteria: Criteria) -> Reason {
  finding: Finding = match estimated?.pace else :unclear {
    :too_fast => :fades_too_fast
    :fast => :fades_fast
    :slow => :fades_slowly
    :unclear => :fading_unknown
  }

  // Once a light curve can't count, a spectrum is all that could tell what the light is.
  if finding == :fading_unknown and curve.is_past_window(criteria) {
    return Reason { finding, detail: wording.too_late_to_measure, settled_by: :spectrum }
  }

  fading = estimated else return Reason(finding, wording.too_few_to_measure)
  Reason(finding, wording.of_fading(fading, curve.event_time))
}

// Until a light has been seen twice in one place, it may be an asteroid or a flaw in the image.
// Until a detection is confirmed, it may be only a poor subtraction of the galaxy under it.
fn reason_to_repeat(curve: LightCurve, criteria: Criteria) -> Reason? {
  proved require curve.is_in_order()
  claim (result is none) == (curve.is_seen_twice(criteria) and curve.is_confirmed(criteria))
  claim if result is some(reason) {
    reason.finding
      == if curve.since_event.is_empty() {
        Finding.not_seen_since_event
      } else if curve.is_seen_twice(criteria) {
        :unconfirmed
      } else {
        :seen_once
      }
  }

  first = curve.since_event.first()
    else return Reason(:not_seen_since_event, wording.not_seen_since_event)

  if not is_repeated(curve, criteria) {
    return Reason(:seen_once, wording.of_only_occasion(first, curve.event_time))
  }

  if curve.since_event.any(detection => is_confirmed(detection, criteria)) { return none }

  Reason(:unconfirmed, wording.unconfirmed)
}

fn is_repeated(curve: LightCurve, criteria: Criteria) -> Bool {
  proved require curve.is_in_order()
  claim result == curve.is_seen_twice(criteria)

  first = curve.since_event.first() else return false
  curve.since_event[1..].any(later => {
    later.image.time - first.image.time >= criteria.repeat_minutes * 1m
  })
}
