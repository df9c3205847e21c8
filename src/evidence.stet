// All that's known about one candidate, and the reasons that it gives, in an observer's words.

import ./criteria { Criteria }
import ./fading { Fading, days }
import ./filters { are_at_least_two, has_separate_filters }
import ./grading { Band, Finding, Grade, Reason, grade }
import ./history { History, Imaging, Sighting }
import ./hosts { Host, Hosting, Overlap }
import ./light_curve { LightCurve, is_confirmed }
import ./photometry { Detection, Image, Limit }

pub data Evidence {
  credible_level: F64?,
  variable_star: Text?,
  curve: LightCurve,
  history: History,
  hosting: Hosting,
  fading: Fading?,
  fast_filters: List<Text>,  // Those whose fitted rate is fast, in order of name.
}

// What each finding means.
pub spec fn Evidence.shows(self, finding: Finding, criteria: Criteria) -> Bool {
  is_inside = @credible_level is some(level) and level < criteria.credible_region
  match finding {
    :inside_region => is_inside
    :outside_region => not is_inside
    :variable_star => @variable_star is not none
    :seen_before_event => @history.sighting is some(:present(_))
    :glimpsed_before_event => @history.sighting is some(:glimpsed(_))
    :new_object => @history.imaging is some(:absent(_))
    :appeared_late => @history.imaging is some(:late(_))
    :earlier_images_shallow => @history.imaging is some(:too_shallow(_))
    :no_earlier_image => @history.imaging is some(:unknown)
    :not_seen_since_event => @curve.since_event.is_empty()
    :seen_once => not @curve.since_event.is_empty() and not @curve.is_seen_twice(criteria)
    :unconfirmed => @curve.is_seen_twice(criteria) and not @curve.is_confirmed(criteria)
    :plausible_host => @hosting is :plausible(_)
    :host_disputed => @hosting is :disputed(_, _)
    :wrong_distance => @hosting is :wrong_distance(_)
    :host_distance_unknown => @hosting is :unmeasured(_)
    :no_known_host => @hosting is :hostless
    :fades_too_fast => @fading?.pace == :too_fast
    :fades_fast => @fading?.pace == :fast
    :fast_in_two_filters => @fading?.pace == :fast
      and @curve.is_seen_twice(criteria)
      and has_separate_filters(@fast_filters, @curve, criteria)
    :fades_slowly => @fading?.pace == :slow
    :fading_unknown => @fading is none or @fading?.pace == :unclear
  }
}

// The table of bands in README.md. It doesn't use the findings' effects, so that it checks them.
pub spec fn Evidence.band(self, criteria: Criteria) -> Band {
  if @shows(:seen_before_event, criteria) or @shows(:variable_star, criteria) { return :ruled_out }

  is_unlikely = @shows(:outside_region, criteria)
    or @shows(:wrong_distance, criteria)
    or @shows(:fades_slowly, criteria)
    or @shows(:fades_too_fast, criteria)
    or @shows(:appeared_late, criteria)
  if is_unlikely { return :low }
  if @shows(:fast_in_two_filters, criteria) and @curve.is_confirmed(criteria) { return :high }

  is_doubtful = @shows(:glimpsed_before_event, criteria)
    or not @curve.is_seen_twice(criteria)
    or not @curve.is_confirmed(criteria)
    or @shows(:host_disputed, criteria)
  if is_doubtful { return :medium }

  match (
    @shows(:plausible_host, criteria),
    @shows(:new_object, criteria),
    @shows(:fades_fast, criteria),
  ) {
    (true, true, _) | (true, _, true) | (_, true, true) => :high
    else => :medium
  }
}

// The grade has the table's band, and a reason for each finding that holds and for no other. A
// spectrum is asked of every high candidate, and never of a light that may not be real. A light
// curve is never asked of one whose reports are already too late to count.
pub spec fn Evidence.justifies(self, graded: Grade, criteria: Criteria) -> Bool {
  graded.band == @band(criteria)
    and (if graded.band == :high { graded.next == :spectrum })
    and (if graded.next == :spectrum {
      @curve.is_seen_twice(criteria) and @curve.is_confirmed(criteria)
    })
    and (if graded.next == :light_curve {
      every detection in @curve.since_event {
        detection.image.time - @curve.event_time <= criteria.fade_window_days * 24h
      }
    })
    and every finding: Finding {
      graded.reasons.any(reason => reason.finding == finding) == @shows(finding, criteria)
    }
}

pub fn Evidence.grade(self, criteria: Criteria) -> Grade {
  proved require @curve.is_in_order()
  claim @justifies(result, criteria)
  claim not result.reasons.is_empty()
  claim (result.next is none) == (result.band == :ruled_out)

  grade(@reasons(criteria))
}

fn Evidence.reasons(self, criteria: Criteria) -> List<Reason> {
  proved require @curve.is_in_order()
  claim not result.is_empty()
  claim every finding: Finding {
    result.any(reason => reason.finding == finding) == @shows(finding, criteria)
  }

  claim result.count(reason => reason.finding is :plausible_host | :new_object | :fades_fast)
    == [Finding.plausible_host, :new_object, :fades_fast].count(
      finding => @shows(finding, criteria)
    )

  var reasons: List<Reason> = [
    position_reason(@credible_level, criteria),
    hosting_reason(@hosting),
    fading_reason(@fading, @curve, criteria),
  ]

  if @history.sighting is some(sighting) {
    reasons.push(earlier_sighting_reason(sighting, @curve.event_time))
  }

  if @history.imaging is some(imaging) { reasons.push(imaging_reason(imaging, @curve.event_time)) }

  if sightings_reason(@curve, criteria) is some(reason) { reasons.push(reason) }
  if @variable_star is some(star) {
    reasons.push(Reason(:variable_star, "matches the variable star {star}"))
  }

  // Noise can pass for fast fading in one filter, but hardly ever in two.
  if @fading?.pace == :fast
      and is_repeated(@curve, criteria)
      and are_at_least_two(@fast_filters, @curve, criteria) {
    reasons.push(Reason(:fast_in_two_filters, "fades fast in {show_list(@fast_filters)}"))
  }

  reasons
}

fn position_reason(credible_level: F64?, criteria: Criteria) -> Reason {
  level =
    credible_level else return Reason(:outside_region, "the grid gives its position no probability")

  region = "the {percent(criteria.credible_region)} region, at the {percent(level)} level"
  if level < criteria.credible_region {
    Reason(:inside_region, "inside {region}")
  } else {
    Reason(:outside_region, "outside {region}")
  }
}

fn earlier_sighting_reason(sighting: Sighting, event_time: Moment) -> Reason {
  match sighting {
    :present(detection) =>
      Reason(:seen_before_event, "seen at {show_detection(detection, event_time)}")
    :glimpsed(detection) =>
      Reason(:glimpsed_before_event, "perhaps seen at {show_detection(detection, event_time)}")
  }
}

fn imaging_reason(imaging: Imaging, event_time: Moment) -> Reason {
  match imaging {
    :absent(limit) => Reason(:new_object, "absent down to {show_limit(limit, event_time)}")
    :late(limit) =>
      Reason(:appeared_late, "appeared too late: absent down to {show_limit(limit, event_time)}")
    :too_shallow(limit) => Reason(
      :earlier_images_shallow,
      "earlier images are too shallow: the deepest reached {show_limit(limit, event_time)}",
    )
    :unknown => Reason(:no_earlier_image, "no recent image can be compared with its discovery")
  }
}

fn hosting_reason(hosting: Hosting) -> Reason {
  match hosting {
    :plausible(host) => Reason(:plausible_host, show_host(host))
    :disputed(host, rival) =>
      Reason(:host_disputed, "{show_host(host)}, but only {show_overlap(rival)}")
    :wrong_distance(overlap) =>
      Reason(:wrong_distance, "{show_overlap(overlap)}, which is outside the event's range")
    :unmeasured(overlap) => Reason(:host_distance_unknown, show_overlap(overlap))
    :hostless => Reason(:no_known_host, "no listed galaxy is a plausible host")
  }
}

fn fading_reason(estimated: Fading?, curve: LightCurve, criteria: Criteria) -> Reason {
  fading = estimated else return unknown_fading_reason(
    "too few reports in any one filter to measure fading",
    curve,
    criteria,
  )

  change = show_fading(fading, curve.event_time)
  match fading.pace {
    :too_fast => Reason(:fades_too_fast, "too fast for a counterpart: {change}")
    :fast => Reason(:fades_fast, change)
    :slow => Reason(:fades_slowly, "too slow for a counterpart: {change}")
    :unclear =>
      unknown_fading_reason("too early or too uncertain to judge: {change}", curve, criteria)
  }
}

// Once a light curve can't count, a spectrum is all that could tell what the light is.
fn unknown_fading_reason(take detail: Text, curve: LightCurve, criteria: Criteria) -> Reason {
  if curve.is_past_window(criteria) {
    Reason { finding: :fading_unknown, detail: "too late to measure fading", settled_by: :spectrum }
  } else {
    Reason(:fading_unknown, detail)
  }
}

// Until a light has been seen twice in one place, it may be an asteroid or a flaw in the image.
// Until a detection is confirmed, it may be only a poor subtraction of the galaxy under it.
fn sightings_reason(curve: LightCurve, criteria: Criteria) -> Reason? {
  proved require curve.is_in_order()
  claim (result is none) == (curve.is_seen_twice(criteria) and curve.is_confirmed(criteria))
  claim if result is some(reason) {
    reason.finding
      == if curve.since_event.is_empty() {
        Finding.not_seen_since_event
      } else if curve.is_seen_twice(criteria) {
        :unconfirmed
      } else {
        :seen_once
      }
  }

  first = curve.since_event.first()
    else return Reason(:not_seen_since_event, "no detection since the event is reported")

  if not is_repeated(curve, criteria) {
    return Reason(
      :seen_once,
      "seen on one occasion only, at {show_detection(first, curve.event_time)}",
    )
  }

  if curve.since_event.any(detection => is_confirmed(detection, criteria)) { return none }

  Reason(:unconfirmed, "no detection since the event is confirmed")
}

fn is_repeated(curve: LightCurve, criteria: Criteria) -> Bool {
  proved require curve.is_in_order()
  claim result == curve.is_seen_twice(criteria)

  first = curve.since_event.first() else return false
  curve.since_event[1..].any(later => {
    later.image.time - first.image.time >= criteria.repeat_minutes * 1m
  })
}

// As in "g, i and r".
fn show_list(names: [Text]) -> Text {
  require names.size >= 2

  last = names.size - 1
  "{names[..last].join(", ")} and {names[last]}"
}

fn show_fading(fading: Fading, event_time: Moment) -> Text {
  match fading.estimate {
    :fitted(slope) => {
      verb = if slope.value < 0.0 { "brightens" } else { "fades" }
      rate = "{slope.value.abs().to_fixed(2)} ± {slope.error.to_fixed(2)}"
      "{verb} {rate} mag/day in {fading.filter}"
    }
    :at_least(rate, limit) =>
      "fades at least {rate.to_fixed(2)} mag/day, to below {show_limit(limit, event_time)}"
  }
}

fn show_detection(detection: Detection, event_time: Moment) -> Text {
  brightness = "{F64(detection.magnitude).to_fixed(2)} ± {F64(detection.error).to_fixed(2)}"
  "{brightness} {show_image(detection.image, event_time)}"
}

fn show_limit(limit: Limit, event_time: Moment) -> Text {
  "{F64(limit.depth).to_fixed(2)} {show_image(limit.image, event_time)}"
}

fn show_image(image: Image, event_time: Moment) -> Text {
  gap = if image.time < event_time {
    "{show_duration(event_time - image.time)} before"
  } else {
    "{show_duration(image.time - event_time)} after"
  }

  "in {image.filter} ({image.telescope}, {gap} the event)"
}

fn show_duration(duration: Duration) -> Text {
  if duration < 2h {
    return "{(duration.float_seconds() / 60.0).to_fixed(1)} minutes"
  }

  if duration < 48h {
    return "{(duration.float_seconds() / 3600.0).to_fixed(1)} hours"
  }

  "{days(duration).to_fixed(1)} days"
}

fn show_host(host: Host) -> Text {
  "{host.offset_kpc.to_fixed(1)} kpc from {host.galaxy} at {host.distance_mpc.to_fixed(1)} Mpc"
}

fn show_overlap(overlap: Overlap) -> Text {
  distance = if overlap.distance_mpc is some(mpc) {
    "{mpc.to_fixed(1)} Mpc"
  } else {
    "an unknown distance"
  }

  "{overlap.offset_arcsec.to_fixed(1)} arcsec from {overlap.galaxy} at {distance}"
}

fn percent(fraction: F64) -> Text { "{(fraction * 100.0).round_to(1)}%" }
