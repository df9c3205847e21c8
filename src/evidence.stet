// All that's known about one candidate, and a specification of the findings and the band that
// follow from it. reasons.stet is proved to meet that.

import ./criteria { Criteria }
import ./fading { Fading }
import ./filters { has_separate_filters }
import ./grading { Band, Finding, Grade }
import ./history { History }
import ./hosts { Hosting }
import ./light_curve { LightCurve }

pub data Evidence {
  credible_level: F64?,
  variable_star: Text?,
  curve: LightCurve,
  history: History,
  hosting: Hosting,
  fading: Fading?,
  fast_filters: List<Text>,  // Those whose fitted rate is fast, in order of name.
}

// What each finding means.
pub spec fn Evidence.shows(self, finding: Finding, criteria: Criteria) -> Bool {
  is_inside = @credible_level is some(level) and level < criteria.credible_region
  match finding {
    :inside_region => is_inside
    :outside_region => not is_inside
    :variable_star => @variable_star is not none
    :seen_before_event => @history.sighting is some(:present(_))
    :glimpsed_before_event => @history.sighting is some(:glimpsed(_))
    :new_object => @history.imaging is some(:absent(_))
    :appeared_late => @history.imaging is some(:late(_))
    :earlier_images_shallow => @history.imaging is some(:too_shallow(_))
    :no_earlier_image => @history.imaging is some(:unknown)
    :not_seen_since_event => @curve.since_event.is_empty()
    :seen_once => not @curve.since_event.is_empty() and not @curve.is_seen_twice(criteria)
    :unconfirmed => @curve.is_seen_twice(criteria) and not @curve.is_confirmed(criteria)
    :plausible_host => @hosting is :plausible(_)
    :host_disputed => @hosting is :disputed(_, _)
    :wrong_distance => @hosting is :wrong_distance(_)
    :host_distance_unknown => @hosting is :unmeasured(_)
    :no_known_host => @hosting is :hostless
    :fades_too_fast => @fading?.pace == :too_fast
    :fades_fast => @fading?.pace == :fast
    :fast_in_two_filters => @fading?.pace == :fast
      and @curve.is_seen_twice(criteria)
      and has_separate_filters(@fast_filters, @curve, criteria)
    :fades_slowly => @fading?.pace == :slow
    :fading_unknown => @fading is none or @fading?.pace == :unclear
  }
}

// The table of bands in README.md. It doesn't use the findings' effects, so that it checks them.
pub spec fn Evidence.band(self, criteria: Criteria) -> Band {
  if @shows(:seen_before_event, criteria) or @shows(:variable_star, criteria) { return :ruled_out }

  is_unlikely = @shows(:outside_region, criteria)
    or @shows(:wrong_distance, criteria)
    or @shows(:fades_slowly, criteria)
    or @shows(:fades_too_fast, criteria)
    or @shows(:appeared_late, criteria)
  if is_unlikely { return :low }
  if @shows(:fast_in_two_filters, criteria) and @curve.is_confirmed(criteria) { return :high }

  is_doubtful = @shows(:glimpsed_before_event, criteria)
    or not @curve.is_seen_twice(criteria)
    or not @curve.is_confirmed(criteria)
    or @shows(:host_disputed, criteria)
  if is_doubtful { return :medium }

  match (
    @shows(:plausible_host, criteria),
    @shows(:new_object, criteria),
    @shows(:fades_fast, criteria),
  ) {
    (true, true, _) | (true, _, true) | (_, true, true) => :high
    else => :medium
  }
}

// The grade has the table's band, and a reason for each finding that holds and for no other. A
// spectrum is asked of every high candidate, and never of a light that may not be real. A light
// curve is never asked of one whose reports are already too late to count.
pub spec fn Evidence.justifies(self, graded: Grade, criteria: Criteria) -> Bool {
  graded.band == @band(criteria)
    and (if graded.band == :high { graded.next == :spectrum })
    and (if graded.next == :spectrum {
      @curve.is_seen_twice(criteria) and @curve.is_confirmed(criteria)
    })
    and (if graded.next == :light_curve {
      every detection in @curve.since_event {
        detection.image.time - @curve.event_time <= criteria.fade_window_days * 24h
      }
    })
    and every finding: Finding {
      graded.reasons.any(reason => reason.finding == finding) == @shows(finding, criteria)
    }
}
