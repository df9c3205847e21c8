// The verdict on one candidate, and the rules that every verdict follows.

part proofs/assessment

import ./criteria { Criteria }
import ./evidence { Evidence }
import ./flares { has_flare_pair }
import ./grading { Grade, Observation }
import ./grid { Grid }
import ./history { history_of }
import ./hosts { DistanceRange, Host, Surroundings }
import ./light_curve { LightCurve, same_reports_same_count }
import ./pace { fading_by_filter, fast_filters, lists_fast_fits, overall_fading }
import ./photometry { Limit, Report }
import ./reasons { grade_for }
import ./sky { Position }

pub data Event { name: Text, time: Moment, grid: Grid, distance: DistanceRange }

// A named point of light: a candidate, or a variable star.
pub data Source { name: Text, position: Position }

// What was found at a candidate's position.
pub data Nearby { aliases: List<Text>, variable_star: Text?, surroundings: Surroundings }

pub data Assessment {
  candidate: Source,
  aliases: List<Text>,  // Other candidates at the same position, whose reports were used too.
  hosts: List<Host>,
  evidence: Evidence,
  grade: Grade,
}

// `reports` are those of the candidate and its aliases.
pub fn assess(
  event: Event,
  candidate: Source,
  nearby: Nearby,
  reports: [Report],
  criteria: Criteria,
) -> Assessment {
  claim identical(result.candidate, candidate) and result.aliases == nearby.aliases
  claim result.evidence.variable_star == nearby.variable_star
  claim identical(result.surroundings(), nearby.surroundings)
  claim result.is_justified(event, criteria)
  claim if reports.all(report => result.is_about(report)) {
    result.follows_rules(reports, event.time, criteria)
  }

  curve = LightCurve(reports, event.time, criteria)
  history = history_of(curve, criteria)
  prove (history.sighting is some(:present(_)))
    == reports.any(report => report.is_detection_before(event.time, criteria.confirmed_error))
  prove (history.sighting is not none)
    == reports.any(report => report.is_detection_before(event.time, criteria.max_error))

  fadings = fading_by_filter(curve, criteria)
  evidence = Evidence {
    credible_level: event.grid.credible_level(candidate.position),
    variable_star: nearby.variable_star,
    history,
    hosting: nearby.surroundings.hosting,
    fading: overall_fading(fadings, curve, criteria),
    fast_filters: fast_filters(fadings),
    curve,
  }

  assessment = Assessment {
    candidate,
    aliases: nearby.aliases,
    hosts: nearby.surroundings.hosts,
    grade: grade_for(evidence, criteria),
    evidence,
  }

  prove if reports.all(report => assessment.is_about(report)) {
    assessment.cites_deep_images(reports, criteria)
  } by {
    cited_images_were_reported(assessment, reports, criteria)
  }

  assessment
}

// For a candidate that isn't ruled out.
pub fn Assessment.next(self) -> Observation {
  @grade.next else panic("only a candidate that's ruled out has no next observation")
}

pub spec fn Assessment.surroundings(self) -> Surroundings {
  Surroundings { hosts: @hosts, hosting: @evidence.hosting }
}

// The grade follows from the evidence. That has the credible level of the candidate's position, and
// rests on no image that's too shallow for the light curve.
pub spec fn Assessment.is_justified(self, event: Event, criteria: Criteria) -> Bool {
  opaque
  @evidence.justifies(@grade, criteria)
    and identical(@evidence.credible_level, event.grid.credible_level(@candidate.position))
    and @evidence.curve.is_in_order()
    and identical(
      @evidence.fading,
      overall_fading(fading_by_filter(@evidence.curve, criteria), @evidence.curve, criteria),
    )
    and (if has_flare_pair(@evidence.curve, criteria) { @grade.band is :low | :ruled_out })
    and lists_fast_fits(@evidence.fast_filters, @evidence.curve, criteria)
    and @evidence.history.judges_depth(@evidence.curve, criteria)
    and @evidence.history.excuses_no_lateness(@evidence.curve, criteria)
    and (if @evidence.fading is some(fading) { fading.judges_depth(@evidence.curve, criteria) })
}

// The rules in NOTES.md that are about one candidate, in terms of the reports as they came in.
pub spec fn Assessment.follows_rules(
  self,
  reports: [Report],
  event_time: Moment,
  criteria: Criteria,
) -> Bool {
  opaque
  was_seen_before = reports.any(report => {
    @is_about(report) and report.is_detection_before(event_time, criteria.confirmed_error)
  })

  was_glimpsed = not was_seen_before and reports.any(report => {
    @is_about(report) and report.is_detection_before(event_time, criteria.max_error)
  })

  is_confirmed = reports.any(report => {
    @is_about(report)
      and report.image.time >= event_time
      and report.reading is :detected(_, error)
      and error <= criteria.confirmed_error
  })

  is_called_new = @grade.reasons.any(reason => reason.finding == :new_object)
  is_called_late = @grade.reasons.any(reason => reason.finding == :appeared_late)
  is_called_too_fast = @grade.reasons.any(reason => reason.finding == :fades_too_fast)

  (@grade.band == :ruled_out) == (was_seen_before or @evidence.variable_star is not none)
    and (if @grade.band == :high { is_confirmed })
    and (@evidence.history.sighting is some(:present(_))) == was_seen_before
    and (@evidence.history.sighting is some(:glimpsed(_))) == was_glimpsed
    and is_called_new == (@evidence.history.imaging is some(:absent(_)))
    and is_called_late == (@evidence.history.imaging is some(:late(_)))
    and @cites_deep_images(reports, criteria)
    and is_called_too_fast == (@evidence.fading?.pace == :too_fast)
    and (if @evidence.fading is some(fading) { not fading.mistakes_noise_for_flare(criteria) })
    and @evidence.curve.event_time == event_time
    and @evidence.curve.counts_each_image_once(@own(reports), criteria)
    and not @grade.reasons.is_empty()
    and (@grade.next is none) == (@grade.band == :ruled_out)
}

spec fn Assessment.cites_deep_images(self, reports: [Report], criteria: Criteria) -> Bool {
  opaque
  (if @evidence.history.imaging is some(:absent(limit) | :late(limit)) {
    @is_deep_enough(limit, reports, criteria)
  })
    and (if @evidence.fading is some(fading) and fading.estimate is :at_least(_, limit) {
      @is_deep_enough(limit, reports, criteria)
    })
}

// The limit was really reported, and so was a detection that its image could have shown.
spec fn Assessment.is_deep_enough(
  self,
  limit: Limit,
  reports: [Report],
  criteria: Criteria,
) -> Bool {
  was_reported = reports.any(report => {
    @is_about(report) and report.image == limit.image and report.reading == :not_seen(limit.depth)
  })

  was_reported and reports.any(report => {
    @is_about(report)
      and report.image.filter == limit.image.filter
      and report.reading is :detected(magnitude, error)
      and magnitude + error + criteria.depth_margin < limit.depth
  })
}

pub spec fn Assessment.is_about(self, report: Report) -> Bool {
  report.candidate == @candidate.name or @aliases.has(report.candidate)
}

pub spec fn Assessment.own(self, reports: [Report]) -> [Report] {
  reports.filter(report => @is_about(report))
}
