// The verdict on one candidate. rules.stet spells out what `assess` claims of it.

part rules, proofs/assessment

import ./criteria { Criteria }
import ./evidence { Evidence }
import ./flares { has_flare_pair }
import ./grading { Finding, Grade, Observation }
import ./grid { Grid }
import ./history { history_of }
import ./hosts { DistanceRange, Host, Surroundings }
import ./light_curve { LightCurve, same_reports_same_count }
import ./pace { fading_by_filter, fast_filters, lists_fast_fits, overall_fading }
import ./photometry { Limit, MagnitudeGap, Report }
import ./reasons { grade_for }
import ./sky { Position }

pub data Event { name: Text, time: Moment, grid: Grid, distance: DistanceRange }

// A named point of light: a candidate, or a variable star.
pub data Source { name: Text, position: Position }

// What was found at a candidate's position.
pub data Nearby { aliases: List<Text>, variable_star: Text?, surroundings: Surroundings }

pub data Assessment {
  candidate: Source,
  aliases: List<Text>,  // Other candidates at the same position, whose reports were used too.
  hosts: List<Host>,
  evidence: Evidence,
  grade: Grade,
}

// `reports` are those of the candidate and its aliases.
pub fn assess(
  event: Event,
  candidate: Source,
  nearby: Nearby,
  reports: [Report],
  criteria: Criteria,
) -> Assessment {
  claim identical(result.candidate, candidate) and result.aliases == nearby.aliases
  claim result.evidence.variable_star == nearby.variable_star
  claim identical(result.surroundings(), nearby.surroundings)
  claim result.is_justified(event, criteria)
  claim if reports.all(report => result.is_about(report)) {
    result.follows_rules(reports, event.time, criteria)
  }

  curve = LightCurve(reports, event.time, criteria)
  history = history_of(curve, criteria)
  prove (history.sighting is some(:present(_)))
    == reports.any(report => report.is_detection_before(event.time, criteria.confirmed_error))
  prove (history.sighting is not none)
    == reports.any(report => report.is_detection_before(event.time, criteria.max_error))

  fadings = fading_by_filter(curve, criteria)
  evidence = Evidence {
    credible_level: event.grid.credible_level(candidate.position),
    variable_star: nearby.variable_star,
    history,
    hosting: nearby.surroundings.hosting,
    fading: overall_fading(fadings, curve, criteria),
    fast_filters: fast_filters(fadings),
    curve,
  }

  assessment = Assessment {
    candidate,
    aliases: nearby.aliases,
    hosts: nearby.surroundings.hosts,
    grade: grade_for(evidence, criteria),
    evidence,
  }

  prove if reports.all(report => assessment.is_about(report)) {
    assessment.cites_deep_images(reports, criteria)
  } by {
    cited_images_were_reported(assessment, reports, criteria)
  }

  assessment
}

// For a candidate that isn't ruled out.
pub fn Assessment.next(self) -> Observation {
  @grade.next else panic("only a candidate that's ruled out has no next observation")
}

pub spec fn Assessment.surroundings(self) -> Surroundings {
  Surroundings { hosts: @hosts, hosting: @evidence.hosting }
}

pub spec fn Assessment.is_about(self, report: Report) -> Bool {
  report.candidate == @candidate.name or @aliases.has(report.candidate)
}

pub spec fn Assessment.own(self, reports: [Report]) -> [Report] {
  reports.filter(report => @is_about(report))
}
