// The library's entry point: `vet` grades all the candidates for one gravitational wave event.

import ./criteria { Criteria }
import ./evidence { Evidence }
import ./fading { fading_of }
import ./grading { Band, Grade, grade }
import ./grid { Grid }
import ./history { history_of }
import ./hosts { DistanceRange, Galaxy, Host, find_hosts }
import ./light_curve { LightCurve }
import ./photometry { Report, distinct_reports }
import ./sky { Circle, Position, arcsec_per_degree, cross_match }

pub data Event { name: Text, time: Moment, grid: Grid, distance: DistanceRange }

// A named point of light: a candidate, or a variable star.
pub data Source { name: Text, position: Position }

pub data Catalogs { galaxies: List<Galaxy> = [], variable_stars: List<Source> = [] }

pub data Assessment {
  candidate: Source,
  aliases: List<Text>,  // Other candidates at the same position, whose reports were used too.
  hosts: List<Host>,
  evidence: Evidence,
  grade: Grade,
}

pub type Refusal =
  | grid_too_small(total: F64, region: F64)
  | two_positions(candidate: Text)
  | unknown_candidate(Text)  // Skipping its reports could hide a detection before the event.

Refusal is Shown {
  fn text(self) -> Text {
    match self {
      :grid_too_small(total, region) =>
        "the grid's probabilities add up to {total.to_fixed(3)}, but credible_region is {region}"
      :two_positions(name) => "the candidate {name} is listed at two different positions"
      :unknown_candidate(name) => "there's a report of {name}, which isn't a listed candidate"
    }
  }
}

// Returns one assessment for each candidate, best band first, and by name within a band.
pub fn vet(
  event: Event,
  candidates: [Source],
  reports: [Report],
  catalogs: Catalogs,
  criteria: Criteria,
) -> List<Assessment> {
  if not event.grid.covers(criteria.credible_region) {
    fail Refusal.grid_too_small(event.grid.total, criteria.credible_region)
  }

  listed = distinct_candidates(candidates, criteria)
  distinct = distinct_reports(reports)
  names = Set.of(listed.map(candidate => candidate.name))
  if distinct.first_where(report => not names.has(report.candidate)) is some(stray) {
    fail Refusal.unknown_candidate(stray.candidate)
  }

  assess_all(event, listed, distinct, catalogs, criteria)
    .sorted_by(assessment => Int(assessment.grade.band))
}

// Each name once, in order. A name may be listed again with a position that matches.
fn distinct_candidates(candidates: [Source], criteria: Criteria) -> List<Source> {
  var listed =
    candidates.sorted_by(source => (source.name[..], source.position.dec, source.position.ra))
  for listings in listed.chunks_by(source => source.name[..]) {
    Circle { center, radius } = match_circle(listings[0], criteria)
    if listings.any(other => center.separation(other.position) > radius) {
      fail Refusal.two_positions(listings[0].name)
    }
  }

  listed.dedup_by(source => source.name[..])
  listed
}

fn assess_all(
  event: Event,
  candidates: [Source],
  reports: [Report],
  catalogs: Catalogs,
  criteria: Criteria,
) -> List<Assessment> {
  positions = candidates.map(candidate => candidate.position)
  neighbors = cross_match(positions, candidates, other => match_circle(other, criteria))
  stars = cross_match(positions, catalogs.variable_stars, star => match_circle(star, criteria))
  surroundings = find_hosts(positions, catalogs.galaxies, event.distance, criteria)
  reports_by_name = reports.group_by(report => report.candidate)

  List.filled_by(candidates.size, at => {
    candidate = candidates[at]
    aliases = neighbors[at].map(other => other.name).filter(name => name != candidate.name)
    curve =
      LightCurve(pooled_reports(candidate.name, aliases, reports_by_name), event.time, criteria)
    evidence = Evidence {
      credible_level: event.grid.credible_level(candidate.position),
      variable_star: stars[at].min_by(
        star => (star.position.separation(candidate.position), star.name[..])
      )?.name,
      history: history_of(curve, criteria),
      hosting: surroundings[at].hosting,
      fading: fading_of(curve, criteria),
      curve,
    }

    graded = grade(evidence.reasons(criteria))
    Assessment { candidate, aliases, hosts: surroundings[at].hosts, evidence, grade: graded }
  })
}

// Each survey names a light for itself, so its history may be under another candidate's name.
fn pooled_reports(name: Str, aliases: [Text], by_name: Map<Text, List<Report>>) -> List<Report> {
  var pooled = List<Report>()
  if by_name.get(name) is some(own) { pooled.extend(own) }
  for alias in aliases {
    if by_name.get(alias) is some(theirs) { pooled.extend(theirs) }
  }

  pooled
}

fn match_circle(source: Source, criteria: Criteria) -> Circle {
  Circle { center: source.position, radius: criteria.match_radius_arcsec / arcsec_per_degree }
}
