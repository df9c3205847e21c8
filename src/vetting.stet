// The library's entry point: `vet` grades all the candidates for one gravitational wave event.

part duplicates, proofs/duplicates

import ./assessment { Assessment, Event, Nearby, Source, assess, only_own_reports_matter }
import ./criteria { Criteria }
import ./filters { is_copied_from }
import ./hosts { Galaxy, find_hosts }
import ./light_curve { copies_change_no_curve, counted_images_are_apart, is_padded_with_copies }
import ./matching {
  find_aliases, find_stars, first_listing, match_circle, names_aliases, names_star, pooled,
  same_listings_same_star,
}
import ./pace { has_fast_fit }
import ./photometry { Report, distinct_reports, same_reports_same_list }

pub data Catalogs { galaxies: List<Galaxy> = [], variable_stars: List<Source> = [] }

pub type Refusal =
  | grid_too_small(total: F64, region: F64)
  | two_positions(candidate: Text)
  | unknown_candidate(Text)  // Skipping its reports could hide a detection before the event.

Refusal is Shown {
  fn text(self) -> Text {
    match self {
      :grid_too_small(total, region) =>
        "the grid's probabilities add up to {total.to_fixed(3)}, but credible_region is {region}"
      :two_positions(name) => "the candidate {name} is listed at two different positions"
      :unknown_candidate(name) => "there's a report of {name}, which isn't a listed candidate"
    }
  }
}

// Returns one assessment for each candidate, best band first, and by name within a band.
pub fn vet(
  event: Event,
  candidates: [Source],
  reports: [Report],
  catalogs: Catalogs,
  criteria: Criteria,
) -> List<Assessment> {
  claim succeeds == is_consistent(event, candidates, reports, criteria)
  claim if succeeds { has_each_once(result, candidates) }
  claim if succeeds {
    every each in result { is_matched(each, event, candidates, catalogs, criteria) }
  }

  claim if succeeds {
    every each in result { each.is_justified(event, criteria) }
  }

  claim if succeeds {
    every each in result { each.follows_rules(reports, event.time, criteria) }
  }

  distinct = distinct_reports(reports)
  assessments = vet_distinct(event, candidates, distinct, catalogs, criteria)
  prove every each in assessments { each.follows_rules(reports, event.time, criteria) } by {
    only_own_reports_matter(each, distinct, reports, event.time, criteria)
  }

  assessments
}

// Input like this is accepted, and any other is refused.
spec fn is_consistent(
  event: Event,
  candidates: [Source],
  reports: [Report],
  criteria: Criteria,
) -> Bool {
  event.grid.covers(criteria.credible_region)
    and positions_agree(candidates, criteria)
    and every report in reports {
      any source in candidates { source.name == report.candidate }
    }
}

// Each later listing of a name is within the match radius of its first.
spec fn positions_agree(candidates: [Source], criteria: Criteria) -> Bool {
  every at, source in candidates {
    if first_listing(source.name, candidates[..at]) is some(first) {
      first.position.separation(source.position) <= criteria.match_radius_arcsec / 3600.0
    }
  }
}

// Every candidate appears exactly once, and so in exactly one band (rule 3 in NOTES.md).
spec fn has_each_once(assessments: [Assessment], candidates: [Source]) -> Bool {
  assessments.all_distinct(each => each.candidate.name)
    and (every candidate in candidates {
      any each in assessments { each.candidate.name == candidate.name }
    })
    and (every each in assessments {
      any candidate in candidates { each.candidate.name == candidate.name }
    })
}

// Its position, other names, variable star and galaxies are those that the input gives it.
spec fn is_matched(
  each: Assessment,
  event: Event,
  candidates: [Source],
  catalogs: Catalogs,
  criteria: Criteria,
) -> Bool {
  identical(first_listing(each.candidate.name, candidates), some(each.candidate))
    and names_aliases(each.aliases, each.candidate, candidates, criteria)
    and names_star(
      each.evidence.variable_star, each.candidate, candidates, catalogs.variable_stars, criteria,
    )
    and each.surroundings()
      .are_of(each.candidate.position, catalogs.galaxies, event.distance, criteria)
}

fn vet_distinct(
  event: Event,
  candidates: [Source],
  reports: [Report],
  catalogs: Catalogs,
  criteria: Criteria,
) -> List<Assessment> {
  claim succeeds == is_consistent(event, candidates, reports, criteria)
  claim if succeeds { has_each_once(result, candidates) }
  claim if succeeds {
    every each in result { is_matched(each, event, candidates, catalogs, criteria) }
  }

  claim if succeeds {
    every each in result { each.is_justified(event, criteria) }
  }

  claim if succeeds {
    every each in result { each.follows_rules(reports, event.time, criteria) }
  }

  if not event.grid.covers(criteria.credible_region) {
    fail Refusal.grid_too_small(event.grid.total, criteria.credible_region)
  }

  check_positions(candidates, criteria)
  check_names(reports, candidates)

  distinct = distinct_candidates(candidates)
  assessments = assess_all(event, distinct, reports, catalogs, criteria)
  prove every each in assessments { is_matched(each, event, candidates, catalogs, criteria) } by {
    same_listings_same_star(
      each.evidence.variable_star, each.candidate, distinct, candidates, catalogs.variable_stars,
      criteria,
    )
  }

  assessments.sorted_by(assessment => Int(assessment.grade.band))
}

// A name may be listed again, with a position that matches its first.
fn check_positions(candidates: [Source], criteria: Criteria) {
  claim succeeds == positions_agree(candidates, criteria)

  var firsts = Map<Text, Source>()
  for at, source in candidates {
    invariant every name: Text {
      identical(firsts.get(name), first_listing(name, candidates[..at]))
    }

    if firsts.get(source.name) is some(first) {
      if not match_circle(first, criteria).holds(source.position) {
        fail Refusal.two_positions(source.name)
      }
    } else {
      firsts[source.name] = source
    }
  }
}

fn check_names(reports: [Report], candidates: [Source]) {
  names = Set.of(candidates.map(candidate => candidate.name))
  if reports.first_where(report => not names.has(report.candidate)) is some(stray) {
    fail Refusal.unknown_candidate(stray.candidate)
  }
}

// The first listing of each name, in order of name.
fn distinct_candidates(candidates: [Source]) -> List<Source> {
  claim result.all_distinct(source => source.name)
  claim every candidate in candidates {
    any kept in result { kept.name == candidate.name }
  }

  claim every kept in result {
    any candidate in candidates { kept.name == candidate.name }
  }

  claim every name: Text {
    identical(first_listing(name, result), first_listing(name, candidates))
  }

  var listed = candidates.sorted_by(source => source.name)
  listed.dedup_by(source => source.name)
  listed
}

fn assess_all(
  event: Event,
  candidates: [Source],
  reports: [Report],
  catalogs: Catalogs,
  criteria: Criteria,
) -> List<Assessment> {
  proved require candidates.all_distinct(source => source.name)
  claim result.size == candidates.size
  claim every at, each in result { identical(each.candidate, candidates[at]) }
  claim every each in result { is_matched(each, event, candidates, catalogs, criteria) }
  claim every each in result { each.is_justified(event, criteria) }
  claim every each in result { each.follows_rules(reports, event.time, criteria) }

  aliases = find_aliases(candidates, criteria)
  stars = find_stars(candidates, aliases, catalogs.variable_stars, criteria)
  positions = candidates.map(candidate => candidate.position)
  surroundings = find_hosts(positions, catalogs.galaxies, event.distance, criteria)
  reports_by_name = reports.group_by(report => report.candidate)

  var assessments = List<Assessment>()
  for at, candidate in candidates {
    own = pooled(aliases[at] + [candidate.name], reports_by_name)
    nearby = Nearby {
      aliases: aliases[at],
      variable_star: stars[at],
      surroundings: surroundings[at],
    }

    assessment = assess(event, candidate, nearby, own, criteria)
    prove every report: Report {
      own.has(report) == (reports.has(report) and assessment.is_about(report))
    }

    proof only_own_reports_matter(assessment, own, reports, event.time, criteria)
    assessments.push(assessment)
  }

  assessments
}
