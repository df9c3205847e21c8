// Finds, by position, the other candidates and the variable stars that are the same light as a
// candidate. Either can rule it out.

import ./assessment { Source }
import ./criteria { Criteria }
import ./sky { Circle, arcsec_per_degree, cross_match, is_within }

spec fn is_same_light(candidate: Source, other: Source, criteria: Criteria) -> Bool {
  radius = criteria.match_radius_arcsec / 3600.0
  is_within(candidate.position, Circle { center: other.position, radius })
}

// The listing that gives a name its position.
pub spec fn first_listing(name: Str, candidates: [Source]) -> Source? {
  candidates.first_where(source => source.name == name)
}

// The names are those of all the other candidates within the match radius, and no more.
pub spec fn names_aliases(
  names: [Text],
  candidate: Source,
  candidates: [Source],
  criteria: Criteria,
) -> Bool {
  every name: Text {
    names.has(name)
      == (name != candidate.name
        and first_listing(name, candidates) is some(other)
        and is_same_light(candidate, other, criteria))
  }
}

// The star is within the match radius of the candidate, or of one of its other names.
spec fn matches_star(
  candidate: Source,
  star: Source,
  candidates: [Source],
  criteria: Criteria,
) -> Bool {
  is_same_light(candidate, star, criteria) or any name: Text {
    first_listing(name, candidates) is some(other)
      and is_same_light(candidate, other, criteria)
      and is_same_light(other, star, criteria)
  }
}

// The name is that of a star that the candidate matches, unless there's none.
pub spec fn names_star(
  name: Text?,
  candidate: Source,
  candidates: [Source],
  stars: [Source],
  criteria: Criteria,
) -> Bool {
  if name is none {
    every star in stars { not matches_star(candidate, star, candidates, criteria) }
  } else {
    any star in stars {
      name == star.name and matches_star(candidate, star, candidates, criteria)
    }
  }
}

// Each candidate's other names.
pub fn find_aliases(candidates: [Source], criteria: Criteria) -> List<List<Text>> {
  proved require candidates.all_distinct(source => source.name)
  claim result.size == candidates.size
  claim every at, names in result { names_aliases(names, candidates[at], candidates, criteria) }

  others = same_lights(candidates, candidates, criteria)
  prove every other in candidates {
    identical(first_listing(other.name, candidates), some(other))
  }

  List.filled_by(candidates.size, at => names_except(candidates[at].name, others[at]))
}

fn names_except(own: Str, sources: [Source]) -> List<Text> {
  claim every name: Text {
    result.has(name) == (name != own and sources.any(source => source.name == name))
  }

  sources.map(source => source.name).filter(name => name != own)
}

// The name of the nearest star that each candidate matches.
pub fn find_stars(candidates: [Source], stars: [Source], criteria: Criteria) -> List<Text?> {
  claim result.size == candidates.size
  claim every at, name in result { names_star(name, candidates[at], candidates, stars, criteria) }

  matched = same_lights(candidates, stars, criteria)
  List.filled_by(candidates.size, at => nearest_name(matched[at], candidates[at]))
}

fn nearest_name(stars: [Source], candidate: Source) -> Text? {
  claim if result is none { stars.is_empty() } else { stars.any(star => result == star.name) }

  stars.min_by(star => star.position.separation(candidate.position))?.name
}

fn same_lights(candidates: [Source], catalog: [Source], criteria: Criteria) -> List<List<Source>> {
  claim result.size == candidates.size
  claim every at, matched in result {
    identical(matched, catalog.filter(other => is_same_light(candidates[at], other, criteria)))
  }

  positions = candidates.map(candidate => candidate.position)
  cross_match(positions, catalog, other => match_circle(other, criteria))
}

pub fn match_circle(source: Source, criteria: Criteria) -> Circle {
  Circle { center: source.position, radius: criteria.match_radius_arcsec / arcsec_per_degree }
}
