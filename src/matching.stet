// Finds, by position, the other candidates and the variable stars that are the same light as a
// candidate. Either can rule it out.

part proofs/matching

import ./assessment { Source }
import ./criteria { Criteria }
import ./sky { Circle, arcsec_per_degree, cross_match, is_within }

spec fn is_same_light(candidate: Source, other: Source, criteria: Criteria) -> Bool {
  radius = criteria.match_radius_arcsec / 3600.0
  is_within(candidate.position, Circle { center: other.position, radius })
}

// The listing that gives a name its position.
pub spec fn first_listing(name: Str, candidates: [Source]) -> Source? {
  candidates.first_where(source => source.name == name)
}

// The names are those of all the other candidates within the match radius, and no more.
pub spec fn names_aliases(
  names: [Text],
  candidate: Source,
  candidates: [Source],
  criteria: Criteria,
) -> Bool {
  every name: Text {
    names.has(name)
      == (name != candidate.name
        and first_listing(name, candidates) is some(other)
        and is_same_light(candidate, other, criteria))
  }
}

// The star is within the match radius of the candidate, or of one of its other names.
spec fn matches_star(
  candidate: Source,
  star: Source,
  candidates: [Source],
  criteria: Criteria,
) -> Bool {
  opaque
  is_same_light(candidate, star, criteria) or any name: Text {
    first_listing(name, candidates) is some(other)
      and is_same_light(candidate, other, criteria)
      and is_same_light(other, star, criteria)
  }
}

spec fn is_nearer(star: Source, other: Source, candidate: Source) -> Bool {
  star.position.separation(candidate.position) < other.position.separation(candidate.position)
}

// The name is that of the nearest star that the candidate matches, unless there's none.
pub spec fn names_star(
  name: Text?,
  candidate: Source,
  candidates: [Source],
  stars: [Source],
  criteria: Criteria,
) -> Bool {
  opaque
  if name is none {
    every star in stars { not matches_star(candidate, star, candidates, criteria) }
  } else {
    any star in stars {
      name == star.name
        and matches_star(candidate, star, candidates, criteria)
        and every other in stars {
          if is_nearer(other, star, candidate) {
            not matches_star(candidate, other, candidates, criteria)
          }
        }
    }
  }
}

// Each candidate's other names.
pub fn find_aliases(candidates: [Source], criteria: Criteria) -> List<List<Text>> {
  proved require candidates.all_distinct(source => source.name)
  claim result.size == candidates.size
  claim every at, names in result { names_aliases(names, candidates[at], candidates, criteria) }

  others = same_lights(candidates, candidates, criteria)
  prove every other in candidates {
    identical(first_listing(other.name, candidates), some(other))
  }

  List.filled_by(candidates.size, at => names_except(candidates[at].name, others[at]))
}

fn names_except(own: Str, sources: [Source]) -> List<Text> {
  claim every name: Text {
    result.has(name) == (name != own and sources.any(source => source.name == name))
  }

  sources.map(source => source.name).filter(name => name != own)
}

// The name of the nearest star that each candidate matches, under its own name or another.
pub fn find_stars(
  candidates: [Source],
  aliases: [List<Text>],
  stars: [Source],
  criteria: Criteria,
) -> List<Text?> {
  proved require candidates.all_distinct(source => source.name), aliases.size == candidates.size
  proved require every at, names in aliases {
    names_aliases(names, candidates[at], candidates, criteria)
  }

  claim result.size == candidates.size
  claim every at, name in result {
    names_star(name, candidates[at], candidates, stars, criteria)
  }

  by_name = stars_by_name(candidates, stars, criteria)
  List.filled_by(candidates.size, at => {
    matched = pooled(aliases[at] + [candidates[at].name], by_name)
    name = nearest_name(matched, candidates[at])
    proof pooled_stars_match(
      matched,
      candidates[at],
      aliases[at],
      by_name,
      candidates,
      stars,
      criteria,
    )
    proof nearest_is_named(name, matched, candidates[at], candidates, stars, criteria)
    name
  })
}

fn stars_by_name(
  candidates: [Source],
  stars: [Source],
  criteria: Criteria,
) -> Map<Text, List<Source>> {
  proved require candidates.all_distinct(source => source.name)
  claim lists_own_stars(result, candidates, stars, criteria)

  var by_name = Map<Text, List<Source>>()
  for at, own in same_lights(candidates, stars, criteria) { by_name[candidates[at].name] = own }

  by_name
}

// Each survey names a light for itself, so what's known of it may be under another candidate's
// name.
pub fn pooled<T: Copy + Owned>(names: [Text], by_name: Map<Text, List<T>>) -> List<T> {
  claim every item: T {
    lists(result, item) == any name in names { by_name.get(name) is some(own) and lists(own, item) }
  }

  var items = List<T>()
  for name in names {
    if by_name.get(name) is some(own) { items.extend(own) }
  }

  items
}

fn nearest_name(stars: [Source], candidate: Source) -> Text? {
  claim names_nearest(result, stars, candidate)

  stars.min_by(star => star.position.separation(candidate.position))?.name
}

fn same_lights(candidates: [Source], catalog: [Source], criteria: Criteria) -> List<List<Source>> {
  claim result.size == candidates.size
  claim every at, matched in result {
    identical(matched, catalog.filter(other => is_same_light(candidates[at], other, criteria)))
  }

  positions = candidates.map(candidate => candidate.position)
  cross_match(positions, catalog, other => match_circle(other, criteria))
}

pub fn match_circle(source: Source, criteria: Criteria) -> Circle {
  Circle { center: source.position, radius: criteria.match_radius_arcsec / arcsec_per_degree }
}
