// Why the stars of a light's names are just those that it matches.

part of matching

// This is `has`, but it tells 0 from -0 in a position.
spec fn lists<T: Exact>(items: [T], item: T) -> Bool {
  any listed in items { identical(listed, item) }
}

spec fn lists_own_stars(
  by_name: Map<Text, List<Source>>,
  candidates: [Source],
  stars: [Source],
  criteria: Criteria,
) -> Bool {
  every candidate in candidates {
    by_name.get(candidate.name) is some(own)
      and identical(own, stars.filter(star => is_same_light(candidate, star, criteria)))
  }
}

spec fn names_nearest(name: Text?, stars: [Source], candidate: Source) -> Bool {
  if name is none {
    stars.is_empty()
  } else {
    any star in stars {
      name == star.name and every other in stars { not is_nearer(other, star, candidate) }
    }
  }
}

proof fn pooled_stars_match(
  matched: [Source],
  candidate: Source,
  aliases: [Text],
  by_name: Map<Text, List<Source>>,
  candidates: [Source],
  stars: [Source],
  criteria: Criteria,
) {
  require lists(candidates, candidate), names_aliases(aliases, candidate, candidates, criteria)
  require candidates.all_distinct(source => source.name),
    lists_own_stars(by_name, candidates, stars, criteria)
  require every star: Source {
    lists(matched, star) == any name in aliases + [candidate.name] {
      by_name.get(name) is some(own) and lists(own, star)
    }
  }

  claim every star: Source {
    lists(matched, star)
      == (lists(stars, star) and matches_star(candidate, star, candidates, criteria))
  }
}

proof fn nearest_is_named(
  name: Text?,
  matched: [Source],
  candidate: Source,
  candidates: [Source],
  stars: [Source],
  criteria: Criteria,
) {
  require names_nearest(name, matched, candidate)
  require every star: Source {
    lists(matched, star)
      == (lists(stars, star) and matches_star(candidate, star, candidates, criteria))
  }

  claim names_star(name, candidate, candidates, stars, criteria)

  prove every star in matched { lists(matched, star) }
  prove every star in stars { lists(stars, star) }
}

// Only the first listing of each name matters.
pub proof fn same_listings_same_star(
  name: Text?,
  candidate: Source,
  a: [Source],
  b: [Source],
  stars: [Source],
  criteria: Criteria,
) {
  require every other: Text { identical(first_listing(other, a), first_listing(other, b)) }
  require names_star(name, candidate, a, stars, criteria)
  claim names_star(name, candidate, b, stars, criteria)
}
