// Positions on the sky, and finding what lies near them. Angles are in degrees.

pub const arcsec_per_degree = 3600.0

pub type RightAscension = F64 where 0.0 <= it <= 360.0, "must be 0 to 360 degrees"
pub type Declination = F64 where -90.0 <= it <= 90.0, "must be -90 to 90 degrees"

pub data Position { ra: RightAscension, dec: Declination }

// The angle between two positions. The haversine formula stays accurate for tiny angles.
pub fn Position.separation(self, other: Position) -> F64 {
  haversine = haversine_of(other.dec - @dec)
    + @dec.to_radians().cos() * other.dec.to_radians().cos() * haversine_of(other.ra - @ra)

  // Rounding can take the haversine just past 1 for opposite points.
  2.0 * min(haversine.sqrt(), 1.0).asin().to_degrees()
}

fn haversine_of(angle: F64) -> F64 {
  sine = (angle.abs() / 2.0).to_radians().sin()
  sine * sine
}

// Where an entry of a catalog is, and how far from there a position still matches it.
pub data Circle { center: Position, radius: F64 }

pub fn Circle.holds(self, position: Position) -> Bool { @center.separation(position) <= @radius }

// What claims mean by a match. The first test follows from the second, since two positions are at
// least as far apart as their declinations. That takes trigonometry, so it's only tested.
pub spec fn is_within(position: Position, circle: Circle) -> Bool {
  Circle { center, radius } = circle
  center.dec - radius - 1e-5 <= position.dec <= center.dec + radius + 1e-5
    and center.separation(position) <= radius
}

// For each position, lists the entries of the catalog whose circles hold it, in the catalog's
// order. Only the positions are indexed, since a catalog can have millions of entries.
pub fn cross_match<Entry: Copy + Owned>(
  positions: [Position],
  catalog: [Entry],
  circle_of: fn(Entry) -> Circle,
) -> List<List<Entry>> {
  claim result.size == positions.size
  claim every at, position in positions {
    identical(result[at], catalog.filter(entry => { is_within(position, circle_of(entry)) }))
  }

  south_to_north = by_declination(positions)
  var matches = List.filled(positions.size, List<Entry>())
  for done, entry in catalog {
    invariant every at, position in positions {
      identical(matches[at], catalog[..done].filter(earlier => {
        is_within(position, circle_of(earlier))
      }))
    }

    add_matches(edit matches, entry, circle_of(entry), south_to_north)
  }

  matches
}

// A position, and where it is in the caller's list.
type Indexed { at: Int, position: Position }

fn by_declination(positions: [Position]) -> List<Indexed> {
  claim result.sorted((a, b) => a.position.dec < b.position.dec)
  claim result.all_distinct(each => each.at)
  claim every each in result {
    0 <= each.at < positions.size and identical(each.position, positions[each.at])
  }

  claim every at in 0..positions.size { result.any(each => each.at == at) }

  indexed = List.filled_by(positions.size, at => Indexed { at, position: positions[at] })
  indexed.sorted_by(each => each.position.dec)
}

// Only the strip of sky between the circle's southern and northern ends is searched.
fn add_matches<Entry: Copy + Owned>(
  edit matches: List<List<Entry>>,
  entry: Entry,
  circle: Circle,
  south_to_north: [Indexed],
) {
  proved require south_to_north.sorted((a, b) => a.position.dec < b.position.dec)
  proved require south_to_north.all_distinct(each => each.at)
  claim is_added_where_held(matches, old matches, entry, circle, south_to_north)

  south = circle.center.dec - circle.radius - rounding_allowance
  north = circle.center.dec + circle.radius + rounding_allowance
  first = south_to_north.partition_point(each => not (south <= each.position.dec))
  for next in first..south_to_north.size {
    invariant is_added_where_held(matches, old matches, entry, circle, south_to_north[..next])

    each = south_to_north[next]
    if each.position.dec > north { break }
    if circle.holds(each.position) { matches[each.at].push(entry) }
  }
}

spec fn is_added_where_held<Entry: Exact>(
  now: [List<Entry>],
  before: [List<Entry>],
  entry: Entry,
  circle: Circle,
  searched: [Indexed],
) -> Bool {
  now.size == before.size and every at, list in before {
    identical(now[at], if is_held(at, circle, searched) { list + [entry] } else { list })
  }
}

spec fn is_held(at: Int, circle: Circle, searched: [Indexed]) -> Bool {
  searched.any(each => each.at == at and is_within(each.position, circle))
}

// Widens the strip that's searched, so that `holds` alone decides a match at its edge.
const rounding_allowance = 1e-5
