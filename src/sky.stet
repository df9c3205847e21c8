// Positions on the sky, and finding what lies near them. Angles are in degrees.

pub const arcsec_per_degree = 3600.0

pub type RightAscension = F64 where 0.0 <= it <= 360.0, "must be 0 to 360 degrees"
pub type Declination = F64 where -90.0 <= it <= 90.0, "must be -90 to 90 degrees"

pub data Position { ra: RightAscension, dec: Declination }

// The angle between two positions. The haversine formula stays accurate for tiny angles.
pub fn Position.separation(self, other: Position) -> F64 {
  haversine = haversine_of(other.dec - @dec)
    + @dec.to_radians().cos() * other.dec.to_radians().cos() * haversine_of(other.ra - @ra)

  // Rounding can take the haversine just past 1 for opposite points.
  2.0 * min(haversine.sqrt(), 1.0).asin().to_degrees()
}

fn haversine_of(angle: F64) -> F64 {
  sine = (angle.abs() / 2.0).to_radians().sin()
  sine * sine
}

// Where an entry of a catalog is, and how far from there a position still matches it.
pub data Circle { center: Position, radius: F64 }

pub fn Circle.holds(self, position: Position) -> Bool { @center.separation(position) <= @radius }

// For each position, lists the entries of the catalog whose circles hold it, in the catalog's
// order. Only the positions are indexed, since a catalog can have millions of entries.
pub fn cross_match<Entry: Copy>(
  positions: [Position],
  catalog: [Entry],
  circle_of: fn(Entry) -> Circle,
) -> List<List<Entry>> {
  claim result.size == positions.size

  var south_to_north = List.filled_by(positions.size, at => (at, positions[at]))
  south_to_north.sort_by(((_, position)) => position.dec)

  var matches = List.filled(positions.size, List<Entry>())
  for entry in catalog {
    circle = circle_of(entry)
    south = circle.center.dec - circle.radius - rounding_allowance
    north = circle.center.dec + circle.radius + rounding_allowance
    first = south_to_north.partition_point(((_, position)) => position.dec < south)
    for (at, position) in south_to_north[first..] {
      if position.dec > north { break }
      if circle.holds(position) { matches[at].push(entry) }
    }
  }

  matches
}

// Widens the strip that's searched, so that `holds` alone decides a match at its edge.
const rounding_allowance = 1e-5
