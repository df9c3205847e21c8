fn at(ra: RightAscension, dec: Declination) -> Position { Position { ra, dec } }

test "separations along the equator, a meridian and a parallel" {
  expect at(10.0, 0.0).separation(at(35.0, 0.0)).is_near(25.0, 1e-9)
  expect at(10.0, -20.0).separation(at(10.0, 30.0)).is_near(50.0, 1e-9)
  expect at(10.0, 60.0).separation(at(10.001, 60.0)).is_near(0.0005, 1e-9)
  expect at(0.0, 0.0).separation(at(180.0, 0.0)).is_near(180.0, 1e-5)
}

test "the sky has no seam at right ascension 0, or at a pole" {
  expect at(359.9, 0.0).separation(at(0.1, 0.0)).is_near(0.2, 1e-9)
  expect at(0.0, 89.9).separation(at(180.0, 89.9)).is_near(0.2, 1e-9)
  expect at(12.0, -90.0).separation(at(250.0, -90.0)).is_near(0.0, 1e-9)
}

test "the counterpart of GW170817 is about 10 arcseconds from its galaxy" {
  offset = at(197.450374, -23.381495).separation(at(197.448776, -23.383831))
  expect (offset * arcsec_per_degree).is_near(9.93, 0.01)
}

test "a separation is the same both ways, and at most half a turn" (a: Position, b: Position) {
  expect a.separation(b) == b.separation(a)
  expect 0.0 <= a.separation(b) <= 180.0
}

test "matching finds what trying every pair finds" (
  positions: List<Position>,
  entries: List<(Position, u8)>,
) {
  circles = entries.map(((center, radius)) => Circle { center, radius: F64(radius) })
  expect cross_match(positions, circles, circle => circle) == positions.map(position => {
    circles.filter(circle => circle.center.separation(position) <= circle.radius)
  })
}

// The claim on `cross_match` takes this for granted.
test "a circle that only just reaches a position matches it, and a smaller one doesn't" (
  center: Position,
  far: Position,
  nudge: i8,
) {
  near = Position { ..center, dec: (center.dec + F64(nudge) * 1e-5).clamp(-90.0, 90.0) }
  position = each(far, Position { ..far, ra: center.ra }, near)
  radius = center.separation(position)
  expect cross_match([position], [radius - 1e-12, radius], size => Circle { center, radius: size })
    == [[radius]]
}

fn unit_vector(position: Position) -> [F64; 3] {
  (ra, dec) = (position.ra.to_radians(), position.dec.to_radians())
  [dec.cos() * ra.cos(), dec.cos() * ra.sin(), dec.sin()]
}

test "a separation agrees with the straight line between two directions" (
  a: Position,
  b: Position,
) {
  (from, to) = (unit_vector(a), unit_vector(b))
  chord = (from[0] - to[0]).hypot(from[1] - to[1]).hypot(from[2] - to[2])
  expect (2.0 * (a.separation(b) / 2.0).to_radians().sin()).is_near(chord, 1e-12)
}
