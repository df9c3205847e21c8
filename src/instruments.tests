fn sees_ra(from_ra: RightAscension, to_ra: RightAscension, ra: RightAscension) -> Bool {
  View { min_dec: -90.0, max_dec: 90.0, from_ra, to_ra }.holds(Position { ra, dec: 0.0 })
}

test "a view includes its ends" {
  view = View { min_dec: -10.0, max_dec: 20.0, from_ra: 30.0, to_ra: 40.0 }
  (ra, has_ra) = each((29.999, false), (30.0, true), (40.0, true), (40.001, false))
  (dec, has_dec) = each((-10.001, false), (-10.0, true), (20.0, true), (20.001, false))
  expect view.holds(Position { ra, dec }) == (has_ra and has_dec)
}

test "0 and 360 are one direction" {
  ra = each(0.0, 360.0)
  expect sees_ra(0.0, 10.0, ra) and sees_ra(350.0, 360.0, ra) and sees_ra(350.0, 10.0, ra)
  expect not sees_ra(0.001, 359.999, ra)
  expect sees_ra(360.0, 0.0, ra) and not sees_ra(360.0, 0.0, 180.0)
}

test "a view has the right ascensions that are passed on the way east from its start" {
  (from, to, at) = (each(0..=8), each(0..=8), each(0..=8))
  width = if from <= to { to - from } else { to + 8 - from }
  expect sees_ra(F64(from) * 45.0, F64(to) * 45.0, F64(at) * 45.0)
    == ((at - from).floor_mod(8) <= width)
}
