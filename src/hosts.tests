// A galaxy this many arcseconds north of the object. At 100 Mpc, an arcsecond is 0.485 kpc.
fn galaxy(name: Str, arcsec: F64, mpc: Megaparsecs?, error: Amount = 0.0) -> Galaxy {
  Galaxy {
    name,
    position: Position { ra: 30.0, dec: arcsec / 3600.0 },
    distance: mpc.map(value => Distance { value, error }),
  }
}

fn around(galaxies: [Galaxy]) -> Surroundings {
  range = DistanceRange { near: 80.0, far: 120.0 }
  find_hosts([Position { ra: 30.0, dec: 0.0 }], galaxies, range, Criteria {})[0]
}

test "a host is within 50 kpc" {
  expect around([galaxy("G", 103.0, 100.0)]).hosting is :plausible(host)
    and host.offset_kpc.is_near(49.94, 0.01)
  expect around([galaxy("G", 104.0, 100.0)]).hosting == :hostless
  expect around([]).hosting == :hostless
}

test "a host's error bar has to reach the distance range" {
  (mpc, error, fits) = each(
    (80.0, 0.0, true),
    (120.0, 0.0, true),
    (79.0, 0.0, false),
    (121.0, 0.0, false),
    (140.0, 10.0, true),
    (141.0, 10.0, false),
    (60.0, 10.0, true),
  )
  hosting = around([galaxy("G", 2.0, mpc, error)]).hosting
  expect if fits { hosting is :plausible(_) } else { hosting is :wrong_distance(_) }
}

test "a galaxy with a vague distance is measured as if it were in the range" {
  expect around([galaxy("G", 60.0, 600.0, error: 300.0)]).hosting is :plausible(host)
    and host.offset_kpc.is_near(34.91, 0.01)
    and host.distance_mpc == 600.0
}

test "hosts are listed once each, nearest first" {
  far = galaxy("far", 20.0, 120.0)
  expect around([far, galaxy("near", 25.0, 80.0), far]).hosts.map(host => host.galaxy)
    == ["near", "far"]
}

test "other galaxies only matter right under the object" {
  expect around([galaxy("G", 6.0, 1.0), galaxy("H", 6.0, none)]).hosting == :hostless
  expect around([galaxy("G", 4.0, 900.0), galaxy("H", 1.0, none)]).hosting is :unmeasured(_)
  expect around([galaxy("G", 1.0, 900.0), galaxy("H", 4.0, none)]).hosting is :wrong_distance(_)
}

test "a nearer galaxy at the wrong distance puts a host in doubt" {
  host = galaxy("host", 3.0, 100.0)
  expect around([host, galaxy("G", 1.0, 900.0)]).hosting is :disputed(_, _)
  expect around([host, galaxy("G", 4.0, 900.0)]).hosting is :plausible(_)
  expect around([host, galaxy("G", 1.0, none)]).hosting is :plausible(_)
}
