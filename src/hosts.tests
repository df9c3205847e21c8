// A galaxy this many arcseconds north of the object. At 100 Mpc, an arcsecond is 0.485 kpc.
fn galaxy(name: Str, arcsec: F64, mpc: Megaparsecs?, error: Amount = 0.0) -> Galaxy {
  Galaxy {
    name,
    position: Position { ra: 30.0, dec: arcsec / 3600.0 },
    distance: mpc.map(value => Distance { value, error }),
  }
}

fn around(galaxies: [Galaxy]) -> Surroundings {
  range = DistanceRange { near: 80.0, far: 120.0 }
  find_hosts([Position { ra: 30.0, dec: 0.0 }], galaxies, range, Criteria {})[0]
}

test "a host is within 50 kpc" {
  expect around([galaxy("G", 103.0, 100.0)]).hosting is :plausible(host)
    and host.offset_kpc.is_near(49.94, 0.01)
  expect around([galaxy("G", 104.0, 100.0)]).hosting == :hostless
  expect around([]).hosting == :hostless
}

test "a host's error bar has to reach the distance range" {
  (mpc, error, fits) = each(
    (80.0, 0.0, true),
    (120.0, 0.0, true),
    (79.0, 0.0, false),
    (121.0, 0.0, false),
    (140.0, 10.0, true),
    (128.4, 4.2, true),
    (141.0, 10.0, false),
    (60.0, 10.0, true),
  )
  hosting = around([galaxy("G", 2.0, mpc, error)]).hosting
  expect if fits { hosting is :plausible(_) } else { hosting is :wrong_distance(_) }
}

test "a galaxy with a vague distance is measured as if it were in the range" {
  expect around([galaxy("G", 60.0, 600.0, error: 300.0)]).hosting is :plausible(host)
    and host.offset_kpc.is_near(34.91, 0.01)
    and host.distance_mpc == 600.0
}

test "hosts are listed once each, nearest first" {
  far = galaxy("far", 20.0, 120.0)
  expect around([far, galaxy("near", 25.0, 80.0), far]).hosts.map(host => host.galaxy)
    == ["near", "far"]
}

test "other galaxies only matter right under the object" {
  expect around([galaxy("G", 6.0, 1.0), galaxy("H", 6.0, none)]).hosting == :hostless
  expect around([galaxy("G", 4.0, 900.0), galaxy("H", 1.0, none)]).hosting is :unmeasured(_)
  expect around([galaxy("G", 1.0, 900.0), galaxy("H", 4.0, none)]).hosting is :wrong_distance(_)
}

test "a galaxy's distance isn't lost if it's listed again without one" {
  listings = [galaxy("G", 1.0, 900.0), galaxy(each("F", "G", "H"), 1.0, none)]
  expect around(listings).hosting is :wrong_distance(_)
  expect around(listings.reversed()).hosting is :wrong_distance(_)
}

test "a nearer galaxy at the wrong distance puts a host in doubt" {
  host = galaxy("host", 3.0, 100.0)
  expect around([host, galaxy("G", 1.0, 900.0)]).hosting is :disputed(_, _)
  expect around([host, galaxy("G", 4.0, 900.0)]).hosting is :plausible(_)
  expect around([host, galaxy("G", 1.0, none)]).hosting is :plausible(_)
}

// Offsets are odd numbers of half arcseconds, so none is at the very edge of a galaxy's reach.
type Offset = Int where 0 <= it <= 12
type Tens = Int where 5 <= it <= 15
type Fives = Int where 0 <= it <= 3
type Draft { offset: Offset, distance: Tens?, error: Fives }

fn Draft.arcsec(self) -> F64 { F64(@offset * @offset) + 0.5 }

fn Draft.is_in_range(self) -> Bool {
  @distance is some(tens) and 8 - @error <= tens <= 12 + @error
}

fn Draft.is_host(self) -> Bool {
  tens = @distance else return false
  @is_in_range() and @arcsec() * 0.04848 * F64(tens.clamp(8, 12)) <= 50.0
}

test "hosts agree with a plain model" (drafts: List<Draft>) {
  found = around(List.filled_by(drafts.size, at => {
    draft = drafts[at]
    galaxy(
      at.zero_pad(6),
      draft.arcsec(),
      draft.distance.map(tens => Megaparsecs(F64(10 * tens))),
      F64(5 * draft.error),
    )
  }))

  hosts = drafts.filter(draft => draft.is_host())
  under = drafts.filter(draft => not draft.is_in_range() and draft.arcsec() <= 5.0)
  is_disputed =
    under.any(rival => rival.distance is not none and hosts.all(host => rival.offset < host.offset))
  is_on_rival = under.any(rival => {
    rival.distance is not none and under.all(other => rival.offset <= other.offset)
  })

  expect found.hosts.size == hosts.size
  expect match found.hosting {
    :plausible(_) => hosts.size > 0 and not is_disputed
    :disputed(_, _) => hosts.size > 0 and is_disputed
    :wrong_distance(_) => hosts.is_empty() and is_on_rival
    :unmeasured(_) => hosts.is_empty() and not under.is_empty() and not is_on_rival
    :hostless => hosts.is_empty() and under.is_empty()
  }
}

type Tenths = Int where 1 <= it <= 300

test "an error bar that just reaches the range is in it, to the tenth" (error: Tenths) {
  for excess in -1..=1 {
    tenths = each(1200 + 2 * error + excess, 800 - 2 * error - excess)
    found = around([galaxy("G", 2.0, Megaparsecs(F64(tenths) / 10.0), F64(error) / 10.0)])
    expect found.hosts.is_empty() == (excess > 0)
  }
}
