// The galaxies that an object may belong to, and whether they're at the event's distance.

import ./criteria { Amount, Criteria }
import ./rounding { without_float_error }
import ./sky { Circle, Position, arcsec_per_degree, cross_match, is_within }

pub type Megaparsecs = F64 where 0.0 < it <= F64.max_value(), "must be above 0"

pub data DistanceRange { near: Amount, far: Megaparsecs } where near <= far, "near is above far"

pub data Distance { value: Megaparsecs, error: Amount = 0.0 }
pub data Galaxy { name: Text, position: Position, distance: Distance? }

// A galaxy that may be at the event's distance, and is close enough to have produced the object.
pub data Host { galaxy: Text, distance_mpc: F64, offset_kpc: F64, offset_arcsec: F64 }

// A galaxy that the object sits on, whose distance is wrong for the event, or unknown.
pub data Overlap { galaxy: Text, distance_mpc: F64?, offset_arcsec: F64 }

pub type Hosting =
  | plausible(Host)
  | disputed(Host, Overlap)  // A galaxy at the wrong distance is nearer than every plausible one.
  | wrong_distance(Overlap)
  | unmeasured(Overlap)
  | hostless

// `hosts` has the smallest offset first.
pub data Surroundings { hosts: List<Host>, hosting: Hosting }

// These are the surroundings that trying every galaxy would give.
pub spec fn Surroundings.are_of(
  self,
  position: Position,
  galaxies: [Galaxy],
  range: DistanceRange,
  criteria: Criteria,
) -> Bool {
  opaque
  nearby = galaxies.filter(galaxy => is_within(position, reach_of(galaxy, range, criteria)))
  identical(self, surroundings_of(position, nearby, range, criteria))
    and @hosting.is_fair(nearby, range, criteria)
}

// No plausible host is overlooked or made up, and only a distance that's known counts against one.
spec fn Hosting.is_fair(self, nearby: [Galaxy], range: DistanceRange, criteria: Criteria) -> Bool {
  has_host = nearby.any(galaxy => distance_as_host(galaxy, range, criteria) is not none)
  (self is :plausible(_) | :disputed(_, _)) == has_host
    and if self is :wrong_distance(_) | :disputed(_, _) { has_rival(nearby, range, criteria) }
}

spec fn has_rival(nearby: [Galaxy], range: DistanceRange, criteria: Criteria) -> Bool {
  nearby.any(
    galaxy => galaxy.distance is not none and distance_as_host(galaxy, range, criteria) is none
  )
}

// What surrounds each of these positions.
pub fn find_hosts(
  positions: [Position],
  galaxies: [Galaxy],
  range: DistanceRange,
  criteria: Criteria,
) -> List<Surroundings> {
  claim result.size == positions.size
  claim every at, found in result { found.are_of(positions[at], galaxies, range, criteria) }

  nearby = cross_match(positions, galaxies, galaxy => reach_of(galaxy, range, criteria))
  List.filled_by(positions.size, at => surroundings_of(positions[at], nearby[at], range, criteria))
}

// The galaxy's likeliest distance if the event was in it, or none if its error bar rules that out.
fn distance_as_host(galaxy: Galaxy, range: DistanceRange, criteria: Criteria) -> F64? {
  distance = try galaxy.distance
  nearest_allowed = distance.value.clamp(range.near, range.far)
  shortfall = (nearest_allowed - distance.value).abs() - criteria.distance_sigmas * distance.error
  if without_float_error(shortfall) > 0.0 { return none }

  nearest_allowed
}

// A merger can be kicked far from its galaxy. Any other galaxy only matters right under the object,
// or a large one in the foreground would count against everything behind it.
fn reach_of(galaxy: Galaxy, range: DistanceRange, criteria: Criteria) -> Circle {
  radius = if distance_as_host(galaxy, range, criteria) is some(distance) {
    criteria.host_offset_kpc / kpc_per_degree(distance)
  } else {
    criteria.overlap_arcsec / arcsec_per_degree
  }

  Circle { center: galaxy.position, radius }
}

fn kpc_per_degree(distance_mpc: F64) -> F64 { (distance_mpc * 1000.0).to_radians() }

fn surroundings_of(
  position: Position,
  nearby: [Galaxy],
  range: DistanceRange,
  criteria: Criteria,
) -> Surroundings {
  claim result.hosting.is_fair(nearby, range, criteria)

  var hosts = List<Host>(), overlaps = List<Overlap>()
  for at, galaxy in nearby {
    invariant hosts.is_empty()
      == nearby[..at].all(each => distance_as_host(each, range, criteria) is none)
    invariant if overlaps.any(overlap => overlap.distance_mpc is not none) {
      has_rival(nearby, range, criteria)
    }

    offset = galaxy.position.separation(position)
    offset_arcsec = offset * arcsec_per_degree
    if distance_as_host(galaxy, range, criteria) is some(as_host)
        and galaxy.distance is some(listed) {
      offset_kpc = offset * kpc_per_degree(as_host)
      hosts.push(Host {
        galaxy: galaxy.name,
        distance_mpc: listed.value,
        offset_kpc,
        offset_arcsec,
      })
    } else {
      overlaps.push(Overlap {
        galaxy: galaxy.name,
        distance_mpc: galaxy.distance?.value,
        offset_arcsec,
      })
    }
  }

  hosts.sort_by(host => (host.offset_kpc, host.galaxy[..]))
  hosts.dedup()

  // A galaxy may be listed twice, and a listing with no distance mustn't hide the one that has it.
  overlaps.sort_by(
    overlap => (overlap.offset_arcsec, overlap.distance_mpc is none, overlap.galaxy[..])
  )
  Surroundings { hosting: hosting_of(hosts, overlaps), hosts }
}

fn hosting_of(hosts: [Host], overlaps: [Overlap]) -> Hosting {
  // Distance never counts against an object that has a plausible host.
  claim (result is :plausible(_) | :disputed(_, _)) == (not hosts.is_empty())

  if hosts.first() is some(best) {
    rival =
      overlaps.first_where(overlap => overlap.distance_mpc is not none) else return :plausible(best)
    is_disputed = hosts.all(host => rival.offset_arcsec < host.offset_arcsec)
    return if is_disputed { :disputed(best, rival) } else { :plausible(best) }
  }

  nearest = overlaps.first() else return :hostless
  if nearest.distance_mpc is none { :unmeasured(nearest) } else { :wrong_distance(nearest) }
}
