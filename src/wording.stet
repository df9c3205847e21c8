// What each reason says, in an observer's words. reasons.stet chooses which are given.

import ./fading { Fading, days }
import ./history { Imaging, Sighting }
import ./hosts { Host, Hosting, Overlap }
import ./photometry { Detection, Image, Limit }

pub const off_the_grid = "the grid gives its position no probability"
pub const not_seen_since_event = "no detection since the event is reported"
pub const unconfirmed = "no detection since the event is confirmed"
pub const too_few_to_measure = "too few reports in any one filter to measure fading"
pub const too_late_to_measure = "too late to measure fading"

pub fn of_position(is_inside: Bool, level: F64, region: F64) -> Text {
  side = if is_inside { "inside" } else { "outside" }
  "{side} the {percent(region)} region, at the {percent(level)} level"
}

pub fn of_variable_star(name: Str) -> Text { "matches the variable star {name}" }

pub fn of_sighting(sighting: Sighting, event_time: Moment) -> Text {
  match sighting {
    :present(detection) => "seen at {show_detection(detection, event_time)}"
    :glimpsed(detection) => "perhaps seen at {show_detection(detection, event_time)}"
  }
}

pub fn of_imaging(imaging: Imaging, event_time: Moment) -> Text {
  match imaging {
    :absent(limit) => "absent down to {show_limit(limit, event_time)}"
    :late(limit) => "appeared too late: absent down to {show_limit(limit, event_time)}"
    :too_shallow(limit) =>
      "earlier images are too shallow: the deepest reached {show_limit(limit, event_time)}"
    :unknown => "no recent image can be compared with its discovery"
  }
}

pub fn of_hosting(hosting: Hosting) -> Text {
  match hosting {
    :plausible(host) => show_host(host)
    :disputed(host, rival) => "{show_host(host)}, but only {show_overlap(rival)}"
    :wrong_distance(overlap) => "{show_overlap(overlap)}, which is outside the event's range"
    :unmeasured(overlap) => show_overlap(overlap)
    :hostless => "no listed galaxy is a plausible host"
  }
}

pub fn of_fading(fading: Fading, event_time: Moment) -> Text {
  change = show_fading(fading, event_time)
  match fading.pace {
    :too_fast => "too fast for a counterpart: {change}"
    :fast => change
    :slow => "too slow for a counterpart: {change}"
    :unclear => "too early or too uncertain to judge: {change}"
  }
}

pub fn of_fast_filters(names: [Text]) -> Text { "fades fast in {show_list(names)}" }

pub fn of_only_occasion(detection: Detection, event_time: Moment) -> Text {
  "seen on one occasion only, at {show_detection(detection, event_time)}"
}

// As in "g, i and r".
fn show_list(names: [Text]) -> Text {
  require names.size >= 2

  last = names.size - 1
  "{names[..last].join(", ")} and {names[last]}"
}

fn show_fading(fading: Fading, event_time: Moment) -> Text {
  match fading.estimate {
    :fitted(slope) => {
      verb = if slope.value < 0.0 { "brightens" } else { "fades" }
      rate = "{slope.value.abs().to_fixed(2)} ± {slope.error.to_fixed(2)}"
      "{verb} {rate} mag/day in {fading.filter}"
    }
    :at_least(rate, limit) =>
      "fades at least {rate.to_fixed(2)} mag/day, to below {show_limit(limit, event_time)}"
  }
}

fn show_detection(detection: Detection, event_time: Moment) -> Text {
  brightness = "{F64(detection.magnitude).to_fixed(2)} ± {F64(detection.error).to_fixed(2)}"
  "{brightness} {show_image(detection.image, event_time)}"
}

fn show_limit(limit: Limit, event_time: Moment) -> Text {
  "{F64(limit.depth).to_fixed(2)} {show_image(limit.image, event_time)}"
}

fn show_image(image: Image, event_time: Moment) -> Text {
  gap = if image.time < event_time {
    "{show_duration(event_time - image.time)} before"
  } else {
    "{show_duration(image.time - event_time)} after"
  }

  "in {image.filter} ({image.telescope}, {gap} the event)"
}

fn show_duration(duration: Duration) -> Text {
  if duration < 2h {
    return "{(duration.float_seconds() / 60.0).to_fixed(1)} minutes"
  }

  if duration < 48h {
    return "{(duration.float_seconds() / 3600.0).to_fixed(1)} hours"
  }

  "{days(duration).to_fixed(1)} days"
}

fn show_host(host: Host) -> Text {
  "{host.offset_kpc.to_fixed(1)} kpc from {host.galaxy} at {host.distance_mpc.to_fixed(1)} Mpc"
}

fn show_overlap(overlap: Overlap) -> Text {
  distance = if overlap.distance_mpc is some(mpc) {
    "{mpc.to_fixed(1)} Mpc"
  } else {
    "an unknown distance"
  }

  "{overlap.offset_arcsec.to_fixed(1)} arcsec from {overlap.galaxy} at {distance}"
}

fn percent(fraction: F64) -> Text { "{(fraction * 100.0).round_to(1)}%" }
