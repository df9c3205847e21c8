// Which instruments can make a candidate's next observation.

import ./assessment { Assessment }
import ./criteria { Criteria }
import ./grading { Observation }
import ./instruments { Instrument, Kind }
import ./light_curve { LightCurve }
import ./photometry { Magnitudes }
import ./sky { Position }

// What an observation asks of an instrument. With no `depth_to_beat`, any depth will do.
pub data Need { kind: Kind, position: Position, depth_to_beat: Magnitudes? }

// It's none for an archive search, which needs no instrument.
pub fn need_of(assessment: Assessment, criteria: Criteria) -> Need? {
  next = assessment.next()
  kind = try kind_for(next)

  // A redshift is measured from the galaxy, however faint the candidate is.
  depth = if next == :host_redshift {
    none
  } else {
    depth_to_beat(assessment.evidence.curve, criteria)
  }

  Need { kind, position: assessment.candidate.position, depth_to_beat: depth }
}

pub fn Need.is_seen_by(self, instrument: Instrument) -> Bool {
  instrument.kind == @kind and instrument.view.holds(@position)
}

pub fn Need.is_met_by(self, instrument: Instrument) -> Bool {
  if @depth_to_beat is some(depth) and instrument.depth <= depth { return false }
  @is_seen_by(instrument)
}

table kind_for(observation: Observation) -> Kind? {
  :spectrum or :host_redshift                  => :spectrograph
  :repeat_image or :light_curve or :deep_image => :camera
  :archive_search                              => none
}

// An instrument has to show the light as it was last seen, in each filter of that moment, and to go
// deeper than the images that it has vanished from since.
fn depth_to_beat(curve: LightCurve, criteria: Criteria) -> Magnitudes? {
  last_seen = (try curve.since_event.max_by(detection => detection.image.time)).image.time
  var depths = List<Magnitudes>()
  for latest in curve.since_event {
    if latest.image.time != last_seen { continue }

    depths.push(latest.magnitude + latest.error + criteria.depth_margin)
    for limit in curve.limits {
      has_vanished = limit.image.filter == latest.image.filter
        and limit.image.time > last_seen
        and limit.would_show(latest, criteria.depth_margin)
      if has_vanished { depths.push(limit.depth) }
    }
  }

  depths.max()
}
