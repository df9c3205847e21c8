// Which instruments can make a candidate's next observation.

import ./assessment { Assessment }
import ./criteria { Criteria }
import ./grading { Observation }
import ./instruments { Instrument, Kind }
import ./light_curve { LightCurve }
import ./photometry { Detection, Limit, Magnitude, MagnitudeGap, Magnitudes, is_within_reach }
import ./sky { Position }

// What an observation asks of an instrument. With no `depth_to_beat`, any depth will do.
pub data Need { kind: Kind, position: Position, depth_to_beat: Magnitudes? }

// The instrument is of the right kind for the next observation, and sees the candidate's position.
pub spec fn sees(instrument: Instrument, assessment: Assessment) -> Bool {
  is_right_kind = match instrument.kind {
    :spectrograph => assessment.grade.next is some(:spectrum | :host_redshift)
    :camera => assessment.grade.next is some(:repeat_image | :light_curve | :deep_image)
  }

  is_right_kind and instrument.view.holds(assessment.candidate.position)
}

pub spec fn reaches(instrument: Instrument, assessment: Assessment, criteria: Criteria) -> Bool {
  opaque
  sees(instrument, assessment)
    and (assessment.grade.next == :host_redshift
      or is_deep_enough(instrument.depth, assessment.evidence.curve, criteria))
}

spec fn is_deep_enough(depth: Magnitude, curve: LightCurve, criteria: Criteria) -> Bool {
  every latest in curve.since_event {
    if curve.since_event.all(other => other.image.time <= latest.image.time) {
      would_find(depth, latest, curve.limits, criteria.depth_margin)
    }
  }
}

spec fn would_find(
  depth: Magnitude,
  latest: Detection,
  limits: [Limit],
  margin: MagnitudeGap,
) -> Bool {
  opaque
  depth - latest.magnitude > latest.error + margin and every limit in limits {
    if limit.image.filter == latest.image.filter
        and limit.image.time > latest.image.time
        and is_within_reach(latest, limit, margin) {
      depth > limit.depth
    }
  }
}

pub spec fn is_need_of(need: Need?, assessment: Assessment, criteria: Criteria) -> Bool {
  (need is none) == (assessment.grade.next == :archive_search) and every instrument: Instrument {
    sees(instrument, assessment) == (need is some(own) and own.is_seen_by(instrument))
      and reaches(instrument, assessment, criteria)
        == (need is some(own) and own.is_met_by(instrument))
  }
}

// It's none for an archive search, which needs no instrument.
pub fn need_of(assessment: Assessment, criteria: Criteria) -> Need? {
  claim is_need_of(result, assessment, criteria)

  next = assessment.next()
  kind = try kind_for(next)

  // A redshift is measured from the galaxy, however faint the candidate is.
  depth = if next == :host_redshift {
    none
  } else {
    depth_to_beat(assessment.evidence.curve, criteria)
  }

  Need { kind, position: assessment.candidate.position, depth_to_beat: depth }
}

pub fn Need.is_seen_by(self, instrument: Instrument) -> Bool {
  instrument.kind == @kind and instrument.view.holds(@position)
}

pub fn Need.is_met_by(self, instrument: Instrument) -> Bool {
  if @depth_to_beat is some(depth) and instrument.depth <= depth { return false }
  @is_seen_by(instrument)
}

table kind_for(observation: Observation) -> Kind? {
  :spectrum or :host_redshift                  => :spectrograph
  :repeat_image or :light_curve or :deep_image => :camera
  :archive_search                              => none
}

// An instrument has to show the light as it was last seen, in each filter of that moment, and to go
// deeper than the images that it has vanished from since.
fn depth_to_beat(curve: LightCurve, criteria: Criteria) -> Magnitudes? {
  claim every depth: Magnitude {
    is_deep_enough(depth, curve, criteria)
      == if result is some(to_beat) { depth > to_beat } else { true }
  }

  last_seen = (try curve.since_event.max_by(detection => detection.image.time)).image.time
  latest = curve.since_event.filter(detection => detection.image.time == last_seen)
  latest.map(detection => depth_for(detection, curve.limits, criteria.depth_margin)).max()
}

fn depth_for(detection: Detection, limits: [Limit], margin: MagnitudeGap) -> Magnitudes {
  claim every depth: Magnitude {
    (depth > result) == would_find(depth, detection, limits, margin)
  }

  vanished_from = limits.filter(limit => {
    limit.image.filter == detection.image.filter
      and limit.image.time > detection.image.time
      and limit.would_show(detection, margin)
  })

  // Any such limit is already more than the margin past the detection.
  deepest = vanished_from.max_by(limit => limit.depth)
    else return detection.magnitude + detection.error + margin
  deepest.depth
}
