// Why near copies change no band.

part of vetting

spec fn is_vetted(
  each: Assessment,
  event: Event,
  candidates: [Source],
  reports: [Report],
  catalogs: Catalogs,
  criteria: Criteria,
) -> Bool {
  is_matched(each, event, candidates, catalogs, criteria)
    and each.is_justified(event, criteria)
    and each.follows_rules(reports, event.time, criteria)
}

proof fn copies_change_no_history(
  a: Assessment,
  b: Assessment,
  reports: [Report],
  padded: [Report],
  event_time: Moment,
  criteria: Criteria,
) {
  require a.follows_rules(reports, event_time, criteria),
    b.follows_rules(padded, event_time, criteria)
  require every report: Report { a.is_about(report) == b.is_about(report) }
  require gets_only_copies(a, reports, padded, event_time, criteria)
  claim have_same_photometry(a, b)

  prove a.own(padded) == b.own(padded)

  copies_change_no_curve(
    a.evidence.curve,
    b.evidence.curve,
    a.own(reports),
    b.own(padded),
    criteria,
  )
}

spec fn have_same_photometry(a: Assessment, b: Assessment) -> Bool {
  (one, other) = (a.evidence, b.evidence)
  one.curve.event_time == other.curve.event_time
    and one.curve.since_event == other.curve.since_event
    and one.curve.limits == other.curve.limits
    and (one.history.sighting is some(:present(_))) == (other.history.sighting is some(:present(_)))
    and (one.history.sighting is none) == (other.history.sighting is none)
}

proof fn same_evidence_same_band(a: Assessment, b: Assessment, event: Event, criteria: Criteria) {
  require a.is_justified(event, criteria), b.is_justified(event, criteria)
  require identical(a.candidate, b.candidate), identical(a.evidence.hosting, b.evidence.hosting)
  require (a.evidence.variable_star is none) == (b.evidence.variable_star is none)
  require have_same_photometry(a, b)
  claim a.grade.band == b.grade.band

  prove (a.evidence.history.imaging is some(:absent(_)))
    == (b.evidence.history.imaging is some(:absent(_)))
  prove (a.evidence.history.imaging is some(:late(_)))
    == (b.evidence.history.imaging is some(:late(_)))

  // The fits use only the detections since the event, so both list the same fast filters.
  prove every filter: Text {
    has_fast_fit(filter, a.evidence.curve, criteria)
      == has_fast_fit(filter, b.evidence.curve, criteria)
  }

  same_members_sorted(a.evidence.fast_filters, b.evidence.fast_filters, (x, y) => x < y)

  // So the same ones count as one.
  prove every filter: Text {
    every source: Text {
      is_copied_from(filter, source, a.evidence.curve, criteria)
        == is_copied_from(filter, source, b.evidence.curve, criteria)
    }
  }
}
