// The claims that duplicate reports add no weight (rule 4 in NOTES.md).

part of vetting

// Exact copies change nothing, and nor does the order of the reports, even in a refusal.
pub proof fn duplicates_change_nothing(
  event: Event,
  candidates: [Source],
  reports: [Report],
  repeated: [Report],
  catalogs: Catalogs,
  criteria: Criteria,
) {
  require every report in reports { repeated.has(report) }
  require every report in repeated { reports.has(report) }
  claim if vet(event, candidates, reports, catalogs, criteria) returns plain {
    vet(event, candidates, repeated, catalogs, criteria) returns padded and identical(plain, padded)
  }

  claim if vet(event, candidates, reports, catalogs, criteria) fails refusal {
    vet(event, candidates, repeated, catalogs, criteria) fails same and identical(same, refusal)
  }

  same_reports_same_list(reports, repeated)
}

// Two reports of one light, in one filter and within `same_image_seconds`, are never both counted,
// whatever their names, telescopes and readings.
pub proof fn near_copies_count_once(
  event: Event,
  candidates: [Source],
  reports: [Report],
  catalogs: Catalogs,
  criteria: Criteria,
) {
  claim if vet(event, candidates, reports, catalogs, criteria) returns assessments {
    every each in assessments { each.evidence.curve.has_no_copies(criteria) }
  }

  prove every each: Assessment {
    if each.follows_rules(reports, event.time, criteria) {
      each.evidence.curve.has_no_copies(criteria)
    }
  } by {
    counted_images_are_apart(each.evidence.curve, each.own(reports), criteria)
  }
}

// Near copies leave a candidate's band as it was. That leaves out a copy which beats its original,
// joins two images, or puts a detection from after the event before it.
pub proof fn near_copies_change_no_band(
  event: Event,
  candidates: [Source],
  reports: [Report],
  padded: [Report],
  catalogs: Catalogs,
  criteria: Criteria,
) {
  claim if vet(event, candidates, reports, catalogs, criteria) returns plain {
    if vet(event, candidates, padded, catalogs, criteria) returns with_copies {
      every a in plain {
        every b in with_copies {
          if a.candidate.name == b.candidate.name
              and gets_only_copies(a, reports, padded, event.time, criteria) {
            a.grade.band == b.grade.band
          }
        }
      }
    }
  }

  prove every a: Assessment {
    every b: Assessment {
      if is_vetted(a, event, candidates, reports, catalogs, criteria)
          and is_vetted(b, event, candidates, padded, catalogs, criteria)
          and a.candidate.name == b.candidate.name
          and gets_only_copies(a, reports, padded, event.time, criteria) {
        a.grade.band == b.grade.band
      }
    }
  } by {
    copies_change_no_history(a, b, reports, padded, event.time, criteria)
    same_evidence_same_band(a, b, event, criteria)
  }
}

spec fn gets_only_copies(
  each: Assessment,
  reports: [Report],
  padded: [Report],
  event_time: Moment,
  criteria: Criteria,
) -> Bool {
  opaque
  is_padded_with_copies(each.own(reports), each.own(padded), criteria)
    and (every report in reports { padded.has(report) })
    and every added in padded {
      if each.is_about(added)
          and added.image.time < event_time
          and added.reading is :detected(_, error)
          and error <= criteria.max_error {
        any original in reports {
          each.is_about(original) and original.is_detection_before(event_time, error)
        }
      }
    }
}

// A fast fit in one filter never passes for two, even with a copy of that filter's detections under
// another name (rule 10). For a light that has no such copy, take `renamed` to be `only`.
pub proof fn a_renamed_copy_is_not_enough(
  assessment: Assessment,
  only: Text,
  renamed: Text,
  event: Event,
  criteria: Criteria,
) {
  require assessment.is_justified(event, criteria)
  require every filter: Text {
    if has_fast_fit(filter, assessment.evidence.curve, criteria) {
      filter == only or filter == renamed
    }
  }

  require every own in assessment.evidence.curve.since_event {
    if own.image.filter == renamed {
      any original in assessment.evidence.curve.since_event {
        original.image.filter == only
          and original.image.time == own.image.time
          and original.magnitude == own.magnitude
      }
    }
  }

  claim not assessment.grade.reasons.any(reason => reason.finding == :fast_in_two_filters)

  prove is_copied_from(renamed, only, assessment.evidence.curve, criteria)
}
