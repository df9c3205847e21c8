// The order in which candidates are offered a night's slots.

import ./assessment { Assessment }

// `ranked` has each candidate that isn't ruled out, and none is listed below one that it outranks.
pub spec fn is_ranking(ranked: [Assessment], assessments: [Assessment]) -> Bool {
  opaque
  is_permutation(ranked, assessments.filter(each => each.grade.band != :ruled_out))
    and if assessments.all(has_real_level) { ranked.sorted(outranks) }
}

// A grid never gives NaN, which has no place in the order.
spec fn has_real_level(assessment: Assessment) -> Bool {
  not (assessment.evidence.credible_level is some(level) and level.is_nan())
}

spec fn outranks(one: Assessment, other: Assessment) -> Bool {
  if one.grade.band != other.grade.band {
    return (one.grade.band, other.grade.band) is (:high, _) | (:medium, :low)
  }

  if plus_count(one) != plus_count(other) { return plus_count(one) > plus_count(other) }

  match (one.evidence.credible_level, other.evidence.credible_level) {
    (some(own), some(others)) if own != others => own < others
    (some(_), none) => true
    (none, some(_)) => false
    else => one.candidate.name < other.candidate.name
  }
}

spec fn plus_count(assessment: Assessment) -> Int {
  assessment.grade.reasons.count(
    reason => reason.finding is :plausible_host | :new_object | :fades_fast | :fast_in_two_filters
  )
}

// The candidates that aren't ruled out, best first.
pub fn rank(assessments: [Assessment]) -> List<Assessment> {
  claim is_ranking(result, assessments)
  claim every each in result { each.grade.band != :ruled_out }

  var ranked = assessments.filter(each => each.grade.band != :ruled_out)
  ranked.sort_by(each => rank_key(each))
  ranked
}

fn rank_key(assessment: Assessment) -> (Int, Int, Bool, F64, Str) {
  supports = assessment.grade.reasons.count(reason => reason.finding.effect == :supports)
  level = assessment.evidence.credible_level
  (Int(assessment.grade.band), -supports, level is none, level else 0.0, assessment.candidate.name)
}
