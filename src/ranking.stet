// The order in which candidates are offered a night's slots.

import ./assessment { Assessment }

// The candidates that aren't ruled out, best first.
pub fn rank(assessments: [Assessment]) -> List<Assessment> {
  var ranked = assessments.filter(each => each.grade.band != :ruled_out)
  ranked.sort_by(each => rank_key(each))
  ranked
}

fn rank_key(assessment: Assessment) -> (Int, Int, Bool, F64, Str) {
  supports = assessment.grade.reasons.count(reason => reason.finding.effect == :supports)
  level = assessment.evidence.credible_level
  (Int(assessment.grade.band), -supports, level is none, level else 0.0, assessment.candidate.name)
}
