// Why an assessment follows the rules for the reports as they came in.

part of assessment

// An image that's deep enough for the light curve is deep enough for the reports behind it.
proof fn cited_images_were_reported(assessment: Assessment, reports: [Report], criteria: Criteria) {
  require every report in reports { assessment.is_about(report) }
  require every limit in assessment.evidence.curve.limits {
    reports.any(report => report.limit() == limit)
  }

  require every detection in assessment.evidence.curve.since_event {
    reports.any(report => report.detection() == detection)
  }

  require assessment.evidence.history.judges_depth(assessment.evidence.curve, criteria)
  require if assessment.evidence.fading is some(fading) {
    fading.judges_depth(assessment.evidence.curve, criteria)
  }

  claim assessment.cites_deep_images(reports, criteria)
}

// Other lights' reports, repeats and order make no difference to the rules.
pub proof fn only_own_reports_matter(
  assessment: Assessment,
  reports: [Report],
  others: [Report],
  event_time: Moment,
  criteria: Criteria,
) {
  require assessment.follows_rules(reports, event_time, criteria)
  require every report: Report {
    if assessment.is_about(report) { reports.has(report) == others.has(report) }
  }

  claim assessment.follows_rules(others, event_time, criteria)

  same_reports_same_count(
    assessment.evidence.curve,
    assessment.own(reports),
    assessment.own(others),
    criteria,
  )
}
