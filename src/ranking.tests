import ./grading { Band, Finding, Reason }
import ./samples { in_band }

fn graded(name: Str, band: Band, findings: [Finding], level: F64?) -> Assessment {
  var assessment = in_band(band, name)
  assessment.grade.reasons = findings.map(finding => Reason(finding, ""))
  assessment.evidence.credible_level = level
  assessment
}

test "rank goes by band, then + findings, then credible level, then name" {
  best_first = [
    graded("H", :high, [:plausible_host, :new_object], 0.9),
    graded("G", :medium, [:seen_once, :plausible_host, :new_object, :fades_fast], 0.9),
    graded("F", :medium, [:new_object], 0.0),
    graded("D10", :medium, [:plausible_host], 0.5),
    graded("D9", :medium, [:inside_region, :fading_unknown, :fades_fast], 0.5),
    graded("C", :low, [:plausible_host], none),
    graded("B", :low, [], 1.005),  // A grid's total may be a little over 1.
    graded("A", :low, [], none),
  ]

  var listed = best_first[..] + [graded("X", :ruled_out, [:plausible_host, :new_object], 0.0)]
  listed.swap(each(0..9), each(0..9))
  if each(false, true) { listed.reverse() }
  expect rank(listed) == best_first[..]
}
