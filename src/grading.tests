fn reasons_for(findings: [Finding]) -> List<Reason> { findings.map(finding => Reason(finding, "")) }

fn graded(findings: [Finding]) -> Grade { grade(reasons_for(findings)) }

fn outcome(findings: [Finding]) -> (Band, Observation?) {
  result = graded(findings)
  (result.band, result.next)
}

// The same reasons, for a light that has been seen after the window.
fn too_late(reasons: [Reason]) -> List<Reason> {
  reasons.map(reason => {
    if reason.finding == :fading_unknown {
      Reason { ..reason, settled_by: :spectrum }
    } else {
      reason
    }
  })
}

test "two supports make a candidate high, and one doesn't" {
  expect outcome([:plausible_host, :new_object, :fading_unknown]) == (:high, :spectrum)
  expect outcome([:plausible_host, :inside_region, :fading_unknown]) == (:medium, :light_curve)
}

test "missing evidence never makes a candidate low" {
  expect outcome([:no_known_host, :no_earlier_image, :fading_unknown, :host_distance_unknown])
    == (:medium, :host_redshift)
}

test "one finding can outweigh all three supports" {
  (finding, band, next) = each<(Finding, Band, Observation?)>(
    (:seen_before_event, :ruled_out, none),
    (:variable_star, :ruled_out, none),
    (:outside_region, :low, :spectrum),
    (:fades_too_fast, :low, :deep_image),
    (:wrong_distance, :low, :spectrum),
    (:fades_slowly, :low, :spectrum),
    (:appeared_late, :low, :spectrum),
    (:glimpsed_before_event, :medium, :archive_search),
    (:not_seen_since_event, :medium, :repeat_image),
    (:seen_once, :medium, :repeat_image),
    (:unconfirmed, :medium, :repeat_image),
    (:host_disputed, :medium, :spectrum),
  )
  expect outcome([:plausible_host, :new_object, :fades_fast, finding]) == (band, next)
}

test "fading fast in two filters outweighs a doubt, unless the light may not be real" {
  (findings, band, next) = each<(List<Finding>, Band, Observation?)>(
    ([:glimpsed_before_event], :high, :spectrum),
    ([:host_disputed], :high, :spectrum),
    ([:glimpsed_before_event, :host_disputed], :high, :spectrum),
    ([:unconfirmed], :medium, :repeat_image),
    ([:unconfirmed, :plausible_host, :new_object], :medium, :repeat_image),
    ([:unconfirmed, :glimpsed_before_event], :medium, :archive_search),
  )
  expect outcome(findings + [:fades_fast, :fast_in_two_filters]) == (band, next)
}

test "fading fast in two filters changes nothing for one that's ruled out or low" (
  others: List<Finding>,
) {
  decisive = each(Finding.all.filter(finding => finding.effect is :rules_out | :against))
  findings = others.filter(finding => finding != :fast_in_two_filters) + [decisive, :fades_fast]
  expect outcome(findings + [:fast_in_two_filters]) == outcome(findings)
}

test "the reasons that decide the band come first" (first: Finding, others: List<Finding>) {
  expect graded(others + [first]).reasons.map(reason => Int(reason.finding.effect)).is_sorted()
}

test "no spectrum is asked of a light that has vanished, or may not be real" {
  expect outcome([:outside_region, :fades_too_fast, :seen_once]) == (:low, :deep_image)
  expect outcome([:outside_region, :seen_once]) == (:low, :repeat_image)
  expect outcome([:appeared_late, :unconfirmed]) == (:low, :repeat_image)
  expect outcome([:host_disputed, :unconfirmed]) == (:medium, :repeat_image)
  expect outcome([:wrong_distance, :not_seen_since_event]) == (:low, :repeat_image)
}

test "each kind of missing evidence asks for the observation that would supply it" {
  (finding, next) = each<(Finding, Observation)>(
    (:host_distance_unknown, :host_redshift),
    (:fading_unknown, :light_curve),
    (:earlier_images_shallow, :archive_search),
    (:no_earlier_image, :archive_search),
    (:no_known_host, :deep_image),
  )
  expect outcome([:inside_region, finding]) == (:medium, next)
}

test "being too late to measure fading only turns a light curve into a spectrum" (
  others: List<Finding>,
) {
  findings = others + [:fading_unknown]
  early = graded(findings)
  next = if early.next == :light_curve { some(Observation.spectrum) } else { early.next }
  expect grade(too_late(reasons_for(findings)))
    == Grade { ..early, reasons: too_late(early.reasons), next }
}
