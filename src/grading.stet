// The policy: what each finding counts for, and the band and next observation that follow.

pub type Band = high | medium | low | ruled_out

pub table Observation | description: Str {
  spectrum            | "take a spectrum"
  repeat_image        | "image it again, to see that it's real and stays put"
  light_curve         | "measure its brightness over the next nights, in one filter"
  deep_image          | "take a deep image, for a faint host or a flare star"
  host_redshift       | "measure the redshift of the galaxy under it"
  archive_search      | "search deeper images from before the event"
}

pub type Effect =
  | rules_out
  | against
  | doubt  // It keeps a candidate out of the high band, unless `band_of` finds it outweighed.
  | open   // Evidence is missing, which counts neither way.
  | neutral
  | supports

// The most decisive findings come first. Reasons are listed in this order, and the first of them
// chooses the next observation.
pub table Finding        | effect: Effect | settled_by: Observation? {
  seen_before_event      | :rules_out     | none
  variable_star          | :rules_out     | none
  fades_too_fast         | :against       | :deep_image
  outside_region         | :against       | :spectrum
  wrong_distance         | :against       | :spectrum
  fades_slowly           | :against       | :spectrum
  appeared_late          | :against       | :spectrum
  glimpsed_before_event  | :doubt         | :archive_search
  not_seen_since_event   | :doubt         | :repeat_image
  seen_once              | :doubt         | :repeat_image
  unconfirmed            | :doubt         | :repeat_image
  host_disputed          | :doubt         | :spectrum
  host_distance_unknown  | :open          | :host_redshift
  fading_unknown         | :open          | :light_curve
  earlier_images_shallow | :open          | :archive_search
  no_earlier_image       | :open          | :archive_search
  no_known_host          | :open          | :deep_image
  inside_region          | :neutral       | :spectrum
  plausible_host         | :supports      | :spectrum
  new_object             | :supports      | :spectrum
  fades_fast             | :supports      | :spectrum
  fast_in_two_filters    | :supports      | :spectrum
}

// `settled_by` is the finding's own, unless that observation can't help this light.
pub data Reason { finding: Finding, detail: Text, settled_by: Observation? }
  where (settled_by is none) == (finding.effect == :rules_out)

pub fn Reason.new(finding: Finding, take detail: Text) -> Reason {
  Reason { finding, detail, settled_by: finding.settled_by }
}

// `reasons` has the most decisive first.
pub data Grade { band: Band, reasons: List<Reason>, next: Observation? }

// Of a host, a deep earlier image and fast fading, any one of which is common by chance. The fourth
// support, `fast_in_two_filters`, is never counted: with it, `band_of` decides before it counts.
const supports_for_high = 2

pub fn grade(reasons: [Reason]) -> Grade {
  require not reasons.is_empty()

  claim is_permutation(result.reasons, reasons)
  claim (result.band == :ruled_out)
    == reasons.any(reason => reason.finding is :seen_before_event | :variable_star)
  claim (result.next is none) == (result.band == :ruled_out)

  ordered = reasons.sorted_by(reason => Int(reason.finding))
  band = band_of(reasons)

  Grade { band, next: next_observation(band, ordered), reasons: ordered }
}

fn next_observation(band: Band, ordered: [Reason]) -> Observation? {
  // What a likely counterpart needs is a spectrum before it fades, whatever else is still open.
  if band == :high { return :spectrum }

  // A spectrum is costly, so for any other candidate it waits until the light is known to be real.
  wanted = try ordered[0].settled_by
  if wanted == :spectrum and needs_repeat(ordered) { :repeat_image } else { wanted }
}

fn band_of(reasons: [Reason]) -> Band {
  if has_effect(reasons, :rules_out) { return :ruled_out }
  if has_effect(reasons, :against) { return :low }

  // Such fading outweighs any doubt, except whether the light is real (rule 6 in NOTES.md).
  is_fast_in_two = reasons.any(reason => reason.finding == :fast_in_two_filters)
  if is_fast_in_two and not needs_repeat(reasons) { return :high }
  if has_effect(reasons, :doubt) { return :medium }

  supports = reasons.count(reason => reason.finding.effect == :supports)
  if supports >= supports_for_high { :high } else { :medium }
}

fn needs_repeat(reasons: [Reason]) -> Bool {
  reasons.any(reason => reason.finding.settled_by == :repeat_image)
}

fn has_effect(reasons: [Reason], effect: Effect) -> Bool {
  reasons.any(reason => reason.finding.effect == effect)
}
