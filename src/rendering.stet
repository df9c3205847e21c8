// Writes assessments and plans out, for people and for programs.

import json { Json }
import printf
import ./assessment { Assessment, Source }
import ./fading { Fading }
import ./grading { Band, Effect }
import ./instruments { Instrument }
import ./planning

table sign_of(effect: Effect) -> Str {
  :rules_out => "x"
  :against   => "-"
  :doubt     => "!"
  :open      => "?"
  :neutral   => "."
  :supports  => "+"
}

pub fn as_text(event_name: Str, assessments: [Assessment]) -> Text {
  var lines: List<Text> = ["{event_name}: {assessments.size.with_noun("candidate", "candidates")}"]
  for band in Band.all {
    members = assessments.filter(each => each.grade.band == band)
    lines.push("")
    lines.push("{band.name.replace("_", " ").upper_ascii()} ({members.size})")
    for member in members { lines.append(lines_of(member)) }
  }

  joined(lines)
}

// Names come from other people's files, and mustn't be able to forge a line or drive the terminal.
fn joined(lines: [Text]) -> Text {
  lines.map(line => printf.replace_control_chars(line) + "\n").join("")
}

fn lines_of(assessment: Assessment) -> List<Text> {
  var heading = "  {assessment.candidate.name}"
  if not assessment.aliases.is_empty() {
    heading.add(" (the same light as {assessment.aliases.join(", ")})")
  }

  var lines: List<Text> = [heading]
  for reason in assessment.grade.reasons {
    lines.push("    {sign_of(reason.finding.effect)} {reason.detail}")
  }

  if assessment.grade.next is some(next) { lines.push("    next: {next.description}") }

  lines
}

data Document is Json { event: Text, candidates: List<Entry> }

data Entry {
  name: Text,
  ra: F64,
  dec: F64,
  band: Text,
  next: Text?,
  reasons: List<ReasonEntry>,
  aliases: List<Text>,
  credible_level: F64?,
  hosts: List<HostEntry>,
  fading: FadingEntry?,
}

Entry is Json { writes_null = true }

data ReasonEntry { finding: Text, effect: Text, detail: Text }
data HostEntry { galaxy: Text, distance_mpc: F64, offset_kpc: F64, offset_arcsec: F64 }
data FadingEntry { filter: Text, pace: Text, mag_per_day: F64, error: F64?, is_lower_bound: Bool }

pub fn as_json(event_name: Str, assessments: [Assessment]) -> Text {
  document = Document { event: event_name, candidates: assessments.map(entry_of) }
  json.pretty(json.encode(document)) + "\n"
}

fn entry_of(assessment: Assessment) -> Entry {
  Entry {
    name: assessment.candidate.name,
    ra: assessment.candidate.position.ra,
    dec: assessment.candidate.position.dec,
    band: assessment.grade.band.name,
    next: assessment.grade.next?.name,
    reasons: assessment.grade.reasons.map(reason => ReasonEntry {
      finding: reason.finding.name,
      effect: reason.finding.effect.name,
      detail: reason.detail,
    }),
    aliases: assessment.aliases,
    credible_level: assessment.evidence.credible_level.map(rounded),
    hosts: assessment.hosts.map(host => HostEntry {
      galaxy: host.galaxy,
      distance_mpc: host.distance_mpc,
      offset_kpc: rounded(host.offset_kpc),
      offset_arcsec: rounded(host.offset_arcsec),
    }),
    fading: assessment.evidence.fading.map(fading_entry),
  }
}

fn fading_entry(fading: Fading) -> FadingEntry {
  (rate, error): (F64, F64?) = match fading.estimate {
    :fitted(slope) => (slope.value, rounded(slope.error))
    :at_least(least, _) => (least, none)
  }

  FadingEntry {
    filter: fading.filter,
    pace: fading.pace.name,
    mag_per_day: rounded(rate),
    error,
    is_lower_bound: error is none,
  }
}

// Further digits mean nothing, and could differ from one machine to another.
fn rounded(value: F64) -> F64 { value.round_to(4) }

pub fn plan_as_text(event_name: Str, entries: [planning.Entry], instruments: [Instrument]) -> Text {
  left_out = entries.filter(entry => entry.outcome is :left_out(_))

  // An instrument's slots have no limit, so their total may not fit in an Int.
  var slots: i128 = 0
  for instrument in instruments { slots += instrument.slots }

  var lines: List<Text> = ["{event_name}: {entries.size - left_out.size} of {slots} slots filled"]
  for at, instrument in instruments {
    members = entries.filter(entry => entry.outcome == :planned(at))
    lines.push("")
    lines.push(
      "{instrument.name} ({instrument.kind.name}): {members.size} of {instrument.slots} slots used"
    )
    for member in members { lines.append(plan_lines_of(member)) }
  }

  lines.push("")
  lines.push("NOT PLANNED ({left_out.size})")
  for entry in left_out { lines.append(plan_lines_of(entry)) }

  joined(lines)
}

fn plan_lines_of(entry: planning.Entry) -> List<Text> {
  Source { name, position } = entry.assessment.candidate
  band = entry.assessment.grade.band.name
  var lines: List<Text> = [
    "  {entry.rank}. {name} ({band}) at ra {position.ra}, dec {position.dec}",
    "    next: {entry.assessment.next().description}",
  ]

  if entry.outcome is :left_out(why) { lines.push("    why: {why.description}") }

  lines
}

data PlanDocument is Json { event: Text, plan: List<PlanEntry> }
data PlanEntry { rank: Int, name: Text, band: Text, next: Text, instrument: Text?, why: Text? }

PlanEntry is Json { writes_null = true }

pub fn plan_as_json(event_name: Str, entries: [planning.Entry], instruments: [Instrument]) -> Text {
  plan = entries.map(entry => PlanEntry {
    rank: entry.rank,
    name: entry.assessment.candidate.name,
    band: entry.assessment.grade.band.name,
    next: entry.assessment.next().name,
    instrument: if entry.outcome is :planned(at) { instruments[at].name } else { none },
    why: if entry.outcome is :left_out(why) { why.name } else { none },
  })

  json.pretty(json.encode(PlanDocument { event: event_name, plan })) + "\n"
}
