// `plan` shares a night's slots out among the candidates that `vet` has graded.

part proofs/planning

import ./assessment { Assessment }
import ./criteria { Count, Criteria }
import ./instruments { Instrument }
import ./ranking { is_ranking, rank }
import ./reach { Need, is_need_of, need_of, reaches, sees }
import ./schedule { Schedule, fits, has_first_choice, rearranges }

// Why a candidate isn't planned. The first of these that applies is given.
pub table Why   | description: Str {
  same_light    | "the same light is already planned under another name"
  archive       | "an archive search needs no slot"
  no_instrument | "no instrument of the right kind sees its position"
  too_faint     | "no instrument of the right kind that sees it is deep enough"
  no_slot       | "the slots that it could use are all needed for higher ranks"
}

// An instrument is given by its position in the list.
pub type Outcome = planned(instrument: Int) | left_out(Why)

pub data Entry { rank: Int, assessment: Assessment, outcome: Outcome }

// Returns an entry for each candidate that isn't ruled out, in order of rank.
pub fn plan(
  assessments: [Assessment],
  instruments: [Instrument],
  criteria: Criteria,
) -> List<Entry> {
  claim is_ranking(result.map(entry => entry.assessment), assessments)
  claim every at, entry in result {
    entry.rank == at + 1 and entry.assessment.grade.band != :ruled_out
  }

  claim is_shared_out(
    result.map(entry => entry.outcome),
    result.map(entry => entry.assessment),
    instruments,
    criteria,
  )

  // No candidate is planned together with one of its other names (rule 13 in NOTES.md).
  claim every one in result {
    every other in result {
      if one.rank != other.rank and one.outcome is :planned(_) and other.outcome is :planned(_) {
        not one.assessment.aliases.has(other.assessment.candidate.name)
      }
    }
  }

  ranked = rank(assessments)
  outcomes = share_out(ranked, instruments, criteria)
  entries = List.filled_by(ranked.size, at => Entry {
    rank: at + 1,
    assessment: ranked[at],
    outcome: outcomes[at],
  })

  entries
}

// The rules for sharing out in README.md. Those with numbers are in NOTES.md.
spec fn is_shared_out(
  outcomes: [Outcome],
  ranked: [Assessment],
  instruments: [Instrument],
  criteria: Criteria,
) -> Bool {
  assigned = outcomes.map(instrument_of)
  is_possible(assigned, ranked, instruments, criteria) and every at, outcome in outcomes {
    obstacle = first_obstacle(at, assigned, ranked, instruments, criteria)
    match outcome {
      :planned(_) =>
        obstacle is none and has_first_instrument(at, assigned, ranked, instruments, criteria)
      :left_out(:no_slot) =>
        obstacle is none and is_crowded_out(at, assigned, ranked, instruments, criteria)
      :left_out(why) => obstacle == why
    }
  }
}

spec fn instrument_of(outcome: Outcome) -> Int? {
  if outcome is :planned(instrument) { instrument } else { none }
}

// No instrument is given more than its slots, or a candidate that it doesn't reach (rule 12).
spec fn is_possible(
  assigned: [Int?],
  ranked: [Assessment],
  instruments: [Instrument],
  criteria: Criteria,
) -> Bool {
  assigned.size == ranked.size
    and (every at, instrument in instruments { assigned.count_of(at) <= instrument.slots })
    and every at, own in assigned {
      if own is some(chosen) {
        0 <= chosen < instruments.size and reaches(instruments[chosen], ranked[at], criteria)
      }
    }
}

// The first why that applies, short of `no_slot`.
spec fn first_obstacle(
  at: Int,
  assigned: [Int?],
  ranked: [Assessment],
  instruments: [Instrument],
  criteria: Criteria,
) -> Why? {
  each = ranked.get(at) else return none
  is_same_light = any higher, other in ranked[..at] {
    assigned.get(higher) is some(some(_))
      and (each.aliases.has(other.candidate.name) or other.aliases.has(each.candidate.name))
  }

  if is_same_light { return :same_light }
  if each.grade.next == :archive_search { return :archive }
  if not instruments.any(instrument => sees(instrument, each)) { return :no_instrument }
  if not instruments.any(instrument => reaches(instrument, each, criteria)) { return :too_faint }
  none
}

// Any plan that had this candidate would have to drop one that ranks above it (rule 11).
spec fn is_crowded_out(
  at: Int,
  assigned: [Int?],
  ranked: [Assessment],
  instruments: [Instrument],
  criteria: Criteria,
) -> Bool {
  every other: List<Int?> {
    if is_possible(other, ranked, instruments, criteria) and other.get(at) is some(some(_)) {
      any higher in 0..at {
        assigned.get(higher) is some(some(_)) and other[higher] is none
      }
    }
  }
}

// Any plan that gave it an earlier instrument would drop somebody, or move a higher rank.
spec fn has_first_instrument(
  at: Int,
  assigned: [Int?],
  ranked: [Assessment],
  instruments: [Instrument],
  criteria: Criteria,
) -> Bool {
  every other: List<Int?> {
    if is_possible(other, ranked, instruments, criteria)
        and other.get(at) is some(some(choice))
        and assigned.get(at) is some(some(own))
        and choice < own {
      not rearranges(other, assigned, at)
    }
  }
}

fn share_out(ranked: [Assessment], instruments: [Instrument], criteria: Criteria) -> List<Outcome> {
  claim result.size == ranked.size and is_shared_out(result, ranked, instruments, criteria)

  needs = ranked.map(each => need_of(each, criteria))
  var schedule = Schedule(
    instruments.map(instrument => instrument.slots),
    needs.map(need => {
      instruments.map(instrument => need is some(own) and own.is_met_by(instrument))
    }),
  )

  spec slots = schedule.slots
  spec reached = schedule.reaches
  proof fits_if_possible(slots, reached, ranked, instruments, criteria)

  var whys = List<Why?>(), planned = Names {}
  for at, each in ranked {
    invariant schedule.slots == slots and schedule.reaches == reached and schedule.is_open()
    invariant whys.size == at
    invariant every i, own in schedule.assigned {
      (own is not none) == (i < at and whys[i] is none)
    }

    invariant planned.are_of(ranked, schedule.assigned)
    invariant every i, why in whys {
      is_right(why, i, schedule.assigned, ranked, instruments, criteria)
    }

    spec before = schedule.assigned
    why: Why? = if planned.has_light(each) {
      :same_light
    } else if out_of_reach(needs[at], instruments) is some(reason) {
      reason
    } else if schedule.add(at) {
      none
    } else {
      :no_slot
    }

    prove is_right(why, at, before, ranked, instruments, criteria)
    if why is none { planned.add(each) }
    whys.push(why)
    prove every i, given in whys {
      is_right(given, i, schedule.assigned, ranked, instruments, criteria)
    } by {
      only_higher_ranks_matter(given, i, before, schedule.assigned, ranked, instruments, criteria)
    }
  }

  spec unsettled = schedule.assigned
  schedule.settle()
  prove every i, why in whys {
    is_right(why, i, schedule.assigned, ranked, instruments, criteria)
  } by {
    only_higher_ranks_matter(why, i, unsettled, schedule.assigned, ranked, instruments, criteria)
  }

  outcomes = List.filled_by(ranked.size, at => match whys[at] {
    some(why) => Outcome.left_out(why)
    none => :planned(schedule.assigned[at] else panic("a candidate never loses its slot"))
  })

  prove outcomes.map(instrument_of) == schedule.assigned
  outcomes
}

// The names of those that are planned so far, and their other names.
type Names { own: Set<Text> = Set(), others: Set<Text> = Set() }

fn Names.add(edit self, assessment: Assessment) {
  @own.add(assessment.candidate.name)
  @others.extend(assessment.aliases)
}

// Either of two assessments may name the other. Those from `vet` both do.
fn Names.has_light(self, assessment: Assessment) -> Bool {
  @others.has(assessment.candidate.name) or assessment.aliases.any(name => @own.has(name))
}

fn out_of_reach(need: Need?, instruments: [Instrument]) -> Why? {
  wanted = need else return :archive
  if not instruments.any(instrument => wanted.is_seen_by(instrument)) { return :no_instrument }
  if not instruments.any(instrument => wanted.is_met_by(instrument)) { return :too_faint }
  none
}
