// `plan` shares a night's slots out among the candidates that `vet` has graded.

import ./assessment { Assessment }
import ./criteria { Criteria }
import ./instruments { Instrument }
import ./ranking { rank }
import ./reach { Need, need_of }
import ./schedule { Schedule }

// Why a candidate isn't planned. The first of these that applies is given.
pub table Why   | description: Str {
  same_light    | "the same light is already planned under another name"
  archive       | "an archive search needs no slot"
  no_instrument | "no instrument of the right kind sees its position"
  too_faint     | "no instrument of the right kind that sees it is deep enough"
  no_slot       | "the slots that it could use are all needed for higher ranks"
}

// An instrument is given by its position in the list.
pub type Outcome = planned(instrument: Int) | left_out(Why)

pub data Entry { rank: Int, assessment: Assessment, outcome: Outcome }

// Returns an entry for each candidate that isn't ruled out, in order of rank.
pub fn plan(
  assessments: [Assessment],
  instruments: [Instrument],
  criteria: Criteria,
) -> List<Entry> {
  ranked = rank(assessments)
  outcomes = share_out(ranked, instruments, criteria)
  List.filled_by(ranked.size, at => Entry {
    rank: at + 1,
    assessment: ranked[at],
    outcome: outcomes[at],
  })
}

fn share_out(ranked: [Assessment], instruments: [Instrument], criteria: Criteria) -> List<Outcome> {
  needs = ranked.map(each => need_of(each, criteria))
  var schedule = Schedule(
    instruments.map(instrument => instrument.slots),
    needs.map(
      need => instruments.map(instrument => need is some(own) and own.is_met_by(instrument))
    ),
  )

  var whys = List<Why?>(), planned_names = Set<Text>()
  for at, each in ranked {
    why: Why? = if each.aliases.any(name => planned_names.has(name)) {
      :same_light
    } else if out_of_reach(needs[at], instruments) is some(reason) {
      reason
    } else if schedule.add(at) {
      none
    } else {
      :no_slot
    }

    if why is none { planned_names.add(each.candidate.name) }
    whys.push(why)
  }

  schedule.settle()
  List.filled_by(ranked.size, at => match whys[at] {
    some(why) => :left_out(why)
    none => :planned(schedule.assigned[at] else panic("a candidate never loses its slot"))
  })
}

fn out_of_reach(need: Need?, instruments: [Instrument]) -> Why? {
  wanted = need else return :archive
  if not instruments.any(instrument => wanted.is_seen_by(instrument)) { return :no_instrument }
  if not instruments.any(instrument => wanted.is_met_by(instrument)) { return :too_faint }
  none
}
