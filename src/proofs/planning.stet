// Why a candidate's why stays right while lower ranks are added, and everybody is moved about.

part of planning

spec fn is_right(
  why: Why?,
  at: Int,
  assigned: [Int?],
  ranked: [Assessment],
  instruments: [Instrument],
  criteria: Criteria,
) -> Bool {
  opaque
  obstacle = first_obstacle(at, assigned, ranked, instruments, criteria)
  if why == :no_slot {
    obstacle is none and is_crowded_out(at, assigned, ranked, instruments, criteria)
  } else {
    obstacle == why
  }
}

spec fn Names.are_of(self, ranked: [Assessment], assigned: [Int?]) -> Bool {
  every name: Text {
    @own.has(name) == (any at, each in ranked {
      assigned.get(at) is some(some(_)) and each.candidate.name == name
    })
      and @others.has(name)
        == any at, each in ranked { assigned.get(at) is some(some(_)) and each.aliases.has(name) }
  }
}

proof fn fits_if_possible(
  slots: [Count],
  reached: [List<Bool>],
  ranked: [Assessment],
  instruments: [Instrument],
  criteria: Criteria,
) {
  require slots.size == instruments.size,
    every at, count in slots { count == instruments[at].slots }
  require reached.size == ranked.size
  require every at, row in reached {
    row.size == instruments.size
      and every i, instrument in instruments { row[i] == reaches(instrument, ranked[at], criteria) }
  }

  claim every assigned: List<Int?> {
    fits(assigned, slots, reached) == is_possible(assigned, ranked, instruments, criteria)
  }
}

proof fn only_higher_ranks_matter(
  why: Why?,
  at: Int,
  before: [Int?],
  now: [Int?],
  ranked: [Assessment],
  instruments: [Instrument],
  criteria: Criteria,
) {
  require is_right(why, at, before, ranked, instruments, criteria)
  require 0 <= at < before.size, now.size == before.size
  require every higher in 0..at { (before[higher] is none) == (now[higher] is none) }
  claim is_right(why, at, now, ranked, instruments, criteria)
}
