// Why a search that finds no room shows that there's none. The instruments that it tried are all
// full, of candidates that no other instrument reaches, so no arrangement fits one more into them.

part of schedule

// Only the instruments in `among` reach the candidate.
spec fn Schedule.is_confined(self, candidate: Int, among: [Bool]) -> Bool {
  every instrument, is_in in among {
    if @reaches.get(candidate) is some(row) and row.get(instrument) == true { is_in }
  }
}

// The instrument is full, and those on it that may move can only move within `among`.
spec fn Schedule.is_stuck(self, instrument: Int, among: [Bool], settled: Int) -> Bool {
  0 <= instrument < @slots.size
    and @used.get(instrument) == Int(@slots[instrument])
    and every candidate, own in @assigned {
      if candidate >= settled and own == instrument { @is_confined(candidate, among) }
    }
}

spec fn Schedule.is_closed(self, among: [Bool], settled: Int) -> Bool {
  every instrument, is_in in among {
    if is_in { @is_stuck(instrument, among, settled) }
  }
}

// Candidates can still be added.
pub spec fn Schedule.is_open(self) -> Bool {
  opaque
  @is_closed(@exhausted, 0)
}

// A search only adds to what's tried. If it finds no room, it moves nobody, and all that it added
// are stuck.
spec fn is_search(
  now: Schedule,
  before: Schedule,
  tried: [Bool],
  tried_before: [Bool],
  settled: Int,
  found_room: Bool,
) -> Bool {
  now.slots == before.slots
    and now.reaches == before.reaches
    and now.exhausted == before.exhausted
    and tried.size == tried_before.size
    and (every instrument, was_tried in tried_before {
      if was_tried { tried[instrument] }
    })
    and if not found_room {
      now.assigned == before.assigned
        and now.used == before.used
        and every instrument, is_tried in tried {
          if is_tried and not tried_before[instrument] { now.is_stuck(instrument, tried, settled) }
        }
    }
}

// Apart from `moved`, nobody gains or loses a slot, and nobody moves who's settled or on an
// instrument that's been tried. Those instruments gain nobody.
spec fn moves_only(
  now: Schedule,
  before: Schedule,
  tried: [Bool],
  settled: Int,
  moved: Int,
) -> Bool {
  now.assigned.size == before.assigned.size
    and now.used.size == tried.size
    and before.used.size == tried.size
    and (every candidate, own in before.assigned {
      if candidate != moved and now.assigned[candidate] != own {
        candidate >= settled
          and now.assigned[candidate] is not none
          and own is some(left)
          and tried.get(left) == false
      }
    })
    and (every candidate, own in now.assigned {
      if own != before.assigned[candidate] and own is some(taken) { tried.get(taken) == false }
    })
    and every instrument, is_tried in tried {
      if is_tried {
        now.used[instrument]
          == before.used[instrument] - Int(before.assigned.get(moved) == some(some(instrument)))
      }
    }
}

proof fn closed_has_no_room(schedule: Schedule, among: [Bool], settled: Int, candidate: Int) {
  require among.size == schedule.slots.size, 0 <= candidate < schedule.assigned.size
  claim if schedule.is_closed(among, settled) and schedule.assigned[candidate] is none {
    every other: List<Int?> {
      if fits(other, schedule.slots, schedule.reaches)
          and rearranges(other, schedule.assigned, settled) {
        not is_among(other[candidate], among)
      }
    }
  } by {
    prove every other: List<Int?> {
      if fits(other, schedule.slots, schedule.reaches)
          and rearranges(other, schedule.assigned, settled) {
        not is_among(other[candidate], among)
      }
    } by {
      fuller_has_more(schedule.assigned, other, among)
      prove every at, own in schedule.assigned {
        if is_among(own, among) { is_among(other[at], among) }
      }
    }
  }
}

spec fn is_among(own: Int?, among: [Bool]) -> Bool {
  own is some(instrument) and among.get(instrument) == true
}

spec fn count_among(assigned: [Int?], among: [Bool]) -> Int {
  assigned.count(own => is_among(own, among))
}

proof fn fuller_has_more(full: [Int?], other: [Int?], among: [Bool]) {
  require every instrument, is_in in among {
    if is_in { other.count_of(instrument) <= full.count_of(instrument) }
  }

  claim count_among(other, among) <= count_among(full, among)

  if not among.is_empty() {
    fuller_has_more(full, other, among[..among.size - 1])

    // Each count is that of the earlier instruments, plus that of the last.
    count_last_apart(full, among)
    count_last_apart(other, among)
  }
}

proof fn count_last_apart(assigned: [Int?], among: [Bool]) {
  require not among.is_empty()
  claim count_among(assigned, among)
    == count_among(assigned, among[..among.size - 1])
      + if among[among.size - 1] { assigned.count_of(among.size - 1) } else { 0 }

  if not assigned.is_empty() { count_last_apart(assigned[..assigned.size - 1], among) }
}
