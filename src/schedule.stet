// Fits candidates into instruments' slots. Both are known here by their positions in a list.

part proofs/schedule

import ./criteria { Count }

pub type Schedule {
  pub readonly slots: List<Count>,
  // For each candidate, whether each instrument reaches it.
  pub readonly reaches: List<List<Bool>>,
  pub readonly assigned: List<Int?>,  // Each candidate's instrument.
  used: List<Int>,
  exhausted: List<Bool>,  // The instruments that `add` has found it can never make room on.
}
  claim fits(@assigned, @slots, @reaches)
  claim @used.size == @slots.size and @exhausted.size == @slots.size
  claim every instrument, count in @used { count == @assigned.count_of(instrument) }

// No instrument has more than its slots, or a candidate that it doesn't reach.
pub spec fn fits(assigned: [Int?], slots: [Count], reaches: [List<Bool>]) -> Bool {
  assigned.size == reaches.size
    and (every candidate, own in assigned {
      if own is some(instrument) {
        0 <= instrument < slots.size and reaches[candidate].get(instrument) == true
      }
    })
    and every instrument, count in slots { assigned.count_of(instrument) <= count }
}

// Nobody has lost a slot in `other`, and the first `settled` candidates haven't moved.
pub spec fn rearranges(other: [Int?], assigned: [Int?], settled: Int) -> Bool {
  other.size == assigned.size and every candidate, own in assigned {
    if own is not none {
      other[candidate] is not none and (if candidate < settled { other[candidate] == own })
    }
  }
}

// Without moving those before it, the candidate can't have an earlier instrument.
pub spec fn has_first_choice(
  candidate: Int,
  assigned: [Int?],
  slots: [Count],
  reaches: [List<Bool>],
) -> Bool {
  opaque
  every other: List<Int?> {
    if fits(other, slots, reaches) and rearranges(other, assigned, candidate) {
      if assigned.get(candidate) is some(some(own)) {
        other[candidate] is some(choice) and own <= choice
      }
    }
  }
}

pub fn Schedule.new(take slots: List<Count>, take reaches: List<List<Bool>>) -> Schedule {
  claim result.slots == slots and result.reaches == reaches and result.is_open()
  claim every own in result.assigned { own is none }

  Schedule {
    assigned: List<Int?>.filled(reaches.size, none),
    used: List.filled(slots.size, 0),
    exhausted: List.filled(slots.size, false),
    slots,
    reaches,
  }
}

// Fits one more candidate in, if that can be done. Others may be moved, but none loses its slot.
pub fn Schedule.add(edit self, candidate: Int) -> Bool {
  proved require @is_open(), 0 <= candidate < @assigned.size, @assigned[candidate] is none
  claim @slots == old @slots and @reaches == old @reaches and @is_open()
  claim every at, own in @assigned {
    (own is not none) == if at == candidate { result } else { (old @assigned)[at] is not none }
  }

  claim every other: List<Int?> {
    if fits(other, @slots, @reaches)
        and rearranges(other, old @assigned, 0)
        and other[candidate] is not none {
      result
    }
  }

  var tried = copy @exhausted
  if @move(candidate, 0, edit tried) { return true }

  @exhausted = tried
  false
}

// Each candidate in turn takes the first instrument that still lets the rest be fitted in.
pub fn Schedule.settle(edit self) {
  claim @slots == old @slots and @reaches == old @reaches
  claim every at, own in @assigned { (own is none) == ((old @assigned)[at] is none) }
  claim every at in 0..@assigned.size { has_first_choice(at, @assigned, @slots, @reaches) }

  for candidate in 0..@assigned.size {
    // Later moves leave these where they are, and drop nobody, so their choices stay the first.
    invariant every at in 0..candidate { has_first_choice(at, @assigned, @slots, @reaches) }

    if @assigned[candidate] is none { continue }

    @assign(candidate, none)
    var tried = List.filled(@slots.size, false)
    if not @move(candidate, candidate, edit tried) { panic("its own slot is free") }
  }
}

// Moves the candidate to the first instrument that has room, or can make some without moving any of
// the first `settled` candidates. This is the search for an augmenting path in a bipartite
// matching, so it tries each instrument only once.
fn Schedule.move(edit self, candidate: Int, settled: Int, edit tried: List<Bool>) -> Bool {
  proved require tried.size == @slots.size, 0 <= settled <= candidate < @assigned.size
  proved require if @assigned[candidate] is some(own) { tried[own] }
  claim is_search(self, old self, tried, old tried, settled, result)
  claim if result {
    @assigned[candidate] is not none and moves_only(self, old self, old tried, settled, candidate)
  } else {
    @is_confined(candidate, tried)
  }

  claim if (old @assigned)[candidate] is none and (old self).is_closed(old tried, settled) {
    every other: List<Int?> {
      if fits(other, @slots, @reaches)
          and rearranges(other, old @assigned, settled)
          and other[candidate] is some(choice) {
        result and @assigned[candidate] is some(own) and own <= choice
      }
    }
  }

  for instrument in 0..@slots.size {
    invariant is_search(self, old self, tried, old tried, settled, false)
    invariant every earlier in 0..instrument {
      if @reaches[candidate].get(earlier) == true { tried[earlier] }
    }

    if tried[instrument] or not @reaches[candidate][instrument] { continue }

    proof closed_has_no_room(self, tried, settled, candidate)
    tried[instrument] = true
    if @used[instrument] < @slots[instrument] or @make_room(instrument, settled, edit tried) {
      @assign(candidate, instrument)
      return true
    }
  }

  proof closed_has_no_room(self, tried, settled, candidate)
  false
}

fn Schedule.make_room(edit self, instrument: Int, settled: Int, edit tried: List<Bool>) -> Bool {
  proved require tried.size == @slots.size,
    0 <= settled,
    0 <= instrument < tried.size,
    tried[instrument]
  claim is_search(self, old self, tried, old tried, settled, result)
  claim if result {
    any candidate in settled..@assigned.size {
      (old @assigned)[candidate] == instrument
        and @assigned[candidate] is not none
        and moves_only(self, old self, old tried, settled, candidate)
    }
  } else {
    every candidate in settled..@assigned.size {
      if @assigned[candidate] == instrument { @is_confined(candidate, tried) }
    }
  }

  for candidate in settled..@assigned.size {
    invariant is_search(self, old self, tried, old tried, settled, false)

    if @assigned[candidate] == instrument and @move(candidate, settled, edit tried) { return true }
  }

  false
}

fn Schedule.assign(edit self, candidate: Int, instrument: Int?) {
  proved require 0 <= candidate < @assigned.size
  proved require if instrument is some(taken) {
    0 <= taken < @slots.size
      and @reaches[candidate].get(taken) == true
      and @used[taken] < @slots[taken]
  }

  if @assigned[candidate] is some(left) { @used[left] -= 1 }
  if instrument is some(taken) { @used[taken] += 1 }
  @assigned[candidate] = instrument
}
