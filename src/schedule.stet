// Fits candidates into instruments' slots. Both are known here by their positions in a list.

import ./criteria { Count }

pub type Schedule {
  reaches: List<List<Bool>>,  // For each candidate, whether each instrument reaches it.
  free: List<Int>,
  pub readonly assigned: List<Int?>,  // Each candidate's instrument.
  exhausted: List<Bool>,  // The instruments that `add` has found it can never make room on.
}

pub fn Schedule.new(slots: [Count], take reaches: List<List<Bool>>) -> Schedule {
  Schedule {
    assigned: List<Int?>.filled(reaches.size, none),
    free: slots.map(count => Int(count)),
    exhausted: List.filled(slots.size, false),
    reaches,
  }
}

// Fits one more candidate in, if that can be done. Others may be moved, but none loses its slot.
pub fn Schedule.add(edit self, candidate: Int) -> Bool {
  var tried = copy @exhausted
  if @move(candidate, 0, edit tried) { return true }

  @exhausted = tried
  false
}

// Each candidate in turn takes the first instrument that still lets the rest be fitted in.
pub fn Schedule.settle(edit self) {
  for candidate in 0..@assigned.size {
    if @assigned[candidate] is none { continue }

    @assign(candidate, none)
    var tried = List.filled(@free.size, false)
    if not @move(candidate, candidate, edit tried) { panic("its own slot is free") }
  }
}

// Moves the candidate to the first instrument that has room, or can make some without moving any of
// the first `settled` candidates. This is the search for an augmenting path in a bipartite
// matching, so it tries each instrument only once.
fn Schedule.move(edit self, candidate: Int, settled: Int, edit tried: List<Bool>) -> Bool {
  for instrument in 0..@free.size {
    if tried[instrument] or not @reaches[candidate][instrument] { continue }

    tried[instrument] = true
    if @free[instrument] > 0 or @make_room(instrument, settled, edit tried) {
      @assign(candidate, instrument)
      return true
    }
  }

  false
}

fn Schedule.make_room(edit self, instrument: Int, settled: Int, edit tried: List<Bool>) -> Bool {
  for candidate in settled..@assigned.size {
    if @assigned[candidate] == instrument and @move(candidate, settled, edit tried) { return true }
  }

  false
}

fn Schedule.assign(edit self, candidate: Int, instrument: Int?) {
  if @assigned[candidate] is some(left) { @free[left] += 1 }
  if instrument is some(taken) { @free[taken] -= 1 }
  @assigned[candidate] = instrument
}
