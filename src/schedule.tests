fn scheduled(slots: [Count], reaches: [List<Bool>]) -> List<Int?> {
  var schedule = Schedule(slots, reaches)
  for candidate in 0..reaches.size {
    was_added = schedule.add(candidate)
    expect was_added == (schedule.assigned[candidate] is not none)
  }

  schedule.settle()
  schedule.assigned
}

// A slow model, which tries every way to fit the candidates in, earliest instruments first.
fn first_fit(slots: [Int], reaches: [List<Bool>]) -> List<Int>? {
  own = reaches.first() else return []
  for instrument, count in slots {
    if count == 0 or not own[instrument] { continue }

    var left = copy slots
    left[instrument] -= 1
    if first_fit(left, reaches[1..]) is some(rest) { return [instrument] + rest }
  }

  none
}

fn modeled(slots: [Count], reaches: [List<Bool>]) -> List<Int?> {
  counts = slots.map(count => Int(count))
  var chosen = List<Int>()
  for candidate in 0..reaches.size {
    if first_fit(counts, (chosen + [candidate]).map(at => reaches[at])) is not none {
      chosen.push(candidate)
    }
  }

  fit = first_fit(counts, chosen.map(at => reaches[at])) else panic("they fitted before")
  List.filled_by(reaches.size, candidate => chosen.find(candidate).map(at => fit[at]))
}

fn reach_of(mask: Int, instruments: Size) -> List<Bool> {
  List.filled_by(instruments, at => ((mask >> at) & 1) == 1)
}

test "every small night is scheduled as the model says" {
  slots: List<Count> = [each(0..=2), each(0..=2), each(0..=2)]
  for masks in 0..4096 {
    reaches = List.filled_by(4, at => reach_of(masks >> (3 * at), 3))
    expect scheduled(slots, reaches) == modeled(slots, reaches)
  }
}

type Few = Int where 0 <= it <= 2
type Mask = Int where 0 <= it < 32

test "larger nights are scheduled as the model says" (few: [Few; 5], masks: [Mask; 9]) {
  slots = few.map(count => Count(count))
  reaches = masks.map(mask => reach_of(mask, 5))
  expect scheduled(slots, reaches) == modeled(slots, reaches)
}

test "a whole chain of candidates moves along to fit one more in" {
  // Each is reached by two neighboring instruments, and the last two only by the first.
  size = 300
  reaches = List.filled_by(size + 1, candidate => List.filled_by(size, instrument => {
    if candidate < size - 1 { 0 <= instrument - candidate <= 1 } else { instrument == 0 }
  }))

  expect scheduled(List.filled(size, Count(1)), reaches)
    == List.filled_by(size - 1, candidate => some(candidate + 1)) + [some(0), none]
}
