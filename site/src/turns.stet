// How lanes that take turns share what gets through a merge, and how the gates share the lift.

// Each lane gets the same number of turns, but skips those that it has nobody for. `wanted` is how
// many people each would send.
pub fn share(supply: Size, wanted: [Size]) -> List<Size> {
  claim result.size == wanted.size

  // No place is made up, and none goes empty while someone wants it.
  claim result.sum() == min(supply, wanted.sum())
  claim every lane in 0..wanted.size { result[lane] <= wanted[lane] }

  // A lane that's held back is never more than one turn behind another.
  claim every lane in 0..wanted.size {
    result[lane] == wanted[lane] or result.all(other => other <= result[lane] + 1)
  }

  if wanted.sum() <= supply { return wanted }
  rounds = whole_rounds(supply, wanted)
  var sent = sent_in(rounds, wanted)
  spec next = sent_in(rounds + 1, wanted)

  // The last round stops partway.
  var left = supply - sent.sum()
  for lane in 0..wanted.size {
    invariant sent.size == wanted.size and left >= 0 and sent.sum() + left == supply
    invariant every i in 0..wanted.size { min(wanted[i], rounds) <= sent[i] <= next[i] }
    invariant every i in lane..wanted.size { sent[i] == min(wanted[i], rounds) }
    invariant left == 0 or every i in 0..lane { sent[i] == next[i] }

    if left > 0 and wanted[lane] > rounds {
      sent[lane] += 1
      left -= 1
    }
  }

  sent
}

// The most rounds that there are places for.
fn whole_rounds(supply: Size, wanted: [Size]) -> Size {
  proved require wanted.sum() > supply
  claim sent_in(result, wanted).sum() <= supply < sent_in(result + 1, wanted).sum()

  var rounds: Size = 0, too_many = wanted.max() else 0
  prove sent_in(too_many, wanted) == wanted
  while rounds + 1 < too_many {
    invariant rounds < too_many
    invariant sent_in(rounds, wanted).sum() <= supply < sent_in(too_many, wanted).sum()

    middle = (rounds + too_many) / 2
    if sent_in(middle, wanted).sum() <= supply { rounds = middle } else { too_many = middle }
  }

  rounds
}

fn sent_in(rounds: Size, wanted: [Size]) -> List<Size> { wanted.map(people => min(people, rounds)) }

// A seat of the lift, by the gate that its rider went through and the lane that they came from.
pub data Seat { gate: Size, lane: Size }

pub spec fn through(seats: [Seat], gate: Int) -> Int { seats.count(seat => seat.gate == gate) }

// Each lane has `sent` its riders through gates that it comes to. A gate that anyone is still
// waiting for is never more than one turn behind another.
pub spec fn are_dealt_in_turn(
  seats: [Seat],
  sent: [Size],
  wanted: [Size],
  gates: [List<Size>],
) -> Bool {
  opaque

  are_seats_of(seats, sent, gates) and every gate, lanes in gates {
    have_all_gone(lanes, sent, wanted)
      or every other in 0..gates.size { through(seats, other) <= through(seats, gate) + 1 }
  }
}

spec fn are_seats_of(seats: [Seat], sent: [Size], gates: [List<Size>]) -> Bool {
  (every seat in seats { seat.gate < gates.size and gates[seat.gate].has(seat.lane) })
    and every lane, people in sent { people == seats.count(seat => seat.lane == lane) }
}

spec fn have_all_gone(lanes: [Size], sent: [Size], wanted: [Size]) -> Bool {
  every lane in lanes { sent.get(lane) == wanted.get(lane) }
}

// Deals the lift's seats to the gates in turn, and skips a gate that has nobody left. `wanted` is
// how many people each lane would send, and `gates` has the lanes that come to each gate.
pub fn deal(supply: Size, wanted: [Size], gates: [List<Size>]) -> List<Size> {
  claim result.size == wanted.size

  // However many gates there are, no seat is made up, and none goes empty while someone wants it.
  claim result.sum() == min(supply, wanted.sum())
  claim every lane in 0..wanted.size { result[lane] <= wanted[lane] }
  claim any seats: List<Seat> { are_dealt_in_turn(seats, result, wanted, gates) }

  var sent = List.filled(wanted.size, Size(0)), seats = List<Seat>(), round = 0
  total = min(supply, wanted.sum())
  while seats.size < total {
    invariant sent.size == wanted.size and sent.sum() == seats.size and seats.size <= total
    invariant are_seats_of(seats, sent, gates)
      and every i in 0..wanted.size { sent[i] <= wanted[i] }
    invariant every other, its_lanes in gates {
      through(seats, other) <= round
        and (have_all_gone(its_lanes, sent, wanted)
          or through(seats, other) >= if seats.size < total { round } else { round - 1 })
    }

    for gate, lanes in gates {
      invariant sent.size == wanted.size and sent.sum() == seats.size and seats.size <= total
      invariant are_seats_of(seats, sent, gates)
        and every i in 0..wanted.size { sent[i] <= wanted[i] }
      invariant every other, its_lanes in gates {
        through(seats, other) <= (if other < gate { round + 1 } else { round })
          and (have_all_gone(its_lanes, sent, wanted)
            or through(seats, other)
              >= if other < gate and seats.size < total { round + 1 } else { round })
      }

      waiting = lanes.filter(lane => sent[lane] < wanted[lane])
      if seats.size == total or waiting.is_empty() { continue }
      lane = waiting[round % waiting.size]
      sent[lane] += 1
      seats.push(Seat { gate, lane })
    }

    round += 1
  }

  sent
}
