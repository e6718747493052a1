// How lanes that take turns share what gets through a merge, and how the gates share the lift.

// Each lane gets the same number of turns, but skips those that it has nobody for. `wanted` is how
// many people each would send.
pub fn share(supply: Size, wanted: [Size]) -> List<Size> {
  claim result.size == wanted.size

  // No place is made up, and none goes empty while someone wants it.
  claim result.sum() == min(supply, wanted.sum())
  claim every lane in 0..wanted.size { result[lane] <= wanted[lane] }

  // A lane that's held back is never more than one turn behind another.
  claim every lane in 0..wanted.size {
    result[lane] == wanted[lane] or result.all(other => other <= result[lane] + 1)
  }

  if wanted.sum() <= supply { return wanted }
  rounds = whole_rounds(supply, wanted)
  var sent = sent_in(rounds, wanted)
  spec next = sent_in(rounds + 1, wanted)

  // The last round stops partway.
  var left = supply - sent.sum()
  for lane in 0..wanted.size {
    invariant sent.size == wanted.size and left >= 0 and sent.sum() + left == supply
    invariant every i in 0..wanted.size { min(wanted[i], rounds) <= sent[i] <= next[i] }
    invariant every i in lane..wanted.size { sent[i] == min(wanted[i], rounds) }
    invariant left == 0 or every i in 0..lane { sent[i] == next[i] }

    if left > 0 and wanted[lane] > rounds {
      sent[lane] += 1
      left -= 1
    }
  }

  sent
}

// The most rounds that there are places for.
fn whole_rounds(supply: Size, wanted: [Size]) -> Size {
  proved require wanted.sum() > supply
  claim sent_in(result, wanted).sum() <= supply < sent_in(result + 1, wanted).sum()

  var rounds: Size = 0, too_many = wanted.max() else 0
  prove sent_in(too_many, wanted) == wanted
  while rounds + 1 < too_many {
    invariant rounds < too_many
    invariant sent_in(rounds, wanted).sum() <= supply < sent_in(too_many, wanted).sum()

    middle = (rounds + too_many) / 2
    if sent_in(middle, wanted).sum() <= supply { rounds = middle } else { too_many = middle }
  }

  rounds
}

fn sent_in(rounds: Size, wanted: [Size]) -> List<Size> { wanted.map(people => min(people, rounds)) }

// How many seats went to each lane, and how many went through each gate.
pub data Dealt { to_lanes: List<Size>, through_gates: List<Size> }

// Deals the lift's seats to the gates in turn, and skips a gate that has nobody left. `wanted` is
// how many people each lane would send, and `gates` has the lanes that come to each gate.
pub fn deal(supply: Size, wanted: [Size], gates: [List<Size>]) -> Dealt {
  var sent = List.filled(wanted.size, Size(0)), through = List.filled(gates.size, Size(0))
  var left = min(supply, wanted.sum()), round = 0
  while left > 0 {
    for gate, lanes in gates {
      waiting = lanes.filter(lane => sent[lane] < wanted[lane])
      if left == 0 or waiting.is_empty() { continue }
      sent[waiting[round % waiting.size]] += 1
      through[gate] += 1
      left -= 1
    }

    round += 1
  }

  Dealt { to_lanes: sent, through_gates: through }
}
