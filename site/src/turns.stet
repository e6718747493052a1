// How lanes that take turns share what gets through a merge.

// Each lane gets the same number of turns, but skips those that it has nobody for. `wanted` is how
// many people each would send. What's left after the last whole round isn't given out.
pub fn share(supply: Size, wanted: [Size]) -> List<Size> {
  claim result.size == wanted.size and result.sum() <= supply
  claim every lane in 0..wanted.size { result[lane] <= wanted[lane] }

  // A lane that's held back gets as much as any other.
  claim every lane in 0..wanted.size {
    result[lane] == wanted[lane] or result.all(other => other <= result[lane])
  }

  // Nobody is held back while there's room for another round.
  claim every lane in 0..wanted.size {
    result[lane] == wanted[lane] or result.sum() + wanted.size > supply
  }

  var rounds: Size = 0, too_many = supply + 1
  while rounds + 1 < too_many {
    invariant rounds < too_many and sent_in(rounds, wanted).sum() <= supply
    invariant too_many == supply + 1 or sent_in(too_many, wanted).sum() > supply

    middle = (rounds + too_many) / 2
    if sent_in(middle, wanted).sum() <= supply { rounds = middle } else { too_many = middle }
  }

  sent_in(rounds, wanted)
}

fn sent_in(rounds: Size, wanted: [Size]) -> List<Size> { wanted.map(people => min(people, rounds)) }
