// Finds who stands in each branch of a fork, for the plan to show.
//
// Fences and walls that nobody can ski between make up a bank. A lane has one on each side of its
// entrance, and any other bank divides it. A branch is the snow between such a bank and the next.
import ./geometry { Point, Segment }
import ./pens { Pen }
import ./spots { Spot }
import ./terrain { elbow_room }
import ./vector { Vector }

// Its people are also in a lane, and are counted there.
pub data Branch { middle: Point, spots: List<Spot> }

data Bank { lines: List<Segment>, divides: Bool }

// Someone's place along a pair of banks, and the point halfway across from one to the other.
data Place { spot: Spot, level: F64, halfway: Point, is_between: Bool }

pub fn find(pen: Pen, standing: [Spot]) -> List<Branch> {
  banks = banks_of(pen.sides, pen.entrances)
  if not banks.any(bank => bank.divides) { return [] }

  var by_banks = Map<(Int, Int), List<Place>>()
  for spot in standing {
    middle = Vector.of(spot.line.middle())
    [(one, to_one), (other, to_other)] = nearest_two(banks, middle) else continue
    if not banks[one].divides and not banks[other].divides { continue }
    by_banks.get_or_insert((min(one, other), max(one, other)), []).push(Place {
      spot,
      level: pen.level_of(spot),
      halfway: middle.plus(to_one.plus(to_other).times(0.5)).rounded(),
      is_between: to_one.unit().dot(to_other.unit()) < -0.5
        and banks[one].is_beside(spot)
        and banks[other].is_beside(spot),
    })
  }

  // Someone in a bend may not be between the banks, but others ahead and behind them are.
  by_banks.values().filter_map(places => {
    between = places.filter(place => place.is_between).sorted_by(place => place.level)
    (front, back) = (try between.first(), try between.last())
    inside = places.filter(place => front.level <= place.level <= back.level)
    Branch { middle: between[between.size / 2].halfway, spots: inside.map(place => place.spot) }
  })
}

fn banks_of(take sides: List<Segment>, entrances: [Segment]) -> List<Bank> {
  var banks = List<Bank>()
  while sides.pop() is some(first) {
    var lines: List<Segment> = [first], done = 0
    while done < lines.size {
      line = lines[done]
      lines.append(sides.filter(side => are_joined(line, side)))
      sides.retain(side => not are_joined(line, side))
      done += 1
    }

    divides = not lines.any(line => entrances.any(entrance => are_joined(line, entrance)))
    banks.push(Bank { lines, divides })
  }

  banks
}

fn are_joined(a: Segment, b: Segment) -> Bool { not a.keeps_from(b, 2 * elbow_room) }

// The two nearest banks that are in sight, with the shortest way to each.
fn nearest_two(banks: [Bank], from: Vector) -> List<(Int, Vector)> {
  var ways = List<(Int, Vector)>(), found = List<(Int, Vector)>()
  for index, bank in banks {
    ways.append(bank.lines.map(line => (Int(index), from.way_to(line))))
  }

  for (index, way) in ways.sorted_by(((_, way)) => way.length()) {
    if found.any(((other, _)) => other == index) { continue }

    // The line of sight stops just short of what it looks at.
    sight = Segment {
      from: from.rounded(),
      to: from.plus(way).minus(way.unit().times(5.0)).rounded(),
    }

    if banks.all(bank => bank.lines.all(line => line.misses(sight))) { found.push((index, way)) }
    if found.size == 2 { break }
  }

  found
}

// Whether it goes on both ahead of someone's middle and behind it.
fn Bank.is_beside(self, spot: Spot) -> Bool {
  (middle, heading) = (spot.line.middle(), spot.line.span())
  ahead = @lines.flat_map(line => [line.from, line.to]).map(end => end.minus(middle).dot(heading))
  ahead.any(it => it >= 0) and ahead.any(it => it <= 0)
}
