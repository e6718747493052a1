// Cuts the ways from the entrances into stretches, at the places where they join.
import ./geometry { Point }

// Joins that are fewer steps apart than this, about a pair of skis, are one merge.
const least_steps_between = 8

// The way from one entrance, with its points in order from the gate backward.
pub data Way { entrance: Size, points: List<Point> }

// `ways` all run together from their point `from` to their point `to`. `into` is the stretch that
// this one feeds, which comes earlier in the list, and is none at a gate.
pub data Stretch { ways: List<Size>, from: Size, to: Size, into: Size? }

pub fn stretches(ways: [Way]) -> List<Stretch> {
  var found = List<Stretch>()
  add_branches(edit found, ways, List.filled_by(ways.size, way => way), 0, 0, none)
  found
}

// Adds what lies behind the point `from`, for a group of ways that first differ at the point
// `fork`.
fn add_branches(
  edit found: List<Stretch>,
  ways: [Way],
  group: [Size],
  from: Size,
  fork: Size,
  into: Size?,
) {
  for branch in split(ways, group, fork) {
    to = last_shared(ways, branch, fork)
    if branch.size > 1 and into is not none and to - from < least_steps_between {
      add_branches(edit found, ways, branch, from, to + 1, into)
      continue
    }

    found.push(Stretch { ways: branch, from, to, into })
    if branch.size > 1 {
      add_branches(edit found, ways, branch, to, to + 1, found.size - 1)
    }
  }
}

fn split(ways: [Way], group: [Size], at: Size) -> List<List<Size>> {
  var branches = List<List<Size>>()
  for way in group {
    if branches.find_where(branch => meet_at(ways[branch[0]], ways[way], at)) is some(index) {
      branches[index].push(way)
    } else {
      branches.push([way])
    }
  }

  branches
}

fn last_shared(ways: [Way], branch: [Size], start: Size) -> Size {
  first = ways[branch[0]]
  if branch.size == 1 { return first.points.size - 1 }
  var last = start
  while branch.all(way => meet_at(first, ways[way], last + 1)) { last += 1 }
  last
}

fn meet_at(a: Way, b: Way, at: Size) -> Bool {
  a.points.get(at) is some(point) and b.points.get(at) == point
}
