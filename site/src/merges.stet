// Cuts the ways from the entrances into stretches, at the places where they join.
import ./geometry { Point }

// Joins that are fewer steps apart than this, about a pair of skis, are one merge.
const least_steps_between = 8

// The way from one entrance, with its points in order from the gate backward. It has none if the
// entrance is closed. `gates` are those of the layout's whose turns it shares. If other ways from
// there are just as easy, `optional` has the points that only some of them pass.
pub data Way { points: List<Point>, gates: List<Size> = [], optional: Set<Point> = Set() }

// The points of the station's front where it ends, or where one that's just as easy does.
pub fn Way.ends(self) -> List<Point> {
  claim result.is_empty() == @points.is_empty()

  end = @points.first() else return []
  [end] + @optional.keys().filter(point => point.y == 0)
}

// `ways` all run together from their point `from` to their point `to`. The gates that they share
// count as one point, so ways that come to those side by side merge there. `into` is the stretch
// that this one feeds, which comes earlier in the list, and is none at a gate.
pub data Stretch { ways: List<Size>, from: Size, to: Size, into: Size? }

// The ways of all the stretches that feed a stretch, or that end at a gate if `into` is none.
pub spec fn ways_into(found: [Stretch], into: Size?) -> [Size] {
  found.flat_map(stretch => if stretch.into == into { stretch.ways } else { [] })
}

pub spec fn are_in_order(found: [Stretch], ways: [Way]) -> Bool {
  every index, stretch in found {
    stretch.ways.size > 0
      and are_open(stretch.ways, ways)
      and if stretch.into is some(into) { into < index and found[into].ways.size > 1 }
  }
}

pub spec fn are_open(group: [Size], ways: [Way]) -> Bool {
  every way in group { way < ways.size and not ways[way].points.is_empty() }
}

pub fn stretches(ways: [Way]) -> List<Stretch> {
  claim are_in_order(result, ways)

  // Each way that's open ends at a gate once, and no other does.
  claim every index, way in ways {
    ways_into(result, none).count_of(Size(index)) == if way.points.is_empty() { 0 } else { 1 }
  }

  // The stretches behind a shared one divide its ways among them.
  claim every index, stretch in result {
    stretch.ways.size == 1 or is_permutation(ways_into(result, Size(index)), stretch.ways)
  }

  var open = List<Size>(), found = List<Stretch>()
  for index, way in ways {
    invariant are_open(open, ways) and every other in open { other < index }
    invariant every done in 0..index {
      open.count_of(Size(done)) == if ways[done].points.is_empty() { 0 } else { 1 }
    }

    if not way.points.is_empty() { open.push(index) }
  }

  add_branches(edit found, ways, open, 0, none, 0, none)

  found
}

// How many more times a way has to be fed into a stretch.
spec fn missing(found: [Stretch], into: Size?, way: Size) -> Int {
  shared = if into is some(index) and index < found.size and found[index].ways.size > 1 {
    found[index].ways.count_of(way)
  } else {
    0
  }

  shared - ways_into(found, into).count_of(way)
}

// Adds what lies behind the point `from`, for a group of ways that first differ at the point
// `fork`. `first_join` is where their merge begins, if it has taken in a join already.
fn add_branches(
  edit found: List<Stretch>,
  ways: [Way],
  group: [Size],
  from: Size,
  first_join: Int?,
  fork: Size,
  into: Size?,
) {
  proved require are_in_order(found, ways) and are_open(group, ways)
  proved require if into is some(index) { index < found.size and found[index].ways.size > 1 }
  claim are_in_order(found, ways) and found.size >= old found.size
  claim every index, stretch in old found { found[index] == stretch }
  claim every other: Size? {
    every way: Size {
      missing(found, other, way)
        == missing(old found, other, way) - if other == into { group.count_of(way) } else { 0 }
    }
  }

  branches = split(ways, group, fork)
  for done, branch in branches {
    invariant are_in_order(found, ways) and found.size >= old found.size
    invariant every index, stretch in old found { found[index] == stretch }
    invariant every other: Size? {
      every way: Size {
        missing(found, other, way)
          == missing(old found, other, way)
            - if other == into { times_in(branches[..done], way) } else { 0 }
      }
    }

    // A join that only some of the easiest ways would make is no merge of its own. So only the part
    // that these ways are sure to have to themselves can keep two joins apart.
    (points, to) = (ways[branch[0]].points, last_shared(ways, branch, fork))
    sure = sure_points(ways, points, fork, to)
    start = if first_join is none { sure.first().map(index => index - 1) } else { first_join }
    has_room = start is some(join) and sure.any(index => index - join >= least_steps_between)
    if branch.size > 1 and into is not none and not has_room {
      // Those that could go elsewhere come last, so the snow that they share counts for the others.
      in_order = branch.sorted_by(way => ways[way].optional.has(points[to]))
      add_branches(edit found, ways, in_order, from, start, to + 1, into)
      continue
    }

    found.push(Stretch { ways: branch, from, to, into })
    if branch.size > 1 {
      add_branches(edit found, ways, branch, to, none, to + 1, found.size - 1)
    }
  }
}

// Those of the points from `first` to `last` that each way is sure either to pass or to miss.
fn sure_points(ways: [Way], points: [Point], first: Size, last: Size) -> List<Int> {
  var sure = List<Int>()
  for index in first..=last {
    if not ways.any(way => way.optional.has(points[index])) { sure.push(index) }
  }

  sure
}

spec fn times_in(branches: [List<Size>], way: Size) -> Int {
  branches.sum(branch => branch.count_of(way))
}

fn split(ways: [Way], group: [Size], at: Size) -> List<List<Size>> {
  claim every branch in result {
    branch.size > 0 and every way in branch { group.has(way) }
  }

  claim every way: Size { times_in(result, way) == group.count_of(way) }

  var branches = List<List<Size>>()
  for done, way in group {
    invariant every other: Size { times_in(branches, other) == group[..done].count_of(other) }

    if branches.find_where(branch => meet_at(ways[branch[0]], ways[way], at)) is some(index) {
      branches[index].push(way)
    } else {
      branches.push([way])
    }
  }

  branches
}

fn last_shared(ways: [Way], branch: [Size], start: Size) -> Size {
  first = ways[branch[0]]
  if branch.size == 1 { return first.points.size - 1 }
  var last = start
  while branch.all(way => meet_at(first, ways[way], last + 1)) { last += 1 }
  last
}

fn meet_at(a: Way, b: Way, at: Size) -> Bool {
  if at == 0 { return a.gates == b.gates }
  a.points.get(at) is some(point) and b.points.get(at) == point
}
