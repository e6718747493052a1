// Cuts the ways from the entrances into stretches, at the places where they join.
import ./geometry { Point }

// Joins that are fewer steps apart than this, about a pair of skis, are one merge.
const least_steps_between = 8

// The way from one entrance, with its points in order from the gate backward. It has none if the
// entrance is closed. `gates` are those of the layout's whose turns it shares. If other ways from
// there are just as easy, `optional` has the points that only some of them pass.
pub data Way { points: List<Point>, gates: List<Size> = [], optional: Set<Point> = Set() }

// The points of the station's front where it ends, or where one that's just as easy does.
pub fn Way.ends(self) -> List<Point> {
  claim result.is_empty() == @points.is_empty()

  end = @points.first() else return []
  [end] + @optional.keys().filter(point => point.y == 0)
}

// `ways` all run together from their point `from` to their point `to`. The gates that they share
// count as one point, so ways that come to those side by side merge there. `into` is the stretch
// that this one feeds, which comes earlier in the list, and is none at a gate.
pub data Stretch { ways: List<Size>, from: Size, to: Size, into: Size? }

// The ways of all the stretches that feed a stretch, or that end at a gate if `into` is none.
pub spec fn ways_into(found: [Stretch], into: Size?) -> [Size] {
  found.flat_map(stretch => if stretch.into == into { stretch.ways } else { [] })
}

pub spec fn are_in_order(found: [Stretch], ways: [Way]) -> Bool {
  every index, stretch in found {
    stretch.ways.size > 0
      and are_open(stretch.ways, ways)
      and if stretch.into is some(into) { into < index and found[into].ways.size > 1 }
  }
}

pub spec fn are_open(group: [Size], ways: [Way]) -> Bool {
  every way in group { way < ways.size and not ways[way].points.is_empty() }
}

pub fn stretches(ways: [Way]) -> List<Stretch> {
  claim are_in_order(result, ways)

  // Each way that's open ends at a gate once, and no other does.
  claim every index, way in ways {
    ways_into(result, none).count_of(Size(index)) == if way.points.is_empty() { 0 } else { 1 }
  }

  // The stretches behind a shared one divide its ways among them.
  claim every index, stretch in result {
    stretch.ways.size == 1 or is_permutation(ways_into(result, Size(index)), stretch.ways)
  }

  var open = List<Size>(), found = List<Stretch>()
  for index, way in ways {
    invariant are_open(open, ways) and every other in open { other < index }
    invariant every done in 0..index {
      open.count_of(Size(done)) == if ways[done].points.is_empty() { 0 } else { 1 }
    }

    if not way.points.is_empty() { open.push(index) }
  }

  add_stretches(edit found, ways, split(ways, open, 0), none)

  found
}

// How many more times a way has to be fed into a stretch.
spec fn missing(found: [Stretch], into: Size?, way: Size) -> Int {
  shared = if into is some(index) and index < found.size and found[index].ways.size > 1 {
    found[index].ways.count_of(way)
  } else {
    0
  }

  shared - ways_into(found, into).count_of(way)
}

// Ways that run together from their point `first` to their point `last`.
data Bundle { ways: List<Size>, first: Size, last: Size }

spec fn are_usable(bundles: [Bundle], ways: [Way]) -> Bool {
  every bundle in bundles { bundle.ways.size > 0 and are_open(bundle.ways, ways) }
}

spec fn times_in(bundles: [Bundle], way: Size) -> Int {
  bundles.sum(bundle => bundle.ways.count_of(way))
}

// Adds a stretch for each of the bundles that feed `into`, and then all that lies behind it.
fn add_stretches(edit found: List<Stretch>, ways: [Way], bundles: [Bundle], into: Size?) {
  proved require are_in_order(found, ways) and are_usable(bundles, ways)
  proved require if into is some(index) { index < found.size and found[index].ways.size > 1 }
  claim are_in_order(found, ways) and found.size >= old found.size
  claim every index, stretch in old found { found[index] == stretch }
  claim every other: Size? {
    every way: Size {
      missing(found, other, way)
        == missing(old found, other, way) - if other == into { times_in(bundles, way) } else { 0 }
    }
  }

  from = if into is some(index) { found[index].to } else { 0 }
  for done, bundle in bundles {
    invariant are_in_order(found, ways) and found.size >= old found.size

    // Each bundle so far has fed its ways into `into`, and all that lies behind it is complete.
    invariant every other: Size? {
      every way: Size {
        missing(found, other, way)
          == missing(old found, other, way)
            - if other == into { times_in(bundles[..done], way) } else { 0 }
      }
    }

    found.push(Stretch { ways: bundle.ways, from, to: bundle.last, into })
    if bundle.ways.size == 1 { continue }
    behind = feeders(ways, bundle.ways, bundle.last + 1, none)
    add_stretches(edit found, ways, behind, found.size - 1)
  }
}

// The bundles that take turns at one merge, for a group of ways that first differ at the point
// `fork`. A bundle whose own join is too close behind is replaced by those that feed it.
// `first_join` is where the merge begins, if it has taken in such a join already.
fn feeders(ways: [Way], group: [Size], fork: Size, first_join: Int?) -> List<Bundle> {
  proved require are_open(group, ways)
  claim are_usable(result, ways)
  claim every way: Size { times_in(result, way) == group.count_of(way) }

  var found = List<Bundle>()
  bundles = split(ways, group, fork)
  for done, bundle in bundles {
    invariant every way: Size { times_in(found, way) == times_in(bundles[..done], way) }

    sure = bundle.sure_points(ways)
    join = if first_join is none { sure.first().map(index => index - 1) } else { first_join }
    has_room = join is some(start) and sure.any(index => index - start >= least_steps_between)
    if bundle.ways.size == 1 or has_room {
      found.push(bundle)
    } else {
      found.append(feeders(ways, bundle.undecided_last(ways), bundle.last + 1, join))
    }
  }

  found
}

// The points that each way is sure either to pass or to miss. Only these can keep two joins apart,
// since a join that just some of the easiest ways would make is no merge of its own.
fn Bundle.sure_points(self, ways: [Way]) -> List<Int> {
  points = ways[@ways[0]].points
  var sure = List<Int>()
  for index in @first..=@last {
    if not ways.any(way => way.optional.has(points[index])) { sure.push(index) }
  }

  sure
}

// The ways that could go elsewhere come last, so the snow that they share counts for the others.
fn Bundle.undecided_last(self, ways: [Way]) -> List<Size> {
  claim is_permutation(result, @ways)

  back = ways[@ways[0]].points[@last]
  @ways.sorted_by(way => ways[way].optional.has(back))
}

// Sorts a group of ways into those that pass the same point `at`.
fn split(ways: [Way], group: [Size], at: Size) -> List<Bundle> {
  claim every bundle in result {
    bundle.ways.size > 0 and every way in bundle.ways { group.has(way) }
  }

  claim every way: Size { times_in(result, way) == group.count_of(way) }

  var bundles = List<Bundle>()
  for done, way in group {
    invariant every other: Size { times_in(bundles, other) == group[..done].count_of(other) }

    if bundles.find_where(it => meet_at(ways[it.ways[0]], ways[way], at)) is some(index) {
      bundles[index].ways.push(way)
    } else {
      bundles.push(Bundle { ways: [way], first: at, last: at })
    }
  }

  bundles.map(bundle => Bundle { ..bundle, last: last_shared(ways, bundle.ways, at) })
}

fn last_shared(ways: [Way], group: [Size], start: Size) -> Size {
  first = ways[group[0]]
  if group.size == 1 { return first.points.size - 1 }
  var last = start
  while group.all(way => meet_at(first, ways[way], last + 1)) { last += 1 }
  last
}

fn meet_at(a: Way, b: Way, at: Size) -> Bool {
  if at == 0 { return a.gates == b.gates }
  a.points.get(at) is some(point) and b.points.get(at) == point
}
