// Finds what's on each side of a lane: two fences, or a fence and the station's wall.
import ./center_line { CenterLine }
import ./geometry { Point, Segment }
import ./layout { along_station, grid }
import ./terrain { reach, step }
import ./vector { Vector }

// A fence that comes this far along someone's skis, from their middle, is beside them.
const alongside = 60.0

// What closes in the lanes. `firm` has the fences, and the bits of the station's wall that count as
// one. `walls` has all of that wall that's a side.
pub data Sides { firm: List<Segment>, walls: List<Segment> }

// Each way starts in its gate.
pub fn Sides.new(ways: [List<Point>], fences: [Segment], walls: [Segment]) -> Sides {
  steps = ways.flat_map(way => walls_at_step(way, fences, walls))
  firm = fences + steps
  Sides { firm, walls: steps + ways.flat_map(way => walls_beside(way, firm, walls)) }
}

// How far it is across a lane at its middle, or none if it's open on a side there. The wall can
// stand in for one missing fence, and makes no difference where there are two.
pub fn width_at(middle: Vector, heading: Vector, fences: [Segment], wall_sides: [Segment]) -> F64? {
  var near = in_reach(middle, fences)
  match closed_sides(middle, heading, near) {
    0 => return none
    1 => {
      near.extend(in_reach(middle, wall_sides))
      if closed_sides(middle, heading, near) < 2 { return none }
    }
    else => {}
  }

  2.0 * try near.map(barrier => middle.way_to(barrier).length()).min()
}

// Whether a way is anywhere without a side to its left or its right.
pub fn crosses_open_snow(way: [Point], fences: [Segment], walls: [Segment]) -> Bool {
  center_line = CenterLine(way)
  for distance in 0..=center_line.length().to_int_clamped() by step {
    (middle, heading) = (center_line.point_at(F64(distance)), center_line.heading_at(F64(distance)))
    if width_at(middle, heading, fences, walls) is none { return true }
  }

  false
}

// The barriers that are close enough to be a side.
fn in_reach(middle: Vector, barriers: [Segment]) -> List<Segment> {
  barriers.filter(barrier => middle.way_to(barrier).length() <= F64(reach))
}

// A side may have an opening in it, as where another lane joins. But if its barriers are all ahead
// of someone, or all behind, that's the end of a lane, and they're on the open snow beyond it.
fn closed_sides(middle: Vector, heading: Vector, near: [Segment]) -> Int {
  [heading.left(), heading.left().times(-1.0)].count(side => {
    on_side = near.filter(barrier => middle.way_to(barrier).unit().dot(side) > 0.3)
    ends = on_side.flat_map(barrier => [barrier.from, barrier.to])
    ahead = ends.map(end => Vector.of(end).minus(middle).dot(heading))
    ahead.any(it => it <= alongside) and ahead.any(it => it >= -alongside)
  })
}

// The stretches of the walls that a path runs along, with a fence across from them. Each goes on a
// little at both ends, to take in the turn toward a gate. A path that only comes up to the station
// has none, or the wall beside a gate would make a lane of the open snow in front of it.
fn walls_beside(path: [Point], fences: [Segment], walls: [Segment]) -> List<Segment> {
  center_line = CenterLine(path)
  var passed = List<Int>()
  for distance in 0..=center_line.length().to_int_clamped() by step {
    middle = center_line.point_at(F64(distance))
    if middle.y > F64(reach) { continue }
    heading = center_line.heading_at(F64(distance))
    if heading.x.abs() >= heading.y.abs()
        and closed_sides(middle, heading, in_reach(middle, fences)) < 2
        and is_between_station_and_fence(middle.rounded(), fences) {
      passed.push(middle.rounded().x)
    }
  }

  walls.filter_map(wall => {
    beside = passed.filter(x => wall.has(Point { x, y: 0 }))
    (first, last) = (try beside.min(), try beside.max())
    along_station(max(first - reach, wall.from.x), min(last + reach, wall.to.x))
  })
}

// Whether the first fence straight out from the station is beyond this point, and within the widest
// that a lane can be. The line outward goes just past that, since a touch isn't a crossing.
fn is_between_station_and_fence(point: Point, fences: [Segment]) -> Bool {
  inward = Segment { from: point, to: Point { ..point, y: 0 } }
  outward = Segment { from: point, to: Point { ..point, y: 2 * reach + 1 } }
  fences.all(fence => fence.keeps_from(inward, 1))
    and fences.any(fence => fence.crossing(outward) is not none)
}

// Where a lane steps aside to its gate, the wall between that gate and the lane's outer fence. The
// turn may be too short for the path to run along it, but it closes the lane as a fence would. In
// a step, the path from the gate has to round a fence that faces the gate's far end.
fn walls_at_step(path: [Point], fences: [Segment], walls: [Segment]) -> List<Segment> {
  ends = (fences + walls).flat_map(barrier => [barrier.from, barrier.to])
  posts = ends.filter(end => end.y <= grid).map(end => end.x)
  left = posts.filter(x => x < path[0].x).max() else return []
  right = posts.filter(x => x > path[0].x).min() else return []
  walls.filter_map(wall => {
    if wall.from.x == right and rounds_a_fence(path, left + step, 1, fences) {
      up_to_fence(wall, fences)
    } else if wall.to.x == left and rounds_a_fence(path, right - step, -1, fences) {
      up_to_fence(wall.reversed(), fences)
    } else {
      none
    }
  })
}

// Whether a fence is within reach straight out from the station at `x`, and a path from the station
// gets past it on the right if `aside` is 1, or on the left if it's -1.
fn rounds_a_fence(path: [Point], x: Int, aside: Int, fences: [Segment]) -> Bool {
  outward = Segment { from: Point { x, y: 0 }, to: Point { x, y: reach + 1 } }
  depth = fences.filter_map(fence => fence.crossing(outward)?.y).min() else return false
  beyond = path.first_where(point => point.y > depth) else path[path.size - 1]
  (beyond.x - x).sign() == aside
}

// A wall from its start to a fence within reach that stands on it, or too near for skis to pass.
fn up_to_fence(wall: Segment, fences: [Segment]) -> Segment? {
  for distance in 0..=min(reach, wall.span().x.abs()) by grid {
    end = Point { x: wall.from.x + wall.span().x.sign() * distance, y: 0 }
    if fences.any(fence => fence.has(end) or fence.has(Point { ..end, y: grid })) {
      return if distance == 0 { none } else { Segment { ..wall, to: end } }
    }
  }

  none
}
