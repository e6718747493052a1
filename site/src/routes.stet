// Decides whether the lane behind an entrance can be used.
import ./geometry { Point, Segment, is_away }
import ./layout { Layout, is_within_one }
import ./terrain { Terrain, are_as_easy, directions, elbow_room, is_in_slot, least_room, step }
import ./ways {
  has_gates_at_station, has_room, has_skiable_way, is_away_from_all, is_leaving, is_off_entrances,
  is_skiable, is_way_on,
}

part proofs/routes

// A way's points run from the entrance to the gate.
pub type Route = open(way: List<Point>) | too_narrow(way: List<Point>, pinch: Point) | no_gate

pub fn Route.open_way(self) -> List<Point>? {
  if self is :open(way) { way } else { none }
}

pub fn route_from(layout: Layout, terrain: Terrain, entrance: Segment) -> Route {
  proved require terrain.maps(layout)
  claim if result is :open(way) { way.size > 0 and is_skiable(layout, entrance, way) }

  // No lane is called closed if there's a way through it.
  claim if has_gates_at_station(layout) and has_skiable_way(layout, entrance) { result is :open(_) }

  strides = inward(entrance).sorted_by(stride => cost_in(layout, terrain, entrance, stride))
  var closed = Route.no_gate
  for done, stride in strides {
    invariant closed is not :open(_)
    invariant every tried in strides[..done] {
      not (has_gates_at_station(layout) and has_way_by(layout, entrance, tried))
    }

    // Of the ways that are too narrow, only the easiest is needed, to show where it pinches.
    may_squeeze = closed is :no_gate and cost_in(layout, terrain, entrance, stride).is_finite()
    route = route_along(layout, terrain, entrance, stride, may_squeeze)
    if route is :open(_) { return route }
    if may_squeeze { closed = route }
  }

  prove every way: List<Point> {
    if is_skiable(layout, entrance, way) {
      any stride in strides { has_way_by(layout, entrance, stride) }
    }
  } by {
    sets_off_inward(layout, entrance, way)
  }

  closed
}

// An open way may be just one of several that are equally easy. These are the points that some of
// them pass, and others don't.
pub fn optional_points(
  layout: Layout,
  terrain: Terrain,
  entrance: Segment,
  way: [Point],
) -> Set<Point> {
  proved require terrain.maps(layout)

  least = cost_in(layout, terrain, entrance, way[1].minus(way[0]))
  var starts = List<Point>()
  for stride in inward(entrance) {
    if not are_as_easy(cost_in(layout, terrain, entrance, stride), least) { continue }
    if route_along(layout, terrain, entrance, stride, false) is not :open(_) { continue }
    run = run_in(layout, entrance.middle(), stride)
    starts.push(run[run.size - 1])
  }

  terrain.optional_from(starts)
}

fn inward(entrance: Segment) -> List<Point> {
  directions
    .map(((dx, dy)) => Point { x: dx * step, y: dy * step })
    .filter(stride => entrance.left().dot(stride) > 0)
}

// The route that sets off by this stride.
fn route_along(
  layout: Layout,
  terrain: Terrain,
  entrance: Segment,
  stride: Point,
  may_squeeze: Bool,
) -> Route {
  proved require terrain.maps(layout)
  claim if result is :open(way) { way.size > 0 and is_skiable(layout, entrance, way) }
  claim if has_gates_at_station(layout) and has_way_by(layout, entrance, stride) {
    result is :open(_)
  }

  run = run_in(layout, entrance.middle(), stride)
  found = terrain.way_on(run[run.size - 1], may_squeeze)
  prove every other: List<Point> {
    if has_gates_at_station(layout) and is_way_by(layout, entrance, stride, other) {
      found is some(rest) and is_skiable(layout, entrance, run[..run.size - 1] + rest)
    }
  } by {
    goes_on_from_run(layout, entrance, stride, other, run)
    if found is some(rest) { joins_run(layout, entrance, stride, other, run, rest) }
  }

  rest = found else return :no_gate
  judge(layout, entrance, run[..run.size - 1] + rest)
}

// The terrain closes the points by an entrance, so a way goes straight on until it's past those.
fn run_in(layout: Layout, start: Point, stride: Point) -> List<Point> {
  claim runs_clear(layout, start, stride, result)

  var run: List<Point> = [start, start.plus(stride)]
  while is_by_entrance(layout, run[run.size - 1]) {
    // This is `runs_clear`, but for the last point.
    invariant run.size > 1 and run[0] == start and is_straight(run, stride)
    invariant every i in 1..run.size - 1 { not is_off_entrances(layout, run[i]) }

    run.push(run[run.size - 1].plus(stride))
  }

  run
}

fn is_by_entrance(layout: Layout, point: Point) -> Bool {
  claim result == not is_off_entrances(layout, point)

  layout.entrances.any(entrance => not entrance.line.is_clear_of(point, least_room))
}

// It's infinite if there isn't even a squeeze that way.
fn cost_in(layout: Layout, terrain: Terrain, entrance: Segment, stride: Point) -> F64 {
  run = run_in(layout, entrance.middle(), stride)
  barriers = layout.fences + layout.station_walls()
  is_barred =
    run[1..run.size - 1].any(point => barriers.any(it => not it.is_clear_of(point, least_room)))
  if is_barred { F64.infinity() } else { terrain.cost_in(run) }
}

fn judge(layout: Layout, entrance: Segment, way: [Point]) -> Route {
  claim (result is :open(_)) == is_skiable(layout, entrance, way)
  claim if result is :open(accepted) { accepted == way and way.size > 0 }

  if not leads_to_gate(layout, entrance, way) { return :no_gate }
  if first_pinch(layout.fences, way) is some(pinch) { return :too_narrow(way, pinch) }
  if first_pinch(layout.station_walls(), way) is some(pinch) { return :too_narrow(way, pinch) }
  if way.first_where(point => is_in_slot(layout.fences, point)) is some(pinch) {
    return :too_narrow(way, pinch)
  }

  :open(way)
}

fn leads_to_gate(layout: Layout, entrance: Segment, way: [Point]) -> Bool {
  [start, first, ..] = way else return false
  for index in 1..way.size {
    stride = way[index].minus(way[index - 1])
    if stride.x.abs() > step or stride.y.abs() > step { return false }
    if is_by_entrance(layout, way[index]) and not is_leaving_at(layout, entrance, way, index) {
      return false
    }
  }

  start == entrance.middle()
    and entrance.left().dot(first.minus(start)) > 0
    and way.all(
      point => layout.nearest_on_site(point) == point
        and point.x % step == 0
        and point.y % step == 0
    )
    and layout.gates.any(gate => gate.has(way[way.size - 1]))
}

fn is_leaving_at(layout: Layout, own: Segment, way: [Point], index: Int) -> Bool {
  proved require 1 <= index < way.size
  claim result == is_leaving(layout, own, way, index)

  point = way[index]
  next = way.get(index + 1) else return false
  (index == 1 or is_by_entrance(layout, way[index - 1]))
    and next.minus(point) == point.minus(way[index - 1])
    and layout.entrances.all(
      it => it.line == own or it.line == own.reversed() or it.line.is_clear_of(point, least_room)
    )
}

fn first_pinch(barriers: [Segment], way: [Point]) -> Point? {
  claim (result is none) == every point in way { is_away_from_all(barriers, point, 50) }

  way.first_where(point => barriers.any(barrier => not barrier.is_clear_of(point, elbow_room)))
}
