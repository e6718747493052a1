// Decides whether the lane behind an entrance can be used.
import ./geometry { Point, Segment, is_away, lies_on }
import ./layout { Layout, is_within_one }
import ./terrain {
  Terrain, elbow_room, has_room, is_away_from_all, is_off_entrances, is_on_lattice, is_step,
  is_step_in, is_way_in, least_room, step,
}

// A way's points run from the entrance to the gate.
pub type Route = open(way: List<Point>) | too_narrow(way: List<Point>, pinch: Point) | no_gate

pub fn Route.open_way(self) -> List<Point>? {
  if self is :open(way) { way } else { none }
}

// The way goes in at the entrance and ends in a gate. It keeps to the site's lattice, never jumps
// or crosses an entrance, and has half a meter of room from every fence and from the station's wall
// at every point.
pub spec fn is_skiable(layout: Layout, entrance: Segment, way: [Point]) -> Bool {
  opaque

  way.size > 1
    and is_step_in(entrance, way[0], way[1])
    and (any gate in layout.gates { lies_on(gate, way[way.size - 1]) })
    and (every point in way { is_on_lattice(layout, point) and has_room(layout, point) })
    and every i in 1..way.size {
      is_step(way[i - 1], way[i]) and is_off_entrances(layout, way[i])
    }
}

pub spec fn has_skiable_way(layout: Layout, entrance: Segment) -> Bool {
  opaque

  any way: List<Point> { is_skiable(layout, entrance, way) }
}

pub spec fn has_gates_at_station(layout: Layout) -> Bool {
  every gate in layout.gates { gate.from.y == 0 and gate.to.y == 0 }
}

pub fn route_from(layout: Layout, terrain: Terrain, entrance: Segment) -> Route {
  proved require terrain.maps(layout)
  claim if result is :open(way) { way.size > 0 and is_skiable(layout, entrance, way) }

  // No lane is called closed if there's a way through it.
  claim if has_gates_at_station(layout) and has_skiable_way(layout, entrance) { result is :open(_) }

  found = terrain.way_in(entrance)
  prove every other: List<Point> {
    if has_gates_at_station(layout) and is_skiable(layout, entrance, other) {
      found is some(way) and is_skiable(layout, entrance, way)
    }
  } by {
    if found is some(way) { way_in_is_skiable(layout, entrance, way, other[0]) }
  }

  judge(layout, entrance, found else return :no_gate)
}

fn judge(layout: Layout, entrance: Segment, way: [Point]) -> Route {
  claim (result is :open(_)) == is_skiable(layout, entrance, way)
  claim if result is :open(accepted) { accepted == way and way.size > 0 }

  if not leads_to_gate(layout, entrance, way) { return :no_gate }
  if first_pinch(layout.fences, way) is some(pinch) { return :too_narrow(way, pinch) }
  if first_pinch(layout.station_walls(), way) is some(pinch) { return :too_narrow(way, pinch) }
  :open(way)
}

fn leads_to_gate(layout: Layout, entrance: Segment, way: [Point]) -> Bool {
  [start, first, ..] = way else return false
  for index in 1..way.size {
    stride = way[index].minus(way[index - 1])
    if stride.x.abs() > step or stride.y.abs() > step { return false }
    if layout.entrances.any(it => not it.line.is_clear_of(way[index], least_room)) { return false }
  }

  start == entrance.middle()
    and entrance.left().dot(first.minus(start)) > 0
    and way.all(
      point => layout.nearest_on_site(point) == point
        and point.x % step == 0
        and point.y % step == 0
    )
    and layout.gates.any(gate => gate.has(way[way.size - 1]))
}

fn first_pinch(barriers: [Segment], way: [Point]) -> Point? {
  claim (result is none) == every point in way { is_away_from_all(barriers, point, 50) }

  way.first_where(point => barriers.any(barrier => not barrier.is_clear_of(point, elbow_room)))
}

// A point of the station's front that has room from its wall is in a gate.
proof fn way_in_is_skiable(layout: Layout, entrance: Segment, way: [Point], start: Point) {
  require has_gates_at_station(layout)
    and is_way_in(layout, entrance, way)
    and has_room(layout, start)
  require start.x == (entrance.from.x + entrance.to.x + 1).floor_div(2)
    and start.y == (entrance.from.y + entrance.to.y + 1).floor_div(2)
  claim is_skiable(layout, entrance, way)

  spec end = way[way.size - 1]
  prove has_room(layout, end)
  prove every wall in layout.station_walls() { not (wall.from.x <= end.x <= wall.to.x) } by {
    unfold is_away(wall, end, 50)
  }

  prove is_within_one(layout.gates, end.x)
}
