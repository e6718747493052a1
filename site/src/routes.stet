// Decides whether the lane behind an entrance can be used.
import ./geometry { Point, Segment }
import ./layout { Layout }
import ./terrain { Terrain, elbow_room, least_room, step }
import ./ways {
  has_gates_at_station, has_skiable_way, is_away_from_all, is_skiable, way_in_is_skiable,
}

// A way's points run from the entrance to the gate.
pub type Route = open(way: List<Point>) | too_narrow(way: List<Point>, pinch: Point) | no_gate

pub fn Route.open_way(self) -> List<Point>? {
  if self is :open(way) { way } else { none }
}

pub fn route_from(layout: Layout, terrain: Terrain, entrance: Segment) -> Route {
  proved require terrain.maps(layout)
  claim if result is :open(way) { way.size > 0 and is_skiable(layout, entrance, way) }

  // No lane is called closed if there's a way through it.
  claim if has_gates_at_station(layout) and has_skiable_way(layout, entrance) { result is :open(_) }

  found = terrain.way_in(entrance)
  prove every other: List<Point> {
    if has_gates_at_station(layout) and is_skiable(layout, entrance, other) {
      found is some(way) and is_skiable(layout, entrance, way)
    }
  } by {
    if found is some(way) { way_in_is_skiable(layout, entrance, way, other[0]) }
  }

  judge(layout, entrance, found else return :no_gate)
}

fn judge(layout: Layout, entrance: Segment, way: [Point]) -> Route {
  claim (result is :open(_)) == is_skiable(layout, entrance, way)
  claim if result is :open(accepted) { accepted == way and way.size > 0 }

  if not leads_to_gate(layout, entrance, way) { return :no_gate }
  if first_pinch(layout.fences, way) is some(pinch) { return :too_narrow(way, pinch) }
  if first_pinch(layout.station_walls(), way) is some(pinch) { return :too_narrow(way, pinch) }
  :open(way)
}

fn leads_to_gate(layout: Layout, entrance: Segment, way: [Point]) -> Bool {
  [start, first, ..] = way else return false
  for index in 1..way.size {
    stride = way[index].minus(way[index - 1])
    if stride.x.abs() > step or stride.y.abs() > step { return false }
    if layout.entrances.any(it => not it.line.is_clear_of(way[index], least_room)) { return false }
  }

  start == entrance.middle()
    and entrance.left().dot(first.minus(start)) > 0
    and way.all(
      point => layout.nearest_on_site(point) == point
        and point.x % step == 0
        and point.y % step == 0
    )
    and layout.gates.any(gate => gate.has(way[way.size - 1]))
}

fn first_pinch(barriers: [Segment], way: [Point]) -> Point? {
  claim (result is none) == every point in way { is_away_from_all(barriers, point, 50) }

  way.first_where(point => barriers.any(barrier => not barrier.is_clear_of(point, elbow_room)))
}
