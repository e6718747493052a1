// Decides whether the lane behind an entrance can be used.
import ./geometry { Point, Segment }
import ./layout { Layout }
import ./terrain { Terrain, elbow_room, step }

// A way's points run from the entrance to the gate.
pub type Route = open(way: List<Point>) | too_narrow(way: List<Point>, pinch: Point) | no_gate

pub fn Route.open_way(self) -> List<Point>? {
  if self is :open(way) { way } else { none }
}

// The way starts at the entrance, ends in a gate, never jumps, and has half a meter of room from
// every fence and from the station's wall at every point.
pub spec fn is_skiable(layout: Layout, entrance: Segment, way: [Point]) -> Bool {
  opaque

  way.size > 0
    and way[0] == entrance.middle()
    and (any gate in layout.gates { gate.has(way[way.size - 1]) })
    and (every i in 1..way.size { -25 <= way[i].x - way[i - 1].x <= 25 })
    and (every i in 1..way.size { -25 <= way[i].y - way[i - 1].y <= 25 })
    and every point in way {
      (every fence in layout.fences { fence.is_clear_of(point, 50) })
        and every wall in layout.station_walls() { wall.is_clear_of(point, 50) }
    }
}

pub fn route_from(layout: Layout, terrain: Terrain, entrance: Segment) -> Route {
  claim if result is :open(way) { way.size > 0 and is_skiable(layout, entrance, way) }

  judge(layout, entrance, terrain.way_in(entrance) else return :no_gate)
}

fn judge(layout: Layout, entrance: Segment, way: [Point]) -> Route {
  claim if result is :open(accepted) { accepted == way and is_skiable(layout, entrance, way) }

  if not leads_to_gate(layout, entrance, way) { return :no_gate }
  if first_pinch(layout.fences, way) is some(pinch) { return :too_narrow(way, pinch) }
  if first_pinch(layout.station_walls(), way) is some(pinch) { return :too_narrow(way, pinch) }
  :open(way)
}

fn leads_to_gate(layout: Layout, entrance: Segment, way: [Point]) -> Bool {
  end = way.last() else return false
  for index in 1..way.size {
    stride = way[index].minus(way[index - 1])
    if stride.x.abs() > step or stride.y.abs() > step { return false }
  }

  way[0] == entrance.middle() and layout.gates.any(gate => gate.has(end))
}

fn first_pinch(barriers: [Segment], way: [Point]) -> Point? {
  way.first_where(point => barriers.any(barrier => not barrier.is_clear_of(point, elbow_room)))
}
