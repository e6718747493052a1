// Finds the snow that skiers can reach from the open entrances, and the gates that it comes to.
import ./geometry { Point, Segment }
import ./layout { Layout, left_end, right_end }
import ./routes { Route }
import ./snow { Snow }
import ./terrain { Terrain, reach, step }

// `entrances` and `gates` are positions in the layout's lists. An area is fenced in if nobody can
// get into it without crossing an entrance.
pub data Area { snow: Snow, entrances: List<Size>, gates: List<Size>, is_fenced_in: Bool }

// There's a route for each of the layout's entrances, and `open` has the lines of the open ones.
pub fn find(layout: Layout, terrain: Terrain, routes: [Route], open: [Segment]) -> List<Area> {
  proved require terrain.maps(layout)

  outside = terrain.outside(layout, open)
  var found = List<Area>()
  for entrance, route in routes {
    :open([.., end]) = route else continue
    if found.find_where(area => area.snow.has(end)) is some(index) {
      found[index].entrances.push(entrance)
      continue
    }

    snow = Snow(terrain, layout.far_corner(), end)
    front = ways_in(snow)
    var gates = List<Size>()
    for index, gate in layout.gates {
      if comes_to(front, gate) { gates.push(index) }
    }

    is_fenced_in = not outside.any(point => snow.has(point))
    found.push(Area { snow, entrances: [entrance], gates, is_fenced_in })
  }

  found
}

// How far across each point is where skiers go through the station's front. Those that they only
// get to slantwise are left out, since they may be behind the end of a fence. But there are no
// others if an entrance lies just in front of the gates.
fn ways_in(snow: Snow) -> List<Int> {
  all = snow.nodes_in_gates().map(node => snow.points[node].x)
  straight = all.filter(x => snow.has(Point { x, y: step }))
  if straight.is_empty() { all } else { straight }
}

// Snow that only touches a gate's post is the next gate's, unless that's the one way through.
fn comes_to(front: [Int], gate: Segment) -> Bool {
  (left, right) = (left_end(gate), right_end(gate))
  front.any(x => {
    left < x < right or (left <= x <= right and not front.has(x - step) and not front.has(x + step))
  })
}

// The gates that no open entrance can reach. There are none until some entrance is open.
pub fn unused_gates(layout: Layout, found: [Area]) -> List<Size> {
  if found.is_empty() { return [] }
  List
    .filled_by(layout.gates.size, gate => Size(gate))
    .filter(gate => not found.any(area => area.gates.has(gate)))
}

// Which way it runs, if it's just two parallel fences up to 6 m apart, with gates all across one
// end and an entrance across the other.
pub fn Area.plain_course(self, layout: Layout) -> Point? {
  if @entrances.size > 1 { return none }
  bounds = (layout.fences + layout.station_walls()).filter(line => @snow.borders(line))
  sides = bounds
    .flat_map(line => [line, line.reversed()])
    .filter(side => @snow.points.all(point => point.y == 0 or to_left(side, point) > F64(step)))
  found = sides.first_where(one => sides.any(other => {
    one.span().cross(other.span()) == 0
      and one.span().dot(other.span()) < 0
      and 0.0 < to_left(one, other.from) <= F64(2 * reach)
      and bounds.all(line => is_behind(one, line) or is_behind(other, line))
  }))

  found?.span()
}

fn to_left(side: Segment, point: Point) -> F64 {
  F64(side.left().dot(point.minus(side.from))) / side.length()
}

fn is_behind(side: Segment, line: Segment) -> Bool {
  max(to_left(side, line.from), to_left(side, line.to)) <= 0.0
}
