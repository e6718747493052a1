// Finds the easiest way to a gate from everywhere on the site. Nothing here is trusted: routes.stet
// checks each way against the fences before anyone is counted on it.
import ./geometry { Point, Segment }
import ./layout { Layout }
import ./vector { Vector }

// The site is searched on a lattice of points this many centimeters apart. That's half of the
// layout's grid, so the middle of any straight lane is on it.
pub const step = 25

// A skier needs this much on either side, so a lane has to be a meter wide.
pub const elbow_room = 50

// A fence or a wall that's farther away than this makes no difference to a skier.
pub const reach = 300

// Just over half of a diagonal step, so no step between points with this much room crosses a line.
const least_room = 18.0

// A step that's too tight costs more than any way round. It's taken only to show where it pinches.
const squeeze_cost = 1e9

const directions = [(0, -1), (-1, 0), (1, 0), (0, 1), (-1, -1), (1, -1), (-1, 1), (1, 1)]

// Each list has an item for each point of the lattice, row by row.
pub type Terrain { columns: Int, rows: Int, room: List<F64>, cost: List<F64>, next: List<Int?> }

pub fn Terrain.new(layout: Layout) -> Terrain {
  (columns, rows) = (layout.far_corner().x / step + 1, layout.far_corner().y / step + 1)
  var terrain = Terrain {
    columns,
    rows,
    room: List.filled(columns * rows, F64(reach)),
    cost: List.filled(columns * rows, F64.infinity()),
    next: List.filled(columns * rows, none),
  }

  for barrier in layout.fences + layout.station_walls() { terrain.add_barrier(barrier) }
  for entrance in layout.entrances { terrain.close_line(entrance.line) }
  terrain.spread_from_gates()
  terrain
}

// The easiest way from the middle of an entrance's line to a gate, which may be too narrow.
pub fn Terrain.way_in(self, line: Segment) -> List<Point>? {
  start = line.middle()
  var best: (F64, Int)? = none
  for (dx, dy) in directions {
    if line.left().dot(Point { x: dx, y: dy }) <= 0 { continue }
    node = @node_at(start.x / step + dx, start.y / step + dy) else continue
    cost = @cost[node] + @step_cost(node, dx, dy)
    if cost < (best?.0 else F64.infinity()) { best = (cost, node) }
  }

  (_, first) = try best
  [start] + @way_from(first)
}

// The easiest way that someone can ski from the edge of the site to a gate, past no entrance.
pub fn Terrain.shortcut(self) -> List<Point>? {
  var edge = List<Int>()
  for row in 0..@rows { edge.extend([row * @columns, (row + 1) * @columns - 1]) }
  for column in 0..@columns { edge.push((@rows - 1) * @columns + column) }
  start = try edge.min_by(node => @cost[node])
  if @cost[start] < squeeze_cost { @way_from(start) } else { none }
}

fn Terrain.way_from(self, start: Int) -> List<Point> {
  var way: List<Point> = [@point_of(start)], node = start
  while @next[node] is some(next) {
    way.push(@point_of(next))
    node = next
  }

  way
}

fn Terrain.add_barrier(edit self, barrier: Segment) {
  for node in @nodes_round(barrier, reach) {
    @room[node] = min(@room[node], @distance(node, barrier))
  }
}

// Nobody skis back out through an entrance, but its line doesn't make the lane any narrower.
fn Terrain.close_line(edit self, line: Segment) {
  for node in @nodes_round(line, step) {
    if @distance(node, line) < least_room { @room[node] = 0.0 }
  }
}

// This is Dijkstra's search. The top row is the station, whose only room is in its gates.
fn Terrain.spread_from_gates(edit self) {
  var frontier = Heap<(F64, Int)>()
  for node in 0..@columns {
    if @room[node] < least_room { continue }
    @cost[node] = @step_cost(node, 0, 1)
    frontier.push((@cost[node], node), is_cheaper)
  }

  while frontier.pop(is_cheaper) is some((cost, node)) {
    if cost > @cost[node] { continue }
    for (dx, dy) in directions {
      neighbor = @node_at(node % @columns + dx, node / @columns + dy) else continue
      total = cost + @step_cost(neighbor, dx, dy)
      if total >= @cost[neighbor] { continue }
      @cost[neighbor] = total
      @next[neighbor] = node
      frontier.push((total, neighbor), is_cheaper)
    }
  }
}

fn is_cheaper(a: (F64, Int), b: (F64, Int)) -> Bool { a.0 < b.0 }

// Skiers like a short way, and they like room, which keeps them to the middle of a lane.
fn Terrain.step_cost(self, node: Int, dx: Int, dy: Int) -> F64 {
  room = @room[node]
  if room < least_room { return F64.infinity() }
  if room < F64(elbow_room) - 1e-6 { return squeeze_cost }
  length = if dx == 0 or dy == 0 { 1.0 } else { 2.0.sqrt() }
  length * (1.0 + F64(reach * reach) / (room * room))
}

fn Terrain.node_at(self, column: Int, row: Int) -> Int? {
  if 0 <= column < @columns and 0 <= row < @rows { row * @columns + column } else { none }
}

fn Terrain.point_of(self, node: Int) -> Point {
  Point { x: node % @columns * step, y: node / @columns * step }
}

fn Terrain.distance(self, node: Int, segment: Segment) -> F64 {
  Vector.of(@point_of(node)).way_to(segment).length()
}

// The points of the lattice in a box that's `margin` wider than the segment on each side.
fn Terrain.nodes_round(self, segment: Segment, margin: Int) -> List<Int> {
  (from, to) = (segment.from, segment.to)
  var nodes = List<Int>()
  for row in (min(from.y, to.y) - margin) / step..=(max(from.y, to.y) + margin) / step {
    for column in (min(from.x, to.x) - margin) / step..=(max(from.x, to.x) + margin) / step {
      nodes.push(@node_at(column, row) else continue)
    }
  }

  nodes
}
