// Finds the easiest way to a gate from everywhere on the site. It's proved to find a way that's
// wide enough if there is one. routes.stet checks each way before anyone is counted on it.
import ./frontier { Frontier }
import ./geometry { Point, Segment, is_away, is_outside_box }
import ./layout { Layout }
import ./vector { Vector }
import ./ways {
  has_room, is_away_from_all, is_clear, is_headed_in, is_off_entrances, is_on_lattice, is_step,
  is_way_on,
}

part proofs/terrain

// The site is searched on a lattice of points this many centimeters apart. That's half of the
// layout's grid, so the middle of any straight lane is on it.
pub const step = 25

// A skier needs this much on either side, so a lane has to be a meter wide.
pub const elbow_room = 50

// A fence or a wall that's farther away than this makes no difference to a skier.
pub const reach = 300

// Just over half of a diagonal step, so no step between points with this much room crosses a line.
pub const least_room = 18

// A step that's too tight costs more than any way round. It's taken only to show where it pinches.
const squeeze_cost = 1e9

// Costs that are this close are the same sum, with its terms in another order.
const rounding = 1e-6

pub const directions = [(0, -1), (-1, 0), (1, 0), (0, 1), (-1, -1), (1, -1), (-1, 1), (1, 1)]

// A tile is the number of a point of the lattice, counting row by row over the whole site. Each
// list has an item for each tile. Floats only choose among the ways. Whether a point has room for a
// skier, and whether its way has all along, are exact.
pub type Terrain {
  columns: Int,
  rows: Int,
  room: List<F64>,
  is_wide: List<Bool>,
  cost: List<F64>,
  is_open: List<Bool>,
  next: List<Int?>,
}

// The terrain is this layout's, and has been searched.
pub spec fn Terrain.maps(self, layout: Layout) -> Bool {
  opaque

  @has_size_of(layout) and @knows_widths(layout) and @ways_are_open() and @is_searched()
}

pub fn Terrain.new(layout: Layout) -> Terrain {
  claim result.maps(layout)

  (columns, rows) = (layout.far_corner().x / step + 1, layout.far_corner().y / step + 1)
  var terrain = Terrain {
    columns,
    rows,
    room: List.filled(columns * rows, F64(reach)),
    is_wide: List.filled(columns * rows, true),
    cost: List.filled(columns * rows, F64.infinity()),
    is_open: List.filled(columns * rows, false),
    next: List.filled(columns * rows, none),
  }

  spec blank = terrain
  barriers = layout.fences + layout.station_walls()
  for done, barrier in barriers {
    invariant every tile, is_wide in terrain.is_wide {
      is_wide == is_away_from_all(barriers[..done], blank.place_of(tile), 50)
    }

    terrain.add_barrier(barrier)
  }

  for entrance in layout.entrances {
    invariant only_narrowed(blank, terrain)

    terrain.close_line(entrance.line)
  }

  prove every tile, is_wide in terrain.is_wide {
    is_wide
      == (is_clear(layout, blank.place_of(tile)) and is_off_entrances(layout, blank.place_of(tile)))
  }

  terrain.close_slots(layout.fences)
  prove terrain.knows_widths(layout)
  terrain.spread_from_gates()
  terrain
}

// The easiest way on from a point of the lattice. It may be too narrow if it `may_squeeze`.
pub fn Terrain.way_on(self, start: Point, may_squeeze: Bool) -> List<Point>? {
  claim every layout: Layout {
    if @maps(layout) and (any other: List<Point> { is_way_on(layout, start, other) }) {
      result is some(way) and is_way_on(layout, start, way)
    }
  }

  found = @tile_at(start.x / step, start.y / step)
  prove every layout: Layout {
    every other: List<Point> {
      if @maps(layout) and is_way_on(layout, start, other) {
        found is some(tile) and @ways_are_open() and @is_open[tile] and @place_of(tile) == start
      }
    }
  } by {
    way_is_open(self, layout, start, other, 0)
  }

  first = try found
  if not may_squeeze and not @is_open[first] { return none }
  way = @way_from(first)
  prove every layout: Layout {
    if @maps(layout) and @is_open_way(way) and way[0] == start { is_way_on(layout, start, way) }
  }

  way
}

// What it costs to go in by a straight run, and then on to a gate. A single step is best if there's
// room for one, and a longer run is better than a squeeze.
pub fn Terrain.cost_in(self, run: [Point]) -> F64 {
  (end, stride) = (run[run.size - 1], run[1].minus(run[0]))
  tile = @tile_at(end.x / step, end.y / step) else return F64.infinity()
  extra = if run.size > 2 { squeeze_cost / 2.0 } else { 0.0 }
  @cost[tile] + @step_cost(tile, stride.x, stride.y) + extra
}

// The points that some of the easiest ways on from these open points pass, and others don't.
pub fn Terrain.optional_from(self, starts: [Point]) -> Set<Point> {
  var waiting = starts.filter_map(start => @tile_at(start.x / step, start.y / step))
  var optional = Set<Point>(), has_one_ended = false

  // Costs fall along every way, so one that has left the dearest point behind can't pass it.
  while waiting.max_by(tile => @cost[tile]) is some(tile) {
    waiting.retain(other => other != tile)
    if has_one_ended or not waiting.is_empty() { optional.add(@point_of(tile)) }
    if @next[tile] is none { has_one_ended = true }
    for (dx, dy) in directions {
      next = @tile_at(tile % @columns + dx, tile / @columns + dy) else continue
      if @is_open[next]
          and are_as_easy(@cost[next] + @step_cost(tile, dx, dy), @cost[tile])
          and not waiting.has(next) {
        waiting.push(next)
      }
    }
  }

  optional
}

pub fn are_as_easy(cost: F64, other_cost: F64) -> Bool { (cost - other_cost).abs() < rounding }

// The easiest way that someone can ski to a gate past no entrance. It's from the edge of the site,
// or else from just outside one of the `open` entrances, since the site may be fenced all round.
pub fn Terrain.shortcut(self, layout: Layout, open: [Segment]) -> List<Point>? {
  proved require @maps(layout)

  var starts = @open_on_edge()
  if starts.is_empty() {
    for line in open { starts.extend(@open_outside(layout, line)) }
  }

  @way_from(try starts.min_by(tile => @cost[tile]))
}

// Every point that a shortcut could start from.
pub fn Terrain.outside(self, layout: Layout, open: [Segment]) -> List<Point> {
  proved require @maps(layout)

  var starts = @open_on_edge()
  for line in open { starts.extend(@open_outside(layout, line)) }
  starts.map(tile => @point_of(tile))
}

// Whether a point is on the lattice, has room for a skier, and is off the entrances.
pub fn Terrain.has_room_at(self, point: Point) -> Bool {
  claim every layout: Layout {
    if result and @maps(layout) {
      is_on_lattice(layout, point) and has_room(layout, point) and is_off_entrances(layout, point)
    }
  }

  tile = @tile_at(point.x / step, point.y / step) else return false
  @is_wide[tile] and point.x % step == 0 and point.y % step == 0
}

fn Terrain.open_on_edge(self) -> List<Int> {
  var edge = List<Int>()
  for row in 0..@rows { edge.extend([row * @columns, (row + 1) * @columns - 1]) }
  for column in 0..@columns { edge.push((@rows - 1) * @columns + column) }
  edge.filter(tile => @is_open[tile])
}

// The open points within a step of an entrance's outer side. Any that a fence or another entrance
// parts from its middle are in some other lane.
fn Terrain.open_outside(self, layout: Layout, line: Segment) -> List<Int> {
  proved require @is_sized()

  @tiles_round(line, 2 * least_room).filter(tile => {
    sight = Segment { from: line.middle(), to: @point_of(tile) }
    @is_open[tile]
      and line.left().dot(sight.span()) < 0
      and not line.is_clear_of(sight.to, 2 * least_room)
      and layout.fences.all(fence => fence.misses(sight))
      and layout.entrances.all(other => other.line.crossing(sight) is none)
  })
}

fn Terrain.way_from(self, start: Int) -> List<Point> {
  spec is_open = @ways_are_open() and 0 <= start < @is_open.size and @is_open[start]
  claim if is_open { @is_open_way(result) and result[0] == @place_of(start) }

  var way: List<Point> = [@point_of(start)], tile = start
  while @next[tile] is some(next) {
    invariant way.size > 0
    invariant if is_open {
      0 <= tile < @is_open.size
        and @is_open[tile]
        and way[0] == @place_of(start)
        and way[way.size - 1] == @place_of(tile)
        and @are_open_steps(way)
    }

    way.push(@point_of(next))
    tile = next
  }

  way
}

fn Terrain.add_barrier(edit self, barrier: Segment) {
  proved require @is_sized()
  claim keeps_off(old self, self, barrier, elbow_room)

  // Most points in the box are far from even the barrier's line, which is quick to tell.
  span = barrier.span()
  size = span.x.abs() + span.y.abs()
  (out_of_reach, out_of_the_way) = (reach * size, elbow_room * size)
  near = @tiles_round(barrier, reach)
  proof others_are_away(self, near, barrier, reach, elbow_room)
  for done, tile in near {
    invariant keeps_off_at(old self, self, barrier, elbow_room, near[..done])

    point = @point_of(tile)
    across = (span.x * (point.y - barrier.from.y) - span.y * (point.x - barrier.from.x)).abs()
    proof geometry.away_from_line(barrier, point, elbow_room)
    if across > out_of_reach { continue }
    @room[tile] = min(@room[tile], Vector.of(point).way_to(barrier).length())
    if across <= out_of_the_way and not barrier.is_clear_of(point, elbow_room) {
      @is_wide[tile] = false
    }
  }
}

// Nobody skis back out through an entrance, but its line doesn't make the lane any narrower.
fn Terrain.close_line(edit self, line: Segment) {
  proved require @is_sized()
  claim keeps_off(old self, self, line, least_room)

  near = @tiles_round(line, step)
  proof others_are_away(self, near, line, step, least_room)
  for done, tile in near {
    invariant keeps_off_at(old self, self, line, least_room, near[..done])

    if not line.is_clear_of(@point_of(tile), least_room) {
      (@room[tile], @is_wide[tile]) = (0.0, false)
    }
  }
}

fn Terrain.close_slots(edit self, fences: [Segment]) {
  proved require @is_sized()
  claim only_narrowed(old self, self) and every tile, is_wide in @is_wide {
    is_wide == ((old @is_wide)[tile] and is_headed_in(fences, (old self).place_of(tile)))
  }

  for tile in 0..min(elbow_room / step, @rows) * @columns {
    if @is_wide[tile] and is_in_slot(fences, @point_of(tile)) { @is_wide[tile] = false }
  }
}

// Whether the only way to a point is along the station's front, too near to it for skis. A gate
// doesn't keep anyone off as the wall does, so there may be room to stand there.
pub fn is_in_slot(fences: [Segment], point: Point) -> Bool {
  claim result == not is_headed_in(fences, point)

  if point.y >= elbow_room { return false }
  for aside in [0, -step, step] {
    before = Point { x: point.x + aside, y: point.y + step }
    if fences.all(fence => fence.is_clear_of(before, elbow_room))
        and not is_in_slot(fences, before) {
      return false
    }
  }

  true
}

// This is Dijkstra's search. The top row is the station, whose only room is in its gates.
fn Terrain.spread_from_gates(edit self) {
  proved require @is_sized()
    and (every is_open in @is_open { not is_open })
    and every next in @next { next is none }
  claim only_searched(old self, self) and @ways_are_open() and @is_searched()

  var frontier = Frontier(@is_open.size)
  for tile in 0..@columns {
    invariant (every next in @next { next is none }) and @has_started(tile)

    cost = @step_cost(tile, 0, 1)
    if not is_better(@is_wide[tile], cost, false, F64.infinity()) { continue }
    (@cost[tile], @is_open[tile]) = (cost, @is_wide[tile])
    frontier.add(tile, cost)
  }

  loop {
    invariant @has_spread_but_for(frontier.is_waiting, -1)

    tile = frontier.take_cheapest() else return
    @spread_from(tile, edit frontier)
  }
}

fn Terrain.spread_from(edit self, tile: Int, edit frontier: Frontier) {
  proved require @is_sized() and @ways_are_open() and @has_started(@columns)
  proved require 0 <= tile < @is_open.size and @has_spread_but_for(frontier.is_waiting, tile)
  claim only_searched(old self, self) and @ways_are_open() and @has_started(@columns)
  claim @has_spread_but_for(frontier.is_waiting, -1)

  (column, row, cost, is_tile_open) =
    (tile % @columns, tile / @columns, @cost[tile], @is_open[tile])
  for done, (dx, dy) in directions {
    invariant @has_spread_but_for(frontier.is_waiting, tile) and @is_open[tile] == is_tile_open
    invariant not is_tile_open or every i in 0..done {
      @is_open_if_wide(column + directions[i].0, row + directions[i].1)
    }

    neighbor = @tile_at(column + dx, row + dy) else continue
    (total, is_open) = (cost + @step_cost(neighbor, dx, dy), is_tile_open and @is_wide[neighbor])
    if not is_better(is_open, total, @is_open[neighbor], @cost[neighbor]) { continue }
    (@cost[neighbor], @is_open[neighbor], @next[neighbor]) = (total, is_open, tile)
    frontier.add(neighbor, total)
  }
}

// A way with room all along beats any that has a squeeze.
fn is_better(is_open: Bool, cost: F64, is_other_open: Bool, other_cost: F64) -> Bool {
  if is_open == is_other_open { cost < other_cost } else { is_open }
}

// Skiers like a short way, and they like room, which keeps them to the middle of a lane.
fn Terrain.step_cost(self, tile: Int, dx: Int, dy: Int) -> F64 {
  room = @room[tile]
  if room < F64(least_room) { return F64.infinity() }
  if not @is_wide[tile] { return squeeze_cost }
  length = if dx == 0 or dy == 0 { 1.0 } else { 2.0.sqrt() }
  length * (1.0 + F64(reach * reach) / (room * room))
}

fn Terrain.tile_at(self, column: Int, row: Int) -> Int? {
  claim result
    == if 0 <= column < @columns and 0 <= row < @rows {
      some(row * @columns + column)
    } else {
      none
    }

  claim if result is some(tile) {
    0 <= tile < @columns * @rows and tile % @columns == column and tile / @columns == row
  }

  if 0 <= column < @columns and 0 <= row < @rows { row * @columns + column } else { none }
}

fn Terrain.point_of(self, tile: Int) -> Point {
  Point { x: tile % @columns * step, y: tile / @columns * step }
}

// The points of the lattice in a box that's `margin` wider than the segment on each side.
fn Terrain.tiles_round(self, segment: Segment, margin: Int) -> List<Int> {
  proved require @is_sized()
  claim every tile in 0..@is_wide.size {
    result.has(tile) or is_outside_box(segment, @place_of(tile), margin)
  }

  (from, to) = (segment.from, segment.to)
  (left, right) = ((min(from.x, to.x) - margin) / step, (max(from.x, to.x) + margin) / step + 1)
  (top, bottom) = ((min(from.y, to.y) - margin) / step, (max(from.y, to.y) + margin) / step + 1)
  var tiles = List<Int>()
  for row in top..bottom {
    invariant every tile in 0..@is_wide.size {
      tiles.has(tile) or not (left <= tile % @columns < right and top <= tile / @columns < row)
    }

    spec before = tiles
    for column in left..right {
      invariant every tile in before { tiles.has(tile) }
      invariant every tile in 0..@is_wide.size {
        tiles.has(tile) or not (left <= tile % @columns < column and tile / @columns == row)
      }

      tiles.push(@tile_at(column, row) else continue)
    }
  }

  tiles
}
