// Words and lemmas for the proof that the search misses no way that's wide enough.
part of terrain

spec fn Terrain.is_sized(self) -> Bool {
  1 <= @columns <= 193
    and 1 <= @rows <= 193
    and @is_wide.size == @columns * @rows
    and @is_open.size == @is_wide.size
    and @next.size == @is_wide.size
}

spec fn Terrain.has_size_of(self, layout: Layout) -> Bool {
  @is_sized() and @columns == layout.width * 4 + 1 and @rows == layout.depth * 4 + 1
}

spec fn Terrain.place_of(self, tile: Int) -> Point {
  if @columns < 1 or @columns > 193 or tile < 0 or tile > 193 * 193 { return Point { x: 0, y: 0 } }
  Point { x: tile % @columns * 25, y: tile / @columns * 25 }
}

spec fn Terrain.knows_widths(self, layout: Layout) -> Bool {
  every tile, is_wide in @is_wide {
    is_wide == (has_room(layout, @place_of(tile)) and is_off_entrances(layout, @place_of(tile)))
  }
}

spec fn only_narrowed(before: Terrain, after: Terrain) -> Bool {
  after.columns == before.columns
    and after.rows == before.rows
    and after.is_wide.size == before.is_wide.size
    and identical(after.is_open, before.is_open)
    and identical(after.next, before.next)
}

spec fn keeps_off(before: Terrain, after: Terrain, line: Segment, room: Int) -> Bool {
  only_narrowed(before, after) and every tile, is_wide in after.is_wide {
    is_wide == (before.is_wide[tile] and is_away(line, before.place_of(tile), room))
  }
}

spec fn keeps_off_at(
  before: Terrain,
  after: Terrain,
  line: Segment,
  room: Int,
  tiles: [Int],
) -> Bool {
  only_narrowed(before, after) and every tile, is_wide in after.is_wide {
    is_wide
      == (before.is_wide[tile]
        and (not tiles.has(tile) or is_away(line, before.place_of(tile), room)))
  }
}

proof fn others_are_away(terrain: Terrain, near: [Int], line: Segment, margin: Int, room: Int) {
  require 0 <= room <= margin
  require every tile in 0..terrain.is_wide.size {
    near.has(tile) or is_outside_box(line, terrain.place_of(tile), margin)
  }

  claim every tile in 0..terrain.is_wide.size {
    near.has(tile) or is_away(line, terrain.place_of(tile), room)
  } by {
    geometry.away_from_box(line, terrain.place_of(tile), room)
  }
}

spec fn only_searched(before: Terrain, after: Terrain) -> Bool {
  after.is_sized()
    and after.columns == before.columns
    and after.rows == before.rows
    and identical(after.is_wide, before.is_wide)
}

// An open point is wide, and is in the top row or leads on to an open point that's next to it.
spec fn Terrain.ways_are_open(self) -> Bool {
  @is_sized() and every tile, is_open in @is_open {
    if is_open {
      @is_wide[tile]
        and if @next[tile] is some(next) {
          0 <= next < @is_open.size and @is_open[next] and @are_neighbors(tile, next)
        } else {
          tile < @columns
        }
    }
  }
}

spec fn Terrain.are_neighbors(self, a: Int, b: Int) -> Bool {
  @columns > 0 and -1 <= a % @columns - b % @columns <= 1 and -1 <= a / @columns - b / @columns <= 1
}

spec fn Terrain.has_started(self, count: Int) -> Bool {
  @is_sized() and every tile, is_wide in @is_wide { tile >= count or not is_wide or @is_open[tile] }
}

spec fn Terrain.is_open_if_wide(self, column: Int, row: Int) -> Bool {
  @is_sized() and every tile, is_wide in @is_wide {
    if is_wide and tile % @columns == column and tile / @columns == row { @is_open[tile] }
  }
}

// Each wide point that's next to this one is open.
spec fn Terrain.has_spread_from(self, tile: Int) -> Bool {
  @is_sized() and every other, is_wide in @is_wide {
    if is_wide and @are_neighbors(tile, other) { @is_open[other] }
  }
}

spec fn Terrain.has_spread_but_for(self, is_waiting: [Bool], current: Int) -> Bool {
  is_waiting.size == @is_open.size and every tile, is_open in @is_open {
    not is_open or is_waiting[tile] or tile == current or @has_spread_from(tile)
  }
}

spec fn Terrain.is_searched(self) -> Bool {
  @has_started(@columns)
    and every tile, is_open in @is_open { not is_open or @has_spread_from(tile) }
}

spec fn Terrain.tile_of(self, point: Point) -> Int { point.y / 25 * @columns + point.x / 25 }

spec fn Terrain.is_open_at(self, point: Point) -> Bool {
  any tile, is_open in @is_open { is_open and @place_of(tile) == point }
}

spec fn Terrain.are_open_steps(self, way: [Point]) -> Bool {
  (every point in way { @is_open_at(point) })
    and every i in 1..way.size { is_step(way[i - 1], way[i]) }
}

spec fn Terrain.is_open_way(self, way: [Point]) -> Bool {
  way.size > 0 and way[way.size - 1].y == 0 and @are_open_steps(way)
}

proof fn has_a_tile(terrain: Terrain, layout: Layout, point: Point) {
  require terrain.has_size_of(layout) and is_on_lattice(layout, point)

  spec tile = terrain.tile_of(point)
  claim 0 <= tile < terrain.is_open.size and terrain.place_of(tile) == point
  claim tile % terrain.columns == point.x / 25 and tile / terrain.columns == point.y / 25
}

// The search has reached every point of a way that has room, going back from the station.
proof fn way_is_open(terrain: Terrain, layout: Layout, start: Point, way: [Point], index: Int) {
  require terrain.maps(layout) and is_way_on(layout, start, way) and 0 <= index < way.size
  decreases way.size - index

  spec tile = terrain.tile_of(way[index])
  claim 0 <= tile < terrain.is_open.size and terrain.is_open[tile]

  has_a_tile(terrain, layout, way[index])
  prove terrain.is_wide[tile]
  if index + 1 < way.size { way_is_open(terrain, layout, start, way, index + 1) }
}
