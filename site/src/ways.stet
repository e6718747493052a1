// What the claims mean by a way that someone can ski. Its numbers are written out, so that a slip
// in the search's constants can't change them too.
import ./geometry { Point, Segment, clear_all_along, is_away, lies_on }
import ./layout { Layout }

// The way goes in at the entrance and ends in a gate. It keeps to the site's lattice, never jumps
// or crosses an entrance, and has half a meter of room from every fence and from the station's wall
// at every point. It needs as much from a gate, until it goes in.
pub spec fn is_skiable(layout: Layout, entrance: Segment, way: [Point]) -> Bool {
  opaque

  way.size > 1
    and is_step_in(entrance, way[0], way[1])
    and (any gate in layout.gates { lies_on(gate, way[way.size - 1]) })
    and (every point in way { is_on_lattice(layout, point) and has_room(layout, point) })
    and every i in 1..way.size {
      is_step(way[i - 1], way[i])
        and (is_off_entrances(layout, way[i]) or is_leaving(layout, entrance, way, i))
    }
}

// It may take several steps to get clear of a slanting entrance. Those go straight on from the
// first, so they can't cross it, and they keep off every other entrance.
pub spec fn is_leaving(layout: Layout, entrance: Segment, way: [Point], i: Int) -> Bool {
  1 <= i < way.size - 1
    and (i == 1 or not is_off_entrances(layout, way[i - 1]))
    and way[i + 1].x - way[i].x == way[i].x - way[i - 1].x
    and way[i + 1].y - way[i].y == way[i].y - way[i - 1].y
    and is_off_others(layout, entrance, way[i])
}

pub spec fn is_off_others(layout: Layout, own: Segment, point: Point) -> Bool {
  every entrance in layout.entrances {
    entrance.line == own or entrance.line == own.reversed() or is_away(entrance.line, point, 18)
  }
}

pub spec fn has_skiable_way(layout: Layout, entrance: Segment) -> Bool {
  opaque

  any way: List<Point> { is_skiable(layout, entrance, way) }
}

pub spec fn has_gates_at_station(layout: Layout) -> Bool {
  every gate in layout.gates { gate.from.y == 0 and gate.to.y == 0 }
}

pub spec fn is_on_lattice(layout: Layout, point: Point) -> Bool {
  0 <= point.x <= layout.width * 100
    and 0 <= point.y <= layout.depth * 100
    and point.x % 25 == 0
    and point.y % 25 == 0
}

pub spec fn has_room(layout: Layout, point: Point) -> Bool {
  is_clear(layout, point) and is_headed_in(layout.fences, point)
}

pub spec fn is_clear(layout: Layout, point: Point) -> Bool {
  is_away_from_all(layout.fences, point, 50) and is_away_from_all(layout.station_walls(), point, 50)
}

// Only someone who's going into a gate comes within 50 cm of the station's front. They've got
// nearer to it at each step from there, so they haven't sidled along it behind a fence.
pub spec fn is_headed_in(fences: [Segment], point: Point) -> Bool {
  decreases max(50 - point.y, 0)

  point.y >= 50 or any before: Point {
    before.y == point.y + 25
      and (before.x == point.x - 25 or before.x == point.x or before.x == point.x + 25)
      and is_away_from_all(fences, before, 50)
      and is_headed_in(fences, before)
  }
}

// Nobody has room between the station's front and a fence that ends 50 cm from it, even at a gate.
// No step skips a column of the lattice, so no way or trail gets past there.
pub proof fn keeps_out_of_slots(layout: Layout, fence: Segment, point: Point) {
  require layout.fences.has(fence) and is_on_lattice(layout, point) and has_room(layout, point)
  claim every end in [fence.from, fence.to] { not (point.x == end.x and point.y <= end.y <= 50) }

  prove every other: Point {
    if is_away(fence, other, 50) {
      is_far_from(fence.from, other) and is_far_from(fence.to, other)
    }
  } by {
    if is_away(fence, other, 50) {
      clear_all_along(fence, other, 50, 0, 1)
      clear_all_along(fence, other, 50, 1, 1)
    }
  }
}

spec fn is_far_from(end: Point, point: Point) -> Bool {
  not (-25 <= end.x - point.x <= 25 and -25 <= end.y - point.y <= 25)
}

pub spec fn is_away_from_all(lines: [Segment], point: Point, room: Int) -> Bool {
  every line in lines { is_away(line, point, room) }
}

pub spec fn is_off_entrances(layout: Layout, point: Point) -> Bool {
  every entrance in layout.entrances { is_away(entrance.line, point, 18) }
}

pub spec fn is_step(from: Point, to: Point) -> Bool {
  -25 <= to.x - from.x <= 25 and -25 <= to.y - from.y <= 25
}

// The step leaves the middle of an entrance's line toward its left.
pub spec fn is_step_in(line: Segment, from: Point, to: Point) -> Bool {
  from.x == (line.from.x + line.to.x + 1).floor_div(2)
    and from.y == (line.from.y + line.to.y + 1).floor_div(2)
    and heads_left(line, from, to)
}

pub spec fn heads_left(line: Segment, from: Point, to: Point) -> Bool {
  (line.to.y - line.from.y) * (to.x - from.x) > (line.to.x - line.from.x) * (to.y - from.y)
}

// The trail sets off from a lane's path, and has room all along, without crossing an entrance.
pub spec fn is_trail(layout: Layout, path: [Point], trail: [Point]) -> Bool {
  trail.size > 0
    and path.has(trail[0])
    and (every point in trail {
      is_on_lattice(layout, point) and has_room(layout, point) and is_off_entrances(layout, point)
    })
    and every i in 1..trail.size { is_step(trail[i - 1], trail[i]) }
}

// The way has room, and keeps off the entrances, from its start all the way to the station.
pub spec fn is_way_on(layout: Layout, start: Point, way: [Point]) -> Bool {
  opaque

  way.size > 0
    and way[0] == start
    and way[way.size - 1].y == 0
    and (every point in way {
      is_on_lattice(layout, point) and has_room(layout, point) and is_off_entrances(layout, point)
    })
    and every i in 1..way.size { is_step(way[i - 1], way[i]) }
}
