// The algebra behind the lemmas in geometry.stet.
part of geometry

proof fn stays_between(from: Int, to: Int, part: Int, whole: Int) {
  require 0 <= part <= whole
  claim min(from, to) * whole <= between(from, to, part, whole) <= max(from, to) * whole
}

proof fn stays_on_one_side(a: Segment, b: Segment, along_a: Int, along_b: Int, whole: Int) {
  require min(side(a, b.from), side(a, b.to)) > 0 or max(side(a, b.from), side(a, b.to)) < 0
  require whole > 0 and 0 <= along_b <= whole

  spec x = between(b.from.x, b.to.x, along_b, whole) - between(a.from.x, a.to.x, along_a, whole)
  spec y = between(b.from.y, b.to.y, along_b, whole) - between(a.from.y, a.to.y, along_a, whole)
  claim x != 0 or y != 0

  stays_between(side(a, b.from), side(a, b.to), along_b, whole)
  prove between(side(a, b.from), side(a, b.to), along_b, whole)
    == (a.to.x - a.from.x) * y - (a.to.y - a.from.y) * x
}

// In these two, (sx, sy) is the segment's span, and (px, py) is the point as seen from its start.
proof fn nearest_at_end(sx: Int, sy: Int, px: Int, py: Int, room: Int, part: Int, whole: Int) {
  require px * sx + py * sy <= 0 and px * px + py * py >= room * room and 0 <= part <= whole

  spec x = part * sx - whole * px
  spec y = part * sy - whole * py
  claim x * x + y * y >= whole * whole * room * room
}

proof fn nearest_at_side(sx: Int, sy: Int, px: Int, py: Int, room: Int, part: Int, whole: Int) {
  spec size = sx * sx + sy * sy
  spec side = sx * py - sy * px

  require size > 0 and side * side >= room * room * size

  spec x = part * sx - whole * px
  spec y = part * sy - whole * py
  claim x * x + y * y >= whole * whole * room * room

  spec along = x * sx + y * sy
  prove (x * x + y * y) * size == along * along + whole * whole * (side * side)
  prove whole * whole * (side * side) >= whole * whole * (room * room * size)
  prove (x * x + y * y) * size >= (whole * whole * room * room) * size
}

proof fn near_at_side(sx: Int, sy: Int, px: Int, py: Int, room: Int, part: Int, whole: Int) {
  spec across = sx * py - sy * px

  require part == px * sx + py * sy and whole == sx * sx + sy * sy and whole > 0
  require across * across < room * room * whole

  spec (x, y) = (part * sx - whole * px, part * sy - whole * py)
  claim x * x + y * y < whole * whole * room * room

  prove x == sy * across and y == -sx * across
  prove x * x + y * y == whole * (across * across)
  mul_monotonic(across * across + 1, room * room * whole, whole)
}

// Rounding keeps two fractions in their order.
proof fn rounds_in_order(p: Int, a: Int, a_scale: Int, q: Int, b: Int, b_scale: Int) {
  require a_scale > 0 and b_scale > 0 and is_nearest(p, a, a_scale) and is_nearest(q, b, b_scale)
  claim if a * b_scale <= b * a_scale { p <= q }
  claim if a * b_scale >= b * a_scale { p >= q }

  mul_monotonic((2 * p - 1) * a_scale, 2 * a, b_scale)
}

// Two places are still in the same order, across and down, once they're rounded.
pub proof fn keep_their_order(first: Place, second: Place, a: Point, b: Point) {
  require rounds_to(first, a) and rounds_to(second, b)

  spec x = second.x * first.scale - first.x * second.scale
  spec y = second.y * first.scale - first.y * second.scale
  claim (x < 0 or a.x <= b.x) and (x > 0 or a.x >= b.x)
  claim (y < 0 or a.y <= b.y) and (y > 0 or a.y >= b.y)

  rounds_in_order(a.x, first.x, first.scale, b.x, second.x, second.scale)
  rounds_in_order(a.y, first.y, first.scale, b.y, second.y, second.scale)
}

pub proof fn along_is_in_box(line: Segment, part: Int, whole: Int, point: Point) {
  require 0 <= part <= whole and rounds_to(along(line, part, whole), point)
  claim is_in_box(line, point)

  stays_between(line.from.x, line.to.x, part, whole)
}

pub proof fn crossing_is_in_box(a: Segment, b: Segment, point: Point) {
  require cross_at(a, b, point)
  claim is_in_box(a, point)

  along_is_in_box(a, side(b, a.from).abs(), side(b, a.from).abs() + side(b, a.to).abs(), point)
}

pub proof fn rounds_alike(first: Place, second: Place, point: Point) {
  require rounds_to(first, point) and second.scale > 0
  require first.x * second.scale == second.x * first.scale
  require first.y * second.scale == second.y * first.scale
  claim rounds_to(second, point)

  // Each coordinate is rounded by itself.
  same_fraction(point.x, first.x, first.scale, second.x, second.scale)
  same_fraction(point.y, first.y, first.scale, second.y, second.scale)
}

proof fn same_fraction(p: Int, a: Int, a_scale: Int, b: Int, b_scale: Int) {
  require a_scale > 0 and b_scale > 0 and is_nearest(p, a, a_scale) and a * b_scale == b * a_scale
  claim is_nearest(p, b, b_scale)

  spec nearest = (2 * b + b_scale).floor_div(2 * b_scale)
  prove is_nearest(nearest, b, b_scale)
}

// A place that's past an end of a segment can only round onto the segment at that end.
pub proof fn beyond_rounds_to_end(line: Segment, part: Int, whole: Int, point: Point) {
  require (part <= 0 or part >= whole)
    and rounds_to(along(line, part, whole), point)
    and is_in_box(line, point)
  claim point == if part <= 0 { line.from } else { line.to }

  // A place past the far end is before the start of the same segment, reversed.
  if part <= 0 {
    before_rounds_to_start(line.from.x, line.to.x, part, whole, point.x)
    before_rounds_to_start(line.from.y, line.to.y, part, whole, point.y)
  } else {
    before_rounds_to_start(line.to.x, line.from.x, whole - part, whole, point.x)
    before_rounds_to_start(line.to.y, line.from.y, whole - part, whole, point.y)
  }
}

proof fn before_rounds_to_start(from: Int, to: Int, part: Int, whole: Int, nearest: Int) {
  require part <= 0 and whole > 0 and is_nearest(nearest, between(from, to, part, whole), whole)
  require min(from, to) <= nearest <= max(from, to)
  claim nearest == from
}

pub proof fn meet_only_there(a: Segment, b: Segment, place: Place) {
  require is_on_line(a, place) and is_on_line(b, place)
  claim meeting(a, b).x * place.scale == place.x * meeting(a, b).scale
  claim meeting(a, b).y * place.scale == place.y * meeting(a, b).scale
}

proof fn past_the_box(sx: Int, sy: Int, px: Int, py: Int, room: Int) {
  require room >= 0 and px >= max(sx, 0) + room

  spec (ahead, size, across) = (px * sx + py * sy, sx * sx + sy * sy, sx * py - sy * px)
  claim px * px + py * py >= room * room
  claim (px - sx) * (px - sx) + (py - sy) * (py - sy) >= room * room
  claim if 0 < ahead < size { across * across >= room * room * size }

  product_grows(room, room, px, px)
  product_grows(room, room, px - sx, px - sx)
  if 0 < ahead < size {
    stays_between(0, sx, ahead, size)
    mul_monotonic(max(sx, 0) + room, px, size)
    product_grows(room * size, room * size, -across * sy, -across * sy)
  }
}

// A point that's well clear of a segment's whole line is clear of the segment.
pub proof fn away_from_line(line: Segment, point: Point, room: Int) {
  require room >= 0

  spec (sx, sy) = (line.to.x - line.from.x, line.to.y - line.from.y)
  spec (across, most) = (side(line, point).abs(), room * (sx.abs() + sy.abs()))
  claim if across > most { is_away(line, point, room) }

  if across > most {
    spec (px, py, size) = (point.x - line.from.x, point.y - line.from.y, sx * sx + sy * sy)
    product_grows(most, most, across, across)
    mul_monotonic(size, (sx.abs() + sy.abs()) * (sx.abs() + sy.abs()), room * room)
    nearest_at_side(sx, sy, px, py, room, 0, 1)
    nearest_at_side(sx, sy, px, py, room, 1, 1)
  }
}
