// Exact geometry, in whole centimeters. x runs across the site, and y runs from the lift station
// down the slope.

part proofs/geometry

pub data Point { x: Int, y: Int }
pub Point is Ordered

pub data Segment { from: Point, to: Point }

pub fn Point.plus(self, offset: Point) -> Point { Point { x: @x + offset.x, y: @y + offset.y } }

pub fn Point.minus(self, other: Point) -> Point { Point { x: @x - other.x, y: @y - other.y } }

pub fn Point.dot(self, other: Point) -> Int { @x * other.x + @y * other.y }

pub fn Point.cross(self, other: Point) -> Int { @x * other.y - @y * other.x }

pub fn Point.distance_to(self, other: Point) -> F64 {
  gap = other.minus(self)
  F64(gap.dot(gap)).sqrt()
}

pub fn Segment.span(self) -> Point { @to.minus(@from) }

pub fn Segment.length(self) -> F64 { @from.distance_to(@to) }

pub fn Segment.middle(self) -> Point { @point_at(1, 2) }

pub fn Segment.reversed(self) -> Segment { Segment { from: @to, to: @from } }

// The direction that's square to the segment, on the left of someone who walks along it.
pub fn Segment.left(self) -> Point { Point { x: @span().y, y: -@span().x } }

// A place that needn't be on a whole centimeter. It's at `x / scale` and `y / scale`.
pub spec data Place { x: Int, y: Int, scale: Int }

pub spec fn along(line: Segment, part: Int, whole: Int) -> Place {
  Place {
    x: between(line.from.x, line.to.x, part, whole),
    y: between(line.from.y, line.to.y, part, whole),
    scale: whole,
  }
}

pub spec fn rounds_to(place: Place, point: Point) -> Bool {
  place.scale > 0
    and is_nearest(point.x, place.x, place.scale)
    and is_nearest(point.y, place.y, place.scale)
}

// A half rounds up.
spec fn is_nearest(whole: Int, number: Int, scale: Int) -> Bool {
  -scale <= 2 * (number - whole * scale) < scale
}

// The point that's `part / whole` of the way along, to the nearest centimeter.
pub fn Segment.point_at(self, part: Int, whole: Int) -> Point {
  require whole > 0
  claim rounds_to(along(self, part, whole), result)

  Point {
    x: @from.x + (2 * @span().x * part + whole).floor_div(2 * whole),
    y: @from.y + (2 * @span().y * part + whole).floor_div(2 * whole),
  }
}

// This is zero on the segment's line, and has one sign on each side of it.
pub spec fn side(line: Segment, point: Point) -> Int {
  (line.to.x - line.from.x) * (point.y - line.from.y)
    - (line.to.y - line.from.y) * (point.x - line.from.x)
}

// Whether a point is in the smallest upright rectangle round the segment.
pub spec fn is_in_box(line: Segment, point: Point) -> Bool {
  min(line.from.x, line.to.x) <= point.x <= max(line.from.x, line.to.x)
    and min(line.from.y, line.to.y) <= point.y <= max(line.from.y, line.to.y)
}

pub spec fn lies_on(line: Segment, point: Point) -> Bool {
  side(line, point) == 0 and is_in_box(line, point)
}

pub fn Segment.has(self, point: Point) -> Bool {
  claim result == lies_on(self, point)

  (to_start, to_end) = (@from.minus(point), @to.minus(point))
  to_start.cross(to_end) == 0 and to_start.dot(to_end) <= 0
}

pub spec fn is_on_line(line: Segment, place: Place) -> Bool {
  (line.to.x - line.from.x) * (place.y - line.from.y * place.scale)
    == (line.to.y - line.from.y) * (place.x - line.from.x * place.scale)
}

// Whether a segment has one end on each side of a line.
pub spec fn straddles(segment: Segment, line: Segment) -> Bool {
  (start, end) = (side(line, segment.from), side(line, segment.to))
  start < 0 < end or end < 0 < start
}

// Where the lines of two segments meet. Its scale is zero if they're parallel.
pub spec fn meeting(a: Segment, b: Segment) -> Place {
  (start, end) = (side(b, a.from), side(b, a.to))
  if start >= end { along(a, start, start - end) } else { along(a, -start, end - start) }
}

pub spec fn cross_at(a: Segment, b: Segment, point: Point) -> Bool {
  straddles(a, b) and straddles(b, a) and rounds_to(meeting(a, b), point)
}

// Where two segments cross like an X. It's none if they only touch, or lie along one line.
pub fn Segment.crossing(self, other: Segment) -> Point? {
  claim (result is none) == not (straddles(self, other) and straddles(other, self))
  claim if result is some(point) { cross_at(self, other, point) }

  (start_side, end_side) = (other.side_of(@from), other.side_of(@to))
  if start_side.sign() * end_side.sign() >= 0 { return none }
  if @side_of(other.from).sign() * @side_of(other.to).sign() >= 0 { return none }
  @point_at(start_side.abs(), start_side.abs() + end_side.abs())
}

fn Segment.side_of(self, point: Point) -> Int { @span().cross(point.minus(@from)) }

// This is `is_clear_of` for claims, whose numbers can't overflow. `clear_all_along` has its
// meaning.
pub spec fn is_away(line: Segment, point: Point, room: Int) -> Bool {
  opaque

  (span_x, span_y) = (line.to.x - line.from.x, line.to.y - line.from.y)
  (x, y) = (point.x - line.from.x, point.y - line.from.y)
  (ahead, size) = (x * span_x + y * span_y, span_x * span_x + span_y * span_y)
  if ahead <= 0 { return x * x + y * y >= room * room }
  if ahead >= size {
    return (x - span_x) * (x - span_x) + (y - span_y) * (y - span_y) >= room * room
  }

  side(line, point) * side(line, point) >= room * room * size
}

// Whether all of the segment is at least `room` away from the point.
pub fn Segment.is_clear_of(self, point: Point, room: Int) -> Bool {
  claim result == is_away(self, point, room)

  // Most points are far away, and this settles those without multiplying.
  if room >= 0
      and (point.y + room <= min(@from.y, @to.y)
        or point.y - room >= max(@from.y, @to.y)
        or point.x + room <= min(@from.x, @to.x)
        or point.x - room >= max(@from.x, @to.x)) {
    proof away_from_box(self, point, room)
    return true
  }

  (span, offset) = (@span(), point.minus(@from))
  if offset.dot(span) <= 0 { return offset.dot(offset) >= room * room }
  if offset.dot(span) >= span.dot(span) {
    beyond = point.minus(@to)
    return beyond.dot(beyond) >= room * room
  }

  span.cross(offset) * span.cross(offset) >= room * room * span.dot(span)
}

// Whether two segments stay at least `room` apart.
pub fn Segment.keeps_from(self, other: Segment, room: Int) -> Bool {
  if @is_wholly_before(other, room) or other.is_wholly_before(self, room) { return true }
  @is_clear_of(other.from, room)
    and @is_clear_of(other.to, room)
    and other.is_clear_of(@from, room)
    and other.is_clear_of(@to, room)
    and @crossing(other) is none
}

// Whether two segments have no point in common, not even an end.
pub fn Segment.misses(self, other: Segment) -> Bool {
  @is_wholly_before(other, 0)
    or other.is_wholly_before(self, 0)
    or @has_on_one_side(other)
    or other.has_on_one_side(self)
}

fn Segment.has_on_one_side(self, other: Segment) -> Bool {
  (start_side, end_side) = (@side_of(other.from), @side_of(other.to))
  min(start_side, end_side) > 0 or max(start_side, end_side) < 0
}

// Most pairs are far apart, and this settles those without multiplying.
fn Segment.is_wholly_before(self, other: Segment, room: Int) -> Bool {
  max(@from.x, @to.x) + room < min(other.from.x, other.to.x)
    or max(@from.y, @to.y) + room < min(other.from.y, other.to.y)
}

// The number that's `part / whole` of the way from one to the other, times `whole`.
spec fn between(from: Int, to: Int, part: Int, whole: Int) -> Int {
  from * whole + (to - from) * part
}

// This holds `misses` to its meaning. However far along each of the two you go, in parts of a
// `whole`, you aren't in the same place.
pub proof fn never_meet(a: Segment, b: Segment, along_a: Int, along_b: Int, whole: Int) {
  require a.misses(b) and whole > 0 and 0 <= along_a <= whole and 0 <= along_b <= whole
  claim between(a.from.x, a.to.x, along_a, whole) != between(b.from.x, b.to.x, along_b, whole)
    or between(a.from.y, a.to.y, along_a, whole) != between(b.from.y, b.to.y, along_b, whole)

  // Each stays in its own box, or else one stays on a side of the other's line.
  stays_between(a.from.x, a.to.x, along_a, whole)
  if a.has_on_one_side(b) { stays_on_one_side(a, b, along_a, along_b, whole) }
  if b.has_on_one_side(a) { stays_on_one_side(b, a, along_b, along_a, whole) }
}

// This holds `is_clear_of` to its meaning. The point that's `part / whole` of the way along a clear
// segment is at least `room` away. Both sides are scaled by `whole`, so nothing is rounded.
pub proof fn clear_all_along(segment: Segment, point: Point, room: Int, part: Int, whole: Int) {
  require is_away(segment, point, room) and 0 <= part <= whole

  spec x = part * (segment.to.x - segment.from.x) - whole * (point.x - segment.from.x)
  spec y = part * (segment.to.y - segment.from.y) - whole * (point.y - segment.from.y)
  claim x * x + y * y >= whole * whole * room * room

  spec sx = segment.to.x - segment.from.x
  spec sy = segment.to.y - segment.from.y
  spec px = point.x - segment.from.x
  spec py = point.y - segment.from.y
  if px * sx + py * sy <= 0 {
    nearest_at_end(sx, sy, px, py, room, part, whole)
  } else if px * sx + py * sy >= sx * sx + sy * sy {
    nearest_at_end(-sx, -sy, px - sx, py - sy, room, whole - part, whole)
  } else {
    nearest_at_side(sx, sy, px, py, room, part, whole)
  }
}

// And a segment that isn't clear does come nearer than that, at an end or square to the point.
pub proof fn near_somewhere(segment: Segment, point: Point, room: Int) {
  require not is_away(segment, point, room)

  spec (sx, sy) = (segment.to.x - segment.from.x, segment.to.y - segment.from.y)
  spec (px, py) = (point.x - segment.from.x, point.y - segment.from.y)
  spec whole = max(sx * sx + sy * sy, 1)
  spec part = min(max(px * sx + py * sy, 0), whole)
  spec (x, y) = (part * sx - whole * px, part * sy - whole * py)
  claim x * x + y * y < whole * whole * room * room

  unfold is_away(segment, point, room)
  if 0 < part < whole { near_at_side(sx, sy, px, py, room, part, whole) }
}

// Two segments agree on where they cross, and there's only one such point.
pub proof fn cross_at_one_point(a: Segment, b: Segment, point: Point, other: Point) {
  require cross_at(a, b, point)
  claim cross_at(b, a, point)
  claim if cross_at(a, b, other) { other == point }
}

// This holds `meeting` to its meaning.
pub proof fn meet_on_both(a: Segment, b: Segment) {
  claim is_on_line(a, meeting(a, b)) and is_on_line(b, meeting(a, b))
}

// A point that's at least `room` outside the box round a segment is clear of it.
pub proof fn away_from_box(line: Segment, point: Point, room: Int) {
  require room >= 0 and is_outside_box(line, point, room)
  claim is_away(line, point, room)

  spec (span_x, span_y) = (line.to.x - line.from.x, line.to.y - line.from.y)
  spec (x, y) = (point.x - line.from.x, point.y - line.from.y)
  if x >= max(span_x, 0) + room { past_the_box(span_x, span_y, x, y, room) }
  if x <= min(span_x, 0) - room { past_the_box(-span_x, span_y, -x, y, room) }
  if y >= max(span_y, 0) + room { past_the_box(span_y, span_x, y, x, room) }
  if y <= min(span_y, 0) - room { past_the_box(-span_y, span_x, -y, x, room) }
}

pub spec fn is_outside_box(line: Segment, point: Point, room: Int) -> Bool {
  point.x <= min(line.from.x, line.to.x) - room
    or point.x >= max(line.from.x, line.to.x) + room
    or point.y <= min(line.from.y, line.to.y) - room
    or point.y >= max(line.from.y, line.to.y) + room
}
