// Positions and directions that needn't be exact, in centimeters.
import ./geometry { Point, Segment }

pub data Vector { x: F64, y: F64 }

pub fn Vector.of(point: Point) -> Vector { Vector { x: F64(point.x), y: F64(point.y) } }

pub fn Vector.rounded(self) -> Point {
  Point { x: @x.round().to_int_clamped(), y: @y.round().to_int_clamped() }
}

pub fn Vector.plus(self, other: Vector) -> Vector { Vector { x: @x + other.x, y: @y + other.y } }

pub fn Vector.minus(self, other: Vector) -> Vector { Vector { x: @x - other.x, y: @y - other.y } }

pub fn Vector.times(self, factor: F64) -> Vector { Vector { x: @x * factor, y: @y * factor } }

pub fn Vector.dot(self, other: Vector) -> F64 { @x * other.x + @y * other.y }

pub fn Vector.length(self) -> F64 { @dot(self).sqrt() }

pub fn Vector.distance_to(self, point: Point) -> F64 { @minus(Vector.of(point)).length() }

pub fn Vector.left(self) -> Vector { Vector { x: @y, y: -@x } }

// A vector with no length has no direction, and stays as it is.
pub fn Vector.unit(self) -> Vector {
  if @length() == 0.0 { self } else { @times(1.0 / @length()) }
}

// The shortest way from here to a segment.
pub fn Vector.way_to(self, segment: Segment) -> Vector {
  (span, start) = (Vector.of(segment.span()), Vector.of(segment.from).minus(self))
  if span.dot(span) == 0.0 { return start }
  start.plus(span.times((-start.dot(span) / span.dot(span)).clamp(0.0, 1.0)))
}
