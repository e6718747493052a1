// Tests give positions in meters, as the page shows them.
import ./geometry { Point, Segment }

pub fn at(x: F64, y: F64) -> Point {
  Point { x: (x * 100.0).round().to_int_clamped(), y: (y * 100.0).round().to_int_clamped() }
}

pub fn line(x1: F64, y1: F64, x2: F64, y2: F64) -> Segment {
  Segment { from: at(x1, y1), to: at(x2, y2) }
}

// Few enough places that generated fences often meet, cross and overlap.
pub type Peg = Int where 0 <= it <= 6

pub data Sketch { x1: Peg, y1: Peg, x2: Peg, y2: Peg }

pub fn Sketch.segment(self, scale: Int = 100) -> Segment {
  Segment {
    from: Point { x: @x1 * scale, y: @y1 * scale },
    to: Point { x: @x2 * scale, y: @y2 * scale },
  }
}
