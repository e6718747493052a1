// The line down the middle of a lane, from its front to its back.
import ./geometry { Point }
import ./vector { Vector }

// Someone's heading is taken from the points that are this far before and behind them.
const look = 60.0

pub type CenterLine { pub readonly points: List<Vector> }

// Evens out the stair steps of a path on the lattice, and leaves its ends where they are.
pub fn CenterLine.new(path: [Point]) -> CenterLine {
  CenterLine {
    points: List.filled_by(path.size, index => {
      spread = min(2, min(index, path.size - 1 - index))
      near = path[index - spread..index + spread + 1]
      total = Point { x: near.sum(point => point.x), y: near.sum(point => point.y) }
      Vector.of(total).times(1.0 / F64(near.size))
    }),
  }
}

pub fn CenterLine.length(self) -> F64 {
  var length = 0.0
  for index in 1..@points.size { length += @points[index].minus(@points[index - 1]).length() }
  length
}

pub fn CenterLine.point_at(self, distance: F64) -> Vector {
  var remaining = max(distance, 0.0)
  for index in 1..@points.size {
    (start, stride) = (@points[index - 1], @points[index].minus(@points[index - 1]))
    if remaining <= stride.length() { return start.plus(stride.unit().times(remaining)) }
    remaining -= stride.length()
  }

  @points[@points.size - 1]
}

// The way that someone faces when they're this far from the front.
pub fn CenterLine.heading_at(self, distance: F64) -> Vector {
  @point_at(distance - look).minus(@point_at(distance + look)).unit()
}
