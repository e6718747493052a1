// The line down the middle of a lane, from its front to its back.
import ./geometry { Point }
import ./vector { Vector }

// Someone's heading is taken from the points that are this far before and behind them.
const look = 60.0

// `distances` has how far each point is from the front.
pub type CenterLine { pub readonly points: List<Vector>, distances: List<F64> }

pub fn CenterLine.new(path: [Point]) -> CenterLine {
  require not path.is_empty()

  points = List.filled_by(path.size, index => smoothed(path, index))
  var distances: List<F64> = [0.0]
  for index in 1..points.size {
    distances.push(distances[index - 1] + points[index].minus(points[index - 1]).length())
  }

  CenterLine { points, distances }
}

// Evens out the stair steps of a path on the lattice, and leaves its ends where they are.
fn smoothed(path: [Point], index: Int) -> Vector {
  spread = min(2, min(index, path.size - 1 - index))
  near = path[index - spread..index + spread + 1]
  total = Point { x: near.sum(point => point.x), y: near.sum(point => point.y) }
  Vector.of(total).times(1.0 / F64(near.size))
}

pub fn CenterLine.length(self) -> F64 { @distances[@distances.size - 1] }

pub fn CenterLine.point_at(self, distance: F64) -> Vector {
  if distance <= 0.0 { return @points[0] }
  last = @distances.partition_point(it => it <= distance) - 1
  next = @points.get(last + 1) else return @points[last]
  @points[last].plus(next.minus(@points[last]).unit().times(distance - @distances[last]))
}

// The way that someone faces when they're this far from the front.
pub fn CenterLine.heading_at(self, distance: F64) -> Vector {
  @point_at(distance - look).minus(@point_at(distance + look)).unit()
}
