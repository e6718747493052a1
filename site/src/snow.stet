// A patch of snow: the points of the lattice that someone can ski to from one of them.
import ./geometry { Point, Segment }
import ./terrain { Terrain, directions, elbow_room, least_room, step }
import ./vector { Vector }

// A node is a position in `points`, which are in order of their steps from the first. So only this
// patch has nodes, while the terrain's tiles number the whole site. `nodes` has a cell for each
// point of the lattice, with a border all round, and `cells` has each node's cell.
pub type Snow {
  pub readonly points: List<Point>,
  cells: List<Int>,
  nodes: List<Size?>,
  columns: Int,
}

pub fn Snow.new(terrain: Terrain, far_corner: Point, start: Point) -> Snow {
  (columns, rows) = (far_corner.x / step + 3, far_corner.y / step + 3)
  var snow = Snow { points: [], cells: [], nodes: List.filled(columns * rows, none), columns }
  _ = flood([snow.add(start)], (node, dx, dy) => {
    if snow.neighbor(node, dx, dy) is not none { return none }
    point = snow.points[node].plus(Point { x: dx * step, y: dy * step })
    if terrain.has_room_at(point) { snow.add(point) } else { none }
  })

  snow
}

// Tries a step in each direction from each node, and goes on from any new node that `step_from`
// gives. It returns all the nodes, in order of their steps from the first ones.
fn flood(take reached: List<Size>, step_from: fn(Size, Int, Int) -> Size?) -> List<Size> {
  var done = 0
  while done < reached.size {
    node = reached[done]
    for (dx, dy) in directions { reached.push(step_from(node, dx, dy) else continue) }
    done += 1
  }

  reached
}

fn Snow.add(edit self, point: Point) -> Size {
  (node, cell) = (@points.size, @cell_of(point))
  @nodes[cell] = node
  @cells.push(cell)
  @points.push(point)
  node
}

fn Snow.cell_of(self, point: Point) -> Int { (point.y / step + 1) * @columns + point.x / step + 1 }

// The point has to be on the lattice, but may be off the site.
pub fn Snow.node_at(self, point: Point) -> Size? {
  if 0 <= point.x / step < @columns - 1 { try @nodes.get(@cell_of(point)) } else { none }
}

pub fn Snow.has(self, point: Point) -> Bool { @node_at(point) is not none }

pub fn Snow.neighbor(self, node: Size, dx: Int, dy: Int) -> Size? {
  @nodes[@cells[node] + dy * @columns + dx]
}

// The node that's nearest to a place, if one is within about half a meter. That's too near for a
// fence to be in between.
pub fn Snow.node_near(self, place: Vector) -> Size? {
  cell = try @cell_near(place)
  if @nodes[cell] is some(node) { return node }
  var nearest: Size? = none, least = F64(elbow_room)
  for (dx, dy) in directions {
    node = @nodes[cell + dy * @columns + dx] else continue
    distance = place.distance_to(@points[node])
    if distance < least { (nearest, least) = (node, distance) }
  }

  nearest
}

fn Snow.cell_near(self, place: Vector) -> Int? {
  column = (place.x / F64(step)).round().to_int_clamped() + 1
  row = (place.y / F64(step)).round().to_int_clamped() + 1
  if not (0 < column < @columns - 1 and 0 < row < @nodes.size / @columns - 1) { return none }
  row * @columns + column
}

pub fn Snow.nodes_where(self, is_wanted: fn(Point) -> Bool) -> List<Size> {
  var found = List<Size>()
  for node, point in @points {
    if is_wanted(point) { found.push(node) }
  }

  found
}

pub fn Snow.nodes_in_gates(self) -> List<Size> { @nodes_where(point => point.y == 0) }

// The nodes that are within a step of where the snow begins, along these lines.
pub fn Snow.nodes_by(self, entrances: [Segment]) -> List<Size> {
  @nodes_where(point => entrances.any(line => {
    not line.is_clear_of(point, 3 * least_room)
      and 0 <= point.minus(line.from).dot(line.span()) <= line.span().dot(line.span())
  }))
}

// The nodes that can be got to from `starts`, nearest first. `takes_step` is asked about each step
// from a node that's been reached to one that hasn't, so it says yes just once for each new node.
pub fn Snow.spread(
  self,
  take starts: List<Size>,
  takes_step: fn(Size, Size) -> Bool,
) -> List<Size> {
  var is_reached = List.filled(@points.size, false)
  for node in starts { is_reached[node] = true }
  flood(starts, (node, dx, dy) => {
    next = try @neighbor(node, dx, dy)
    if is_reached[next] or not takes_step(node, next) { return none }
    is_reached[next] = true
    next
  })
}

// How many steps each node is from the nearest of these.
pub fn Snow.steps_from(self, take starts: List<Size>) -> List<Int> {
  var steps = List.filled(@points.size, Int(@points.size))
  for node in starts { steps[node] = 0 }
  _ = @spread(starts, (node, next) => {
    steps[next] = steps[node] + 1
    true
  })

  steps
}

// Whether the snow comes about as close to a line as a skier can.
pub fn Snow.borders(self, line: Segment) -> Bool {
  pieces = (line.length() / F64(elbow_room)).ceil().to_int_clamped()
  for piece in 0..=pieces {
    post = Vector.of(line.point_at(piece, pieces))
    for (dx, dy) in directions {
      if @node_near(post.plus(Vector { x: F64(dx * step), y: F64(dy * step) })) is not none {
        return true
      }
    }
  }

  false
}

// An island is whatever skiers can get right round. Each cell has the first cell of its island, or
// 0 if it's joined to the border, or none if it's snow.
pub type Islands { firsts: List<Int?> }

pub fn Snow.islands(self) -> Islands {
  var firsts: List<Int?> = List.filled(@nodes.size, none), waiting = List<Int>()
  for first in 0..@nodes.size {
    if @nodes[first] is not none or firsts[first] is not none { continue }
    firsts[first] = first
    waiting.push(first)
    while waiting.pop() is some(cell) {
      // Cells that only touch at a corner aren't joined, since skiers can step between them.
      for next in [cell - @columns, cell - 1, cell + 1, cell + @columns] {
        if 0 <= next < @nodes.size and @nodes[next] is none and firsts[next] is none {
          firsts[next] = first
          waiting.push(next)
        }
      }
    }
  }

  Islands { firsts }
}

// Which island a place is on, if any.
pub fn Islands.at(self, snow: Snow, place: Vector) -> Int? {
  first = try @firsts[try snow.cell_near(place)]
  if first == 0 { none } else { first }
}
