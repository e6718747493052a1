// A patch of snow: the points of the lattice that someone can ski to from one of them.
import ./geometry { Point }
import ./terrain { Terrain, directions, step }

// A node is a position in `points`, which are in order of their steps from the first. `nodes` has
// a cell for each point of the lattice, with a border all round, and `cells` has each node's cell.
pub type Snow {
  pub readonly points: List<Point>,
  cells: List<Int>,
  nodes: List<Size?>,
  columns: Int,
}

pub fn Snow.new(terrain: Terrain, far_corner: Point, start: Point) -> Snow {
  (columns, rows) = (far_corner.x / step + 3, far_corner.y / step + 3)
  var snow = Snow { points: [], cells: [], nodes: List.filled(columns * rows, none), columns }
  snow.add(start)
  var node: Size = 0
  while node < snow.points.size {
    for (dx, dy) in directions {
      if snow.neighbor(node, dx, dy) is not none { continue }
      point = snow.points[node].plus(Point { x: dx * step, y: dy * step })
      if terrain.has_room_at(point) { snow.add(point) }
    }

    node += 1
  }

  snow
}

fn Snow.add(edit self, point: Point) {
  cell = @cell_of(point)
  @nodes[cell] = @points.size
  @cells.push(cell)
  @points.push(point)
}

fn Snow.cell_of(self, point: Point) -> Int { (point.y / step + 1) * @columns + point.x / step + 1 }

// The point has to be on the lattice, and within a step of the site.
pub fn Snow.node_at(self, point: Point) -> Size? { @nodes[@cell_of(point)] }

pub fn Snow.has(self, point: Point) -> Bool { @node_at(point) is not none }

pub fn Snow.neighbor(self, node: Size, dx: Int, dy: Int) -> Size? {
  @nodes[@cells[node] + dy * @columns + dx]
}
