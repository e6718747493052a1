// Which way the line moves at each point of an area.
//
// The shortest way to a gate won't do, since from the start of a long branch it leads back to the
// fork. So each point gets a level, like that of water which seeps from the entrances to the gates,
// and which falls all along every branch. The line takes the shortest way that never goes up.
import ./geometry { Segment }
import ./snow { Snow }
import ./terrain { directions }
import ./vector { Vector }

// This much seeps in everywhere, so that the far end of a still corner has a slope too.
const drizzle = 1e-11

// Each list has an item for each node. Levels go from 0 in the gates to 1 at the entrances.
pub data Current { levels: List<F64>, headings: List<Vector> }

pub fn Current.new(snow: Snow, entrances: [Segment]) -> Current {
  levels = settle(snow, snow.nodes_by(entrances))
  Current { headings: headings_down(snow, levels), levels }
}

// Each node's level is the mean of its neighbors'. One by an entrance has an extra neighbor at 1,
// and one in a gate has an extra one at 0.
fn settle(snow: Snow, starts: [Size]) -> List<F64> {
  var inflows = List.filled(snow.points.size, drizzle)
  var rows = List.filled_by(snow.points.size, node => equation(snow, node))
  for node in starts { inflows[node] += 1.0 }
  for node in starts + snow.nodes_in_gates() { rows[node][0] += 1.0 }
  factor(edit rows)
  solve(rows, inflows)
}

// The equations are symmetric, so a row has just the weights of its own node and of those before
// it, counting back. Neighbors are close in that order, which keeps the rows short.
fn equation(snow: Snow, node: Size) -> List<F64> {
  neighbors = directions.filter_map(((dx, dy)) => snow.neighbor(node, dx, dy))
  var row = List.filled(node - min(neighbors.min() else node, node) + 1, 0.0)
  row[0] = F64(neighbors.size)
  for neighbor in neighbors {
    if neighbor < node { row[node - neighbor] = -1.0 }
  }

  row
}

// This is Cholesky's method.
fn factor(edit rows: List<List<F64>>) {
  for node in 0..rows.size {
    var row = replace(edit rows[node], [])
    for back in reverse 1..row.size {
      earlier = rows[node - back]
      var weight = row[back]
      for further in 1..min(earlier.size, row.size - back) {
        weight -= row[back + further] * earlier[further]
      }

      row[back] = weight / earlier[0]
      row[0] -= row[back] * row[back]
    }

    row[0] = row[0].sqrt()
    rows[node] = row
  }
}

fn solve(factored: [List<F64>], take values: List<F64>) -> List<F64> {
  for node, row in factored {
    for back in 1..row.size { values[node] -= row[back] * values[node - back] }
    values[node] /= row[0]
  }

  for node, row in reverse factored {
    values[node] /= row[0]
    for back in 1..row.size { values[node - back] -= row[back] * values[node] }
  }

  values
}

// Works up from the gates. Distances are in steps, and are infinite for nodes that are higher up.
fn headings_down(snow: Snow, levels: [F64]) -> List<Vector> {
  var distances = List.filled(levels.size, F64.infinity())
  var headings = List.filled(levels.size, Vector { x: 0.0, y: -1.0 })
  for node in snow.nodes_in_gates() { distances[node] = 0.0 }
  for node in snow.nodes_where(point => point.y > 0).sorted_by(node => levels[node]) {
    for (dx, dy) in directions {
      ahead = distances[snow.neighbor(node, dx, dy) else continue]

      // A way may pass between the neighbor that's straight ahead and one beside that.
      var aside = 0.0
      for side in [-1, 1] {
        if dx != 0 and dy != 0 { break }
        gain = ahead - distances[snow.neighbor(node, dx + side * dy, dy - side * dx) else continue]
        if aside.abs() < gain < 0.5.sqrt() { aside = F64(side) * gain }
      }

      forward = (F64(dx * dx + dy * dy) - aside * aside).sqrt()
      if ahead + forward >= distances[node] { continue }
      stride = Vector { x: F64(dx), y: F64(dy) }
      distances[node] = ahead + forward
      headings[node] = stride.times(forward).plus(stride.left().times(aside)).unit()
    }
  }

  headings
}
