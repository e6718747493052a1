// Decides which gates each entrance's skiers take turns at.
import ./areas { Area }
import ./geometry { Point }
import ./layout { Layout }
import ./terrain { elbow_room }

// An area that's fenced in has a turn at each of its gates. In one with a gap, a way has just one
// turn, but may have several gates that it could end in equally easily.
type Access = closed | each_of(List<Size>) | one_of(List<Size>)

// `ends` has, for each entrance, the points where its easiest ways end. A closed one has none.
pub fn with_turns(layout: Layout, areas: [Area], ends: [List<Point>]) -> List<List<Size>> {
  claim result.size == ends.size
  claim every entrance, gates in result { ends[entrance].is_empty() or gates.size > 0 }

  accesses = ends.map(points => access_from(layout, areas, points))
  turns = accesses.flat_map(access => access.turns())
  accesses.map(access => match access {
    :closed => []
    :each_of(gates) => gates
    :one_of(choice) => shared_gates(choice, turns)
  })
}

fn access_from(layout: Layout, areas: [Area], ends: [Point]) -> Access {
  claim (result is :closed) == ends.is_empty()
  claim if result is :each_of(gates) { gates.size > 0 }

  end = ends.first() else return :closed
  if areas.first_where(area => area.is_fenced_in and area.snow.has(end)) is some(area) {
    wide = area.gates.filter(gate => layout.gates[gate].span().x.abs() >= 2 * elbow_room)
    return :each_of(if wide.is_empty() { [area.gates[0]] } else { wide })
  }

  all = List.filled_by(layout.gates.size, gate => Size(gate))
  :one_of(all.filter(gate => ends.any(point => layout.gates[gate].has(point))))
}

// Each turn at the lift is taken at one of a list of gates.
fn Access.turns(self) -> List<List<Size>> {
  match self {
    :closed => []
    :each_of(gates) => gates.map(gate => [gate])
    :one_of(choice) => [choice]
  }
}

// Ways that could end in the same gate share their turns. Those are at the gates that someone is
// sure to use, or at any one if nobody is.
fn shared_gates(choice: [Size], turns: [List<Size>]) -> List<Size> {
  claim result.size > 0

  var linked = Set.of(choice)
  for _ in turns {
    for other in turns {
      if not other.any(gate => linked.has(gate)) { continue }
      for gate in other { linked.add(gate) }
    }
  }

  gates = linked.keys().sorted()
  used = gates.filter(gate => turns.has([gate]))
  if used.is_empty() { [gates[0]] } else { used }
}
