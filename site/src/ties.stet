// An entrance may have several ways that are equally easy, of which the search finds any one. This
// keeps that choice from deciding who gets which turns.
import ./areas { Area }
import ./layout { Layout }
import ./merges { Way }
import ./routes
import ./terrain { Terrain }

// Gives each way its optional points, and the gates that it shares on account of those.
pub fn weigh(layout: Layout, terrain: Terrain, areas: [Area], take ways: List<Way>) -> List<Way> {
  proved require terrain.maps(layout)
  proved require every way in ways { way.points.is_empty() or way.gates.size > 0 }
  claim every way in result { way.points.is_empty() or way.gates.size > 0 }
  claim result.size == ways.size and every index, way in result { way.points == ways[index].points }

  weighed = List.filled_by(ways.size, entrance => {
    way = ways[entrance]
    if way.points.is_empty() { return way }
    line = layout.entrances[entrance].line
    Way { ..way, optional: routes.optional_points(layout, terrain, line, way.points.reversed()) }
  })

  // Each turn at the lift is taken at one of a list of gates.
  choices = weighed.map(way => gate_choice(layout, areas, way))
  var turns = List<List<Size>>()
  for index, choice in choices {
    if choice is some(gates) {
      turns.push(gates)
    } else {
      turns.extend(weighed[index].gates.map(gate => [gate]))
    }
  }

  List.filled_by(weighed.size, index => {
    choice = choices[index] else return weighed[index]
    Way { ..weighed[index], gates: shared_gates(choice, turns) }
  })
}

// In an area with a gap, the gates that a way could end in. One that's fenced in has all of its
// own.
fn gate_choice(layout: Layout, areas: [Area], way: Way) -> List<Size>? {
  end = try way.points.first()
  if areas.any(area => area.is_fenced_in and area.snow.has(end)) { return none }
  ends = [end] + way.optional.keys().filter(point => point.y == 0)
  List
    .filled_by(layout.gates.size, gate => Size(gate))
    .filter(gate => ends.any(point => layout.gates[gate].has(point)))
}

// Ways that could end in the same gate share their turns. Those are at the gates that someone is
// sure to use, or at any one if nobody is.
fn shared_gates(choice: [Size], turns: [List<Size>]) -> List<Size> {
  claim result.size > 0

  var linked = Set.of(choice)
  for _ in turns {
    for other in turns {
      if not other.any(gate => linked.has(gate)) { continue }
      for gate in other { linked.add(gate) }
    }
  }

  gates = linked.keys().sorted()
  used = gates.filter(gate => turns.has([gate]))
  if used.is_empty() { [gates[0]] } else { used }
}
