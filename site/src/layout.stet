// What stands on the snow: fences, the lift's gates and the entrances to the lanes.
import json { Json }
import ./geometry { Point, Segment }

// Everything is set out on a grid of this many centimeters.
pub const grid = 50
pub const max_fences = 300
pub const max_gates = 12

pub type Meters = Int where 10 <= it <= 48, "Give a whole number from 10 to 48."
pub type Arrivals = Int where 0 <= it <= 4000, "Give a whole number from 0 to 4000."

// The sign that stands at an entrance. Its skiers are drawn in its color.
pub table Sign | letter: Str {
  a            | "A"
  b            | "B"
  c            | "C"
  d            | "D"
  e            | "E"
  f            | "F"
}

// Skiers cross the line toward its left, and `arrivals` of them come in an hour.
pub data Entrance { key sign: Sign, name: Text = "", line: Segment, arrivals: Arrivals = 600 }

// The lift station runs along the top of the site, and each gate is an opening in it.
pub data Layout {
  width: Meters = 32,
  depth: Meters = 20,
  fences: List<Segment> = [],
  gates: List<Segment> = [],
  entrances: List<Entrance> = [],
}

pub Layout is Json

// Each case has a position in the layout's list of that kind.
pub type Piece = fence(Size) | gate(Size) | entrance(Size)

pub fn Layout.far_corner(self) -> Point { Point { x: @width * 100, y: @depth * 100 } }

pub fn Layout.lines(self) -> List<Segment> {
  @fences + @gates + @entrances.map(entrance => entrance.line)
}

// Whether this could be set out on the site.
pub fn Layout.is_sound(self) -> Bool {
  @fences.size <= max_fences
    and @gates.size <= max_gates
    and @fences.all(fence => @has_room_for(fence))
    and @gates.all(gate => @has_room_for(gate) and gate.from.y == 0 and gate.to.y == 0)
    and @entrances.all(entrance => @has_room_for(entrance.line))
    and @entrances.all(entrance => @entrances.count(other => other.sign == entrance.sign) == 1)
}

fn Layout.has_room_for(self, line: Segment) -> Bool {
  line.from != line.to and @is_on_grid(line.from) and @is_on_grid(line.to)
}

fn Layout.is_on_grid(self, point: Point) -> Bool {
  0 <= point.x <= @width * 100
    and 0 <= point.y <= @depth * 100
    and point.x % grid == 0
    and point.y % grid == 0
}

pub fn Layout.free_sign(self) -> Sign? {
  Sign.all.first_where(sign => not @entrances.any(entrance => entrance.sign == sign))
}

pub fn Layout.nearest_on_site(self, point: Point) -> Point {
  Point { x: point.x.clamp(0, @far_corner().x), y: point.y.clamp(0, @far_corner().y) }
}

pub fn Layout.pieces(self) -> List<Piece> {
  List.filled_by(@fences.size, index => Piece.fence(index))
    + List.filled_by(@gates.size, index => Piece.gate(index))
    + List.filled_by(@entrances.size, index => Piece.entrance(index))
}

pub fn Layout.line_of(self, piece: Piece) -> Segment? {
  match piece {
    :fence(index) => @fences.get(index)
    :gate(index) => @gates.get(index)
    :entrance(index) => @entrances.get(index)?.line
  }
}

pub fn Layout.with_line(self, piece: Piece, line: Segment) -> Layout {
  var changed = self
  match piece {
    :fence(index) => changed.fences[index] = line
    :gate(index) => changed.gates[index] = line
    :entrance(index) => changed.entrances[index].line = line
  }

  changed
}

pub fn Layout.without(self, piece: Piece) -> Layout {
  var changed = self
  match piece {
    :fence(index) => _ = changed.fences.remove(index)
    :gate(index) => _ = changed.gates.remove(index)
    :entrance(index) => _ = changed.entrances.remove(index)
  }

  changed
}

// Each place where a fence, a gate or an entrance ends, once.
pub fn Layout.ends(self) -> List<Point> {
  Set.of(@lines().flat_map(line => [line.from, line.to])).keys()
}

// No centimeter of the station's front belongs to two gates.
pub spec fn have_no_overlap(gates: [Segment]) -> Bool {
  every x: Int { gates_at(gates, x) <= 1 }
}

spec fn gates_at(gates: [Segment], x: Int) -> Int { gates.count(gate => spans(gate, x)) }

spec fn spans(gate: Segment, x: Int) -> Bool { left_end(gate) <= x < right_end(gate) }

spec fn is_inside_one(gates: [Segment], x: Int) -> Bool {
  any gate in gates { left_end(gate) < x < right_end(gate) }
}

// Gates that overlap become one between their outer ends, which is listed where the first was.
pub fn Layout.with_gates_joined(self) -> Layout {
  claim have_no_overlap(result.gates) and identical(result, Layout { ..self, gates: result.gates })

  // No gate is lost or made up, and a post stays between two that only touch.
  claim every x: Int { is_inside_one(result.gates, x) == is_inside_one(@gates, x) }

  var gates = List<Segment>()
  for gate in @gates { gates = with_gate(gates, gate) }

  Layout { ..self, gates }
}

fn with_gate(gates: [Segment], gate: Segment) -> List<Segment> {
  proved require have_no_overlap(gates)
  claim have_no_overlap(result)
  claim every x: Int {
    is_inside_one(result, x) == (is_inside_one(gates, x) or left_end(gate) < x < right_end(gate))
  }

  var whole = gate, others = List<Segment>(), place: Size? = none
  for done, other in gates {
    invariant left_end(whole) <= left_end(gate) and right_end(gate) <= right_end(whole)
    invariant every x: Int {
      gates_at(others, x) + (if spans(whole, x) { 1 } else { 0 })
        == if spans(gate, x) { 1 } else { gates_at(gates[..done], x) }
    }

    invariant every x: Int {
      (is_inside_one(others, x) or left_end(whole) < x < right_end(whole))
        == (is_inside_one(gates[..done], x) or left_end(gate) < x < right_end(gate))
    }

    if not overlap(other, gate) {
      others.push(other)
      continue
    }

    left = min(left_end(whole), left_end(other))
    whole = along_station(left, max(right_end(whole), right_end(other)))
    place = place else others.size
  }

  others.insert(place else others.size, whole)
  others
}

fn overlap(a: Segment, b: Segment) -> Bool {
  max(left_end(a), left_end(b)) < min(right_end(a), right_end(b))
}

// A gate may have been drawn from either end.
pub fn left_end(gate: Segment) -> Int { min(gate.from.x, gate.to.x) }

pub fn right_end(gate: Segment) -> Int { max(gate.from.x, gate.to.x) }

// The stretches of the station's front that have no gate. Nobody can ski through them. The front
// goes on for one step of the grid past each edge of the site.
pub fn Layout.station_walls(self) -> List<Segment> {
  claim every wall in result {
    wall.from.y == 0 and wall.to.y == 0 and wall.from.x < wall.to.x
  }

  // The front is all gate or wall, to just past its corners, so a gate has a post at both ends.
  claim every x in -1..=@width * 100 + 1 { is_within_one(@gates, x) or is_within_one(result, x) }

  // No wall reaches into a gate. Its ends are written out, so that this checks the code's helpers.
  claim every wall in result {
    every gate in @gates {
      wall.to.x <= min(gate.from.x, gate.to.x) or wall.from.x >= max(gate.from.x, gate.to.x)
    }
  }

  gates = @gates.sorted_by(gate => left_end(gate))
  var walls = List<Segment>(), x = -grid
  for done, gate in gates {
    invariant x >= -grid and every passed in gates[..done] { right_end(passed) <= x }

    invariant x == -grid or every passed in -grid..=x {
      is_within_one(@gates, passed) or is_within_one(walls, passed)
    }

    if x < left_end(gate) { walls.push(along_station(x, left_end(gate))) }
    x = max(x, right_end(gate))
  }

  ends_at = @far_corner().x + grid
  if x < ends_at { walls.push(along_station(x, ends_at)) }
  walls
}

pub spec fn is_within_one(lines: [Segment], x: Int) -> Bool {
  any line in lines {
    min(line.from.x, line.to.x) <= x <= max(line.from.x, line.to.x)
  }
}

pub fn along_station(from_x: Int, to_x: Int) -> Segment {
  Segment { from: Point { x: from_x, y: 0 }, to: Point { x: to_x, y: 0 } }
}
