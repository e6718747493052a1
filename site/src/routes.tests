import ./helpers {
  Sketch, at, halves, line, line_in_halves, run_of, scattered, small_lane, with_fences,
}
import ./layout { Entrance }
import ./maze { survey }

fn route(layout: Layout) -> Route {
  route_from(layout, Terrain(layout), layout.entrances[0].line)
}

test "skiers keep to the middle of a lane" {
  :open(way) = route(small_lane(1.5, 9)) else panic("the route is of another kind")
  expect way.size == 37 and way.all(point => point.x == 475)
}

test "a lane has to be a meter wide" {
  expect route(small_lane(1, 9)) is :open(_)
  expect route(small_lane(0.5, 9)) is :too_narrow(_, _)
}

test "one pinch closes a wide lane" {
  pinched = with_fences(small_lane(2, 9), [line(4, 5, 5.5, 5)])
  :too_narrow(_, pinch) = route(pinched) else panic("the route is of another kind")
  expect pinch.distance_to(at(5.75, 5)) <= 75.0
  expect route(with_fences(small_lane(2, 9), [line(4, 5, 5, 5)])) is :open(_)
}

test "a narrow gate closes a wide lane" {
  expect route(Layout { ..small_lane(2, 9), gates: [line(4.5, 0, 5, 0)] }) is :too_narrow(_, _)
}

test "a gate of 50 cm is too narrow even in the station's corner" {
  fences = [line(0, 2, 0, 9), line(2, 0, 2, 9)]
  layout = Layout { ..small_lane(2, 9, x: 0), fences, gates: [line(0, 0, 0.5, 0)] }
  expect route(layout) is :too_narrow(_, _)
}

test "a gate can be used just when it's a meter wide, wherever it is" {
  entrances = [Entrance { sign: :a, line: line(4, 5, 6, 5) }]
  for left in 0..20 {
    for right in left + 1..=min(left + 3, 20) {
      gates = [line_in_halves(left, 0, right, 0)]
      found = route(Layout { width: 10, depth: 10, gates, entrances })
      expect (found is :open(_)) == (right - left >= 2)
    }
  }
}

test "a lane that's fenced off, or has no gate, leads nowhere" {
  lane = small_lane(2, 9)
  expect route(with_fences(lane, [line(4, 3, 6, 5)])) is :no_gate
  expect route(Layout { ..lane, gates: [] }) is :no_gate
  expect route(Layout { ..lane, gates: [line(8, 0, 10, 0)] }) is :no_gate
}

test "an entrance only lets skiers through one way" {
  lane = small_lane(2, 9)
  expect route(lane.with_line(:entrance(0), lane.entrances[0].line.reversed())) is :no_gate
}

test "skiers go the long way round before they squeeze" {
  wall = [line(2, 4, 3, 4), line(3.5, 4, 8.5, 4)]
  :open(way) =
    route(with_fences(small_lane(8, 9, x: 2), wall)) else panic("the route is of another kind")
  expect way.any(point => point.x > 850)
}

test "a gap in the fences is a shortcut only if skis fit through it" {
  lane = small_lane(2, 9)
  expect survey(lane).shortcut is none
  expect survey(with_fences(lane.without(:fence(0)), [line(4, 0, 4, 8.5)])).shortcut is none
  expect survey(with_fences(lane.without(:fence(0)), [line(4, 0, 4, 7)])).shortcut is not none
}

test "no open route crosses a fence" (sketches: List<Sketch>) {
  set_time_limit(120s)
  layout = scattered(sketches)
  way = route(layout).open_way() else return
  for index in 1..way.size {
    stride = Segment { from: way[index - 1], to: way[index] }
    expect layout.fences.all(fence => fence.crossing(stride) is none and not fence.has(stride.to))
  }
}

fn steps_from(point: Point) -> List<Point> {
  [-25, 0, 25].flat_map(x => [-25, 0, 25].map(y => point.plus(Point { x, y })))
}

// The points by the station that someone can get to from 50 cm out, going ever nearer to it.
fn near_station(layout: Layout) -> Set<Point> {
  var row = List.filled_by(45, index => Point { x: index * 25 - 50, y: 50 }), found = Set<Point>()
  for y in [25, 0] {
    clear = row.filter(point => layout.fences.all(fence => fence.is_clear_of(point, 50)))
    row = clear.flat_map(steps_from).filter(point => point.y == y)
    for point in row { found.add(point) }
  }

  found
}

// A lane is open if a skier gets through. It's too narrow, and not shut, if only a squeeze does.
// That needs just enough room not to cross a fence, and may sidle along the station's front, where
// a skier has to be going ever nearer to it.
table Mover | room: Int | may_sidle: Bool {
  skier     | 50        | false
  squeeze   | 18        | true
}

// A plain flood, over the points that leave the mover room from every barrier.
fn floods_to_gate(layout: Layout, starts: [Point], mover: Mover) -> Bool {
  (barriers, near) = (layout.fences + layout.station_walls(), near_station(layout))
  var tried = Set<Point>(), waiting = List<Point>()
  waiting.extend(starts)
  while waiting.pop() is some(point) {
    if tried.has(point) or layout.nearest_on_site(point) != point { continue }
    tried.add(point)
    if barriers.any(barrier => not barrier.is_clear_of(point, mover.room)) { continue }
    if layout.entrances.any(entrance => not entrance.line.is_clear_of(point, 18)) { continue }
    if not mover.may_sidle and point.y < 50 and not near.has(point) { continue }
    if point.y == 0 { return true }
    waiting.extend(steps_from(point))
  }

  false
}

// Where someone can get to by going straight in from an entrance's middle, until they're clear of
// it.
fn first_points(layout: Layout, own: Segment, mover: Mover) -> List<Point> {
  barriers = layout.fences + layout.station_walls()
  others = layout.entrances.map(it => it.line).filter(it => it != own and it != own.reversed())
  steps_from(at(0, 0)).filter(stride => own.left().dot(stride) > 0).filter_map(stride => {
    var point = own.middle().plus(stride)
    while not own.is_clear_of(point, 18) {
      if layout.nearest_on_site(point) != point { return none }
      if barriers.any(barrier => not barrier.is_clear_of(point, mover.room)) { return none }
      if others.any(other => not other.is_clear_of(point, 18)) { return none }
      point = point.plus(stride)
    }

    point
  })
}

// These are in half meters, so that gaps are often just wide enough, or just too narrow.
type Mark = Int where 0 <= it <= 20
data Stroke { x1: Mark, y1: Mark, x2: Mark, y2: Mark }

fn Stroke.segment(self) -> Segment { line_in_halves(@x1, @y1, @x2, @y2) }

test "which lanes are open, too narrow or shut, and any gap, are as a plain flood finds them" (
  strokes: List<Stroke>,
  gate: Stroke,
  door: Stroke,
  is_fenced_round: Bool,
) {
  set_time_limit(120s)
  fences = strokes[..min(strokes.size, 10)].map(stroke => stroke.segment())
  var layout = with_fences(scattered([]), fences.filter(fence => fence.from != fence.to))
  if gate.x1 != gate.x2 { layout.gates[0] = Stroke { ..gate, y1: 0, y2: 0 }.segment() }
  if door.segment().length() > 0.0 { layout.entrances[0].line = door.segment() }
  if is_fenced_round {
    layout.fences.extend(run_of([(0, 0), (0, 10), (10, 10), (10, 0)]))
  }

  maze = survey(layout)
  barriers = layout.fences + layout.station_walls()
  for index, entrance in layout.entrances {
    (found, middle) = (maze.routes[index], entrance.line.middle())
    can_start = barriers.all(barrier => barrier.is_clear_of(middle, 50))
    expect (found is :open(_))
      == (can_start and floods_to_gate(layout, first_points(layout, entrance.line, :skier), :skier))
    expect (found is not :no_gate)
      == floods_to_gate(layout, first_points(layout, entrance.line, :squeeze), :squeeze)
  }

  marks = List.filled_by(41, index => index * 25)
  edges = marks.flat_map(along => [
    Point { x: 0, y: along },
    Point { x: 1000, y: along },
    Point { x: along, y: 1000 },
  ])

  // Someone is surely just outside an entrance a step behind its middle, and may be all along it.
  var surely = copy edges, maybe = copy edges
  for index, entrance in layout.entrances {
    if maze.routes[index] is not :open(_) { continue }
    (across, middle) = (entrance.line, entrance.line.middle())
    outside = marks
      .flat_map(x => marks.map(y => Point { x, y }))
      .filter(
        point => across.left().dot(point.minus(middle)) < 0 and not across.is_clear_of(point, 36)
      )
    surely.extend(steps_from(middle).filter(point => outside.has(point)))
    maybe.extend(outside)
  }

  if maze.shortcut is none {
    expect not floods_to_gate(layout, surely, :skier)
  } else {
    expect floods_to_gate(layout, maybe, :skier)
  }
}

test "a straight lane of 1.25 m is open at any slant, and one under 1 m never is" {
  for across in 0..=16 {
    for gap in 1..=6 {
      (left, right, slant) = (1.0, 1.0 + halves(gap), halves(across))
      fences = [left, right].flat_map(x => [
        line(x, 0, x, 1),
        line(x, 1, x + slant, 5),
        line(x + slant, 5, x + slant, 7),
      ])
      entrances = [Entrance { sign: :a, line: line(left + slant, 7, right + slant, 7) }]
      found =
        route(Layout { width: 12, depth: 10, fences, gates: [line(left, 0, right, 0)], entrances })
      width = (right - left) * 4.0 / (slant * slant + 16.0).sqrt()
      if width >= 1.25 { expect found is :open(_) }
      if width < 1.0 { expect found is not :open(_) }
    }
  }
}
