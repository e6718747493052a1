// What a stroke of each tool does to a layout. A click is a stroke that ends where it began.
import ./geometry { Point, Segment }
import ./layout { Entrance, Layout, Piece, along_station, grid }
import ./routes
import ./sides { crosses_open_snow }
import ./targets { Edit, Target }
import ./terrain { Terrain, reach }
import ./vector { Vector }

pub table Tool | shortcut: Str | title: Str | hint: Str {
  move         | "v"           | "Move"     | "Drag a fence, a post, a merge or an entrance. Hold Shift to untie a fence."
  fence        | "f"           | "Fence"    | "Drag from one post to the next."
  merge        | "m"           | "Merge"    | "Press where two lanes should join, and drag the way that they go."
  entrance     | "e"           | "Entrance" | "Click in the open end of a lane, or drag across it."
  gate         | "g"           | "Gate"     | "Click where a lane meets the station, or drag along it."
  erase        | "x"           | "Erase"    | "Click something to remove it, or drag along a fence to cut a gap."
}

// `held` is what was under the pointer when it was pressed. The stroke's ends are on the grid, but
// Erase's are just where the pointer was, since they have yet to be found on a fence.
pub data Stroke { tool: Tool, line: Segment, held: Target? = none, is_untied: Bool = false }

pub fn Stroke.is_click(self) -> Bool {
  snapped(Vector.of(@line.from)) == snapped(Vector.of(@line.to))
}

pub fn snapped(at: Vector) -> Point {
  cells = at.times(1.0 / F64(grid)).rounded()
  Point { x: cells.x * grid, y: cells.y * grid }
}

// It's none if the stroke does nothing. The layout that it gives may not fit the site.
pub fn Stroke.applied_to(self, layout: Layout) -> Edit? {
  match @tool {
    :move => (try @held).moved(layout, @line.span(), is_untied: @is_untied)
    :fence => if @is_click() { none } else { add_fence(layout, @line) }
    :merge => add_merge(layout, @line)
    :entrance =>
      add_entrance(layout, if @is_click() { across_lane(layout, @line.from) } else { @line })
    :gate => add_gate(layout, along_station(@line.from.x, @line.to.x))
    :erase => {
      :piece(piece) = try @held else return none
      Edit { layout: erased(layout, piece, self) }
    }
  }
}

fn add_fence(layout: Layout, fence: Segment) -> Edit? {
  if layout.fences.any(it => it.has(fence.from) and it.has(fence.to)) { return none }
  Edit {
    layout: Layout { ..layout, fences: layout.fences + [fence] },
    selected: :piece(:fence(layout.fences.size)),
  }
}

// Two lanes of 1.5 m, which funnel into one of 2 m. The stroke starts at the tip of the divider.
fn add_merge(layout: Layout, stroke: Segment) -> Edit {
  (tip, ahead) = (stroke.from, square_direction(stroke.span()))
  var fences = layout.fences
  fences.push(Segment { from: tip, to: beside(tip, ahead, -300, 0) })
  for side in [-1, 1] {
    corners = [(-300, 150), (50, 150), (200, 100), (400, 100)].map(
      ((along, across)) => beside(tip, ahead, along, side * across)
    )
    for index in 1..corners.size {
      fences.push(Segment { from: corners[index - 1], to: corners[index] })
    }
  }

  Edit { layout: Layout { ..layout, fences } }
}

// The nearest of the four directions. A click points at the station.
fn square_direction(span: Point) -> Point {
  if span.x.abs() > span.y.abs() { return Point { x: span.x.sign(), y: 0 } }
  Point { x: 0, y: if span.y > 0 { 1 } else { -1 } }
}

fn beside(origin: Point, ahead: Point, along: Int, across: Int) -> Point {
  origin.plus(Point {
    x: ahead.x * along - ahead.y * across,
    y: ahead.y * along + ahead.x * across,
  })
}

fn add_gate(layout: Layout, stroke: Segment) -> Edit? {
  gate = if stroke.from != stroke.to {
    stroke
  } else {
    between(layout.fences, stroke.from, Point { x: grid, y: 0 }) else around(layout, stroke.from)
  }

  if layout.gates.any(it => it.has(gate.from) and it.has(gate.to)) { return none }
  Edit {
    layout: Layout { ..layout, gates: layout.gates + [gate] },
    selected: :piece(:gate(layout.gates.size)),
  }
}

fn add_entrance(layout: Layout, line: Segment) -> Edit? {
  if layout.entrances.any(it => it.line.middle() == line.middle()) { return none }
  piece = Piece.entrance(layout.entrances.size)
  added = Layout {
    ..layout,
    entrances: layout.entrances + [Entrance { sign: try layout.free_sign(), line }],
  }

  Edit { layout: added.with_line(piece, facing_in(added, line)), selected: :piece(piece) }
}

// An entrance faces the shorter way to a gate, or the station if it has no way yet. But a way
// that's fenced all along comes first, since the shorter one may go out and round to another lane.
fn facing_in(layout: Layout, line: Segment) -> Segment {
  (terrain, walls) = (Terrain(layout), layout.station_walls())
  best = [line, line.reversed()].min_by(choice => match routes.route_from(layout, terrain, choice) {
    :open(way) => (crosses_open_snow(way, layout.fences, walls), 0, Int(way.size))
    :too_narrow(way, _) => (crosses_open_snow(way, layout.fences, walls), 1, Int(way.size))
    :no_gate => (true, 2, choice.left().y)
  })

  best else line
}

// The shortest line from side to side that runs square through a point. The station's wall can
// only be the side of a lane that runs along it.
fn across_lane(layout: Layout, point: Point) -> Segment {
  lines = [
    between(layout.fences, point, Point { x: grid, y: 0 }),
    between(layout.fences + layout.station_walls(), point, Point { x: 0, y: grid }),
  ]

  lines.filter_map(line => line).min_by(line => line.length()) else around(layout, point)
}

fn between(sides: [Segment], point: Point, stride: Point) -> Segment? {
  back = Point { x: -stride.x, y: -stride.y }
  Segment { from: try next_side(sides, point, back), to: try next_side(sides, point, stride) }
}

fn next_side(sides: [Segment], start: Point, stride: Point) -> Point? {
  var point = start
  for _ in 0..reach / grid {
    point = point.plus(stride)
    if sides.any(side => side.has(point)) { return point }
  }

  none
}

fn around(layout: Layout, point: Point) -> Segment {
  Segment {
    from: layout.nearest_on_site(Point { ..point, x: point.x - 100 }),
    to: layout.nearest_on_site(Point { ..point, x: point.x + 100 }),
  }
}

// A stroke along a fence cuts out just that part, and a click takes a whole piece.
fn erased(layout: Layout, piece: Piece, stroke: Stroke) -> Layout {
  :fence(index) = piece else return layout.without(piece)
  if stroke.is_click() { return layout.without(piece) }
  fence = layout.fences[index]
  cut = if stroke.line.span().dot(fence.span()) < 0 { stroke.line.reversed() } else { stroke.line }
  (start, end) = (nearest_post(fence, cut.from), nearest_post(fence, cut.to))
  if start == end { return layout }

  var rest = layout.without(piece)
  tied = layout.ends().filter(post => fence.has(post))
  before = left_up_to(fence, start, tied)
  after = left_up_to(fence.reversed(), end, tied).reversed().map(part => part.reversed())
  rest.fences.extend(before + after)
  rest
}

// The grid point that's nearest to where a point is on a fence. It may be a little off the fence.
fn nearest_post(fence: Segment, point: Point) -> Point {
  on_fence = Vector.of(point).plus(Vector.of(point).way_to(fence))

  // A tie goes along the fence, so that one at 45° needn't bend.
  snapped(on_fence.plus(Vector.of(fence.span()).unit().times(0.001)))
}

// What's left from the start of a fence to a cut. If it has to bend, it does so at the last of the
// `tied` posts on the way, so that they all stay on it.
fn left_up_to(fence: Segment, cut: Point, tied: [Point]) -> List<Segment> {
  passed = tied.filter(post => cut.minus(post).dot(fence.span()) > 0)
  last = passed.max_by(post => post.dot(fence.span())) else return []
  if fence.has(cut) or last == fence.from { return [Segment { ..fence, to: cut }] }
  [Segment { ..fence, to: last }, Segment { from: last, to: cut }]
}
