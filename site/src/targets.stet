// The things on a plan that can be picked up, and what moving them does.
import ./geometry { Point, Segment }
import ./layout { Layout, Piece }
import ./maze { Maze }
import ./vector { Vector }

// The size of an entrance's sign or a merge's marker, and how far a gate reaches into the station.
pub const marker_radius = 42
pub const gate_depth = 95

// A merge is made of the posts that are at most this much farther from it than the nearest one.
const merge_spread = 150.0
const merge_reach = 400.0

// A merge isn't stored. It's found where lanes join, and is moved by moving its posts.
pub type Target = piece(Piece) | post(Point) | merge(posts: List<Point>)

// What's at a point, give or take `slack`.
pub fn pick(layout: Layout, maze: Maze, at: Vector, slack: F64) -> Target? {
  for index, entrance in layout.entrances {
    if is_on_marker(at, entrance.line.middle(), slack) { return :piece(:entrance(index)) }
  }

  for lane in maze.lanes {
    if lane.starts_at_merge() and is_on_marker(at, lane.back(), slack) {
      return merge_at(layout, lane.back())
    }
  }

  piece = try pick_piece(layout, at, slack)
  line = try layout.line_of(piece)

  // The middle third of even a short fence picks the fence, and not one of its ends.
  for end in [line.from, line.to] {
    if at.distance_to(end) <= min(slack, line.length() / 3.0) { return :post(end) }
  }

  :piece(piece)
}

// On a small screen, a marker is easier to hit than its size would make it.
fn is_on_marker(at: Vector, middle: Point, slack: F64) -> Bool {
  at.distance_to(middle) <= max(F64(marker_radius), slack * 0.7)
}

pub fn pick_piece(layout: Layout, at: Vector, slack: F64) -> Piece? {
  nearest = try layout.pieces().min_by(piece => distance_to(layout, piece, at))
  if distance_to(layout, nearest, at) <= slack { nearest } else { none }
}

fn distance_to(layout: Layout, piece: Piece, at: Vector) -> F64 {
  line = layout.line_of(piece) else panic("the piece is one of the layout's own")
  is_in_station = piece is :gate(_) and -F64(gate_depth) <= at.y <= 0.0
  (if is_in_station { Vector { ..at, y: 0.0 } } else { at }).way_to(line).length()
}

// It's none where lanes join on open snow.
fn merge_at(layout: Layout, middle: Point) -> Target? {
  in_sight = layout.ends().filter(post => {
    sight = Segment { from: middle, to: post }
    sight.length() <= merge_reach and layout.fences.all(fence => fence.crossing(sight) is none)
  })

  nearest = try in_sight.map(post => post.distance_to(middle)).min()
  :merge(in_sight.filter(post => post.distance_to(middle) <= nearest + merge_spread))
}

// Everything that can be picked, for stepping through with the keyboard.
pub fn all(layout: Layout, maze: Maze) -> List<Target> {
  merges = maze.lanes.filter(lane => lane.starts_at_merge())
  merges.filter_map(lane => merge_at(layout, lane.back()))
    + layout.pieces().map(piece => Target.piece(piece))
    + layout.ends().map(end => Target.post(end))
}

// The posts that move with it. For a fence, those include the ends of fences that meet it.
pub fn Target.posts(self, layout: Layout) -> List<Point> {
  match self {
    :post(point) => [point]
    :merge(posts) => posts
    :piece(piece) => {
      line = layout.line_of(piece) else return []
      layout.ends().filter(end => line.has(end))
    }
  }
}

// A layout after a change, and what's selected in it. Its gates may overlap, until a plan takes it.
pub data Edit { layout: Layout, selected: Target? = none }

// What's selected in the plan that took this edit, whose layout is `joined`. A gate, or a post of
// one, gives way to the gate that it has become part of.
pub fn Edit.selected_in(self, joined: Layout) -> Target? {
  inside = match @selected {
    some(:piece(:gate(index))) => @layout.gates[index].middle()
    some(:post(post)) if not joined.ends().has(post) => post
    else => return @selected
  }

  :piece(:gate(try joined.gates.find_where(gate => gate.has(inside))))
}

// Whatever is tied to the target stretches to follow it, unless it's a piece that `is_untied`. An
// entrance always is. The move stops at the edge of the site, and a gate stays at the station.
pub fn Target.moved(self, layout: Layout, wanted: Point, is_untied: Bool = false) -> Edit {
  if self is :piece(piece) and (is_untied or piece is :entrance(_)) {
    line = layout.line_of(piece) else return Edit { layout }
    ends = [line.from, line.to]
    offset = allowed_offset(layout, ends, wanted, piece is :gate(_))
    return Edit { layout: layout.with_line(piece, shifted(line, ends, offset)), selected: self }
  }

  posts = @posts(layout)
  holds_gate = layout.gates.any(gate => posts.has(gate.from) or posts.has(gate.to))
  offset = allowed_offset(layout, posts, wanted, holds_gate)
  var changed = layout
  for edit fence in changed.fences { fence = shifted(fence, posts, offset) }
  for edit gate in changed.gates { gate = shifted(gate, posts, offset) }
  for edit entrance in changed.entrances { entrance.line = shifted(entrance.line, posts, offset) }
  Edit { layout: changed, selected: @following(offset) }
}

fn Target.following(self, offset: Point) -> Target {
  match self {
    :post(point) => :post(point.plus(offset))
    :merge(posts) => :merge(posts.map(post => post.plus(offset)))
    :piece(_) => self
  }
}

fn allowed_offset(layout: Layout, posts: [Point], wanted: Point, holds_gate: Bool) -> Point {
  var offset = if holds_gate { Point { ..wanted, y: 0 } } else { wanted }
  for post in posts {
    offset = layout.nearest_on_site(post.plus(offset)).minus(post)
  }

  offset
}

fn shifted(line: Segment, posts: [Point], offset: Point) -> Segment {
  Segment {
    from: if posts.has(line.from) { line.from.plus(offset) } else { line.from },
    to: if posts.has(line.to) { line.to.plus(offset) } else { line.to },
  }
}
