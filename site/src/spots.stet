// Stands people on skis in a lane. A lane holds as many as there are spots.
import ./center_line { CenterLine }
import ./geometry { Point, Segment }
import ./layout { Layout }
import ./sides { Sides }
import ./terrain { Terrain, reach, step }
import ./vector { Vector }
import ./ways { is_trail }

// A row takes a pair of skis and a hand's breadth, and each person in it takes a file this wide.
pub const row_length = 180
pub const file_width = 75

// A spot is a line from the tails toward the tips, with room round it. The line and the gap to the
// next person make up a row's length.
const half_line = 65.0
pub const gap_to_skier = 50
const gap_to_fence = 20
const gap_from_ski_to_wall = 2
const gap_from_ski_to_edge = 2

const shuffle = 10

// This keeps a float's rounding from costing a lane of just the right size a row or a file.
const slack = 0.5

pub data Spot { line: Segment }

pub fn Spot.new(middle: Vector, heading: Vector) -> Spot {
  (tail, tip) = (middle.minus(heading.times(half_line)), middle.plus(heading.times(half_line)))
  Spot { line: Segment { from: tail.rounded(), to: tip.rounded() } }
}

pub fn Spot.is_clear_of(self, fence: Segment) -> Bool { @line.keeps_from(fence, gap_to_fence) }

pub fn Spot.is_apart_from(self, other: Spot) -> Bool { @line.keeps_from(other.line, gap_to_skier) }

// Whether someone stands on the snow, with no ski in a wall. Their tips may reach into a gate.
pub fn Spot.is_outside_station(self, walls: [Segment]) -> Bool {
  if @is_far_from_station() { return true }
  skis = [@ski(1), @ski(-1)]
  @line.middle().y >= 0 and walls.all(wall => skis.all(ski => is_in_front(ski, wall)))
}

// Whether someone has both skis within the left, right and bottom edges. The top is the station's.
pub fn Spot.is_on_site(self, far_corner: Point) -> Bool {
  @line.middle().y >= 0
    and is_within_edges(@line, far_corner)
    and is_within_edges(@ski(1), far_corner)
    and is_within_edges(@ski(-1), far_corner)
}

fn is_within_edges(line: Segment, far_corner: Point) -> Bool {
  min(line.from.x, line.to.x) >= gap_from_ski_to_edge
    and max(line.from.x, line.to.x) <= far_corner.x - gap_from_ski_to_edge
    and max(line.from.y, line.to.y) <= far_corner.y - gap_from_ski_to_edge
}

// Most spots are, and needn't be compared with any wall.
fn Spot.is_far_from_station(self) -> Bool { min(@line.from.y, @line.to.y) >= gap_to_fence }

// A ski is 13 cm longer than the line at each end, and 10 cm to one side of it.
fn Spot.ski(self, side: Int) -> Segment {
  aside = Point { x: side * @line.left().x / 13, y: side * @line.left().y / 13 }
  Segment { from: @line.point_at(-1, 10).plus(aside), to: @line.point_at(11, 10).plus(aside) }
}

// An end that has gone into a gate needs its gap from the posts too, since ends are rounded.
fn is_in_front(ski: Segment, wall: Segment) -> Bool {
  ski.keeps_from(wall, gap_from_ski_to_wall)
    and [ski.from, ski.to].all(
      end => end.y > 0 or wall.is_clear_of(Point { ..end, y: 0 }, gap_from_ski_to_wall)
    )
}

// Everyone has their skis clear of the fences and of everyone else.
pub spec fn all_have_room(spots: [Spot], fences: [Segment]) -> Bool {
  every later in 0..spots.size {
    is_clear_of_all(spots[later], fences)
      and every earlier in 0..later { are_apart(spots[later], spots[earlier]) }
  }
}

// These two keep the geometry out of the proofs that only pass it on.
spec fn is_clear_of_all(spot: Spot, fences: [Segment]) -> Bool {
  opaque

  every fence in fences {
    spot.is_clear_of(fence) returns _ and spot.is_clear_of(fence)
  }
}

spec fn are_apart(spot: Spot, other: Spot) -> Bool {
  opaque

  spot.is_apart_from(other) returns _ and spot.is_apart_from(other)
}

// Someone is on a lane's own side of every fence if a straight line of up to 3 m joins them to its
// path, and touches no fence.
pub spec fn stands_by(spot: Spot, path: [Point], fences: [Segment]) -> Bool {
  opaque

  any point in path {
    is_in_sight(Segment { from: point, to: spot.line.middle() }, fences)
  }
}

// In a pen or a branch, they may stand by a trail that can be skied to the path instead.
pub spec fn can_get_to(spot: Spot, path: [Point], layout: Layout) -> Bool {
  opaque

  stands_by(spot, path, layout.fences) or any trail: List<Point> {
    is_trail(layout, path, trail) and stands_by(spot, trail, layout.fences)
  }
}

spec fn is_in_sight(sight: Segment, fences: [Segment]) -> Bool {
  (x, y) = (sight.to.x - sight.from.x, sight.to.y - sight.from.y)
  x * x + y * y <= 300 * 300
    and every fence in fences { fence.misses(sight) returns _ and fence.misses(sight) }
}

// Someone who's proposed for a lane. If they aren't beside its path, `trail` leads to them from it.
pub data Stand { spot: Spot, trail: List<Point> = [] }

// Rows along a path, from its front, which overlap and are a shuffle apart. `admit` gives each file
// the first place that's free, so the outside of a bend holds more people than the inside does.
pub fn rows_along(path: [Point], beside: Sides) -> List<Stand> {
  center_line = CenterLine(path)
  last = (center_line.length() + slack).to_int_clamped() - row_length / 2
  var stands = List<Stand>()
  for distance in row_length / 2..=last by shuffle {
    for spot in row_at(center_line, F64(distance), beside) {
      if spot.is_far_from_station() or beside.walls.all(wall => spot.is_clear_of(wall)) {
        stands.push(Stand { spot })
      }
    }
  }

  stands
}

// Adds to `taken` those of a lane's people who have room, and can get to its path.
pub fn admit(
  edit taken: List<Spot>,
  layout: Layout,
  terrain: Terrain,
  path: [Point],
  proposed: [Stand],
) -> List<Spot> {
  proved require terrain.maps(layout)
  claim identical(taken, old taken + result)
  claim every spot in result {
    spot.is_outside_station(layout.station_walls()) and spot.is_on_site(layout.far_corner())
  }

  claim every spot in result { can_get_to(spot, path, layout) }
  claim if all_have_room(old taken, layout.fences) { all_have_room(taken, layout.fences) }

  (fences, walls) = (layout.fences, layout.station_walls())
  var added = List<Spot>(), last_seen_from: Size = 0
  for stand in proposed {
    spot = stand.spot
    if not is_free(spot, taken, fences) { continue }
    if not spot.is_outside_station(walls) or not spot.is_on_site(layout.far_corner()) { continue }
    if stand.trail.is_empty() {
      last_seen_from = seen_from(spot, path, fences, last_seen_from) else continue
    } else if not is_joined_by_trail(stand, path, layout, terrain) {
      continue
    }

    taken.push(spot)
    added.push(spot)
  }

  added
}

fn is_joined_by_trail(stand: Stand, path: [Point], layout: Layout, terrain: Terrain) -> Bool {
  proved require terrain.maps(layout) and not stand.trail.is_empty()
  claim if result { can_get_to(stand.spot, path, layout) }

  trail = stand.trail
  for index in 1..trail.size {
    stride = trail[index].minus(trail[index - 1])
    if stride.x.abs() > step or stride.y.abs() > step { return false }
  }

  path.has(trail[0])
    and trail.all(point => terrain.has_room_at(point))
    and seen_from(stand.spot, trail, layout.fences, trail.size - 1) is not none
}

fn is_free(spot: Spot, taken: [Spot], fences: [Segment]) -> Bool {
  claim if result {
    is_clear_of_all(spot, fences) and every other in taken { are_apart(spot, other) }
  }

  // Whoever is in the way was most likely the last to be placed.
  taken.find_last_where(other => not spot.is_apart_from(other)) is none
    and fences.all(fence => spot.is_clear_of(fence))
}

// Which point of the path has someone in sight, if any does. It's usually at `likely` or just
// after.
fn seen_from(spot: Spot, path: [Point], fences: [Segment], likely: Size) -> Size? {
  claim if result is not none { stands_by(spot, path, fences) }

  middle = spot.line.middle()
  for tried in 0..path.size {
    index = (likely + tried) % path.size
    sight = Segment { from: path[index], to: middle }
    if sight.span().dot(sight.span()) > reach * reach { continue }
    if fences.all(fence => fence.misses(sight)) { return index }
  }

  none
}

// As many as fit abreast, spread evenly across the lane.
fn row_at(center_line: CenterLine, distance: F64, beside: Sides) -> List<Spot> {
  (middle, heading) = (center_line.point_at(distance), center_line.heading_at(distance))
  width = sides.width_at(middle, heading, beside.firm, beside.walls) else return []
  abreast = ((width + slack) / F64(file_width)).floor().to_int_clamped()
  List.filled_by(abreast, file => {
    offset = width * (0.5 - (F64(file) + 0.5) / F64(abreast))
    Spot(middle.plus(heading.left().times(offset)), heading)
  })
}
