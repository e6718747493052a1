// Proposes where everyone stands, and which lane they're counted in. spots.stet has the last word.
import ./areas { Area }
import ./branches { Branch }
import ./geometry { Point }
import ./layout { Layout }
import ./maze { Lane }
import ./pens { Pen }
import ./spots { Spot, Stand, row_length }
import ./terrain { elbow_room, step }

// Rows that follow the ways fill lanes up to this wide, but for a row or so at a gate or a step.
const widest_narrow_lane = 300

// In lanes that add up to this length, that lost row is no more than the tenth that's allowed.
const long_enough = 10 * row_length

// Rows that hold this much of what a pen would are as good as full.
const nearly_full_percent = 95

// An area keeps just the rows along its ways, or is packed as a pen is.
type Method = rows | rows_if_nearly_full | pen

// The rows along a plain lane's way fill it, unless it slants. Then the way is off its middle.
table Shape        | method: Method {
  with_gap         | :rows
  straight_lane    | :rows
  slanting_lane    | :pen
  long_and_narrow  | :rows
  short_and_narrow | :rows_if_nearly_full
  wide             | :pen
}

fn shape_of(layout: Layout, area: Area, lanes: [Lane]) -> Shape {
  if not area.is_fenced_in { return :with_gap }
  if area.plain_course(layout) is some(course) {
    return if course.x == 0 or course.y == 0 { :straight_lane } else { :slanting_lane }
  }

  // A lane reaches as far from its path on both sides, and a skier's room beyond its last node.
  on_paths = lanes.flat_map(lane => lane.path).filter_map(point => area.snow.node_at(point))
  widths = area.snow.steps_from(on_paths).map(steps => 2 * (steps * step + elbow_room))
  if widths.any(width => width > widest_narrow_lane) { return :wide }
  if on_paths.size * step >= long_enough { :long_and_narrow } else { :short_and_narrow }
}

// `by_lane` has each lane's people, from its front.
pub data Proposal { by_lane: List<List<Stand>>, branches: List<Branch> = [] }

// `along_ways` has the lanes with just the rows along each entrance's way.
pub fn Proposal.new(layout: Layout, areas: [Area], along_ways: [Lane], lanes: [Lane]) -> Proposal {
  var proposal = Proposal { by_lane: rows_by_lane(along_ways, lanes) }
  for area in areas {
    method = shape_of(layout, area, lanes).method
    if method is :rows { continue }

    (in_rows, others) = proposal.inside_and_outside(area, lanes)
    pen = Pen(layout, area)
    everyone = pen.pack(in_rows, others)
    if method is :rows_if_nearly_full and is_nearly_full(in_rows, everyone) { continue }

    proposal.branches.append(branches.find(pen, everyone))
    if everyone == in_rows { continue }
    proposal.add_to_lanes(pen, lanes, everyone.filter(spot => not in_rows.has(spot)))
    proposal.line_up(pen, area, lanes, everyone)
  }

  proposal
}

fn rows_by_lane(along_ways: [Lane], lanes: [Lane]) -> List<List<Stand>> {
  var by_lane = List.filled(lanes.size, List<Stand>())
  for with_rows in along_ways {
    // It's the same lane, unless that has become part of a merge at the gates.
    own = lanes.find_where(lane => lane.entrances.all(it => with_rows.entrances.has(it)))
      else panic("each open entrance has a lane to itself")
    by_lane[own].append(with_rows.spots.map(spot => Stand { spot }))
  }

  by_lane
}

fn is_nearly_full(in_rows: [Spot], in_pen: [Spot]) -> Bool {
  in_rows.size * 100 >= in_pen.size * nearly_full_percent
}

fn is_in(lane: Lane, area: Area) -> Bool { area.entrances.has(lane.entrances[0]) }

// The people so far in an area's lanes, and those in all the others.
fn Proposal.inside_and_outside(self, area: Area, lanes: [Lane]) -> (List<Spot>, List<Spot>) {
  var inside = List<Spot>(), outside = List<Spot>()
  for index, lane in lanes {
    edit group = if is_in(lane, area) { inside } else { outside }
    group.append(@by_lane[index].map(stand => stand.spot))
  }

  (inside, outside)
}

// Counts each of them in the lane that they'd have come from, with their trail from its path.
fn Proposal.add_to_lanes(edit self, pen: Pen, lanes: [Lane], added: [Spot]) {
  sources = sources_in(pen, lanes)
  for spot in added {
    (lane, trail) = trail_to(pen, sources, pen.node_of(spot))
    @by_lane[lane].push(Stand { spot, trail })
  }
}

// Drops the rows that the pen didn't keep, and puts the area's lanes in order from their front.
// Each branch falls from its fork's level to its end's, so this order fills them side by side.
fn Proposal.line_up(edit self, pen: Pen, area: Area, lanes: [Lane], everyone: [Spot]) {
  for index, edit stands in @by_lane {
    if not is_in(lanes[index], area) { continue }
    stands.retain(stand => not stand.trail.is_empty() or everyone.has(stand.spot))
    stands.sort_by(stand => pen.level_of(stand.spot))
  }
}

// Where people come from to get to a node.
type Source = path(lane: Size) | neighbor(node: Size)

// Spreads out from the lanes' paths. It only goes downstream at first, so that a branch is reached
// from the lane that it forks from, and not from the one that it joins.
fn sources_in(pen: Pen, lanes: [Lane]) -> List<Source?> {
  levels = pen.current.levels
  var sources: List<Source?> = List.filled(levels.size, none), reached = List<Size>()
  for index, lane in lanes {
    for node in lane.path.filter_map(point => pen.snow.node_at(point)) {
      if sources[node] is not none { continue }
      sources[node] = :path(index)
      reached.push(node)
    }
  }

  for may_go_up in [false, true] {
    reached = pen.snow.spread(reached, (node, next) => {
      if levels[next] > levels[node] and not may_go_up { return false }
      sources[next] = :neighbor(node)
      true
    })
  }

  sources
}

// The lane that a node belongs to, and the steps to it from that lane's path.
fn trail_to(pen: Pen, sources: [Source?], end: Size) -> (Size, List<Point>) {
  var trail = List<Point>(), node = end
  loop {
    trail.push(pen.snow.points[node])
    match sources[node] else panic("an area's snow is all joined") {
      :path(lane) => return (lane, trail.reversed())
      :neighbor(before) => node = before
    }
  }
}
