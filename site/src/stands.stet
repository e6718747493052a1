// Proposes where everyone stands, and which lane they're counted in. spots.stet has the last word.
import ./areas { Area }
import ./branches { Branch }
import ./geometry { Point }
import ./layout { Layout }
import ./maze { Lane }
import ./pens { Pen }
import ./spots { Spot, Stand, row_length }
import ./terrain { elbow_room, step }

// Rows that follow the ways fill lanes up to this wide, but for a row or so at a gate or a step.
const narrow = 300

// `by_lane` has each lane's people, from its front.
pub data Proposal { by_lane: List<List<Stand>>, branches: List<Branch> = [] }

// `along_ways` has the lanes with just the rows along each entrance's way, which is all that an
// area with a gap holds.
pub fn Proposal.new(layout: Layout, areas: [Area], along_ways: [Lane], lanes: [Lane]) -> Proposal {
  var proposal = Proposal { by_lane: List.filled(lanes.size, List<Stand>()) }
  for plain in along_ways {
    // It's the same lane, unless that has become part of a merge at the gates.
    own = lanes.find_where(lane => lane.entrances.all(entrance => plain.entrances.has(entrance)))
      else panic("each open entrance has a lane to itself")
    proposal.by_lane[own].append(plain.spots.map(spot => Stand { spot }))
  }

  for area in areas {
    if area.is_fenced_in { proposal.fill(layout, area, lanes) }
  }

  proposal
}

fn Proposal.fill(edit self, layout: Layout, area: Area, lanes: [Lane]) {
  // The rows along a plain lane's way fill it, unless it slants. Then the way is off its middle.
  course = area.plain_course(layout)
  if course is some(span) and (span.x == 0 or span.y == 0) { return }

  // Other narrow lanes keep their rows if they have ten or more, or would gain next to nothing.
  on_paths = lanes.flat_map(lane => lane.path).filter_map(point => area.snow.node_at(point))
  is_narrow = course is none
    and area.snow.steps_from(on_paths).all(steps => 2 * (steps * step + elbow_room) <= narrow)
  if is_narrow and on_paths.size * step >= 10 * row_length { return }

  var in_lanes = List<Spot>(), others = List<Spot>()
  for index, lane in lanes {
    edit group = if area.entrances.has(lane.entrances[0]) { in_lanes } else { others }
    group.append(@by_lane[index].map(stand => stand.spot))
  }

  pen = Pen(layout, area)
  everyone = pen.pack(in_lanes, others)
  if is_narrow and in_lanes.size * 20 >= everyone.size * 19 { return }
  @branches.append(branches.find(pen, everyone))
  if everyone == in_lanes { return }

  sources = sources_in(pen, lanes)
  for spot in everyone {
    if in_lanes.has(spot) { continue }
    (lane, trail) = trail_to(pen, sources, pen.node_of(spot))
    @by_lane[lane].push(Stand { spot, trail })
  }

  // Each branch falls from its fork's level to its end's, so this order fills them side by side.
  for lane, edit stands in @by_lane {
    if not area.entrances.has(lanes[lane].entrances[0]) { continue }
    stands.retain(stand => not stand.trail.is_empty() or everyone.has(stand.spot))
    stands.sort_by(stand => pen.level_of(stand.spot))
  }
}

// Where people come from to get to a node.
type Source = path(lane: Size) | neighbor(node: Size)

// Spreads out from the lanes' paths. It only goes downstream at first, so that a branch is reached
// from the lane that it forks from, and not from the one that it joins.
fn sources_in(pen: Pen, lanes: [Lane]) -> List<Source?> {
  levels = pen.current.levels
  var sources: List<Source?> = List.filled(levels.size, none), reached = List<Size>()
  for index, lane in lanes {
    for node in lane.path.filter_map(point => pen.snow.node_at(point)) {
      if sources[node] is not none { continue }
      sources[node] = :path(index)
      reached.push(node)
    }
  }

  for may_go_up in [false, true] {
    reached = pen.snow.spread(reached, (node, next) => {
      if levels[next] > levels[node] and not may_go_up { return false }
      sources[next] = :neighbor(node)
      true
    })
  }

  sources
}

// The lane that a node belongs to, and the steps to it from that lane's path.
fn trail_to(pen: Pen, sources: [Source?], end: Size) -> (Size, List<Point>) {
  var trail = List<Point>(), node = end
  loop {
    trail.push(pen.snow.points[node])
    match sources[node] else panic("an area's snow is all joined") {
      :path(lane) => return (lane, trail.reversed())
      :neighbor(before) => node = before
    }
  }
}
