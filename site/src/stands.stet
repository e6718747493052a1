// Proposes where everyone stands, and which lane they're counted in. spots.stet has the last word.
import ./areas { Area }
import ./geometry { Point }
import ./layout { Layout }
import ./maze { Lane }
import ./pens { Pen }
import ./spots { Spot, Stand, row_length }
import ./terrain { directions, elbow_room, step }
import ./vector { Vector }

const narrow = 300

// Each lane's people, from its front. `along_ways` has the lanes with just the rows along each
// entrance's way, which is all that an area with a gap holds.
pub fn propose(
  layout: Layout,
  areas: [Area],
  along_ways: [Lane],
  lanes: [Lane],
) -> List<List<Stand>> {
  var proposed = List.filled(lanes.size, List<Stand>())
  for plain in along_ways {
    // It's the same lane, unless that has become part of a merge at the gates.
    own = lanes.find_where(lane => lane.entrances.all(entrance => plain.entrances.has(entrance)))
      else panic("each open entrance has a lane to itself")
    proposed[own].append(plain.spots.map(spot => Stand { spot }))
  }

  for area in areas {
    if area.is_fenced_in and not area.is_plain_lane(layout) {
      fill(edit proposed, layout, area, lanes)
    }
  }

  proposed
}

fn fill(edit proposed: List<List<Stand>>, layout: Layout, area: Area, lanes: [Lane]) {
  // Rows that follow the ways fill lanes of up to 3 m, but for a row or so at a gate or a step.
  on_paths = lanes.flat_map(lane => lane.path).filter_map(point => area.snow.node_at(point))
  is_narrow = area.snow.steps_from(on_paths).all(steps => 2 * (steps * step + elbow_room) <= narrow)
  if is_narrow and on_paths.size * step >= 10 * row_length { return }

  is_inside = lanes.map(lane => area.entrances.has(lane.entrances[0]))
  var in_lanes = List<Spot>(), others = List<Spot>()
  for lane, stands in proposed {
    edit group = if is_inside[lane] { in_lanes } else { others }
    group.append(stands.map(stand => stand.spot))
  }

  pen = Pen(layout, area)
  everyone = pen.fill(in_lanes, others)
  if everyone == in_lanes or (is_narrow and in_lanes.size * 20 >= everyone.size * 19) { return }

  sources = sources_in(pen, lanes)
  for spot in everyone {
    if in_lanes.has(spot) { continue }
    (lane, trail) = trail_to(pen, sources, node_of(pen, spot))
    proposed[lane].push(Stand { spot, trail })
  }

  // Each branch falls from its fork's level to its end's, so this order fills them side by side.
  for lane, edit stands in proposed {
    if not is_inside[lane] { continue }
    stands.retain(stand => not stand.trail.is_empty() or everyone.has(stand.spot))
    stands.sort_by(stand => pen.current.levels[node_of(pen, stand.spot)])
  }
}

fn node_of(pen: Pen, spot: Spot) -> Size {
  middle = spot.line.middle()
  if pen.snow.node_near(Vector.of(middle)) is some(node) { return node }
  pen.snow.nodes_where(_ => true).min_by(node => pen.snow.points[node].distance_to(middle))
    else panic("an area has some snow")
}

// Where people come from to get to a node.
type Source = path(lane: Size) | neighbor(node: Size)

// Spreads out from the lanes' paths. It only goes downstream at first, so that a branch is reached
// from the lane that it forks from, and not from the one that it joins.
fn sources_in(pen: Pen, lanes: [Lane]) -> List<Source?> {
  levels = pen.current.levels
  var sources: List<Source?> = List.filled(levels.size, none), reached = List<Size>()
  for index, lane in lanes {
    for node in lane.path.filter_map(point => pen.snow.node_at(point)) {
      if sources[node] is not none { continue }
      sources[node] = :path(index)
      reached.push(node)
    }
  }

  for may_go_up in [false, true] {
    var done = 0
    while done < reached.size {
      node = reached[done]
      for (dx, dy) in directions {
        next = pen.snow.neighbor(node, dx, dy) else continue
        if sources[next] is not none or (levels[next] > levels[node] and not may_go_up) { continue }
        sources[next] = :neighbor(node)
        reached.push(next)
      }

      done += 1
    }
  }

  sources
}

// The lane that a node belongs to, and the steps to it from that lane's path.
fn trail_to(pen: Pen, sources: [Source?], end: Size) -> (Size, List<Point>) {
  var trail = List<Point>(), node = end
  loop {
    trail.push(pen.snow.points[node])
    match sources[node] else panic("an area's snow is all joined") {
      :path(lane) => return (lane, trail.reversed())
      :neighbor(before) => node = before
    }
  }
}
