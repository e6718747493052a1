// The layers of the measured plan, which the board and the printed sheet share. They draw in
// centimeters.
import ./center_line { CenterLine }
import ./frame { Frame, placed, polyline, station_depth }
import ./geometry { Point, Segment }
import ./layout { Entrance, Layout, left_end }
import ./materials { Materials }
import ./maze { Lane, Maze }
import ./targets { gate_depth, marker_radius }
import ./vector { Vector }

pub view Line(along: Segment, ...line) {
  <line x1={along.from.x} y1={along.from.y} x2={along.to.x} y2={along.to.y} .../>
}

pub view Ground(layout: Layout) {
  corner = layout.far_corner()

  <g class="ground">
    <rect width={corner.x} height={corner.y}/>
    for meter in 0..=layout.width {
      <line class.major={meter % 5 == 0} x1={meter * 100} x2={meter * 100} y2={corner.y + 20}/>
      if meter % 5 == 0 {
        <text x={meter * 100} y={corner.y + 65}>"{meter} m"</text>
      }
    }
    for meter in 1..=layout.depth {
      <line class.major={meter % 5 == 0} x1="-20" x2={corner.x} y1={meter * 100} y2={meter * 100}/>
      if meter % 5 == 0 { <text x="-72" y={meter * 100}>"{meter} m"</text> }
    }
  </g>
}

pub view Station(layout: Layout, lift_rate: Int, unused_gates: [Size]) {
  (width, cable) = (layout.far_corner().x, -170)

  <g class="station">
    <rect class="building" y={-station_depth} width={width} height={station_depth} rx="16"/>
    <path class="cable" d="M 0 {cable} H {width}"/>
    for chair in 0..width / 400 {
      <g class="chair" transform="translate({200 + chair * 400} {cable})">
        <rect x="-22" y="-52" width="44" height="104" rx="12"/>
        <path d="M -22 -26 h 44 M -22 0 h 44 M -22 26 h 44"/>
      </g>
    }
    <text x={width - 30} y="-55">"Lift · {lift_rate.with_commas()} an hour"</text>
    for index, gate in layout.gates key index {
      is_unused = unused_gates.has(Size(index))
      <g class="gate" class.unused={is_unused}>
        <rect
          x={left_end(gate) + 6}
          y={-gate_depth}
          width={gate.span().x.abs() - 12}
          height={gate_depth}
          rx="10"
        />
        if is_unused {
          <title>"Unused gate"</title>
          <path d="M {gate.middle().x - 14} -61 l 28 28 m 0 -28 l -28 28"/>
        } else {
          <path d="M {gate.middle().x - 16} -38 l 16 -18 l 16 18"/>
        }
      </g>
    }
  </g>
}

pub view Fences(fences: [Segment]) {
  <g class="fences">
    for index, fence in fences key index { <Line along={fence}/> }
  </g>
}

// A square is much larger than a dot, so the two differ even where the print blurs their shapes.
const anchor_size = 36

// The dots come last, since a square could hide one that's near it.
pub view Posts(needed: Materials) {
  <g class="posts">
    for index, post in needed.anchor_posts key index {
      (left, top) = (post.x - anchor_size / 2, post.y - anchor_size / 2)
      <rect x={left} y={top} width={anchor_size} height={anchor_size}/>
    }
    for index, post in needed.light_posts key index { <circle cx={post.x} cy={post.y} r="11"/> }
  </g>
}

pub view Entrances(entrances: [Entrance]) {
  for entrance in entrances {
    (middle, heading) = (Vector.of(entrance.line.middle()), Vector.of(entrance.line.left()).unit())
    <g class="entrance sign-{entrance.sign.name}">
      <Line along={entrance.line}/>
      <g transform={placed(middle, heading)}>
        <path d="M 30 -28 L 72 0 L 30 28 Z"/>
        <circle r={marker_radius}/>
      </g>
      <text x={middle.x} y={middle.y}>{entrance.sign.letter}</text>
    </g>
  }
}

// The line down each lane, and a pair of tracks wherever someone can stand.
pub view Tracks(layout: Layout, maze: Maze) {
  for index, lane in maze.lanes key index {
    <g
      class="lane sign-{layout.entrances[lane.entrances[0]].sign.name}"
      class.shared={lane.starts_at_merge()}
    >
      <polyline points={polyline(CenterLine(lane.path).points)}/>
      for place, spot in lane.spots key place { <Line class="spot" along={spot.line}/> }
    </g>
  }
}

pub view Merges(maze: Maze) {
  for index, lane in maze.lanes key index {
    if not lane.starts_at_merge() { continue }
    center_line = CenterLine(lane.path)

    // A merge that's right in a gate has no lane ahead of it to point along.
    heading = if lane.path.size == 1 {
      Vector { x: 0.0, y: -1.0 }
    } else {
      center_line.heading_at(center_line.length())
    }
    <g class="merge" transform={placed(Vector.of(lane.back()), heading)}>
      <circle r={marker_radius}/>
      <path d="M -22 -17 Q -8 0 4 0 H 22 M -22 17 Q -8 0 4 0 M 10 -12 L 22 0 L 10 12"/>
    </g>
  }
}

// Shows where a lane pinches or leads nowhere, how skiers could get round the line, and which gates
// nobody reaches.
pub view Faults(layout: Layout, maze: Maze) {
  for x in unused_tags(layout, maze) {
    <Tag class="alarm" layout={layout} at={Vector { x: F64(x), y: -135.0 }} text="Unused"/>
  }
  if maze.shortcut is some(way) and not maze.routes.is_empty() {
    shortcut = CenterLine(through_gap(maze, way))
    <polyline class="fault" points={polyline(shortcut.points)}/>
    <Tag class="alarm" layout={layout} at={shortcut.point_at(0.0)} text="Shortcut"/>
  }
  for index, route in maze.routes key index {
    line = layout.entrances[index].line
    match route {
      :open(_) => {}
      :too_narrow(way, pinch) => {
        <polyline
          class="fault"
          points={polyline(CenterLine(way[..(way.find(pinch) else 0) + 1]).points)}
        />
        <circle class="pinch" cx={pinch.x} cy={pinch.y} r="70"/>
        <Tag class="alarm" layout={layout} at={outside(layout, line)} text="Too narrow"/>
      }
      :no_gate => <Tag
        class="alarm"
        layout={layout}
        at={outside(layout, line)}
        text="No way to a gate"
      />
    }
  }
}

// How far across each unused gate's tag is. Gates that are too close for a tag each share one.
fn unused_tags(layout: Layout, maze: Maze) -> List<Int> {
  var places = List<Int>()
  for x in maze.unused_gates.map(index => layout.gates[index].middle().x).sorted() {
    if places.all(other => x - other >= 200) { places.push(x) }
  }

  places
}

// The last few meters of a shortcut, before it joins a lane or reaches a gate.
fn through_gap(maze: Maze, way: [Point]) -> List<Point> {
  joins_at = way.find_where(point => maze.lanes.any(lane => lane.path.has(point))) else way.size - 1
  way[max(joins_at - 24, 0)..joins_at + 1]
}

// A place for a tag, on the slope in front of an entrance. If that's too near the side of the site,
// it's just above or below the entrance's sign.
pub fn outside(layout: Layout, entrance: Segment) -> Vector {
  (middle, back) = (Vector.of(entrance.middle()), Vector.of(entrance.left()).unit().times(-1.0))
  in_front = middle.plus(Vector { x: back.x * 250.0, y: back.y * 95.0 })
  if 150.0 <= in_front.x <= F64(layout.far_corner().x - 150) { return in_front }
  middle.plus(Vector { x: 0.0, y: if back.y < 0.0 { -95.0 } else { 95.0 } })
}

pub view LaneLabels(layout: Layout, maze: Maze) {
  for index, branch in maze.branches key index {
    <Tag
      class="branch-tag"
      layout={layout}
      at={Vector.of(branch.middle)}
      text="{branch.spots.size}"
    />
  }
  for index, lane in maze.lanes key index {
    <Tag class="lane-tag" layout={layout} at={label_place(maze, lane)} text="{lane.spots.size}"/>
  }
}

// Halfway along a lane, or along the part of it that's in no branch.
fn label_place(maze: Maze, lane: Lane) -> Vector {
  center_line = CenterLine(lane.path)
  unforked = lane.spots.filter(spot => not maze.branches.any(branch => branch.spots.has(spot)))
  if unforked.size == lane.spots.size { return center_line.point_at(center_line.length() / 2.0) }
  spot =
    unforked.get(unforked.size / 2) else return center_line.point_at(center_line.length() - 110.0)
  center_line.points.min_by(point => point.distance_to(spot.line.middle()))
    else panic("a lane has a path")
}

// A few words on a rounded plate, which moves in from the side of the drawing to stay in view.
pub view Tag(layout: Layout, at: Vector, text: Str, ...g) {
  width = text.char_count() * 22 + 44
  frame = Frame.of(layout)
  x = at.x.clamp(F64(frame.left + width / 2), F64(frame.left + frame.width - width / 2))

  <g class="tag" transform="translate({x.to_fixed(0)} {at.y.to_fixed(0)})" ...>
    <rect x={-width / 2} y="-32" width={width} height="64" rx="32"/>
    <text>{text}</text>
  </g>
}
