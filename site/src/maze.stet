// Surveys a layout: which lanes it has, where they merge, and how many people each one holds.
import ./areas { Area }
import ./branches { Branch }
import ./gates
import ./geometry { Point, Segment }
import ./layout { Layout, have_no_overlap }
import ./merges { Way }
import ./routes { Route }
import ./sides { Sides }
import ./spots { Spot, Stand, all_have_room, can_get_to }
import ./stands { Proposal }
import ./terrain { Terrain }
import ./ways { has_skiable_way, is_skiable }

// A lane runs from an entrance or a merge to the next merge or a gate. `path` and `spots` are in
// order from its front. `entrances` are those whose skiers use it. `into` is the lane that it
// feeds, which comes earlier in the list, and is none at a gate. `gates` are those of the layout's
// whose turns its skiers share.
pub data Lane {
  entrances: List<Size>,
  into: Size?,
  gates: List<Size>,
  path: List<Point>,
  spots: List<Spot>,
}

// There's a route for each of the layout's entrances.
pub type Maze {
  pub readonly routes: List<Route>,
  pub readonly lanes: List<Lane>,
  pub readonly branches: List<Branch>,
  pub readonly shortcut: List<Point>?,
  pub readonly unused_gates: List<Size>,
}
  claim forms_tree(@lanes, @routes.size)
  claim every lane in @lanes { lane.gates.size > 0 }

  // Each open entrance is fed to the lift once, and a closed one never is.
  claim every entrance, route in @routes {
    fed_into(@lanes, none).count_of(Size(entrance)) == if route is :open(_) { 1 } else { 0 }
  }

// The entrances of all the lanes that feed a lane, or that end at a gate if `into` is none.
pub spec fn fed_into(lanes: [Lane], into: Size?) -> [Size] {
  lanes.flat_map(lane => if lane.into == into { lane.entrances } else { [] })
}

// Each lane feeds an earlier one, and the lanes behind a merge divide its entrances among them.
pub spec fn forms_tree(lanes: [Lane], entrance_count: Size) -> Bool {
  every index, lane in lanes {
    lane.entrances.size > 0
      and (every entrance in lane.entrances { entrance < entrance_count })
      and (if lane.into is some(into) { into < index and lanes[into].entrances.size > 1 })
      and (lane.entrances.size == 1 or is_permutation(fed_into(lanes, Size(index)), lane.entrances))
  }
}

// Whoever is in a lane goes on to use the one that it feeds.
pub proof fn feeds_own_entrances(maze: Maze, feeder: Size, lane: Size) {
  require feeder < maze.lanes.size and maze.lanes[feeder].into == lane
  claim lane < feeder and maze.lanes[lane].entrances.size > 1
  claim every entrance in maze.lanes[feeder].entrances { maze.lanes[lane].entrances.has(entrance) }

  prove every entrance in maze.lanes[feeder].entrances { fed_into(maze.lanes, lane).has(entrance) }
}

pub fn survey(layout: Layout) -> Maze {
  // Each gate may take a turn, so no opening can have two.
  proved require have_no_overlap(layout.gates)
  claim result.routes.size == layout.entrances.size

  // An entrance is open whenever there's a way from it to a gate that's wide enough for skis.
  claim every index, entrance in layout.entrances {
    if layout.is_sound() and has_skiable_way(layout, entrance.line) {
      result.routes[index] is :open(_)
    }
  }

  // Every lane is part of a way that's wide enough for skis from an entrance right up to a gate.
  claim every lane in result.lanes {
    result.routes[lane.entrances[0]] is :open(way)
      and is_skiable(layout, layout.entrances[lane.entrances[0]].line, way)
      and every point in lane.path { way.has(point) }
  }

  // No patch of snow is counted for two people, even in different lanes.
  claim all_have_room(result.lanes.flat_map(lane => lane.spots), layout.fences)

  // Nobody stands in the station's wall.
  claim every lane in result.lanes {
    every spot in lane.spots { spot.is_outside_station(layout.station_walls()) }
  }

  // Nobody who's counted stands off the site, or has a ski over its edge.
  claim every lane in result.lanes {
    every spot in lane.spots {
      0 <= spot.line.middle().x <= layout.width * 100
        and 0 <= spot.line.middle().y <= layout.depth * 100
        and spot.is_on_site(layout.far_corner())
    }
  }

  // Everyone can ski to the path of the lane that they're counted in, and so on to a gate.
  claim every lane in result.lanes {
    every spot in lane.spots { can_get_to(spot, lane.path, layout) }
  }

  terrain = Terrain(layout)
  found = layout.entrances.map(entrance => routes.route_from(layout, terrain, entrance.line))
  open = open_lines(layout, found)
  reached = areas.find(layout, terrain, found, open)
  empty = lanes_along(ways_taking_turns(layout, terrain, found, reached))
  proposal = Proposal(layout, reached, rows_along_ways(layout, terrain, found), empty)
  lanes = with_people(layout, terrain, empty, proposal.by_lane)
  Maze {
    routes: found,
    branches: with_just_those_in(lanes, proposal.branches),
    lanes,
    shortcut: terrain.shortcut(layout, open),
    unused_gates: areas.unused_gates(layout, reached),
  }
}

fn open_lines(layout: Layout, found: [Route]) -> List<Segment> {
  var lines = List<Segment>()
  for index, route in found {
    if route is :open(_) { lines.push(layout.entrances[index].line) }
  }

  lines
}

// Each entrance's way, with the gates that it takes turns at. The search finds any one of the ways
// that are equally easy, so the others count too, or that choice would decide who gets which turns.
fn ways_taking_turns(
  layout: Layout,
  terrain: Terrain,
  found: [Route],
  reached: [Area],
) -> List<Way> {
  proved require terrain.maps(layout)
  claim every way in result { way.points.is_empty() or way.gates.size > 0 }
  claim result.size == found.size
  claim every entrance, route in found {
    result[entrance].points == if route is :open(points) { points.reversed() } else { [] }
  }

  ways = List.filled_by(found.size, entrance => {
    :open(way) = found[entrance] else return Way { points: [] }
    optional = routes.optional_points(layout, terrain, layout.entrances[entrance].line, way)
    Way { points: way.reversed(), optional }
  })

  shared = gates.with_turns(layout, reached, ways.map(way => way.ends()))
  List.filled_by(ways.size, entrance => Way { ..ways[entrance], gates: shared[entrance] })
}

// Just the way that the search found, and the gate that it ends in.
fn way_alone(layout: Layout, route: Route) -> Way {
  claim result.points.is_empty() or result.gates.size > 0

  :open(way) = route else return Way { points: [] }
  gate = layout.gates.find_where(it => it.has(way[way.size - 1]))
    else panic("an open way ends in a gate")
  Way { points: way.reversed(), gates: [gate] }
}

spec fn runs_along(lane: Lane, ways: [Way]) -> Bool {
  lane.entrances.size > 0
    and merges.are_open(lane.entrances, ways)
    and every point in lane.path { ways[lane.entrances[0]].points.has(point) }
}

// The lanes, with nobody in them yet.
fn lanes_along(ways: [Way]) -> List<Lane> {
  proved require every way in ways { way.points.is_empty() or way.gates.size > 0 }
  claim forms_tree(result, ways.size) and every lane in result { lane.gates.size > 0 }
  claim every entrance, way in ways {
    fed_into(result, none).count_of(Size(entrance)) == if way.points.is_empty() { 0 } else { 1 }
  }

  claim every lane in result { runs_along(lane, ways) }

  var lanes = List<Lane>()
  stretches = merges.stretches(ways)
  for done, stretch in stretches {
    invariant lanes.size == done
    invariant every index, lane in lanes {
      lane.entrances == stretches[index].ways and lane.into == stretches[index].into
    }

    invariant every into: Size? {
      fed_into(lanes, into) == merges.ways_into(stretches[..done], into)
    }

    way = ways[stretch.ways[0]]
    path = way.points[stretch.from..stretch.to + 1]
    lanes.push(Lane {
      entrances: stretch.ways,
      into: stretch.into,
      gates: way.gates,
      path,
      spots: [],
    })
  }

  lanes
}

// Rows of people along just the ways. They have lanes of their own, which merge only where the ways
// join or end in one gate, so that the rows don't depend on who shares which turns.
fn rows_along_ways(layout: Layout, terrain: Terrain, found: [Route]) -> List<Lane> {
  proved require terrain.maps(layout)

  ways = found.map(route => way_alone(layout, route))
  (fences, walls) = (layout.fences, layout.station_walls())

  // A side of one lane also serves the next, which may be too short to have one of its own.
  beside = Sides(ways.map(way => way.points).filter(points => not points.is_empty()), fences, walls)
  empty = lanes_along(ways)
  with_people(layout, terrain, empty, empty.map(lane => spots.rows_along(lane.path, beside)))
}

spec fn is_same_lane(a: Lane, b: Lane) -> Bool {
  a.entrances == b.entrances and a.into == b.into and a.gates == b.gates and a.path == b.path
}

fn with_people(
  layout: Layout,
  terrain: Terrain,
  empty: [Lane],
  proposed: [List<Stand>],
) -> List<Lane> {
  proved require terrain.maps(layout)
  claim result.size == empty.size
    and every index, lane in result { is_same_lane(lane, empty[index]) }
  claim every into: Size? { fed_into(result, into) == fed_into(empty, into) }
  claim all_have_room(result.flat_map(lane => lane.spots), layout.fences)
  claim every lane in result {
    every spot in lane.spots {
      spot.is_outside_station(layout.station_walls()) and spot.is_on_site(layout.far_corner())
    }
  }

  claim every lane in result {
    every spot in lane.spots { can_get_to(spot, lane.path, layout) }
  }

  var lanes = List<Lane>(), taken = List<Spot>()
  for done, lane in empty {
    invariant identical(taken, lanes.flat_map(it => it.spots))
      and all_have_room(taken, layout.fences)

    lanes.push(Lane {
      ..lane,
      spots: spots.admit(edit taken, layout, terrain, lane.path, proposed[done]),
    })
  }

  lanes
}

fn with_just_those_in(lanes: [Lane], proposed: [Branch]) -> List<Branch> {
  counted = Set.of(lanes.flat_map(lane => lane.spots))
  proposed.map(branch => Branch { ..branch, spots: branch.spots.filter(spot => counted.has(spot)) })
}

pub fn Maze.capacity(self) -> Int { @lanes.sum(lane => lane.spots.size) }

// The lanes that take turns at the back of a lane, or at the lift if `lane` is none.
pub fn Maze.feeders(self, lane: Size?) -> List<Size> {
  claim every feeder in result { feeder < @lanes.size and @lanes[feeder].into == lane }
  claim every index, other in @lanes { other.into != lane or result.has(index) }
  claim entrances_of(self, result) == fed_into(@lanes, lane)

  var found = List<Size>()
  for index, other in @lanes {
    invariant every feeder in found { feeder < @lanes.size and @lanes[feeder].into == lane }

    if other.into == lane { found.push(index) }
  }

  found
}

pub spec fn entrances_of(maze: Maze, lanes: [Size]) -> [Size] {
  lanes.flat_map(lane => if lane < maze.lanes.size { maze.lanes[lane].entrances } else { [] })
}

// The gates that take turns at the lift, in the order that they do.
pub fn Maze.gates(self) -> List<Size> {
  claim every lane in @lanes {
    every gate in lane.gates { result.has(gate) }
  }

  Set.of(@lanes.flat_map(lane => lane.gates)).keys()
}

// The lanes that end at a gate. There's just one, unless a fence splits the gate between areas that
// have other gates too.
pub fn Maze.lanes_to(self, gate: Size) -> List<Size> {
  claim every lane in result { lane < @lanes.size and @lanes[lane].into is none }
  claim every index, lane in @lanes {
    result.has(Size(index)) == (lane.into is none and lane.gates.has(gate))
  }

  @feeders(none).filter(lane => @lanes[lane].gates.has(gate))
}

// The lanes that someone passes through, from the gate back to their entrance.
pub fn Maze.lanes_from(self, entrance: Size) -> List<Size> {
  var found = List<Size>()
  for index, lane in @lanes {
    if lane.entrances.has(entrance) { found.push(index) }
  }

  found
}

pub fn Lane.starts_at_merge(self) -> Bool { @entrances.size > 1 }

pub fn Lane.back(self) -> Point { @path[@path.size - 1] }
