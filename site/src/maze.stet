// Surveys a layout: which lanes it has, where they merge, and how many people each one holds.
import ./geometry { Point, Segment }
import ./layout { Layout }
import ./merges { Stretch, Way }
import ./routes { Route, is_skiable }
import ./sides
import ./spots { Spot, all_have_room, stands_by }
import ./terrain { Terrain }

// A lane runs from an entrance or a merge to the next merge or a gate. `path` and `spots` are in
// order from its front. `entrances` are those whose skiers use it. `into` is the lane that it
// feeds, which comes earlier in the list, and is none at a gate.
pub data Lane { entrances: List<Size>, into: Size?, path: List<Point>, spots: List<Spot> }

// There's a route for each of the layout's entrances.
pub data Maze { routes: List<Route>, lanes: List<Lane>, shortcut: List<Point>? }

pub fn survey(layout: Layout) -> Maze {
  claim result.routes.size == layout.entrances.size

  // Every lane is part of a way that's wide enough for skis from an entrance right up to a gate.
  claim every lane in result.lanes {
    any entrance in 0..layout.entrances.size {
      result.routes[entrance] is :open(way)
        and is_skiable(layout, layout.entrances[entrance].line, way)
        and every point in lane.path { way.has(point) }
    }
  }

  // No patch of snow is counted for two people, even in different lanes.
  claim all_have_room(result.lanes.flat_map(lane => lane.spots), layout.fences)

  // Nobody stands in the station's wall.
  claim every lane in result.lanes {
    every spot in lane.spots { spot.is_outside_station(layout.station_walls()) }
  }

  // Nobody who's counted stands off the site, or has a ski over its edge.
  claim every lane in result.lanes {
    every spot in lane.spots {
      0 <= spot.line.middle().x <= layout.width * 100
        and 0 <= spot.line.middle().y <= layout.depth * 100
        and spot.is_on_site(layout.far_corner())
    }
  }

  // No fence stands between anyone and the lane that they're counted in.
  claim every lane in result.lanes {
    every spot in lane.spots { stands_by(spot, lane.path, layout.fences) }
  }

  terrain = Terrain(layout)
  found = layout.entrances.map(entrance => routes.route_from(layout, terrain, entrance.line))
  lanes = lanes_along(open_ways(found), layout.fences, layout.station_walls(), layout.far_corner())
  Maze { routes: found, lanes, shortcut: terrain.shortcut() }
}

fn open_ways(found: [Route]) -> List<Way> {
  claim every way in result {
    way.entrance < found.size
      and found[way.entrance] is :open(points)
      and way.points == points.reversed()
  }

  var ways = List<Way>()
  for entrance, route in found {
    if route is :open(way) { ways.push(Way { entrance, points: way.reversed() }) }
  }

  ways
}

spec fn runs_along(lane: Lane, ways: [Way]) -> Bool {
  any way in ways {
    every point in lane.path { way.points.has(point) }
  }
}

fn lanes_along(ways: [Way], fences: [Segment], walls: [Segment], far_corner: Point) -> List<Lane> {
  claim every lane in result { runs_along(lane, ways) }
  claim all_have_room(result.flat_map(lane => lane.spots), fences)
  claim every lane in result {
    every spot in lane.spots {
      spot.is_outside_station(walls) and spot.is_on_site(far_corner)
    }
  }

  claim every lane in result {
    every spot in lane.spots { stands_by(spot, lane.path, fences) }
  }

  // A side of one lane also serves the next, which may be too short to have one of its own.
  wall_sides = ways.flat_map(way => sides.walls_beside(way.points, fences, walls))
  var lanes = List<Lane>(), taken = List<Spot>()
  for stretch in merges.stretches(ways) {
    invariant identical(taken, lanes.flat_map(lane => lane.spots)) and all_have_room(taken, fences)

    path = ways[stretch.ways[0]].points[stretch.from..stretch.to + 1]
    entrances = stretch.ways.map(way => ways[way].entrance)
    own_spots = spots.fill(edit taken, path, fences, walls, wall_sides, far_corner)
    lanes.push(Lane { entrances, into: stretch.into, path, spots: own_spots })
  }

  lanes
}

pub fn Maze.capacity(self) -> Int { @lanes.sum(lane => lane.spots.size) }

// The lanes that take turns at the back of a lane, or at the lift if `lane` is none.
pub fn Maze.feeders(self, lane: Size?) -> List<Size> { @lanes_where(it => it.into == lane) }

// The lanes that someone passes through, from the gate back to their entrance.
pub fn Maze.lanes_from(self, entrance: Size) -> List<Size> {
  @lanes_where(it => it.entrances.has(entrance))
}

fn Maze.lanes_where(self, is_wanted: fn(Lane) -> Bool) -> List<Size> {
  var found = List<Size>()
  for index, lane in @lanes {
    if is_wanted(lane) { found.push(index) }
  }

  found
}

pub fn Lane.starts_at_merge(self) -> Bool { @entrances.size > 1 }

pub fn Lane.back(self) -> Point { @path[@path.size - 1] }
