import ./crowd
import ./helpers {
  Sketch, at, comb, halves, is_in_wall, is_off_site, line, plain_lane, run_of, scattered, site,
  small_lane, with_fences,
}
import ./layout { Entrance }
import ./snow { Snow }

fn capacity(layout: Layout) -> Int { survey(layout).capacity() }

test "a straight lane holds its whole rows times the people abreast" {
  expect [0.5, 1.0, 1.5, 2.0, 2.5, 3.0].map(width => capacity(small_lane(width, 9)))
    == [0, 5, 10, 10, 15, 20]
  expect capacity(small_lane(1.5, 8.5)) == 8
  expect capacity(small_lane(1.5, 1.5)) == 0
}

test "a slanting lane holds as many as a straight one of its size" {
  // It's 2.12 m wide and about 10 m long, which is five rows of two.
  slanting = Layout {
    fences: [line(1, 0, 9, 8), line(4, 0, 10.5, 6.5)],
    gates: [line(1, 0, 4, 0)],
    entrances: [Entrance { sign: :a, line: line(9, 8, 10.5, 6.5) }],
  }

  expect capacity(slanting) == 10
}

test "a lane that's pinched or fenced off holds nobody, even where it's wide" {
  expect capacity(with_fences(small_lane(2, 9), [line(4, 1, 5.5, 1)])) == 0
  expect capacity(with_fences(small_lane(2, 9), [line(4, 1, 6, 1)])) == 0
  expect capacity(Layout { ..small_lane(2, 9), gates: [] }) == 0
}

test "a dead end off a lane adds nothing" {
  expect capacity(comb(0, 0, 0).without(:entrance(0)))
    == capacity(with_fences(comb(0, 0, 0), [line(7, 3.5, 7, 4.5)]))
}

test "open snow isn't a lane" {
  expect capacity(Layout { ..small_lane(2, 9), fences: [] }) == 0
  expect capacity(small_lane(2, 9).without(:fence(0))) == 0
}

test "nobody turns toward a narrow gate with their skis in the wall" {
  bend = run_of([(4, 0), (4, 4.5), (20, 4.5)]) + run_of([(8, 0), (8, 1), (20, 1)])
  for layout in [
    site(bend, [line(20, 4.5, 20, 1)], gate: line(5, 0, 6, 0)),
    Layout { ..small_lane(2, 9), gates: [line(5, 0, 6, 0)] },
  ] {
    standing = survey(layout).lanes[0].spots
    expect standing.size > 0 and standing.filter(spot => is_in_wall(layout, spot)) == []
  }
}

test "lanes end where they merge" {
  maze = survey(comb(0, 0, 0))

  // The lane between the merges is 4 m long, but the tips of A's first skier take up half a meter.
  expect maze.lanes.map(lane => (lane.entrances, lane.into, lane.spots.size))
    == [([0, 1, 2], none, 2), ([0], 0, 3), ([1, 2], 0, 1), ([1], 2, 2), ([2], 2, 3)]
  expect maze.lanes[0].back().distance_to(at(7.5, 4)) <= 50.0
  expect maze.feeders(none) == [0] and maze.feeders(2) == [3, 4]
  expect maze.lanes_from(1) == [0, 2, 3]
}

fn fenced_in(layout: Layout) -> Layout {
  with_fences(layout, [line(0, 0, 0, 9), line(4.5, 9, 7.5, 9), line(9, 7.5, 9, 0)])
}

test "an entrance has lanes just when it's open, and no fence parts a spot from its path" (
  sketches: List<Sketch>,
) {
  set_time_limit(120s)
  layout = each(scattered(sketches), fenced_in(scattered(sketches)))
  maze = survey(layout)
  for entrance, route in maze.routes {
    expect maze.lanes_from(entrance).is_empty() == (route is not :open(_))
  }

  for lane in maze.lanes {
    joined = Snow(Terrain(layout), layout.far_corner(), lane.path[0]).points
    for spot in lane.spots {
      if is_seen(spot, lane.path, 300, layout) { continue }

      // Only snow that's fenced in has people who are farther off.
      expect is_seen(spot, joined, 51, layout)
      expect joined.all(point => 0 < point.x < 1000 and point.y < 1000)
    }
  }
}

fn is_seen(spot: Spot, points: [Point], within: F64, layout: Layout) -> Bool {
  sights = points.map(point => Segment { from: point, to: spot.line.middle() })
  sights.any(
    sight => sight.length() <= within and layout.fences.all(fence => fence.keeps_from(sight, 1))
  )
}

test "nobody is in the wall, in a lane or on the slope" (sketches: List<Sketch>, door: Sketch) {
  set_time_limit(120s)
  var layout = scattered(sketches)
  layout.entrances[0].line = door.segment(scale: 100)
  if not layout.is_sound() { return }
  in_lanes = survey(layout).lanes.flat_map(lane => lane.spots)
  on_slope = crowd.slopes(layout, [true, true, true]).flat_map(it => it)
  expect (in_lanes + on_slope).filter(spot => is_in_wall(layout, spot)) == []
}

test "a lane that rounds the corner of the station keeps out of its wall, and on the site" {
  // If the fence on the left ends 3 m from the station, the corner is open snow.
  (fence_ends, holds) = each((3.0, 0), (1.0, 2))
  fences = [line(1.5, 3, 3, 1.5), line(0, 4.5, 0, fence_ends)]
  layout = site(fences, [line(3, 1, 1, 1)], gate: line(1.5, 0, 3, 0))
  standing = survey(layout).lanes[0].spots
  expect standing.size == holds
  expect standing.filter(spot => is_in_wall(layout, spot) or is_off_site(layout, spot)) == []
}

test "a row stops at the edge of the site, where no fence closes it" {
  // Of the 13 who'd fit without an edge, two would be beyond it.
  left = site([line(2.5, 3, 32, 3)], [line(14, 9, 16, 9)])
  right = site([line(0, 3, 29.5, 3)], [line(16, 9, 18, 9)], gate: line(26, 0, 28, 0))
  for layout in [left, right] {
    standing = survey(layout).lanes[0].spots
    expect standing.size == 11 and standing.filter(spot => is_off_site(layout, spot)) == []
  }
}

test "a lane that's fenced along the edges of the site loses nobody to them" {
  expect capacity(Layout { ..small_lane(1.5, 11, x: each(0.0, 10.5)), depth: 11 }) == 12
}

test "nobody who's counted is off the site" (sketches: List<Sketch>, door: Sketch) {
  set_time_limit(120s)
  var layout = scattered(sketches)
  layout.entrances[0].line = door.segment(scale: 150)
  if not layout.is_sound() { return }
  standing = survey(layout).lanes.flat_map(lane => lane.spots)
  expect standing.filter(spot => is_off_site(layout, spot)) == []
}

test "a wide lane stands nobody in the empty one beside it" {
  standing = survey(with_fences(small_lane(3, 9), [line(8, 0, 8, 9)])).lanes[0].spots
  expect standing.size == 20 and standing.all(spot => 400 < spot.line.middle().x < 700)
}

fn along_ways(layout: Layout) -> List<Spot> {
  rows_along_ways(layout, Terrain(layout), survey(layout).routes).flat_map(lane => lane.spots)
}

// These are in half meters.
type Width = Int where 2 <= it <= 12
type Slant = Int where -8 <= it <= 4

test "a plain lane has just the rows along its way, or no fewer people if it slants" (
  width: Width,
  slant: Slant,
) {
  set_time_limit(120s)
  wide = halves(width)
  layout = Layout { ..plain_lane(wide, 11, x: 4, aside: halves(slant)), width: 12, depth: 12 }
  expect capacity(layout) >= along_ways(layout).size

  straight = small_lane(wide, 11)
  expect survey(straight).lanes.flat_map(lane => lane.spots) == along_ways(straight)
}

test "a pen with any fences in it holds at least the rows along its ways, and isn't overfull" (
  sketches: List<Sketch>,
) {
  set_time_limit(120s)
  layout = fenced_in(scattered(sketches))
  expect survey(layout).shortcut is none

  // It has just under 80 m² of snow.
  expect along_ways(layout).size <= capacity(layout) <= 59
}
