import ./helpers {
  at, detour, halves, line, line_in_halves, pen, run_of, side_pocket, site, snow_of, turnstiles,
  with_fences,
}
import ./layout { Layout }

fn blind_points(layout: Layout) -> List<Point> {
  snow = snow_of(layout)
  bounds = (layout.lines() + layout.station_walls()).filter(it => snow.borders(it))
  var blind = List<Point>()
  for node, depth in blind_depths(snow, bounds, [layout.entrances[0].line]) {
    if depth is not none { blind.push(snow.points[node]) }
  }

  blind
}

// The top left and bottom right corners of all the snow that's blind.
fn blind_part(layout: Layout) -> (Point, Point)? {
  blind = blind_points(layout)
  (xs, ys) = (blind.map(point => point.x), blind.map(point => point.y))
  (Point { x: try xs.min(), y: try ys.min() }, Point { x: try xs.max(), y: try ys.max() })
}

test "a turnstile lane that's shut or pinched is blind up to its mouth, and the pen isn't" {
  layout = with_fences(turnstiles(), [line(10, 2, each(11.0, 10.5), 2)])
  expect blind_part(layout) == (at(10.5, 2.5), at(10.5, 8.75))
}

test "a branch that leads on isn't blind, however far round it goes" {
  expect blind_part(turnstiles()) is none and blind_part(detour()) is none
}

// These are in half meters.
type Width = Int where 2 <= it <= 14
type Depth = Int where 3 <= it <= 30

test "a side pocket is blind just when it's deeper than the square of half its mouth" (
  width: Width,
  depth: Depth,
) {
  set_time_limit(120s)
  (wide, deep) = (halves(width), halves(depth))
  expect blind_part(side_pocket(wide, deep))
    == if deep > (wide / 2.0) * (wide / 2.0) {
      some((at(12.25, 5.5), at(11.5 + deep, 4.5 + wide)))
    } else {
      none
    }
}

test "a four-sided pen has no blind part, however narrow its gate and its entrance are" {
  fences = run_of([(1, 0), (1, 4), (15, 4)]) + run_of([(31, 0), (31, 4), (17, 4)])
  expect blind_part(site(fences, [line(15, 4, 17, 4)], gate: line(15, 0, 17, 0))) is none
  expect blind_part(pen(20, 2, line(10, 0, 11, 0))) is none
}

test "a lane that runs on past its gate is blind from there" {
  fences = run_of([(4, 0), (4, 2), (24, 2)])
  expect blind_part(site(fences, [line(24, 2, 24, 0)], gate: line(12, 0, 14, 0)))
    == (at(4.5, 0.5), at(11.75, 1.5))
}

test "a whole pen is blind if its one opening is narrow, even with a fence to go round in it" {
  fences = run_of([(10, 0), (10, 12)])
    + run_of([(12, 0), (12, 5)])
    + run_of([(12, 7), (12, 12), (22, 12), (22, 0)])
    + [line(15, 6, 19, 6)]
  expect blind_part(site(fences, [line(10, 12, 12, 12)], gate: line(10, 0, 12, 0)))
    == (at(12.25, 0.5), at(21.5, 11.5))
}

// Each has a dead end whose mouth is 4 m wide, from 12 to 16 across at 12 down. A bay has posts
// along its side, and a cup stands free in a pen, so that skiers can get round that too.
type Pocket = bay | cup

fn Pocket.layout(self) -> Layout {
  fences = match self {
    :bay => run_of([(12, 0), (12, 6), (12, 9), (12, 11), (12, 12)]) + [line(16, 0, 16, 16)]
    :cup => run_of([(12, 12), (12, 3), (16, 3), (16, 12)]) + [line(18, 0, 18, 16)]
  }

  entrance = line(10, 16, if self is :bay { 16.0 } else { 18.0 }, 16)
  layout = site(fences + [line(10, 0, 10, 16)], [entrance], gate: line(10, 0, 12, 0))
  Layout { ..layout, width: 19, depth: 17 }
}

// These are in half meters, and keep 1 m from the sides of a pocket.
type Across = Int where 26 <= it <= 30
type Down = Int where 8 <= it <= 29
data Loose { x1: Across, y1: Down, x2: Across, y2: Down }

test "fences that skiers can get right round never make a dead end less blind" (
  pocket: Pocket,
  loose: List<Loose>,
) {
  set_time_limit(120s)
  fences = loose[..min(loose.size, 4)]
    .map(it => line_in_halves(it.x1, it.y1, it.x2, it.y2))
    .filter(fence => fence.from != fence.to)
  (before, layout) = (blind_points(pocket.layout()), with_fences(pocket.layout(), fences))
  (snow, after) = (snow_of(layout), Set.of(blind_points(layout)))
  expect before.has(at(14, 11.75))
  expect before.filter(point => snow.has(point) and not after.has(point)) == []
}
