import ./helpers {
  at, detour, line, pen, run_of, side_pocket, site, snow_of, turnstiles, with_fences,
}
import ./layout { Layout }

// The top left and bottom right corners of all the snow that's blind.
fn blind_part(layout: Layout) -> (Point, Point)? {
  snow = snow_of(layout)
  bounds = (layout.lines() + layout.station_walls()).filter(it => snow.borders(it))
  var blind = List<Point>()
  for node, depth in blind_depths(snow, bounds, [layout.entrances[0].line]) {
    if depth is not none { blind.push(snow.points[node]) }
  }

  (xs, ys) = (blind.map(point => point.x), blind.map(point => point.y))
  (Point { x: try xs.min(), y: try ys.min() }, Point { x: try xs.max(), y: try ys.max() })
}

test "a turnstile lane that's shut or pinched is blind up to its mouth, and the pen isn't" {
  layout = with_fences(turnstiles(), [line(10, 2, each(11.0, 10.5), 2)])
  expect blind_part(layout) == (at(10.5, 2.5), at(10.5, 8.75))
}

test "a branch that leads on isn't blind, however far round it goes" {
  expect blind_part(turnstiles()) is none and blind_part(detour()) is none
}

// These are in half meters.
type Width = Int where 2 <= it <= 14
type Depth = Int where 3 <= it <= 30

test "a side pocket is blind just when it's deeper than the square of half its mouth" (
  width: Width,
  depth: Depth,
) {
  set_time_limit(120s)
  (wide, deep) = (F64(width) / 2.0, F64(depth) / 2.0)
  expect blind_part(side_pocket(wide, deep))
    == if deep > (wide / 2.0) * (wide / 2.0) {
      some((at(12.25, 5.5), at(11.5 + deep, 4.5 + wide)))
    } else {
      none
    }
}

test "a four-sided pen has no blind part, however narrow its gate and its entrance are" {
  fences = run_of([(1, 0), (1, 4), (15, 4)]) + run_of([(31, 0), (31, 4), (17, 4)])
  expect blind_part(site(fences, [line(15, 4, 17, 4)], gate: line(15, 0, 17, 0))) is none
  expect blind_part(pen(20, 2, line(10, 0, 11, 0))) is none
}

test "a lane that runs on past its gate is blind from there" {
  fences = run_of([(4, 0), (4, 2), (24, 2)])
  expect blind_part(site(fences, [line(24, 2, 24, 0)], gate: line(12, 0, 14, 0)))
    == (at(4.5, 0.5), at(11.75, 1.5))
}

test "a whole pen is blind if its one opening is narrow, even with a fence to go round in it" {
  fences = run_of([(10, 0), (10, 12)])
    + run_of([(12, 0), (12, 5)])
    + run_of([(12, 7), (12, 12), (22, 12), (22, 0)])
    + [line(15, 6, 19, 6)]
  expect blind_part(site(fences, [line(10, 12, 12, 12)], gate: line(10, 0, 12, 0)))
    == (at(12.25, 0.5), at(21.5, 11.5))
}
