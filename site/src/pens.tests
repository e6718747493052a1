import test_tabs { css }
import ./examples { Example }
import ./forecast { Forecast }
import ./helpers {
  detour, halves, holds, line, pen, plain_lane, run_of, side_lane, side_pocket, site, straight_rows,
  turnstiles, two_pens, with_fences,
}
import ./maze { survey }
import ./pages { open_layout, totals }
import ./plan { Plan }

fn standing(layout: Layout) -> List<Spot> { survey(layout).lanes.flat_map(lane => lane.spots) }

fn middles(layout: Layout) -> List<Point> { standing(layout).map(spot => spot.line.middle()) }

test "every turnstile lane fills, and so does the pen behind them" with test_tabs {
  in_branches = middles(turnstiles()).filter(middle => middle.y < 900)
  expect [10, 11, 12, 13].map(x => in_branches.count(middle => middle.x / 100 == x)) == [5, 5, 5, 5]
  expect holds(side_lane(900)) == [35, 16]

  tab = open_layout(turnstiles())
  expect totals(tab) == ["35", "2,400", "29", "24"]
  expect tab.texts(css(".spill"))[0].starts_with("Up to 265 on the slope")
}

test "a blind or pinched branch stays empty" {
  found = middles(with_fences(side_lane(900), [line(10, 2, each(11.0, 10.5), 2)]))
  expect found.size == 45 and not found.any(middle => middle.x < 1100 and middle.y < 800)
}

test "a side pocket stays empty" {
  found = middles(side_pocket(2, 6))
  expect found.size == 12 and found.all(middle => middle.x <= 1300)
}

// A lane of 2 m has a dead end of 4 m by 12 m beside it.
fn beside_dead_end(more: [Segment]) -> Layout {
  fences = [line(10, 0, 10, 18), line(12, 0, 12, 12), line(16, 0, 16, 18)] + more
  site(fences, [line(10, 18, 16, 18)], gate: line(10, 0, 12, 0))
}

test "a dead end stays empty with a divider in it, even one that crosses its mouth" {
  found = middles(beside_dead_end([
    each(line(14, 2, 14, 12), line(14, 2, 14, 14), line(14, 11.5, 14, 12.5)),
  ]))
  expect 26 <= found.size <= 38 and not found.any(middle => middle.x > 1200 and middle.y < 1000)
  expect holds(beside_dead_end([])) == [34]
}

test "the lanes round a divider fill if they lead on, and so does the long way round an island" {
  divided = beside_dead_end([line(14, 2, 14, 12)])
  expect holds(Layout { ..divided, gates: divided.gates + [line(12, 0, 16, 0)] }) == [67]

  fences = run_of([(10, 0), (10, 14)])
    + run_of([(12, 0), (12, 2), (22, 2), (22, 12), (12, 12), (12, 14)])
    + run_of([(12, 4), (20, 4), (20, 10), (12, 10), (12, 4)])
  expect holds(site(fences, [line(10, 14, 12, 14)], gate: line(10, 0, 12, 0))) == [42]
}

test "a loop is judged by its bay, unless skiers can't get right round its divider" {
  island = run_of([(12, 7), (20, 7), (20, 9), (12, 9), (12, 7)])
  expect middles(with_fences(side_pocket(6, 10), island)).all(middle => middle.x < 1300)
  expect middles(beside_dead_end([line(14, 2, 14, 18)])).any(it => it.x > 1200 and it.y < 300)
}

test "a lane keeps the rows that swing into a wide blind branch, and gains nobody from it" {
  layout = side_pocket(5, 12)
  with_gap = layout.without(:fence(3))
  expect survey(with_gap).shortcut is not none and standing(layout) == standing(with_gap)
  expect middles(layout).count(middle => middle.x > 1300) == 2
}

test "forks, pens, funnels and steps fill" {
  expect holds(with_fences(plain_lane(3, 9), [line(11.5, 2, 11.5, 7)])) is [18..=20]
  expect holds(pen(6, 9, line(10, 0, 11.5, 0))) is [36..=40]

  funnel = run_of([(14, 0), (14, 2), (9, 14)]) + run_of([(18, 0), (18, 2), (23, 14)])
  expect holds(site(funnel, [line(9, 14, 23, 14)], gate: line(14, 0, 18, 0))) is [59..=85]

  wide_step = run_of([(4, 0), (4, 4), (8, 4), (8, 14)]) + [line(12, 0, 12, 14)]
  expect holds(site(wide_step, [line(8, 14, 12, 14)], gate: line(4, 0, 8, 0))) is [41..=53]
}

test "a pen of 7 m by 9 m holds five rows of nine" {
  found = middles(plain_lane(7, 9))
  expect found.map(middle => middle.y) == List.filled_by(45, place => 90 + place / 9 * 180)
}

test "the largest pen holds the whole rush" {
  set_time_limit(120s)
  fenced =
    site([line(1, 0, 1, 45), line(47, 0, 47, 45)], [line(1, 45, 47, 45)], gate: line(22, 0, 26, 0))
  layout = Layout { ..fenced, width: 48, depth: 48 }
  maze = survey(layout)
  expect 1373 <= maze.capacity() <= 1533
  expect Forecast(Plan(layout), maze).outlooks[0].spill is none
}

test "a pen with a hole holds nobody, and the one beside it still fills" {
  expect holds(two_pens()) == [0, 45] and survey(two_pens()).shortcut is not none
  expect holds(with_fences(two_pens(), [line(17, 4, 17, 6)])) == [45, 45]
}

test "with the gap in Three faults fenced, its closed lanes stay empty" {
  layout = with_fences(Example.three_faults.plan().layout, [line(13, 1.5, 15, 1.5)])
  expect survey(layout).routes is [:too_narrow(_, _), :open(_), :no_gate]
  found = middles(layout)
  expect found.size >= 48
  expect not found.any(it => (it.x < 700 and it.y > 900) or (it.x > 1900 and it.y > 800))
}

// These are in half meters.
type Width = Int where 2 <= it <= 20
type Length = Int where 4 <= it <= 20
type Little = Int where 0 <= it <= 8

// It holds nine tenths of `in_rows`, has 1.35 m² for everyone, and nobody faces down the slope.
fn expect_full(layout: Layout, in_rows: Int, square_meters: F64) {
  found = standing(Layout { ..layout, width: 25, depth: 15 })
  expect found.size * 10 >= in_rows * 9
  expect F64(found.size) * 1.35 <= square_meters + 1e-9
  expect found.all(spot => spot.line.span().y <= 25)
}

test "a pen is full, wherever its gate is" (
  width: Width,
  length: Length,
  gate: Width,
  aside: Width,
) {
  set_time_limit(120s)
  (wide, long, opening) = (halves(width), halves(length), halves(min(gate, width)))
  left = 10.0 + min(halves(aside - 2), wide - opening)
  expect_full(
    pen(wide, long, line(left, 0, left + opening, 0)),
    straight_rows(wide, long),
    wide * long,
  )
}

test "a funnel is full" (gate: Width, length: Length, to_left: Little, to_right: Little) {
  set_time_limit(120s)
  (neck, long, flare) = (halves(gate), halves(length), halves(to_left + to_right))
  (left, right) = (10.0 - halves(to_left), 10.0 + neck + halves(to_right))
  fences = [line(10, 0, left, long), line(10.0 + neck, 0, right, long)]
  abreast = List.filled_by(
    straight_rows(0.75, long),
    row => straight_rows(neck + flare * 1.8 * F64(row) / long, 1.8),
  )
  layout = site(fences, [line(left, long, right, long)], gate: line(10, 0, 10.0 + neck, 0))
  expect_full(layout, abreast.sum(), (neck + flare / 2.0) * long)
}

test "a step is full" (width: Width, longer: Little) {
  set_time_limit(120s)
  (wide, long) = (halves(width), 11.0 + halves(longer))
  (inner, outer) = (4.0 + wide, 4.0 + 2.0 * wide)
  fences = run_of([(4, 0), (4, wide), (inner, wide), (inner, long)]) + [line(outer, 0, outer, long)]
  layout = site(fences, [line(inner, long, outer, long)], gate: line(4, 0, inner, 0))
  expect_full(layout, straight_rows(wide, long) + straight_rows(wide, wide), wide * (long + wide))
}

test "a plain lane that slants fills" {
  expect holds(plain_lane(6, 9, aside: each(0.5, -0.5))) is [32..=40]
  expect holds(plain_lane(6.5, 14, aside: 6)) is [45..=67]
  expect holds(plain_lane(4.5, 9, aside: 0.5)) is [23..=30]
  expect holds(plain_lane(3, 9, aside: 0.5)) is [14..=20]
  expect [6.0, 4.5, 3.0].map(width => holds(plain_lane(width, 9))) == [[40], [30], [20]]
}

// These are in half meters.
type Long = Int where 4 <= it <= 44
type Aside = Int where -16 <= it <= 16

test "a plain lane is full at any slant, however long and narrow it is" (
  width: Width,
  length: Long,
  aside: Aside,
) {
  set_time_limit(120s)
  (wide, long, lean) = (halves(width), halves(length), halves(aside))
  square_width = wide * long / long.hypot(lean)

  // On a slant, the lattice may find a narrower one too tight.
  if square_width < 1.3 { return }

  // Rows may face the station, or stand in files along the slant, which each lose a place to it.
  facing_station = straight_rows(max(wide - 1.8 * lean.abs() / long, 0.0), long)
  in_files =
    straight_rows(square_width, max(long.hypot(lean) - 0.75 * lean.abs() / long - 1.8, 0.0))
  found = survey(Layout { ..plain_lane(wide, long, aside: lean), width: 28, depth: 23 }).capacity()
  expect (found + 1) * 10 >= max(facing_station, in_files) * 9
  expect F64(found) * 1.35 <= wide * long + 1e-9
}

test "people turn toward a narrow gate" {
  for spot in standing(pen(14, 12, line(10, 0, 12, 0))) {
    to_gate = Vector.of(spot.line.middle()).way_to(line(10, 0, 12, 0)).unit()
    expect Vector.of(spot.line.span()).unit().dot(to_gate) > 0.4
  }
}

test "people face forward all round a long branch" {
  // The legs run right, up and left, and these are their parts away from the corners.
  found = standing(detour())
  for (leg, x, y) in [
    (line(13, 11, 19, 11), 130, 0), (line(21, 5, 21, 9), 0, -130), (line(14, 3, 19, 3), -130, 0),
  ] {
    in_leg = found.filter(spot => not leg.is_clear_of(spot.line.middle(), 70))
    expect in_leg.size >= 4 and in_leg.all(spot => spot.line.span() == Point { x, y })
  }
}

test "a branch on a slant fills" {
  // Each is 1.4 m wide and 11 m long.
  fences = [10.0, 12.0, 14.0].flat_map(x => run_of([(x, 0), (x, 2), (x + 8.0, 10)]))
    + [line(18, 10, 18, 14), line(22, 10, 22, 14)]
  found = middles(site(fences, [line(18, 14, 22, 14)], gate: line(10, 0, 14, 0)))
  slanting = found.filter(middle => 200 < middle.y < 1000)
  expect slanting.count(it => it.x - it.y < 1000) >= 5
    and slanting.count(it => it.x - it.y > 1000) >= 5
}

test "a funnel that whole rows just fit is full" {
  // They're rows of 1, 1, 2, 5 and 8, where staggered files would hold 15.
  fences = run_of([(14, 0), (14, 3), (9.5, 9)]) + run_of([(15, 0), (15, 3), (18, 9)])
  expect_full(site(fences, [line(9.5, 9, 18, 9)], gate: line(14, 0, 15, 0)), 17, 31.5)
}

test "a shallow pen with a narrow entrance is full" {
  fences = run_of([(10, 0), (10, 4), (10.5, 4)]) + run_of([(22, 0), (22, 4), (12.5, 4)])
  expect_full(site(fences, [line(10.5, 4, 12.5, 4)], gate: line(16, 0, 20, 0)), 32, 48)
}

test "nobody stands sideways across the mouths of the turnstiles" {
  in_funnel =
    standing(Example.four_turnstiles.plan().layout).filter(spot => spot.line.middle().x < 1800)
  expect in_funnel.size > 30 and in_funnel.all(spot => spot.line.span().y < -100)
}
