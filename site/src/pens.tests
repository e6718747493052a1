import test_tabs { css }
import ./examples { Example }
import ./forecast { Forecast }
import ./helpers {
  line, pen, run_of, side_lane, side_pocket, site, turnstiles, two_pens, with_fences,
}
import ./maze { survey }
import ./pages { open_layout, totals }
import ./plan { Plan }

fn standing(layout: Layout) -> List<Spot> { survey(layout).lanes.flat_map(lane => lane.spots) }

fn middles(layout: Layout) -> List<Point> { standing(layout).map(spot => spot.line.middle()) }

fn holds(layout: Layout) -> List<Int> { survey(layout).lanes.map(lane => lane.spots.size) }

test "every turnstile lane fills, and so does the pen behind them" with test_tabs {
  in_branches = middles(turnstiles()).filter(middle => middle.y < 900)
  expect [10, 11, 12, 13].map(x => in_branches.count(middle => middle.x / 100 == x)) == [5, 5, 5, 5]
  expect holds(side_lane(900)) == [35, 16]

  tab = open_layout(turnstiles())
  expect totals(tab) == ["35", "2,400", "29", "24"]
  expect tab.texts(css(".spill"))[0].starts_with("Up to 265 on the slope")
}

test "a blind or pinched branch stays empty" {
  found = middles(with_fences(side_lane(900), [line(10, 2, each(11.0, 10.5), 2)]))
  expect found.size == 46 and not found.any(middle => middle.x < 1100 and middle.y < 800)
}

test "a side pocket stays empty" {
  found = middles(side_pocket(2, 6))
  expect found.size == 12 and found.all(middle => middle.x <= 1300)
}

test "forks, pens, funnels and steps fill" {
  expect holds(with_fences(pen(3, 9, line(10, 0, 13, 0)), [line(11.5, 2, 11.5, 7)])) is [18..=20]
  expect holds(pen(6, 9, line(10, 0, 11.5, 0))) is [36..=40]

  funnel = run_of([(14, 0), (14, 2), (9, 14)]) + run_of([(18, 0), (18, 2), (23, 14)])
  expect holds(site(funnel, [line(9, 14, 23, 14)], gate: line(14, 0, 18, 0))) is [59..=85]

  wide_step = run_of([(4, 0), (4, 4), (8, 4), (8, 14)]) + [line(12, 0, 12, 14)]
  expect holds(site(wide_step, [line(8, 14, 12, 14)], gate: line(4, 0, 8, 0))) is [41..=53]
}

test "a pen of 7 m by 9 m holds five rows of nine" {
  found = middles(pen(7, 9, line(10, 0, 17, 0)))
  expect found.map(middle => middle.y) == List.filled_by(45, place => 90 + place / 9 * 180)
}

test "the largest pen holds the whole rush" {
  set_time_limit(120s)
  fenced =
    site([line(1, 0, 1, 45), line(47, 0, 47, 45)], [line(1, 45, 47, 45)], gate: line(22, 0, 26, 0))
  layout = Layout { ..fenced, width: 48, depth: 48 }
  maze = survey(layout)
  expect 1373 <= maze.capacity() <= 1533
  expect Forecast(Plan { layout }, maze).outlooks[0].spill is none
}

test "a pen with a hole holds nobody, and the one beside it still fills" {
  expect holds(two_pens()) == [0, 45] and survey(two_pens()).shortcut is not none
  expect holds(with_fences(two_pens(), [line(17, 4, 17, 6)])) == [45, 45]
}

test "with the gap in Three faults fenced, its closed lanes stay empty" {
  layout = with_fences(Example.three_faults.plan().layout, [line(13, 1.5, 15, 1.5)])
  expect survey(layout).routes is [:too_narrow(_, _), :open(_), :no_gate]
  found = middles(layout)
  expect found.size >= 48
  expect not found.any(it => (it.x < 700 and it.y > 900) or (it.x > 1900 and it.y > 800))
}
