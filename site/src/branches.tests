import test_tabs { css }
import ./helpers {
  at, comb, detour, halves, line, pen, plain_lane, run_of, side_lane, site, straight_rows,
  turnstiles, with_fences,
}
import ./layout { Layout }
import ./maze { survey }
import ./pages { open_layout }

// What each branch holds, from left to right.
fn in_branches(layout: Layout) -> List<Int> {
  survey(layout).branches.sorted_by(branch => branch.middle).map(branch => branch.spots.size)
}

test "the plan shows what each branch holds, and its lane's total away from them" with test_tabs {
  tab = open_layout(side_lane(900))
  expect tab.texts(css(".branch-tag")) == ["5", "5", "5", "5"]
  for x in [1050, 1150, 1250, 1350] {
    expect tab.count(css(".branch-tag[transform='translate({x} 450)']")) == 1
  }

  expect tab.texts(css(".lane-tag")) == ["35", "16"]
  expect tab.count(css(".lane-tag[transform='translate(1200 1175)']")) == 1
}

test "a fork that rejoins has two branches, and no merge" {
  layout = with_fences(plain_lane(3, 9), [line(11.5, 2, 11.5, 7)])
  expect in_branches(layout) == [6, 6] and survey(layout).lanes.size == 1
}

test "a branch's bends are part of it" {
  maze = survey(detour())
  long = maze.branches.max_by(branch => branch.spots.size) else panic("it has branches")
  for corner in [at(21, 3), at(21, 11)] {
    expect maze.lanes[0].spots.all(
      spot => spot.line.middle().distance_to(corner) > 600.0 or long.spots.has(spot)
    )
  }

  expect maze.branches.size == 2 and long.spots.all(spot => spot.line.middle().x > 1200)
}

test "a lane that forks along the wall has two branches" {
  fences = run_of([(4, 0), (4, 1.5), (15, 1.5), (15, 9)])
    + run_of([(28, 0), (28, 1.5), (17, 1.5), (17, 9)])
  gates = [line(4, 0, 5.5, 0), line(26.5, 0, 28, 0)]
  expect in_branches(Layout { ..site(fences, [line(15, 9, 17, 9)]), gates }) is [10..=12, 10..=12]
}

test "a merge, a plain pen and a blind branch aren't shown as branches" {
  expect in_branches(comb(0, 0, 0)) == []
  two_gates = [line(10, 0, 11, 0), line(21, 0, 22, 0)]
  expect in_branches(Layout { ..pen(12, 9, two_gates[0]), gates: two_gates }) == []
  expect in_branches(with_fences(turnstiles(), [line(10, 2, 11, 2)])) == [5, 5, 5]
}

// This is in half meters.
type Width = Int where 1 <= it <= 8

test "each of a row of branches holds what a lane of its size does" (widths: [Width; 4]) {
  set_time_limit(120s)
  if widths.count(width => width > 1) < 2 { return }
  whole = halves(widths.sum())
  var layout = Layout { ..plain_lane(whole, 13), width: 27, depth: 14 }
  var x = 10.0
  for width in widths[..3] {
    x += halves(width)
    layout.fences.push(line(x, 0, x, 9))
  }

  expect in_branches(layout)
    == widths.filter(width => width > 1).map(width => straight_rows(halves(width), 9))
}
