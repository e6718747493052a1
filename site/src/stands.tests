import test_tabs { css }
import ./crowd
import ./helpers { detour, line, run_of, shared_pen, site, turnstiles }
import ./maze { survey }
import ./pages { open_layout, totals }
import ./plan { Plan }
import ./rush { Rush, minute }

// Where people are drawn in the lanes, so many seconds into the rush.
fn drawn(layout: Layout, seconds: Size) -> List<Point> {
  maze = survey(layout)
  queues = Rush.at(Plan(layout), maze, seconds * 1000).queues
  crowd.figures(layout, maze, [], queues).map(figure => figure.spot.line.middle())
}

test "the rush fills the turnstile lanes side by side, from the front" {
  for rows in 1..=5 {
    found = drawn(turnstiles(), Size(rows * 24))
    expect [10, 11, 12, 13].all(x => found.count(middle => middle.x / 100 == x) == rows)
    expect found.all(middle => middle.y < rows * 180)
  }
}

test "two minutes in, 20 are waiting and none is on the slope" with test_tabs {
  tab = open_layout(turnstiles())
  tab.type("Time into the rush", "120")
  expect tab.has_text(css(".moment"), "20 waiting, 0 on the slope")
    and tab.count(css(".skier")) == 20
}

test "a long branch and a short one both fill before the lane behind their fork does" {
  all = survey(detour()).lanes[0].spots.map(spot => spot.line.middle())
  ahead = all.count(middle => middle.y < 1250)
  expect ahead < all.size and all[..ahead].all(middle => middle.y < 1250)

  half = all[..ahead / 2]
  expect half.any(it => it.x > 1500) and half.any(it => it.x < 1200 and it.y > 400)
}

test "a branch counts toward the lane that it forks from, though it rejoins past a merge" {
  // B joins from the left at 7 down, between the two ends of A's long branch.
  fences =
    detour().fences[1..] + run_of([(10, 0), (10, 6), (4, 6)]) + run_of([(4, 8), (10, 8), (10, 16)])
  layout = site(fences, [line(10, 16, 12, 16), line(4, 6, 4, 8)], gate: line(10, 0, 12, 0))
  in_branch = survey(layout).lanes
    .map(lane => (lane.entrances, lane.spots.count(spot => spot.line.middle().x > 1300)))
  expect in_branch is [([0, 1], 0), ([0], 24..=30), ([1], 0)]
}

test "the lanes of a shared pen add up, in the table and on the setup plan" with test_tabs {
  tab = open_layout(shared_pen(3000))
  tab.click("Lanes")
  expect tab.texts(css("tbody td:nth-child(1)")) == ["A+C", "A", "C", "B"]
  expect tab.texts(css("tbody td:nth-child(3)")) == ["0", "17", "16", "16"]
    and totals(tab)[0] == "49"
  tab.click("Setup plan")
  expect tab.texts(css(".counts dd"))[6] == "49"
}
