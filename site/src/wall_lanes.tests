// Lanes that have a fence on one side and the station's wall on the other.
import test_tabs { css }
import ./geometry { Segment }
import ./helpers { is_in_wall, line, run_of, site, with_fences }
import ./layout { Layout }
import ./maze { survey }
import ./pages { open_layout, totals }

fn holds(layout: Layout) -> List<Int> { survey(layout).lanes.map(lane => lane.spots.size) }

// It comes up from the slope, turns at the station, and runs 16 m along the wall.
fn round_the_corner(width: F64) -> Layout {
  fences = run_of([(4, 0), (4, width), (20, width), (20, 11)]) + [line(22, 0, 22, 11)]
  site(fences, [line(20, 11, 22, 11)])
}

fn all_along() -> Layout {
  site(run_of([(4, 0), (4, 2), (24, 2)]), [line(24, 2, 24, 0)])
}

test "a lane that turns along the wall is filled, and the wall takes no posts or nets"
    with test_tabs {
  tab = open_layout(round_the_corner(2))
  expect totals(tab) == ["28", "2,400", "19", "17"]
  expect tab.texts(css(".wait")) == ["7 min 30 s"] and tab.texts(css(".lane-tag")) == ["28"]
  expect tab.texts(css(".spill"))[0].starts_with("Up to 272 on the slope")
  expect tab.texts(css(".spill-tag")) == ["+272"]

  // The two files along the wall are 50 cm and 150 cm from it, and face the gate.
  for y in [50, 150] {
    expect tab.count(css(".skier[style*='matrix(-1, 0,'][style*=', {y})']")) >= 6
  }

  tab.click("Setup plan")
  expect tab.texts(css(".counts dd")) == ["19", "17", "38.0 m", "1", "28"]
  expect tab.texts(css(".openings tbody tr"))[1].ends_with("7 min 30 s, with 272 on the slope")
}

test "a lane can have the wall beside it all the way" with test_tabs {
  tab = open_layout(all_along())
  expect totals(tab) == ["21", "2,400", "10", "9"]
}

test "lanes merge along the wall" with test_tabs {
  fences = run_of([(4, 0), (4, 2), (12, 2), (12, 11)]) + run_of([(14, 11), (14, 2), (26, 2)])
  tab = open_layout(site(fences, [line(12, 11, 14, 11), line(26, 2, 26, 0)]))
  tab.click("Lanes")
  expect tab.texts(css("tbody td:nth-child(1)")) == ["A+B", "A", "B"]
  expect tab.texts(css("tbody td:nth-child(3)")) == ["8", "10", "13"]
  expect tab.texts(css("tbody td:nth-child(4)")) == ["2,400", "1,200", "1,200"]
}

test "a lane along the wall holds nobody if it's too narrow or fenced off" {
  narrow = survey(round_the_corner(0.5))
  expect narrow.routes is [:too_narrow(_, _)] and narrow.capacity() == 0
  closed = survey(with_fences(round_the_corner(2), [line(12, 0, 12, 2)]))
  expect closed.routes is [:no_gate] and closed.capacity() == 0
}

test "the wall alone makes no lane" {
  expect holds(Layout { ..all_along(), fences: [] }) == [0]
  expect holds(Layout { ..all_along(), fences: [line(4, 0, 4, 2)] }) == [0]
}

test "the wall round a narrow gate isn't a side of a lane that's fenced on both" {
  fences = [line(4, 0, 4, 9), line(7, 0, 7, 9)]
  expect holds(site(fences, [line(4, 9, 7, 9)], gate: line(5, 0, 6, 0))) == [20]
}
