import test_tabs { BrowserTab, css, wait }
import ./helpers { backward_lane, comb }
import ./pages { open_layout, open_one_lane, open_plan }
import ./plan { Plan }

with test_tabs

fn moment(tab: BrowserTab) -> List<Text> { tab.texts(css(".moment > *")) }

test "the plan shows the end of the rush, until another moment is chosen" {
  tab = open_one_lane()
  expect moment(tab) == ["10:00 in", "100 waiting, 90 on the slope"]
  expect tab.texts(css(".spill-tag")) == ["+90"]
  tab.type("Time into the rush", "30")
  expect moment(tab) == ["0:30 in", "5 waiting, 0 on the slope"]
  expect tab.count(css(".skier")) == 5 and tab.count(css(".spill-tag")) == 0
  tab.type("Time into the rush", "72")
  expect tab.count(css(".skier")) == 12 and tab.texts(css(".spill-tag")) == ["+2"]
  tab.type("Time into the rush", "900")
  expect moment(tab) == ["15:00 in", "0 waiting, 0 on the slope"]
}

test "the chart has each minute's wait" {
  tab = open_one_lane()
  points = tab.attribute(css(".chart polyline"), "points") else ""
  expect points.starts_with("60,-30 120,-60 ") and points.ends_with(" 600,-300")
  expect tab.is_visible("Wait by time of arrival, 0 to 5 min 00 s")
}

test "the spill is drawn at the entrance that has it" {
  tab = open_layout(comb(100, 100, 4000))
  expect tab.count(css(".spill-tag")) == 1
  expect tab.attribute(css(".spill-tag"), "transform") == "translate(750 1495)"
}

test "the rush plays from its start, pauses, and stops by itself" {
  tab = open_one_lane()
  tab.set_frame_rate(5)
  tab.click("Play the rush")
  wait(3s)
  tab.click("Pause")
  paused = moment(tab)
  expect paused == ["3:00 in", "30 waiting, 20 on the slope"]
  wait(3s)
  expect moment(tab) == paused
  tab.click("Play the rush")
  wait(14s)
  expect tab.is_visible("Play the rush") and moment(tab)[0] == "10:00 in"
}

test "a skier stands on a spot, in the color of their entrance" {
  // Two people come to C for each seat. After two seats, four have come and two are left.
  tab = open_plan(Plan(comb(0, 0, 2400), lift_rate: 1200))
  tab.type("Time into the rush", "6")
  expect tab.count(css(".skier")) == 2 and tab.count(css(".skier.sign-c")) == 2
  for y in [90, 270] { expect tab.count(css(".skier[style*='0, 750, {y})']")) == 1 }
}

test "the rush can be played more slowly" {
  tab = open_one_lane()
  tab.set_frame_rate(5)
  tab.type("Speed", "10×")
  tab.click("Play the rush")
  wait(3s)
  expect moment(tab)[0] == "0:30 in"
}

test "a line that takes hours to clear is followed for as long again as the rush" {
  tab = open_plan(Plan(backward_lane(4000), lift_rate: 300, rush_minutes: 90))
  expect tab.texts(css(".wait")) == ["18 h 30 min"]
  expect tab.texts(css(".spill")) == ["Up to 5,540 on the slope, starting after 12 s"]
  expect tab.attribute("Time into the rush", "max") == "{180 * 60}"
}
