import test_tabs { css }
import ./helpers { backward_lane, comb, small_lane }
import ./pages { enter, open_layout, open_one_lane, saved_plan, totals }

with test_tabs

test "one lane's figures are those worked out by hand" {
  tab = open_one_lane()
  expect totals(tab) == ["10", "1,200", "10", "8"]
  expect tab.texts(css(".wait")) == ["5 min 00 s"]
  expect tab.texts(css(".reading p")) == [
    "0 merges · every seat · 1,200 an hour get on",
    "Up to 90 on the slope, starting after 1 min 06 s",
  ]
}

test "a lane that was saved with its pieces backward works, and they stay that way" {
  tab = open_layout(backward_lane(3000))
  expect totals(tab) == ["10", "2,400", "10", "8"] and tab.texts(css(".wait")) == ["7 min 30 s"]
  expect tab.texts(css(".spill")) == ["Up to 290 on the slope, starting after 1 min 06 s"]
  tab.click("Setup plan")
  expect tab.texts(css(".openings tbody td"))[..3] == ["Gate 1", "12 / 0", "10 / 0"]
}

test "each entrance shows its merges, its turns and its flow" {
  tab = open_layout(comb(900, 4000, 300))
  expect tab.texts(css(".turns")) == [
    "1 merge · 1 seat in 2 · 900 an hour get on",
    "2 merges · 1 seat in 4 · 1,200 an hour get on",
    "2 merges · 1 seat in 4 · 300 an hour get on",
  ]
  expect tab.count(css(".spill")) == 1 and tab.count(css(".sign-b .spill")) == 1
  tab.click("Lanes")
  expect tab.texts(css("tbody tr")) == [
    "A+B+C 3.8 m 2 2,400",
    "A 6.1 m 3 900",
    "B+C 4.0 m 1 1,500",
    "B 4.1 m 2 1,200",
    "C 6.3 m 3 300",
  ]
}

test "a closed lane says why, and adds nothing to the totals" {
  tab = open_layout(small_lane(0.5, 9))
  expect tab.texts(css(".wait")) == ["Too narrow"] and totals(tab)[..2] == ["0", "0"]
  expect tab.texts(css(".problem")) == ["Lane A is too narrow for skis at 4.25 / 9. It needs 1 m."]
}

test "the lift, the rush and the nets can be changed" {
  tab = open_one_lane()
  tab.click("Lift and site")
  enter(tab, "People the lift carries in an hour", "900")
  enter(tab, "Minutes that the rush lasts", "20")
  tab.type("Length of a net", "3.0 m")
  tab.click("Waits")
  expect totals(tab) == ["10", "900", "8", "6"] and tab.texts(css(".wait")) == ["20 min 00 s"]
}

test "a number that's out of range is turned down" {
  tab = open_one_lane()
  for text in ["-5", "4001", "many", ""] {
    enter(tab, "Arrivals an hour at A", text)
    expect tab.texts(css(".wait")) == ["5 min 00 s"]
  }
}

test "a field that turns down an entry says which numbers it takes" {
  (section, field, text, numbers) = each(
    ("Waits", "Arrivals an hour at A", "4500", "0 to 4000"),
    ("Waits", "Arrivals an hour at A", "abc", "0 to 4000"),
    ("Lift and site", "People the lift carries in an hour", "6001", "300 to 6000"),
    ("Lift and site", "Minutes that the rush lasts", "4", "5 to 90"),
    ("Lift and site", "Site width in m", "49", "10 to 48"),
    ("Lift and site", "Site depth in m", "49", "10 to 48"),
  )
  tab = open_layout(comb(0, 0, 0))
  before = saved_plan(tab)
  tab.click(section)
  enter(tab, field, text)
  expect tab.is_visible("{field}: Give a whole number from {numbers}.")
  expect saved_plan(tab) == before and tab.is_disabled("Undo")
}

test "the site can't be shrunk past a fence" {
  tab = open_layout(comb(0, 0, 0))
  tab.click("Lift and site")
  enter(tab, "Site depth in m", "13")
  expect tab.value("Site depth in m") == "16"
  expect tab.is_visible("Something stands beyond that edge. Move or remove it first.")
  expect tab.is_visible("Site depth in m: Give a whole number from 14 to 48.")
  enter(tab, "Site depth in m", "14")
  expect tab.value("Site depth in m") == "14"
}

test "a slide of the crowd is one step to undo" {
  tab = open_one_lane()
  tab.type("Crowd at A", "2400")
  expect tab.texts(css(".wait")) == ["10 min 00 s"]
  tab.click("Undo")
  expect tab.value("Arrivals an hour at A") == "1800"
  tab.click("Redo")
  expect tab.value("Arrivals an hour at A") == "2400" and tab.is_disabled("Redo")
}

test "the crowd that's shown is the one that's saved, wherever a slide ends" {
  set_time_limit(120s)

  // The slider moves in fifties, so it starts at 950 for a crowd of 925.
  (crowd, (across, down, shown)) =
    (each(925, 950), each((0.0, 0.0, 950), (0.0, 80.0, 950), (-200.0, 0.0, 0)))
  tab = open_layout(comb(crowd, 0, 0))
  box = tab.bounding_box("Crowd at A")
  (x, y) = (8.0 + (box.width - 16.0) * 950.0 / 4000.0, box.height / 2.0)
  tab.point_at("Crowd at A", x, y)
  tab.pointer_down()
  tab.point_at("Crowd at A", x + 30.0, y)
  tab.point_at("Crowd at A", x + across, y + down)
  tab.pointer_up()
  expect tab.value("Arrivals an hour at A") == "{shown}"
  expect saved_plan(tab).layout.entrances[0].arrivals == shown

  // It's one step to undo, or none if nothing changed.
  if shown != crowd { tab.click("Undo") }
  expect tab.value("Arrivals an hour at A") == "{crowd}" and tab.is_disabled("Undo")
}

test "each bar is its wait's share of the longest" {
  // Only A gets more people than its turns let through.
  tab = open_layout(comb(4000, 100, 0))
  widths = ["a", "b", "c"].map(sign => tab.attribute(css(".sign-{sign} .bar div"), "style") else "")
  expect widths == ["width: 100%;", "width: 0%;", "width: 0%;"]
  expect tab.texts(css(".wait"))[2] == "Nobody"
}
