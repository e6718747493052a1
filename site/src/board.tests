import json
import test_tabs { css, open_tab, wait }
import ./helpers { line, small_lane }
import ./layout { Layout }
import ./pages {
  begin_drag, click_at, drag, drawn_posts, open_layout, point_at, saved_plan, totals,
}
import ./plan { Plan }

with test_tabs

test "a lane is built from nothing" {
  tab = open_layout(Layout { width: 12, depth: 12 })
  tab.click("Fence")
  drag(tab, 4.1, -0.6, 3.9, 9.1)
  drag(tab, 5.5, 0, 5.5, 9)
  tab.click("Entrance")
  click_at(tab, 4.75, 9)
  expect tab.texts(css(".wait")) == ["No way to a gate"] and totals(tab) == ["0", "0", "10", "8"]
  tab.click("Gate")
  click_at(tab, 4.75, 0.2)
  expect totals(tab) == ["10", "600", "10", "8"] and tab.count(css(".problem")) == 0
  expect saved_plan(tab).layout == small_lane(1.5, 9)
  expect tab.count(css(".spot")) == 10 and tab.texts(css(".lane-tag")) == ["10"]
  expect drawn_posts(tab, "#plan") == (4, 6)
  expect tab.count(css(`.fences line[x1="550"][y1="0"][x2="550"][y2="900"]`)) == 1
}

test "the figures follow a fence while it's dragged, and the drag is one step" {
  tab = open_layout(small_lane(1.5, 9))
  begin_drag(tab, 5.5, 5, 4.5, 5)
  expect tab.texts(css(".wait")) == ["Too narrow"] and tab.count(css(".pinch")) == 1
  point_at(tab, 7, 5)
  expect totals(tab)[0] == "20" and saved_plan(tab).layout == small_lane(1.5, 9)
  tab.pointer_up()
  expect saved_plan(tab).layout == small_lane(3, 9)
  expect tab.texts(css(".inspector p")) == ["Fence 2, 9.0 m, from 7 / 0 to 7 / 9"]
  tab.click("Undo")
  expect totals(tab)[0] == "10" and tab.is_disabled("Undo") and not tab.is_visible("Remove")
}

test "a fence that's dragged onto the other stays where it last fitted" {
  tab = open_layout(small_lane(1.5, 9))
  begin_drag(tab, 5.5, 5, 5, 5)
  point_at(tab, 4, 5)
  tab.pointer_up()
  expect saved_plan(tab).layout == small_lane(1, 9)
}

test "dragging a merge moves its funnel, and trades room between its lanes" {
  tab = open_tab("/")
  expect tab.texts(css(".lane-tag"))[0] == "6"
  drag(tab, 7, 6.75, 7, 4.75)
  expect tab.texts(css(".lane-tag"))[0] == "4" and tab.count(css(".merge")) == 2
  expect saved_plan(tab).layout.fences[..2] == [line(6, 0, 6, 4), line(6, 4, 5.5, 5.5)]
}

test "a click, or a drag that comes back, changes nothing" {
  tab = open_layout(small_lane(1.5, 9))
  for tool in ["Move", "Fence", "Erase"] {
    tab.click(tool)
    begin_drag(tab, 5.5, 5, 5.5, 7)
    point_at(tab, 5.5, 5)
    tab.pointer_up()
  }

  tab.click("Fence")
  click_at(tab, 8, 8)
  expect tab.is_disabled("Undo")
}

test "a gap that's cut in a fence shows as a shortcut" {
  tab = open_layout(small_lane(1.5, 9))
  tab.click("Erase")
  drag(tab, 5.5, 3, 5.5, 5)
  expect tab.texts(css(".alarm")) == ["Shortcut"] and tab.count(css(".fences line")) == 3
  click_at(tab, 4, 5)
  expect saved_plan(tab).layout.fences == [line(5.5, 0, 5.5, 3), line(5.5, 5, 5.5, 9)]
}

test "a selected entrance can be turned round and removed" {
  tab = open_layout(small_lane(1.5, 9))
  click_at(tab, 4.75, 9)
  tab.click("Turn round")
  expect tab.texts(css(".alarm")) == ["No way to a gate"] and totals(tab)[0] == "0"
  tab.click("Remove")
  expect tab.count(css(".reading")) == 0 and not tab.is_visible("Remove")
}

test "what can't be added says why" {
  tab = open_layout(Layout {})
  tab.click("Merge")
  click_at(tab, 10, 1)
  expect tab.is_visible("That doesn't fit there.") and tab.is_disabled("Undo")
  tab.click("Entrance")
  for index in 1..=7 { click_at(tab, F64(index) * 3.0, 8) }
  expect tab.count(css(".entrance")) == 6
    and tab.is_visible("A plan can have six entrances, from A to F.")
}

test "a finger drags too, a second one doesn't interfere, and an interrupted drag is dropped" {
  tab = open_layout(small_lane(1.5, 9))
  tab.finger_down(css("#plan"), 550, 500)
  tab.finger_move(css("#plan"), 700, 500)
  tab.finger_down(css("#plan"), 400, 300, finger: 2)
  tab.finger_move(css("#plan"), 200, 300, finger: 2)
  tab.finger_up(finger: 2)
  expect totals(tab)[0] == "20"
  tab.cancel_touch()
  expect totals(tab)[0] == "10" and tab.is_disabled("Undo")
}

test "a drag doesn't overwrite what another tab saved meanwhile" {
  tab = open_layout(small_lane(1.5, 9))
  begin_drag(tab, 5.5, 5, 7, 5)
  tab.store(:local, "plan", json.encode(Plan(small_lane(1, 9))))
  tab.pointer_up()
  expect saved_plan(tab).layout == small_lane(1, 9) and totals(tab)[0] == "5"
}

test "the pointer still finds a fence when the plan is zoomed in" {
  tab = open_layout(small_lane(1.5, 9))
  tab.click("Zoom in")
  wait(1s)
  drag(tab, 5.5, 5, 7, 5)
  expect saved_plan(tab).layout == small_lane(3, 9)
}
