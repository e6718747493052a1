import test_tabs { css }
import ./helpers { line, small_lane }
import ./layout { Layout }
import ./pages { begin_drag, click_at, open_layout, point_at, saved_plan, totals }

with test_tabs

test "a fence is selected, moved and removed with the keys alone" {
  tab = open_layout(small_lane(1.5, 9))
  for key in ["n", "n", "n", "b", "right", "right"] { tab.press(key) }
  expect saved_plan(tab).layout == small_lane(2.5, 9)
  tab.press("shift+down")
  expect saved_plan(tab).layout.fences[1] == line(6.5, 0.5, 6.5, 9.5)
  tab.press("delete")
  tab.press("delete")
  expect saved_plan(tab).layout.fences == [line(4, 0, 4, 9)]
  tab.press("ctrl+z")
  expect saved_plan(tab).layout.fences.size == 2
}

test "Enter adds a piece in the middle of the site" {
  tab = open_layout(Layout {})
  tab.press("f")
  tab.press_in(css("#plan"), "enter")
  expect saved_plan(tab).layout.fences == [line(16, 10, 16, 12.5)]
}

test "a click on a piece lets the arrows move it" {
  tab = open_layout(small_lane(1.5, 9))
  click_at(tab, 5.5, 5)
  tab.press("right")
  expect saved_plan(tab).layout == small_lane(2, 9)
}

test "a key that interrupts a drag drops it" {
  tab = open_layout(small_lane(1.5, 9))
  begin_drag(tab, 5.5, 5, 7, 5)
  tab.press(each("escape", "ctrl+z", "f"))
  point_at(tab, 8, 5)
  tab.pointer_up()
  expect totals(tab)[0] == "10" and tab.is_disabled("Undo")
}

test "typing a name doesn't run shortcuts, or remove what's selected" {
  tab = open_layout(small_lane(1.5, 9))
  tab.press("n")
  tab.type("Name of the plan", "fx")
  tab.press("backspace")
  tab.press("enter")
  expect saved_plan(tab).title == "f" and saved_plan(tab).layout == small_lane(1.5, 9)
  expect tab.attribute("Move", "aria-pressed") == "true"
}

test "the help and the setup plan open from the keys" {
  tab = open_layout(Layout {})
  tab.press("?")
  expect tab.is_visible("How it works")
  tab.press("escape")
  tab.press("ctrl+p")
  expect tab.count(css(".sheet")) == 1 and not tab.is_visible("How it works")
}
