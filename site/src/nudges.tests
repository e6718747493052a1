// A run of arrow keys moves things as one drag would.
import test_tabs { BrowserTab, css }
import ./helpers { line }
import ./layout { Layout }
import ./pages { enter, open_layout, saved_plan, totals }

with test_tabs

fn two_fences() -> Layout {
  Layout { fences: [line(10, 4, 10, 10), line(11, 10, 11, 16)] }
}

fn press(tab: BrowserTab, key: Str, times: Int) {
  for _ in 0..times { tab.press(key) }
}

test "a fence that's nudged past another's post doesn't bend that fence" {
  tab = open_layout(two_fences())
  tab.press("n")
  press(tab, each("right", "shift+right"), 4)
  expect saved_plan(tab).layout.fences == [line(12, 4, 12, 10), line(11, 10, 11, 16)]
  expect totals(tab)[2..] == ["8", "6"]
}

test "a post that's nudged past another doesn't pick it up" {
  tab = open_layout(two_fences())
  press(tab, "n", 4)
  expect tab.texts(css(".inspector p")) == ["Post at 10 / 10"]
  press(tab, each("right", "shift+right"), 2)
  press(tab, each("right", "shift+right"), 2)
  expect saved_plan(tab).layout.fences == [line(10, 4, 12, 10), line(11, 10, 11, 16)]
}

test "posts that end up together are tied once anything else is selected or changed" {
  tab = open_layout(two_fences())
  tab.press("n")
  press(tab, "right", 2)
  expect totals(tab)[2..] == ["7", "6"]
  match each("selection", "name", "undo") {
    "selection" => for key in ["n", "b"] { tab.press(key) }
    "name" => enter(tab, "Name of the plan", "Monday")
    else => for key in ["ctrl+z", "ctrl+shift+z"] { tab.press(key) }
  }

  tab.press_in(css("#plan"), "right")
  expect saved_plan(tab).layout.fences == [line(11.5, 4, 11.5, 10), line(11.5, 10, 11, 16)]
}
