// A run of arrow keys moves things as one drag would.
import random
import test_tabs { BrowserTab, css }
import ./geometry { Point }
import ./helpers { line, site, with_fences }
import ./layout { Layout }
import ./maze { survey }
import ./pages { enter, open_layout, open_plan, saved_plan, totals }
import ./plan { Plan }
import ./targets
import ./tools { Stroke }

with test_tabs

fn two_fences() -> Layout {
  Layout { fences: [line(10, 4, 10, 10), line(11, 10, 11, 16)] }
}

fn press(tab: BrowserTab, key: Str, times: Int) {
  for _ in 0..times { tab.press(key) }
}

test "a fence that's nudged past another's post doesn't bend that fence" {
  tab = open_layout(two_fences())
  tab.press("n")
  press(tab, each("right", "shift+right"), 4)
  expect saved_plan(tab).layout.fences == [line(12, 4, 12, 10), line(11, 10, 11, 16)]
  expect totals(tab)[2..] == ["8", "6"]
}

test "a post that's nudged past another doesn't pick it up" {
  tab = open_layout(two_fences())
  press(tab, "n", 4)
  expect tab.texts(css(".inspector p")) == ["Post at 10 / 10"]
  press(tab, each("right", "shift+right"), 2)
  press(tab, each("right", "shift+right"), 2)
  expect saved_plan(tab).layout.fences == [line(10, 4, 12, 10), line(11, 10, 11, 16)]
}

test "posts that end up together are tied once anything else is selected or changed" {
  tab = open_layout(two_fences())
  tab.press("n")
  press(tab, "right", 2)
  expect totals(tab)[2..] == ["7", "6"]
  match each("selection", "name", "undo") {
    "selection" => for key in ["n", "b"] { tab.press(key) }
    "name" => enter(tab, "Name of the plan", "Monday")
    else => for key in ["ctrl+z", "ctrl+shift+z"] { tab.press(key) }
  }

  tab.press_in(css("#plan"), "right")
  expect saved_plan(tab).layout.fences == [line(11.5, 4, 11.5, 10), line(11.5, 10, 11, 16)]
}

// Two lanes that merge, with posts so close together that most runs pass one.
fn crowded() -> Layout {
  fences = [
    line(4, 0, 4, 3), line(5, 0, 5, 1), line(5, 1, 6, 1), line(6, 1, 6, 3), line(5, 2, 5, 3),
  ]
  layout = site(fences, [line(4, 3, 5, 3), line(5, 3, 6, 3)], gate: line(4, 0, 5, 0))
  Layout { ..layout, width: 10, depth: 10 }
}

const arrows = [("left", -50, 0), ("right", 50, 0), ("up", 0, -50), ("down", 0, 50)]

test "a run of arrow keys on anything leaves the plan as one drag would" {
  set_time_limit(120s)
  (is_untied, start) = (each(false, true), crowded())
  var dice = random.new(1)
  tab = open_plan(Plan(start, rush_minutes: 5))
  for target in targets.all(start, survey(start)) {
    tab.press("n")
    var drag = Stroke { tool: :move, line: line(0, 0, 0, 0), held: target, is_untied }
    var fitted = start
    for _ in 0..3 {
      (key, x, y) = arrows[dice.below(4)]

      // These keep clear of the edges, which have a test of their own.
      if drag.line.to.y + y < 0 { continue }
      for _ in 0..2 {
        tab.press(if is_untied { "shift+{key}" } else { key })
        drag.line.to = drag.line.to.plus(Point { x, y })
        if drag.applied_to(start) is some(outcome) and outcome.layout.is_sound() {
          fitted = outcome.layout
        }

        expect saved_plan(tab).layout == fitted
      }
    }

    // Going back the same way puts everything back, for the next run.
    back = drag.line.to
    for (key, x, y) in arrows {
      presses = max(-back.dot(Point { x, y }) / 2500, 0)
      press(tab, if is_untied { "shift+{key}" } else { key }, presses)
    }

    expect saved_plan(tab).layout == start
  }
}

test "presses that the edge of the site stops don't have to be taken back" {
  tab = open_layout(Layout { fences: [line(0.5, 4, 0.5, 10)] })
  tab.press("n")
  press(tab, "left", 3)
  tab.press("right")
  expect saved_plan(tab).layout.fences == [line(0.5, 4, 0.5, 10)]
}

test "Shift unties a fence from that press to the end of the run" {
  tab = open_layout(with_fences(two_fences(), [line(10, 4, 5, 4)]))
  for key in ["n", "right", "shift+right", "right", "right"] { tab.press(key) }
  expect saved_plan(tab).layout.fences
    == [line(12, 4, 12, 10), line(11, 10, 11, 16), line(10.5, 4, 5, 4)]
}
