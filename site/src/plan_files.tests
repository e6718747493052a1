import test_tabs { css, open_tab }
import ./helpers { small_lane }
import ./pages { open_file_with, open_plan, saved_plan, totals }

with test_tabs

test "a plan that's downloaded opens in another browser" {
  plan = Plan(small_lane(1.5, 9), title: "Monday", lift_rate: 900)
  first = open_plan(plan)
  first.click("Download the plan")
  [file] = first.downloads() else panic("one file")
  expect file.name == "Monday.json"

  second = open_tab("/", browser: "hut")
  second.add_file(file.name, "application/json", file.body)
  second.type(css("input[type=file]"), file.name)
  expect saved_plan(second) == plan and totals(second)[0] == "10"
}

test "a file that isn't a sound plan changes nothing" {
  tab = open_tab("/")
  text = each("", "skis", "\{}", `{"layout":{"width":5000}}`, `{"layout":{},"lift_rate":0}`)
  open_file_with(tab, text)
  expect tab.is_visible("That file isn't a plan from this page, so nothing was changed.")
  expect tab.is_disabled("Undo")
}
