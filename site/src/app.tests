import test_tabs { css, open_tab }
import ./pages { enter, totals }

with test_tabs

test "the first screen shows a plan with its lanes" {
  tab = open_tab("/")
  expect tab.texts(css(".entrance")) == ["A", "B", "C"]
  expect tab.count(css(".lane-tag")) == 5
}

test "an example replaces the plan, which Undo brings back" {
  tab = open_tab("/")
  enter(tab, "Name of the plan", "Trübsee")
  tab.click("Examples")
  tab.click("Empty site")
  expect totals(tab) == ["0", "0", "0", "0"] and tab.is_visible("Nobody reaches the lift yet.")
  tab.click("Undo")
  expect tab.value("Name of the plan") == "Trübsee"
}

test "the plan outlasts a reload, and Undo can't erase another tab's work" {
  first = open_tab("/")
  enter(first, "Name of entrance B", "Hotel")
  second = open_tab("/")
  expect second.value("Name of entrance B") == "Hotel"
  enter(second, "Arrivals an hour at A", "100")
  expect first.value("Arrivals an hour at A") == "100" and first.is_disabled("Undo")
  first.reload()
  expect first.value("Name of entrance B") == "Hotel"
}

test "nothing is cut off, on a phone or a laptop" {
  tab = open_tab("/")
  tab.resize(each(360, 1024), 700)
  tab.click("Examples")
  tab.click("Three faults")
  for section in ["Waits", "Lanes", "Lift and site"] {
    tab.click(section)
    expect not tab.overflows_horizontally(css("html, .panel"))
  }
}
