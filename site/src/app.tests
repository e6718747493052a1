import test_tabs { css, open_blank_tab, open_tab, role }
import ./geometry { Segment }
import ./helpers { line }
import ./layout { Entrance, Layout }
import ./pages { enter, open_plan, totals }
import ./plan { Plan }

with test_tabs

test "the first screen shows a plan with its lanes" {
  tab = open_tab("/")
  expect tab.texts(css(".entrance")) == ["A", "B", "C"]
  expect tab.count(css(".lane-tag")) == 5
}

test "an example replaces the plan, which Undo brings back" {
  tab = open_tab("/")
  enter(tab, "Name of the plan", "Trübsee")
  tab.click("Examples")
  tab.click("Empty site")
  expect totals(tab) == ["0", "0", "0", "0"] and tab.is_visible("Nobody reaches the lift yet.")
  tab.click("Undo")
  expect tab.value("Name of the plan") == "Trübsee"
}

test "the plan outlasts a reload, and Undo can't erase another tab's work" {
  first = open_tab("/")
  enter(first, "Name of entrance B", "Hotel")
  second = open_tab("/")
  expect second.value("Name of entrance B") == "Hotel"
  enter(second, "Arrivals an hour at A", "100")
  expect first.value("Arrivals an hour at A") == "100" and first.is_disabled("Undo")
  first.reload()
  expect first.value("Name of entrance B") == "Hotel"
}

test "nothing is cut off, on a phone or a laptop" {
  set_time_limit(120s)
  tab = open_tab("/")
  tab.resize(each(360, 1024), 700)
  tab.click("Examples")
  tab.click("Three faults")
  for section in ["Waits", "Lanes", "Lift and site"] {
    tab.click(section)
    expect not tab.overflows_horizontally(css("html, .panel"))
  }
}

test "the largest site, filled with one winding lane, opens and adds up" {
  set_time_limit(120s)
  var fences: List<Segment> = [
    line(0, 0, 0, 48), line(48, 0, 48, 48), line(0, 48, 46.5, 48), line(1.5, 0, 48, 0),
  ]
  for row in 1..32 {
    y = F64(row) * 1.5
    fences.push(if row % 2 == 1 { line(0, y, 46.5, y) } else { line(1.5, y, 48, y) })
  }

  entrances = [Entrance { sign: :a, line: line(46.5, 48, 48, 48), arrivals: 4000 }]
  layout = Layout { width: 48, depth: 48, fences, gates: [line(0, 0, 1.5, 0)], entrances }
  tab = open_plan(Plan(layout, lift_rate: 300, rush_minutes: 90))

  // The last of 6,000 people gets a seat after 20 hours, and came after an hour and a half.
  expect tab.texts(css(".wait")) == ["18 h 30 min"]
}

test "a saved plan that's damaged gives way to the first example" {
  tab = open_blank_tab()
  tab.store(:local, "plan", `{"layout":{"fences":[{"from":`)
  tab.visit("/")
  expect tab.value("Name of the plan") == "Side entry"
}

test "when the browser can't save, the page says so and goes on working" {
  tab = open_tab("/")
  tab.set_storage_full(true)
  enter(tab, "Arrivals an hour at A", "100")
  expect tab.has_text(role(:alert), "Your changes couldn't be saved on this device.")
  expect totals(tab)[1] == "1,900"
}

test "clicking and typing at random breaks nothing" {
  set_time_limit(120s)
  open_tab("/").run_random_steps(60)
}
