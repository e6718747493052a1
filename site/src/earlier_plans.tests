// A plan that's replaced is kept, and can be brought back.
import test_tabs { BrowserTab, css, open_tab }
import ./examples { Example }
import ./helpers { straight_lane }
import ./pages { choose_example, drag, enter, open_file, open_plan, saved_plan }
import ./plan { Plan }

with test_tabs

fn named(title: Str) -> Plan {
  Plan { title, layout: straight_lane(1.5, 4), rush_minutes: 5 }
}

fn offered(tab: BrowserTab) -> List<Text> {
  if not tab.is_visible("Earlier plans") { return [] }
  tab.click("Earlier plans")
  names = tab.texts(css(".earlier-name"))
  tab.press("escape")
  names
}

fn bring_back(tab: BrowserTab, position: Int) {
  tab.click("Earlier plans")
  tab.click(css(".earlier-plan:nth-child({position + 1})"))
}

test "a plan that an example or a file replaced is offered after a reload" {
  set_time_limit(120s)
  tab = open_plan(Plan { ..named(""), lift_rate: 1800 })
  drag(tab, 5.5, 2, 7, 2)
  enter(tab, "Arrivals an hour at A", "1250")
  enter(tab, "Name of the plan", "Monday")
  monday = saved_plan(tab)
  if each(true, false) {
    choose_example(tab, :three_abreast)
  } else {
    open_file(tab, Example.three_abreast.plan())
  }

  choose_example(tab, :ski_school)
  tab.reload()
  expect offered(tab) == ["Monday"]
  bring_back(tab, 0)
  expect saved_plan(tab) == monday
  tab.click("Undo")
  expect saved_plan(tab) == Example.ski_school.plan()
}

test "the last five plans are offered" {
  tab = open_plan(named("1"))
  for number in 2..=7 { open_file(tab, named("{number}")) }
  tab.reload()
  expect offered(tab) == ["6", "5", "4", "3", "2"]
}
