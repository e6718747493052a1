// A plan that's replaced is kept, and can be brought back.
import json
import random
import test_tabs { BrowserTab, css, open_tab }
import ./examples { Example }
import ./helpers { small_lane }
import ./pages { choose_example, drag, enter, open_file, open_plan, saved_plan }
import ./plan { Plan }

with test_tabs

fn named(title: Str) -> Plan { Plan(small_lane(1.5, 4), title: title, rush_minutes: 5) }

fn offered(tab: BrowserTab) -> List<Text> {
  if not tab.is_visible("Earlier plans") { return [] }
  tab.click("Earlier plans")
  names = tab.texts(css(".earlier-name"))
  tab.press("escape")
  names
}

fn bring_back(tab: BrowserTab, position: Int) {
  tab.click("Earlier plans")
  tab.click(css(".earlier-plan:nth-child({position + 1})"))
}

test "a plan that an example or a file replaced is offered after a reload" {
  set_time_limit(120s)
  tab = open_plan(Plan(named("").layout, lift_rate: 1800, rush_minutes: 5))
  drag(tab, 5.5, 2, 7, 2)
  enter(tab, "Arrivals an hour at A", "1250")
  enter(tab, "Name of the plan", "Monday")
  monday = saved_plan(tab)
  if each(true, false) {
    choose_example(tab, :three_abreast)
  } else {
    open_file(tab, Example.three_abreast.plan())
  }

  choose_example(tab, :ski_school)
  tab.reload()
  expect offered(tab) == ["Monday"]
  bring_back(tab, 0)
  expect saved_plan(tab) == monday
  tab.click("Undo")
  expect saved_plan(tab) == Example.ski_school.plan()
}

test "the last five plans are offered" {
  tab = open_plan(named("1"))
  for number in 2..=7 { open_file(tab, named("{number}")) }
  tab.reload()
  expect offered(tab) == ["6", "5", "4", "3", "2"]
}

type Step = rename | example | file | bring_back | undo | reload | other_tab

// The last five different plans of one's own among those that were replaced, latest first.
fn last_five(replaced: [Plan]) -> List<Plan> {
  var found = List<Plan>()
  for plan in replaced.reversed() {
    is_own = plan != Example.empty.plan()
    if is_own and not found.has(plan) and found.size < 5 { found.push(plan) }
  }

  found
}

test "whatever is done in two tabs, the last five plans that were replaced can be brought back" {
  set_time_limit(120s)
  var dice = random.new(each(1, 2, 3, 4))
  first = open_plan(named("Monday"))
  tabs = [first, open_tab("/")]
  var replaced = List<Plan>(), in_use = 0
  for _ in 0..60 {
    (tab, step, number) = (tabs[in_use], Step.all[dice.below(Step.all.size)], dice.below(7))
    before = saved_plan(tab)
    match step {
      :rename => enter(tab, "Name of the plan", "{number}")
      :example => choose_example(tab, :empty)
      :file => open_file(tab, named("{number}"))
      :bring_back => if last_five(replaced).get(number) is some(wanted) {
        bring_back(tab, number)
        expect saved_plan(tab) == wanted
      }
      :undo => if tab.is_enabled("Undo") { tab.click("Undo") }
      :reload => tab.reload()
      :other_tab => in_use = 1 - in_use
    }

    if step is :example | :file | :bring_back and saved_plan(tab) != before {
      replaced.push(before)
    }

    expect offered(tabs[in_use]) == last_five(replaced).map(plan => plan.title)
  }
}

test "a plan that the browser can't keep is replaced only once it's been downloaded" {
  tab = open_plan(named("Monday"))
  tab.set_storage_full(true)
  for _ in 0..2 {
    choose_example(tab, :empty)
    expect tab.value("Name of the plan") == "Monday" and saved_plan(tab) == named("Monday")
  }

  tab.click("Download and replace")
  expect tab.downloads().map(file => json.try_decode<Plan>(file.text())) == [some(named("Monday"))]
  expect tab.value("Name of the plan") == "Empty site"
}
