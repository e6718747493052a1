import test_tabs { css, wait }
import ./layout { Entrance, Layout }
import ./helpers { line }
import ./pages { enter, open_layout, saved_plan }

with test_tabs

table Field | section: Str    | label: Str                           | low: Int | high: Int {
  arrivals  | "Waits"         | "Arrivals an hour at A"              | 0        | 4000
  lift      | "Lift and site" | "People the lift carries in an hour" | 300      | 6000
  rush      | "Lift and site" | "Minutes that the rush lasts"        | 5        | 90
  width     | "Lift and site" | "Site width in m"                    | 10       | 48
  depth     | "Lift and site" | "Site depth in m"                    | 10       | 48
}

fn one_entrance() -> Layout {
  Layout { entrances: [Entrance { sign: :a, line: line(1, 5, 3, 5) }] }
}

test "the table above has every number field" {
  tab = open_layout(one_entrance())
  for section in ["Waits", "Lanes", "Lift and site"] {
    tab.click(section)
    expect tab.count(css("input[inputmode], input[type=number]"))
      == Field.all.count(field => field.section == section)
  }
}

test "every field takes both of its limits, and names them when it refuses anything" {
  set_time_limit(120s)
  field = each(Field.all)
  tab = open_layout(one_entrance())
  tab.click(field.section)
  for number in [field.low, field.high] {
    enter(tab, field.label, "{number}")
    expect tab.value(field.label) == "{number}" and tab.count(css(".toast")) == 0
  }

  before = saved_plan(tab)
  for text in ["{field.low - 1}", "{field.high + 1}", "", "many", "12.5", "1,2", "9".repeat(30)] {
    enter(tab, field.label, text)
    expect tab.is_visible("{field.label}: Give a whole number from {field.low} to {field.high}.")
    expect saved_plan(tab) == before and tab.value(field.label) == "{field.high}"
    wait(6s)
    expect tab.count(css(".toast")) == 0
  }
}

test "a number can be typed as the page writes it, with spaces round it or in other digits" {
  tab = open_layout(one_entrance())
  enter(tab, "Arrivals an hour at A", each("1,200", " 1200 ", "+1200", "01200", "１２００"))
  expect saved_plan(tab).layout.entrances[0].arrivals == 1200
}
