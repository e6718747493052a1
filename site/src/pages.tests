// Steps that the page tests share.
import json
import test_tabs { BrowserTab, css, open_blank_tab, role }
import ./examples { Example }
import ./geometry { Point }
import ./helpers { small_lane }
import ./layout { Layout }
import ./plan { Plan, SavedPlan }
import ./wording { duration }

// Opens the page in a browser that has this text as its saved plan.
pub fn open_with(text: Str) -> BrowserTab {
  tab = open_blank_tab()
  tab.store(:local, "plan", text)
  tab.visit("/")
  tab
}

pub fn open_plan(plan: Plan) -> BrowserTab { open_with(json.encode(plan)) }

// It's saved just as it is, even if its gates overlap.
pub fn open_layout(layout: Layout) -> BrowserTab { open_with(json.encode(SavedPlan { layout })) }

// The lane holds five rows of two, and each of its fences takes four nets and five posts. Its line
// grows by ten people a minute for ten minutes.
pub fn open_one_lane() -> BrowserTab {
  tab = open_plan(Plan(small_lane(1.5, 9), lift_rate: 1200, rush_minutes: 10))
  enter(tab, "Arrivals an hour at A", "1800")
  tab
}

// Reading a plan joins its gates, so this also checks that it was saved that way.
pub fn saved_plan(tab: BrowserTab) -> Plan {
  text = tab.stored(:local, "plan") else ""
  plan = json.try_decode<Plan>(text) else panic("no plan is saved")
  expect json.encode(plan) == text
  plan
}

pub fn enter(tab: BrowserTab, field: Str, text: Str) {
  tab.type(field, text)
  tab.press("enter")
}

// What the lanes hold, the flow, the posts and the nets.
pub fn totals(tab: BrowserTab) -> List<Text> { tab.texts(css(".totals dt + dd")) }

// Each entrance's wait is shown as this many seconds, give or take ten.
pub fn expect_waits(tab: BrowserTab, seconds: [Int]) {
  shown = tab.texts(css(".wait"))
  expect shown.size == seconds.size
  for index, wait in seconds {
    expect List.filled_by(21, by => duration(max(wait - 10 + by, 0) * 1000)).has(shown[index])
  }
}

// How many squares and dots a drawing has. The board's is "#plan", and the sheet's is ".sheet".
pub fn drawn_posts(tab: BrowserTab, drawing: Str) -> (Int, Int) {
  (tab.count(css("{drawing} .posts rect")), tab.count(css("{drawing} .posts circle")))
}

// Whether a square has its middle at that point.
pub fn has_square(tab: BrowserTab, drawing: Str, at: Point) -> Bool {
  square = "rect[x='{at.x - 18}'][y='{at.y - 18}'][width='36'][height='36']"
  tab.count(css("{drawing} .posts {square}")) == 1
}

pub fn point_at(tab: BrowserTab, x: F64, y: F64) {
  tab.point_at(css("#plan"), x * 100.0, y * 100.0)
}

pub fn click_at(tab: BrowserTab, x: F64, y: F64) {
  point_at(tab, x, y)
  tab.pointer_down()
  tab.pointer_up()
}

// Leaves the button held.
pub fn begin_drag(tab: BrowserTab, x1: F64, y1: F64, x2: F64, y2: F64) {
  point_at(tab, x1, y1)
  tab.pointer_down()
  point_at(tab, x2, y2)
}

pub fn drag(tab: BrowserTab, x1: F64, y1: F64, x2: F64, y2: F64) {
  begin_drag(tab, x1, y1, x2, y2)
  tab.pointer_up()
}

pub fn choose_example(tab: BrowserTab, example: Example) {
  tab.click("Examples")
  tab.click(role(:menuitem, example.title))
}

pub fn open_file(tab: BrowserTab, plan: Plan) { open_file_with(tab, json.encode(plan)) }

pub fn open_file_with(tab: BrowserTab, text: Str) {
  tab.add_file("plan.json", "application/json", text.bytes)
  tab.type(css("input[type=file]"), "plan.json")
}
