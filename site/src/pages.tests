// Steps that the page tests share.
import json
import test_tabs { BrowserTab, css, open_blank_tab, role }
import ./examples { Example }
import ./geometry { Point }
import ./helpers { small_lane }
import ./layout { Layout }
import ./plan { Plan }
import ./wording { duration }

pub fn open_plan(plan: Plan) -> BrowserTab {
  tab = open_blank_tab()
  tab.store(:local, "plan", json.encode(plan))
  tab.visit("/")
  tab
}

pub fn open_layout(layout: Layout) -> BrowserTab { open_plan(Plan { layout }) }

// The lane holds five rows of two, and each of its fences takes four nets and five posts. Its line
// grows by ten people a minute for ten minutes.
pub fn open_one_lane() -> BrowserTab {
  tab = open_plan(Plan { layout: small_lane(1.5, 9), lift_rate: 1200, rush_minutes: 10 })
  enter(tab, "Arrivals an hour at A", "1800")
  tab
}

pub fn saved_plan(tab: BrowserTab) -> Plan {
  json.try_decode<Plan>(tab.stored(:local, "plan") else "") else panic("no plan is saved")
}

pub fn enter(tab: BrowserTab, field: Str, text: Str) {
  tab.type(field, text)
  tab.press("enter")
}

// What the lanes hold, the flow, the posts and the nets.
pub fn totals(tab: BrowserTab) -> List<Text> { tab.texts(css(".totals dt + dd")) }

// Each entrance's wait is shown as this many seconds, give or take ten.
pub fn expect_waits(tab: BrowserTab, seconds: [Int]) {
  shown = tab.texts(css(".wait"))
  expect shown.size == seconds.size
  for index, wait in seconds {
    expect List.filled_by(21, by => duration(max(wait - 10 + by, 0) * 1000)).has(shown[index])
  }
}

// How many squares and dots a drawing has. The board's is "#plan", and the sheet's is ".sheet".
pub fn drawn_posts(tab: BrowserTab, drawing: Str) -> (Int, Int) {
  (tab.count(css("{drawing} .posts rect")), tab.count(css("{drawing} .posts circle")))
}

// Whether a square has its middle at that point.
pub fn has_square(tab: BrowserTab, drawing: Str, at: Point) -> Bool {
  square = "rect[x='{at.x - 18}'][y='{at.y - 18}'][width='36'][height='36']"
  tab.count(css("{drawing} .posts {square}")) == 1
}

pub fn point_at(tab: BrowserTab, x: F64, y: F64) {
  tab.point_at(css("#plan"), x * 100.0, y * 100.0)
}

pub fn click_at(tab: BrowserTab, x: F64, y: F64) {
  point_at(tab, x, y)
  tab.pointer_down()
  tab.pointer_up()
}

// Leaves the button held.
pub fn begin_drag(tab: BrowserTab, x1: F64, y1: F64, x2: F64, y2: F64) {
  point_at(tab, x1, y1)
  tab.pointer_down()
  point_at(tab, x2, y2)
}

pub fn drag(tab: BrowserTab, x1: F64, y1: F64, x2: F64, y2: F64) {
  begin_drag(tab, x1, y1, x2, y2)
  tab.pointer_up()
}

pub fn choose_example(tab: BrowserTab, example: Example) {
  tab.click("Examples")
  tab.click(role(:menuitem, example.title))
}

pub fn open_file(tab: BrowserTab, plan: Plan) {
  tab.add_file("plan.json", "application/json", json.encode(plan).bytes)
  tab.type(css("input[type=file]"), "plan.json")
}
