// Steps that the page tests share.
import json
import test_tabs { BrowserTab, css, open_blank_tab }
import ./layout { Layout }
import ./plan { Plan }

pub fn open_plan(plan: Plan) -> BrowserTab {
  tab = open_blank_tab()
  tab.store(:local, "plan", json.encode(plan))
  tab.visit("/")
  tab
}

pub fn open_layout(layout: Layout) -> BrowserTab { open_plan(Plan { layout }) }

pub fn saved_plan(tab: BrowserTab) -> Plan {
  json.try_decode<Plan>(tab.stored(:local, "plan") else "") else panic("no plan is saved")
}

pub fn enter(tab: BrowserTab, field: Str, text: Str) {
  tab.type(field, text)
  tab.press("enter")
}

// What the lanes hold, the flow, the posts and the nets.
pub fn totals(tab: BrowserTab) -> List<Text> { tab.texts(css(".totals dd")) }
