// Gates that overlap are one gate between their outer ends.
import json
import test_tabs { BrowserTab, css, open_tab }
import ./geometry { Segment }
import ./helpers { line, site, with_divider }
import ./layout { Entrance, Layout }
import ./pages {
  begin_drag, choose_example, click_at, drag, enter, expect_waits, open_file_with, open_layout,
  point_at, saved_plan, totals,
}
import ./plan { Plan, SavedPlan }

with test_tabs

// Two lanes of 2 m, from 10 and from 16 across, and gates between these ends.
fn two_lanes(gates: [(F64, F64)]) -> Layout {
  fences = [10.0, 12.0, 16.0, 18.0].map(x => line(x, 0, x, 12))
  Layout {
    ..site(fences, [line(10, 12, 12, 12), line(16, 12, 18, 12)]),
    gates: gates.map(((from, to)) => line(from, 0, to, 0)),
  }
}

fn gates_on_sheet(tab: BrowserTab) -> List<Text> {
  tab.click("Setup plan")
  cells = tab.texts(css(".openings tbody td"))
  tab.click("Close")
  cells.chunks(4).filter(row => row[0].starts_with("Gate")).map(row => "{row[1]} to {row[2]}")
}

fn expect_two_equal_lanes(tab: BrowserTab) {
  expect tab.texts(css(".turns")) == List.filled(2, "0 merges · 1 seat in 2 · 1,200 an hour get on")
  expect_waits(tab, [450, 450])
  expect tab.count(css("#plan .gate")) == 2
  expect gates_on_sheet(tab) == ["10 / 0 to 12 / 0", "16 / 0 to 18 / 0"]
}

test "a gate that's drawn over another widens it, and Undo takes that back" {
  set_time_limit(120s)
  tab = open_layout(two_lanes([(10, 11.5), (16, 18)]))
  tab.click("Gate")
  (from, to) = each((10.0, 12.0), (10.5, 12.0), (11.0, 11.0))
  if from == to { click_at(tab, from, 0) } else { drag(tab, from, 0, to, 0) }
  expect_two_equal_lanes(tab)
  expect saved_plan(tab).layout == two_lanes([(10, 12), (16, 18)])
  tab.click("Undo")
  expect gates_on_sheet(tab) == ["10 / 0 to 11.5 / 0", "16 / 0 to 18 / 0"]
}

fn saved_with_three() -> SavedPlan {
  SavedPlan { title: "Monday", layout: two_lanes([(10, 11.5), (16, 18), (10, 12)]) }
}

test "a plan that was saved with one gate over another opens with them joined" {
  expect_two_equal_lanes(open_layout(saved_with_three().layout))

  tab = open_tab("/", browser: "hut")
  open_file_with(tab, json.encode(saved_with_three()))
  expect_two_equal_lanes(tab)
}

test "so does an earlier plan, which is still kept just once" {
  tab = open_tab("/")
  tab.store(:local, "earlier", json.fill(`{"plans":[?]}`, saved_with_three()))
  tab.reload()
  tab.click("Earlier plans")
  tab.click(css(".earlier-plan"))
  expect_two_equal_lanes(tab)

  choose_example(tab, :side_entry)
  tab.click("Earlier plans")
  expect tab.texts(css(".earlier-name")) == ["Monday"]
}

test "one gate that's drawn over four takes one turn, and the gate that it touches stays" {
  tab = open_layout(with_divider(0))
  tab.click("Gate")
  drag(tab, 10, 0, 14, 0)
  expect gates_on_sheet(tab) == ["10 / 0 to 14 / 0", "14 / 0 to 15.5 / 0"]
  expect tab.texts(css(".turns")) == [
    "0 merges · 1 seat in 2 · 1,500 an hour get on",
    "0 merges · 1 seat in 2 · 900 an hour get on",
  ]
}

// A has a pen with three gates, and B a lane with one.
fn three_and_one() -> Layout {
  Layout {
    fences: [10.0, 18.0, 20.0].map(x => line(x, 0, x, 9)),
    gates: [10.0, 13.0, 16.0, 18.0].map(x => line(x, 0, x + 2.0, 0)),
    entrances: [
      Entrance { sign: :a, line: line(10, 9, 18, 9), arrivals: 3000 },
      Entrance { sign: :b, line: line(18, 9, 20, 9), arrivals: 3000 },
    ],
  }
}

fn open_and_bridge_three() -> BrowserTab {
  tab = open_layout(three_and_one())
  expect tab.texts(css(".turns")) == [
    "0 merges · 3 seats in 4 · 1,800 an hour get on",
    "0 merges · 1 seat in 4 · 600 an hour get on",
  ]
  tab.click("Gate")
  drag(tab, 17, 0, 11, 0)
  tab
}

test "a gate that bridges three makes one of them" {
  tab = open_and_bridge_three()
  expect gates_on_sheet(tab) == ["10 / 0 to 18 / 0", "18 / 0 to 20 / 0"]
  expect tab.texts(css(".turns")) == List.filled(2, "0 merges · 1 seat in 2 · 1,200 an hour get on")
}

test "Delete then removes the whole of it, and Undo brings the three back" {
  tab = open_and_bridge_three()
  tab.press("delete")
  expect saved_plan(tab).layout.gates == [line(18, 0, 20, 0)]
  expect tab.texts(css(".wait"))[0] == "No way to a gate" and totals(tab)[0] == "10"
  expect tab.texts(css(".turns")) == ["0 merges · every seat · 2,400 an hour get on"]
  for _ in 0..2 { tab.click("Undo") }
  expect saved_plan(tab).layout == three_and_one()
}

test "an old plan is saved with its gates joined, and Undo doesn't part them" {
  tab = open_layout(Layout {
    ..three_and_one(),
    gates: three_and_one().gates + [line(11, 0, 17, 0)],
  })

  enter(tab, "Name of the plan", "Monday")
  joined = Layout { ..three_and_one(), gates: [line(10, 0, 18, 0), line(18, 0, 20, 0)] }
  expect tab.stored(:local, "plan") == json.encode(Plan(joined, title: "Monday"))
  tab.click("Undo")
  expect gates_on_sheet(tab) == ["10 / 0 to 18 / 0", "18 / 0 to 20 / 0"]
}

fn twelve_gates() -> List<Segment> {
  List.filled_by(12, index => line(F64(index) * 2.0, 0, F64(index) * 2.0 + 1.0, 0))
}

test "a thirteenth gate is refused until two have been joined" {
  gates = twelve_gates()
  tab = open_layout(Layout { gates })
  tab.click("Gate")
  drag(tab, 26, 0, 28, 0)
  expect tab.is_visible("A plan can have 300 fences and 12 gates.")
  expect saved_plan(tab).layout.gates == gates and tab.is_disabled("Undo")

  drag(tab, 0.5, 0, 2.5, 0)
  drag(tab, 26, 0, 28, 0)
  expect saved_plan(tab).layout.gates == [line(0, 0, 3, 0)] + gates[2..] + [line(26, 0, 28, 0)]
}

test "a gate can be widened when there are twelve already" {
  gates = twelve_gates()
  tab = open_layout(Layout { gates })
  tab.click("Gate")
  drag(tab, 0.5, 0, 1.5, 0)
  expect saved_plan(tab).layout.gates == [line(0, 0, 1.5, 0)] + gates[1..]
}

fn wide_and_narrow() -> Layout { Layout { gates: [line(10, 0, 13, 0), line(7, 0, 8, 0)] } }

test "a gate that's dragged over another is one with it only while it's there" {
  tab = open_layout(wide_and_narrow())
  begin_drag(tab, 7.5, -0.5, 10, -0.5)
  expect tab.count(css("#plan .gate")) == 1
  point_at(tab, 15.5, -0.5)
  tab.pointer_up()
  expect saved_plan(tab).layout.gates == [line(10, 0, 13, 0), line(15, 0, 16, 0)]

  drag(tab, 15.5, -0.5, 13, -0.5)
  expect saved_plan(tab).layout.gates == [line(10, 0, 13.5, 0)]
  expect tab.texts(css(".inspector p")) == ["Gate, 3.5 m, from 10 / 0 to 13.5 / 0"]
}

test "the arrow keys take a gate over another, even if Shift is pressed on the way" {
  tab = open_layout(wide_and_narrow())
  for key in ["n", "n"] { tab.press(key) }
  for _ in 0..5 { tab.press("right") }
  expect saved_plan(tab).layout.gates == [line(9.5, 0, 13, 0)]
  key = each("right", "shift+right")
  for _ in 0..7 { tab.press(key) }
  expect saved_plan(tab).layout.gates == [line(10, 0, 13, 0), line(13, 0, 14, 0)]
}

test "a gate's post that's nudged into another gate can be nudged out again" {
  tab = open_layout(wide_and_narrow())
  tab.press("b")
  for _ in 0..6 { tab.press("right") }
  expect saved_plan(tab).layout.gates == [line(7, 0, 13, 0)]
  expect tab.texts(css(".inspector p")) == ["Gate, 6.0 m, from 7 / 0 to 13 / 0"]
  for _ in 0..6 { tab.press("left") }
  expect saved_plan(tab).layout == wide_and_narrow()
}
