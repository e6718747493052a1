// Anchor posts and light posts, in every place that the page shows them.
import test_tabs { BrowserTab, css, open_tab }
import ./examples { Example }
import ./helpers { Sketch, at, line, plain_lane, scattered, site, turnstiles }
import ./layout { Layout }
import ./materials
import ./pages {
  begin_drag, choose_example, click_at, drag, drawn_posts, has_square, open_layout, totals,
}

with test_tabs

fn expect_on_board(tab: BrowserTab, anchors: Int, lights: Int) {
  expect totals(tab)[2] == "{anchors + lights}"
  expect tab.texts(css(".post-kinds")) == ["{anchors} anchor, {lights} light"]
  expect drawn_posts(tab, "#plan") == (anchors, lights)
}

// The anchor posts, light posts and nets in each row of the open sheet's Fences table.
fn fence_rows(tab: BrowserTab) -> List<(Int, Int, Int)> {
  columns = [5, 6, 7].map(column => {
    cells = tab.texts(css(".fence-list tbody td:nth-child({column})"))
    cells.map(cell => cell.to_int() else panic("a count is a number"))
  })

  List.filled_by(columns[0].size, row => (columns[0][row], columns[1][row], columns[2][row]))
}

// Checks the panel, the sheet, its table and both drawings, and returns the table's rows.
fn expect_everywhere(
  tab: BrowserTab,
  anchors: Int,
  lights: Int,
  nets: Int,
) -> List<(Int, Int, Int)> {
  expect_on_board(tab, anchors, lights)
  expect totals(tab)[3] == "{nets}"
  tab.click("Setup plan")
  expect tab.texts(css(".counts dd"))[..4]
    == [anchors + lights, anchors, lights, nets].map(count => "{count}")
  expect drawn_posts(tab, ".sheet") == (anchors, lights)
  rows = fence_rows(tab)
  expect rows.sum(row => row.0) == anchors and rows.sum(row => row.1) == lights
  tab.click("Close")
  rows
}

fn expect_to_fit_a4(tab: BrowserTab) {
  tab.click("Setup plan")
  tab.set_printing(true)

  // This is A4 less margins of 3 cm, which leaves room for a wider font than the one here.
  tab.resize(567, 970)
  expect not tab.overflows_horizontally(css("html, .sheet, .counts, .fence-list, .fence-list *"))
  for box in tab.bounding_boxes(css(".counts > div, .fence-list th")) {
    expect box.x >= 0.0 and box.x + box.width <= 567.0
  }
}

test "a plain lane has an anchor post at each corner" {
  tab = open_layout(plain_lane(2, 9))
  expect expect_everywhere(tab, 4, 6, 8) == [(2, 3, 4), (2, 3, 4)] and totals(tab)[0] == "10"
  corners = [at(10, 0), at(10, 9), at(12, 0), at(12, 9)]
  expect corners.all(corner => has_square(tab, "#plan", corner))
  tab.click("Setup plan")
  expect corners.all(corner => has_square(tab, ".sheet", corner))
}

test "the length of a net changes only the light posts" {
  tab = open_layout(plain_lane(2, 9))
  tab.click("Lift and site")
  tab.type("Length of a net", "1.5 m")
  _ = expect_everywhere(tab, 4, 10, 12)
  tab.type("Length of a net", "5.0 m")
  _ = expect_everywhere(tab, 4, 2, 4)
}

test "each divider between turnstiles has its own anchors, and the sheet fits A4" {
  tab = open_layout(turnstiles())
  expect expect_everywhere(tab, 10, 19, 24)
    == [(2, 5, 6), (2, 5, 6), (2, 3, 4), (2, 3, 4), (2, 3, 4)]
  expect_to_fit_a4(tab)
  expect drawn_posts(tab, ".sheet") == (10, 19)
}

test "the widest positions fit A4 too" {
  expect_to_fit_a4(open_layout(Layout {
    width: 48,
    depth: 48,
    fences: [line(10.5, 10.5, 47.5, 47.5)],
  }))
}

test "short and slanting fences have two anchors each" {
  fences = [line(4, 4, 4, 4.5), line(8, 4, 8, 6.5), line(12, 4, 12, 7), line(16, 4, 22, 12)]
  expect expect_everywhere(open_layout(Layout { fences }), 8, 4, 8)
    == [(2, 0, 1), (2, 0, 1), (2, 1, 2), (2, 3, 4)]
}

test "a cut makes two new ends, and Undo takes them back" {
  tab = open_layout(plain_lane(2, 9))
  tab.click("Erase")
  drag(tab, 12, 4, 12, 6)
  _ = expect_everywhere(tab, 6, 5, 8)
  expect has_square(tab, "#plan", at(12, 4)) and has_square(tab, "#plan", at(12, 6))
  tab.click("Undo")
  _ = expect_everywhere(tab, 4, 6, 8)
}

test "the counts and the square follow a drag before it's let go" {
  tab = open_layout(plain_lane(2, 9))
  begin_drag(tab, 12, 9, 12, 12)
  expect_on_board(tab, 4, 7)
  expect has_square(tab, "#plan", at(12, 12)) and not has_square(tab, "#plan", at(12, 9))
}

test "a gate and an entrance take no posts" {
  tab = open_tab("/")
  choose_example(tab, :empty)
  _ = expect_everywhere(tab, 0, 0, 0)
  tab.click("Entrance")
  click_at(tab, 16, 9)
  expect tab.count(css(".entrance")) == 1
  _ = expect_everywhere(tab, 0, 0, 0)
}

// Side entry has 70 posts, and its 29 fences end at 38 of them.
test "corners and Ts are anchors that are counted once" {
  _ = expect_everywhere(open_tab("/"), 38, 32, 66)
}

test "every place agrees, however the fences meet" (sketches: List<Sketch>) {
  set_time_limit(120s)
  layout = Layout { fences: scattered(sketches).fences }
  needed = materials.needed_for(layout.fences, 250)
  tab = open_layout(layout)
  ends = layout.ends()
  _ = expect_everywhere(tab, ends.size, needed.posts().size - ends.size, needed.nets.size)
  expect ends.all(end => has_square(tab, "#plan", end))
}

test "the help says which post is which" {
  tab = open_layout(plain_lane(2, 9))
  tab.click("Help")
  expect tab.has_text(css(".help"), "A square is an anchor post, and a dot is a light post.")
}
