import test_tabs { BrowserTab, css }
import ./geometry { Point }
import ./helpers { comb, small_lane }
import ./pages { has_square, open_layout }

with test_tabs

fn has_one(tab: BrowserTab, selector: Str) -> Bool { tab.count(css(selector)) == 1 }

test "posts, spots, the gate and the entrance are drawn where they stand" {
  tab = open_layout(small_lane(1.5, 9))
  for x in [400, 550] {
    for y in [0, 900] { expect has_square(tab, "#plan", Point { x, y }) }
    for y in [225, 450, 675] { expect has_one(tab, ".posts circle[cx='{x}'][cy='{y}']") }
  }

  // The files are 37.5 cm from the fences, and the rows are 180 cm apart.
  for x in [438, 513] {
    for row in 0..5 {
      expect has_one(tab, ".spot[x1='{x}'][y2='{25 + row * 180}']")
    }
  }

  expect has_one(tab, ".gate rect[x='406'][width='138']")
  expect has_one(tab, ".entrance [transform='translate(475 900) rotate(-90)']")
}

test "a merge's marker is where its lanes join, and points to the gate" {
  tab = open_layout(comb(0, 0, 0))
  for y in [375, 775] {
    expect has_one(tab, ".merge[transform='translate(750 {y}) rotate(-90)']")
  }

  expect tab.texts(css(".lane-tag")) == ["2", "3", "1", "2", "3"]
}
