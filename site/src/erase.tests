// Cutting a gap in a fence.
import test_tabs
import ./geometry { Segment }
import ./helpers { line, run_of }
import ./layout { Layout }
import ./pages { drag, open_layout, saved_plan, totals }

fn expect_cut(fences: [Segment], stroke: [F64; 4], left: [Segment], posts: Int, nets: Int) {
  tab = open_layout(Layout { fences })
  tab.click("Erase")
  drag(tab, stroke[0], stroke[1], stroke[2], stroke[3])
  expect saved_plan(tab).layout.fences == left and totals(tab)[2..] == ["{posts}", "{nets}"]
  tab.click("Undo")
  expect saved_plan(tab).layout.fences == fences
}

test "a short stroke cuts a short gap in a slanting fence" with test_tabs {
  fence = line(4, 4, 14, 7.5)
  expect_cut([fence], [8, 5.5, 10, 6], [line(4, 4, 8, 5.5), line(10, 6, 14, 7.5)], 6, 4)
  expect_cut([fence], [6, 4.5, 8, 5.5], [line(4, 4, 6, 4.5), line(8, 5.5, 14, 7.5)], 6, 4)
}

test "what's left of a fence bends at the post of one that ends on it" with test_tabs {
  branch = line(9, 6, 9, 12)
  left = [branch] + run_of([(4, 4), (9, 6), (11, 7)]) + [line(13, 7.5, 14, 8)]
  expect_cut([line(4, 4, 14, 8), branch], [11, 7, 13, 7.5], left, 10, 8)
}
