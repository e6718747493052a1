// The tags on the plan, which say where a line spills and what's wrong.
import test_tabs { BrowserTab, css }
import ./helpers { line, run_of, site }
import ./pages { open_layout }

with test_tabs

fn expect_tags_in_view(tab: BrowserTab) {
  // In a narrow window, the drawing has no spare room at its sides.
  tab.resize(400, 900)
  plan = tab.bounding_box(css("#plan"))
  for tag in tab.bounding_boxes(css(".tag")) {
    expect plan.x - 1.0 <= tag.x and tag.x + tag.width <= plan.x + plan.width + 1.0
  }
}

test "a spill shows on the plan when its entrance is at the edge of the site" {
  fences = run_of([(4, 0), (4, 8), (32, 8)]) + run_of([(6, 0), (6, 6), (32, 6)])
  tab = open_layout(site(fences, [line(32, 8, 32, 6)]))
  expect tab.count(css(".spill-tag")) == 1
  expect_tags_in_view(tab)
}
