// The tags on the plan, which say where a line spills and what's wrong.
import test_tabs { BrowserTab, css }
import ./helpers { line, run_of, site }
import ./layout { Layout }
import ./pages { open_layout }

with test_tabs

fn expect_tags_in_view(tab: BrowserTab) {
  // In a narrow window, the drawing has no spare room at its sides.
  tab.resize(400, 900)
  plan = tab.bounding_box(css("#plan"))
  for tag in tab.bounding_boxes(css(".tag")) {
    expect plan.x - 1.0 <= tag.x and tag.x + tag.width <= plan.x + plan.width + 1.0
  }
}

test "a spill shows on the plan when its entrance is at the edge of the site" {
  fences = run_of([(4, 0), (4, 8), (32, 8)]) + run_of([(6, 0), (6, 6), (32, 6)])
  tab = open_layout(site(fences, [line(32, 8, 32, 6)]))
  expect tab.count(css(".spill-tag")) == 1
  expect_tags_in_view(tab)
}

test "every tag is in view and clear of the signs, whichever way the entrances face" {
  set_time_limit(120s)
  x = each(0.0, 3.0)
  sideways = [line(x, 4, x, 6), line(32.0 - x, 6, 32.0 - x, 4), line(x, 10, x, 8)]
  upward = [line(0, 20, 1, 20), line(31, 20, 32, 20)]
  layout = site([], sideways[..] + upward, gate: line(0, 0, 2, 0))

  // With no gate, each entrance has the longest tag that there is.
  tab = open_layout(each(layout, Layout { ..layout, gates: [] }))
  expect tab.count(css(".alarm")) >= 5
  expect_tags_in_view(tab)
  for tag in tab.bounding_boxes(css(".alarm")) {
    for sign in tab.bounding_boxes(css(".entrance text")) {
      expect tag.x > sign.x + sign.width
        or sign.x > tag.x + tag.width
        or tag.y > sign.y + sign.height
        or sign.y > tag.y + tag.height
    }
  }
}
