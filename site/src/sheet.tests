import test_tabs { css }
import ./geometry { Point, Segment }
import ./helpers { line, small_lane, with_fences }
import ./layout { Layout }
import ./pages { drawn_posts, open_layout, open_plan }
import ./plan { Plan }

with test_tabs

test "the sheet counts a shared post once, and its rows add up" {
  // The third fence starts at the second one's last post.
  layout = with_fences(small_lane(1.5, 9), [line(5.5, 9, 8.5, 9)])
  tab = open_plan(Plan(layout, title: "Monday", lift_rate: 300, rush_minutes: 10))
  tab.click("Setup plan")
  expect tab.texts(css(".sheet h2")) == ["Setup plan: Monday"]
  expect tab.texts(css(".counts dt"))[..4]
    == ["Posts", "Anchor posts", "Light posts", "Nets of 2.5 m"]
  expect tab.texts(css(".counts dd")) == ["12", "5", "7", "10", "21.0 m", "1", "10"]
  expect drawn_posts(tab, ".sheet") == (5, 7)
  expect tab.texts(css(".fence-number")) == ["1", "2", "3"]
  expect tab.texts(css(".fence-list th"))[4..]
    == ["New anchor posts", "New light posts", "New nets"]
  expect tab.texts(css(".fence-list tbody tr")) == [
    "1 4 / 0 4 / 9 9.0 m 2 3 4",
    "2 5.5 / 0 5.5 / 9 9.0 m 2 3 4",
    "3 5.5 / 9 8.5 / 9 3.0 m 1 1 2",
  ]
  expect tab.texts(css(".openings tbody tr"))
    == ["Gate 1 4 / 0 5.5 / 0", "A 4 / 9 5.5 / 9 Waits up to 10 min 00 s, with 40 on the slope"]
  tab.click("Close")
  expect tab.count(css(".sheet")) == 0
}

test "the note under the drawing says which post is which" {
  tab = open_layout(small_lane(1.5, 9))
  tab.click("Setup plan")
  expect tab.has_text(
    css(".sheet .plan + .note"),
    "A square is an anchor post, and a dot is a light post.",
  )
}

test "a plan with a fault says so on paper" {
  tab = open_layout(small_lane(0.5, 9))
  tab.click("Setup plan")
  tab.set_printing(true)
  expect tab.is_visible("Not ready: Lane A is too narrow for skis at 4.25 / 9. It needs 1 m.")
  expect not tab.is_visible("Print") and not tab.is_visible(css(".panel"))
}

test "the longest list of fences is printed whole" {
  fences = List.filled_by(max_fences, index => {
    from = Point { x: index % 30 * 100, y: 100 + index / 30 * 150 }
    Segment { from, to: from.plus(Point { x: 0, y: 100 }) }
  })

  tab = open_layout(Layout { fences })
  tab.click("Setup plan")
  expect tab.count(css(".fence-list tbody tr")) == 300
  expect tab.texts(css(".counts dd"))[..4] == ["600", "600", "0", "300"]
}
