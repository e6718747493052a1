// The example in README.md, step by step.
import test_tabs { css, open_tab }
import ./pages { choose_example, drag, enter, totals }

test "the example goes from fences to a setup plan, with the figures that it gives" with test_tabs {
  tab = open_tab("/")
  choose_example(tab, :empty)

  tab.click("Fence")
  drag(tab, 15, 0, 15, 10)
  drag(tab, 17, 0, 17, 10)

  tab.click("Entrance")
  drag(tab, 15, 10, 17, 10)
  expect totals(tab)[0] == "10"

  enter(tab, "Arrivals an hour at A", "3000")
  expect totals(tab)[1] == "2,400" and tab.is_visible("A waits up to 7 min 30 s.")
  expect tab.texts(css(".spill")) == ["Up to 290 on the slope, starting after 1 min 06 s"]

  tab.click("Setup plan")
  expect tab.texts(css(".counts div"))[..4]
    == ["Posts 10", "Anchor posts 4", "Light posts 6", "Nets of 2.5 m 8"]
  expect tab.is_enabled("Print")
}
