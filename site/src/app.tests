import test_tabs { css, open_tab }

with test_tabs

test "the first screen shows a plan with its lanes" {
  tab = open_tab("/")
  expect tab.texts(css(".entrance")) == ["A", "B", "C"]
  expect tab.count(css(".lane-tag")) == 5
}
