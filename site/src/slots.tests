// Skiers need 1 m between a fence and the station's front, at a gate just as at the wall.
import test_tabs { css }
import ./examples { Example }
import ./helpers { line, with_divider, with_fences }
import ./pages { expect_waits, open_layout }
import ./tools { Stroke }

test "a divider that stops 50 cm short of the gates still parts its lanes" with test_tabs {
  tab = open_layout(with_divider(0.5))
  expect tab.texts(css(".turns")) == [
    "0 merges · 4 seats in 5 · 1,920 an hour get on",
    "0 merges · 1 seat in 5 · 480 an hour get on",
  ]
  expect_waits(tab, [16 * 60 + 51, 21 * 60 + 53])
}

test "skiers get past one that stops 1 m short" with test_tabs {
  expect open_layout(with_divider(1)).texts(css(".turns")) == [
    "1 merge · 1 seat in 2 · 1,500 an hour get on",
    "1 merge · 1 seat in 2 · 900 an hour get on",
  ]
}

test "erasing 50 cm in front of Four turnstiles leaves its shares" with test_tabs {
  whole = Example.four_turnstiles.plan().layout
  fence = whole.fences.find(line(18, 0, 18, 7)) else panic("it has that fence")
  stroke = Stroke { tool: :erase, line: line(18, 0.5, 18, 0), held: :piece(:fence(fence)) }
  cut = stroke.applied_to(whole)?.layout else whole
  expect cut.fences.has(line(18, 0.5, 18, 7))
  expect open_layout(cut).texts(css(".turns")) == [
    "0 merges · 4 seats in 5 · 1,920 an hour get on",
    "0 merges · 1 seat in 5 · 480 an hour get on",
  ]
}

test "gates with a net 50 cm in front of them are unused" with test_tabs {
  tab = open_layout(with_fences(with_divider(0), [line(11, 0.5, 14, 0.5)]))
  expect tab.texts(css(".problem")) == [11, 12, 13].map(
    x => "The gate from {x} / 0 to {x + 1} / 0 is unused, since no open entrance can reach it."
  )
  expect tab.texts(css(".turns")) == [
    "0 merges · 1 seat in 2 · 1,500 an hour get on",
    "0 merges · 1 seat in 2 · 900 an hour get on",
  ]
  expect_waits(tab, [18 * 60 + 45, 1])
}

test "gates with a net 1 m in front of them keep their turns" with test_tabs {
  tab = open_layout(with_fences(with_divider(0), [line(11, 1, 14, 1)]))
  expect tab.count(css(".gate.unused")) == 0
  expect tab.texts(css(".turns")) == [
    "0 merges · 4 seats in 5 · 1,920 an hour get on",
    "0 merges · 1 seat in 5 · 480 an hour get on",
  ]
}
