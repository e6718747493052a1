// An entrance that's on a slant doesn't make its lane any narrower.
import test_tabs { css }
import ./helpers { line, site }
import ./layout { Layout }
import ./pages { open_layout, totals }

// Its right fence is as much longer than its left one as the lane is wide.
fn uneven(width: F64) -> Layout {
  (right, back) = (10.0 + width, 10.0 + width)
  fences = [line(10, 0, 10, 10), line(right, 0, right, back)]
  site(fences, [line(10, 10, right, back)], gate: line(10, 0, right, 0))
}

test "a lane of 1 m is open with an entrance at 45°" with test_tabs {
  tab = open_layout(uneven(1))
  expect tab.texts(css(".problem")) == [] and totals(tab)[..2] == ["5", "2,400"]
}

test "a lane of 50 cm is too narrow with one" with test_tabs {
  tab = open_layout(uneven(0.5))
  expect tab.texts(css(".problem"))
    == ["Lane A is too narrow for skis at 10.25 / 10.25. It needs 1 m."]
  expect totals(tab)[..2] == ["0", "0"]
}
