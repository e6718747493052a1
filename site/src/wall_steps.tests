// Lanes that come up to the station's wall, and step aside along it to their gate.
import test_tabs
import ./helpers { line, run_of, site, with_fences }
import ./layout { Layout }
import ./maze { survey }
import ./pages { open_layout, totals }

// The lane, the step and the gate are all this wide.
fn square_step(width: F64) -> Layout {
  (inner, outer) = (4.0 + width, 4.0 + 2.0 * width)
  fences = run_of([(4, 0), (4, width), (inner, width), (inner, 14)]) + [line(outer, 0, outer, 14)]
  site(fences, [line(inner, 14, outer, 14)], gate: line(4, 0, inner, 0))
}

test "a lane that steps aside is filled up to its gate" {
  (width, holds) = each((2.0, 16), (2.5, 24), (3.0, 29))
  layout = square_step(width)
  expect survey(with_fences(layout, [line(4.0 + width, 0, 4.0 + 2.0 * width, 0)])).capacity()
    == holds
  standing = survey(layout).lanes[0].spots
  expect standing.size == holds and standing.any(spot => spot.line.middle().y <= 100)
}

test "the wall along a step takes no posts or nets" with test_tabs {
  expect totals(open_layout(square_step(2.5))) == ["24", "2,400", "15", "13"]
}
