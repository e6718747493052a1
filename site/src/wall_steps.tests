// Lanes that come up to the station's wall, and step aside along it to their gate.
import test_tabs
import ./geometry { Segment }
import ./helpers { halves, is_in_wall, line, line_in_halves, run_of, site, with_fences }
import ./layout { Layout }
import ./maze { survey }
import ./pages { open_layout, totals }

// The lane, the step and the gate are all this wide.
fn square_step(width: F64) -> Layout {
  (inner, outer) = (4.0 + width, 4.0 + 2.0 * width)
  fences = run_of([(4, 0), (4, width), (inner, width), (inner, 14)]) + [line(outer, 0, outer, 14)]
  site(fences, [line(inner, 14, outer, 14)], gate: line(4, 0, inner, 0))
}

test "a lane that steps aside is filled up to its gate" {
  (width, holds) = each((2.0, 16), (2.5, 24), (3.0, 30))
  layout = square_step(width)
  expect survey(with_fences(layout, [line(4.0 + width, 0, 4.0 + 2.0 * width, 0)])).capacity()
    == holds
  standing = survey(layout).lanes[0].spots
  expect standing.size == holds and standing.any(spot => spot.line.middle().y <= 100)
}

test "a gate beyond the inner fence makes no difference to a step" {
  gates = [line(4, 0, 6, 0), line(2, 0, 4, 0)]
  expect survey(Layout { ..square_step(2), gates }).capacity() == 16
}

test "the wall along a step takes no posts or nets" with test_tabs {
  expect totals(open_layout(square_step(2.5))) == ["24", "2,400", "15", "13"]
}

// These are in half meters.
type Width = Int where 2 <= it <= 6
type Aside = Int where 1 <= it <= 8
type Little = Int where 0 <= it <= 3

// A lane of `width` steps `aside` to a gate, and is `depth` wide along the wall. Its inner fence
// may `slant` across the step, and its outer one may stop 50 cm short of the wall. There may be
// another gate just beyond the inner fence.
data Step {
  width: Width,
  aside: Aside,
  depth: Width,
  gate: Width,
  slant: Little,
  longer: Little,
  stops_short: Bool,
  has_next_gate: Bool,
  is_mirrored: Bool,
}

fn Step.line(self, x1: Int, y1: Int, x2: Int, y2: Int) -> Segment {
  (from_x, to_x) = if @is_mirrored { (20 - x1, 20 - x2) } else { (2 + x1, 2 + x2) }
  line_in_halves(from_x, y1, to_x, y2)
}

test "a lane that steps aside holds what it would with a fence on the wall, give or take one" (
  step: Step,
) {
  set_time_limit(120s)
  (inner, outer, back) = (step.aside, step.aside + step.width, 14 + step.longer)
  if step.gate >= outer { return }
  near = max(step.depth - step.slant, 2)
  fences = [
    step.line(0, 0, 0, near),
    step.line(0, near, inner, step.depth),
    step.line(inner, step.depth, inner, back),
    step.line(outer, if step.stops_short { 1 } else { 0 }, outer, back),
  ]

  across = step.line(inner, back, outer, back)
  entrance = if step.is_mirrored { across.reversed() } else { across }
  var layout = Layout {
    ..site(fences, [entrance], gate: step.line(0, 0, step.gate, 0)),
    width: 11,
    depth: 10,
  }

  if step.has_next_gate { layout.gates.push(step.line(-2, 0, 0, 0)) }
  standing = survey(layout).lanes.flat_map(lane => lane.spots)
  fenced = survey(with_fences(layout, [step.line(step.gate, 0, outer, 0)])).capacity()
  expect fenced > 0 and (standing.size - fenced).abs() <= 1
  expect standing.filter(spot => is_in_wall(layout, spot)) == []
}

test "a short fence across from a gate makes no lane of the open snow round it" {
  for depth in 2..=12 {
    for (left, right) in [(11.0, 12.5), (10.0, 13.0), (11.5, 12.5)] {
      screen = line(left, halves(depth), right, halves(depth))
      layout = site([screen], [line(15, 9, 17, 9)], gate: line(11, 0, 13, 0))
      expect survey(Layout { ..layout, width: 20, depth: 10 }).capacity() == 0
    }
  }
}
