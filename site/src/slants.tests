// An entrance that's on a slant doesn't make its lane any narrower.
import test_tabs { css }
import ./geometry { Segment }
import ./helpers { halves, line, site, with_fences }
import ./layout { Entrance, Layout }
import ./maze { survey }
import ./pages { open_layout, totals }
import ./routes { Route }
import ./tools { Stroke }

// Its right fence is as much longer than its left one as the lane is wide.
fn uneven(width: F64) -> Layout {
  (right, back) = (10.0 + width, 10.0 + width)
  fences = [line(10, 0, 10, 10), line(right, 0, right, back)]
  site(fences, [line(10, 10, right, back)], gate: line(10, 0, right, 0))
}

test "a lane of 1 m is open with an entrance at 45°" with test_tabs {
  tab = open_layout(uneven(1))
  expect tab.texts(css(".problem")) == [] and totals(tab)[..2] == ["5", "2,400"]
}

test "a lane of 50 cm is too narrow with one" with test_tabs {
  tab = open_layout(uneven(0.5))
  expect tab.texts(css(".problem"))
    == ["Lane A is too narrow for skis at 10.25 / 10.25. It needs 1 m."]
  expect totals(tab)[..2] == ["0", "0"]
}

// A lane from 8 to `8 + width`, which runs down from its gate, or across to a turn up to it.
// `along` is measured away from the gate.
type Course = down | rightward | leftward

fn Course.line(self, side: F64, along: F64, other_side: F64, other_along: F64) -> Segment {
  match self {
    :down => line(side, along, other_side, other_along)
    :rightward => line(along, 14.0 - side, other_along, 14.0 - other_side)
    :leftward => line(16.0 - along, 14.0 - side, 16.0 - other_along, 14.0 - other_side)
  }
}

// The entrance goes from 10 m along one fence to `10 + slant` along the other, and the fences go on
// for `beyond` past it.
fn Course.lane(self, width: F64, slant: F64, beyond: F64) -> Layout {
  (left, right) = (8.0, 8.0 + width)
  across = @line(left, 10, right, 10.0 + slant)
  ends = [(left, 10.0 + beyond), (right, 10.0 + slant + beyond)]
  if self is :down {
    fences = ends.map(((side, end)) => @line(side, 0, side, end))
    return Layout { ..site(fences, [across], gate: @line(left, 0, right, 0)), width: 16, depth: 16 }
  }

  fences = [
    @line(left, 1, left, ends[0].1),
    @line(right, 3, right, ends[1].1),
    @line(left, 1, 14, 1),
    @line(right, 3, 14, 3),
  ]
  entrance = if self is :leftward { across.reversed() } else { across }
  Layout { ..site(fences, [entrance], gate: @line(14, 1, 14, 3)), width: 16, depth: 10 }
}

// This is in half meters, and goes to 76° in a lane of 1 m.
type Slant = Int where -8 <= it <= 8

fn route(layout: Layout) -> Route { survey(layout).routes[0] }

test "whether a straight lane is open, and why not, doesn't depend on its entrance's slant" (
  course: Course,
  slant: Slant,
  goes_on: Bool,
) {
  set_time_limit(120s)
  (lean, beyond) = (halves(slant), if goes_on { 2.0 } else { 0.0 })
  lane = course.lane(1, lean, beyond)
  expect route(lane) is :open(_) and survey(lane).shortcut is none
  expect route(course.lane(1.5, lean, beyond)) is :open(_)

  narrow = survey(course.lane(0.5, lean, beyond))
  expect narrow.routes is [:too_narrow(_, _)] and narrow.capacity() == 0

  // A pinch is shown where it is, and not at the entrance.
  stub = course.line(8, 4, 8.5, 4)
  expect route(with_fences(lane, [stub])) is :too_narrow(_, pinch)
    and pinch.distance_to(stub.to) <= 75.0
  expect route(with_fences(lane, [course.line(8, 4, 9, 4)])) is :no_gate
  expect route(lane.with_line(:entrance(0), lane.entrances[0].line.reversed())) is :no_gate
}

test "nobody leaves a steep entrance through a fence, or through another entrance" {
  lane = Course.down.lane(1, 4, 0)
  barred = with_fences(lane, [line(8, 11.5, 9, 11.5)])
  expect route(barred) is :no_gate

  second = Entrance { sign: :b, line: line(8, 11.5, 9, 11.5) }
  expect route(Layout { ..lane, entrances: lane.entrances + [second] }) is :no_gate
}

test "an entrance that's drawn on a slant faces into a lane of 1 m" {
  lane = uneven(1)
  across = lane.entrances[0].line
  stroke = Stroke { tool: :entrance, line: each(across, across.reversed()) }
  expect stroke.applied_to(Layout { ..lane, entrances: [] })?.layout.entrances[0].line == across
}
