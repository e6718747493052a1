import ./examples { Example }
import ./helpers { halves, line, run_of, site, small_lane, with_fences }
import ./maze { survey }

fn after(layout: Layout, tool: Tool, stroke: Segment, held: Piece? = none) -> Layout {
  edited =
    Stroke { tool, line: stroke, held: held.map(piece => Target.piece(piece)) }.applied_to(layout)
  edited?.layout else layout
}

fn click(x: F64, y: F64) -> Segment { line(x, y, x, y) }

test "a fence needs a drag, and isn't added where there's one already" {
  once = after(Layout {}, :fence, line(1, 1, 5, 1))
  expect once.fences == [line(1, 1, 5, 1)]
  expect after(once, :fence, click(8, 8)) == once and after(once, :fence, line(4, 1, 2, 1)) == once
}

test "a click fits a gate or an entrance to its lane, once" {
  lane = small_lane(1.5, 9)
  bare = Layout { ..lane, gates: [], entrances: [] }
  expect after(after(bare, :gate, click(4.5, 1)), :entrance, click(5, 9)) == lane
  expect after(after(lane, :gate, click(4.5, 1)), :entrance, click(5, 9)) == lane
}

test "a click fits an entrance between a fence and the station's wall" {
  lane = site(run_of([(4, 0), (4, 2), (24, 2)]), [])
  expect after(lane, :entrance, click(24, 1)).entrances.map(it => it.line) == [line(24, 2, 24, 0)]
  expect after(Layout {}, :entrance, click(24, 1)).entrances.map(it => it.line)
    == [line(23, 1, 25, 1)]
}

test "a click in a lane along the wall does what it would with a fence there" {
  (width, x) = (each(1.0, 1.5, 2.0, 3.0), each(7.0, 15.5, 24.0))
  lane = site(run_of([(4, 0), (4, width), (24, width)]), [])
  fenced = with_fences(lane, [line(6, 0, 24, 0)])
  stroke = click(x, each(0.5, width - 0.5))
  expect after(lane, :entrance, stroke).entrances == after(fenced, :entrance, stroke).entrances
}

test "an entrance faces its gate, whichever way it's drawn" {
  lane = small_lane(2, 9)
  for stroke in [line(4, 9, 6, 9), line(6, 9, 4, 9)] {
    expect after(Layout { ..lane, entrances: [] }, :entrance, stroke) == lane
    expect after(Layout {}, :entrance, stroke).entrances == lane.entrances
  }
}

test "an entrance faces into its lane, though a lane that's still open next door is shorter" {
  whole = each(Example.side_entry, Example.three_abreast, Example.ski_school).plan().layout
  for entrance in whole.entrances {
    added = after(
      Layout { ..whole, entrances: [] },
      :entrance,
      click(F64(entrance.line.from.x) / 100.0 + 0.5, 14),
    )
    expect added.entrances[0].line == entrance.line
  }
}

test "an entrance faces into a wide pen, though the lane next door is better fenced" {
  fences = [line(2, 0, 2, 14), line(4, 0, 4, 14)] + run_of([(14, 0), (14, 14), (6, 14)])
  layout = Layout { fences, gates: [line(2, 0, 4, 0), line(8, 0, 10, 0)] }
  expect after(layout, :entrance, line(6, 14, 4, 14)).entrances[0].line == line(4, 14, 6, 14)
}

// These are in half meters.
type Width = Int where 2 <= it <= 6
type Stretch = Int where 0 <= it <= 6

// A short lane, and `apart` to its right a long one, which goes out to the right and back. The long
// one's entrance is drawn `inside` its end.
data Neighbors { width: Width, apart: Stretch, inside: Stretch, is_drawn_backward: Bool }

test "an entrance faces into its lane, whatever is beside it" (lanes: Neighbors) {
  set_time_limit(120s)
  (left, y) = (4.0 + halves(lanes.apart), 14.0 - halves(lanes.inside))
  (width, right) = (halves(lanes.width), left + halves(lanes.width))
  fences = [line(2, 0, 2, 14), line(4, 0, 4, 14), line(left, 0, left, 14), line(left, 6, 20, 6)]
    + run_of([
      (right, 0),
      (right, 4),
      (22, 4),
      (22, 6.0 + width),
      (right, 6.0 + width),
      (right, 14),
    ])
  layout = Layout { fences, gates: [line(2, 0, 4, 0), line(left, 0, right, 0)] }
  inward = line(left, y, right, y)
  stroke = if lanes.is_drawn_backward { inward.reversed() } else { inward }
  expect after(layout, :entrance, stroke).entrances[0].line == inward
}

test "a merge with a gate and two entrances is a working maze" {
  var layout = after(Layout {}, :merge, click(10, 4))
  layout = after(layout, :gate, click(10, 0))
  layout = after(after(layout, :entrance, click(9, 7)), :entrance, click(11, 7))
  maze = survey(layout)
  expect maze.shortcut is none and maze.lanes.map(lane => lane.entrances) == [[0, 1], [0], [1]]
}

test "a merge points the way that it's dragged" {
  expect after(Layout {}, :merge, line(10, 5, 12, 5.5)).fences[0] == line(10, 5, 7, 5)
  expect after(Layout {}, :merge, line(10, 5, 10.5, 8)).fences[0] == line(10, 5, 10, 2)
}

test "the eraser takes a whole piece, or the part of a fence that it's dragged along" {
  layout = Layout { fences: [line(0, 1, 8, 5)] }
  expect after(layout, :erase, click(2, 2), held: :fence(0)).fences == []
  expect after(layout, :erase, line(5, 3, 2, 2), held: :fence(0)).fences
    == [line(0, 1, 2, 2), line(5, 3.5, 8, 5)]
  expect after(layout, :erase, line(6, 4, 12, 4), held: :fence(0)).fences == [line(0, 1, 6, 4)]
  expect after(layout, :erase, line(2, 2, 1.5, 3), held: :fence(0)) == layout
}
