// Skiers need 1 m between a fence and the station's front, at a gate just as at the wall.
import test_tabs { css }
import ./examples { Example }
import ./geometry { Point, Segment }
import ./helpers { halves, line, plain_lane, site, with_divider, with_fences }
import ./layout { Layout }
import ./maze { survey }
import ./pages { expect_waits, open_layout, totals }
import ./tools { Stroke }

test "a divider that stops 50 cm short of the gates still parts its lanes" with test_tabs {
  tab = open_layout(with_divider(0.5))
  expect tab.texts(css(".turns")) == [
    "0 merges · 4 seats in 5 · 1,920 an hour get on",
    "0 merges · 1 seat in 5 · 480 an hour get on",
  ]
  expect_waits(tab, [16 * 60 + 51, 21 * 60 + 53])
}

test "skiers get past one that stops 1 m short" with test_tabs {
  expect open_layout(with_divider(1)).texts(css(".turns")) == [
    "1 merge · 1 seat in 2 · 1,500 an hour get on",
    "1 merge · 1 seat in 2 · 900 an hour get on",
  ]
}

test "erasing 50 cm in front of Four turnstiles leaves its shares" with test_tabs {
  whole = Example.four_turnstiles.plan().layout
  fence = whole.fences.find(line(18, 0, 18, 7)) else panic("it has that fence")
  stroke = Stroke { tool: :erase, line: line(18, 0.5, 18, 0), held: :piece(:fence(fence)) }
  cut = stroke.applied_to(whole)?.layout else whole
  expect cut.fences.has(line(18, 0.5, 18, 7))
  expect open_layout(cut).texts(css(".turns")) == [
    "0 merges · 4 seats in 5 · 1,920 an hour get on",
    "0 merges · 1 seat in 5 · 480 an hour get on",
  ]
}

test "gates with a net 50 cm in front of them are unused" with test_tabs {
  tab = open_layout(with_fences(with_divider(0), [line(11, 0.5, 14, 0.5)]))
  expect tab.texts(css(".problem")) == [11, 12, 13].map(
    x => "The gate from {x} / 0 to {x + 1} / 0 is unused, since no open entrance can reach it."
  )
  expect tab.texts(css(".turns")) == [
    "0 merges · 1 seat in 2 · 1,500 an hour get on",
    "0 merges · 1 seat in 2 · 900 an hour get on",
  ]
  expect_waits(tab, [18 * 60 + 45, 1])
}

test "a net 50 cm in front of the only gate shuts its lane" with test_tabs {
  tab = open_layout(with_fences(plain_lane(2, 9), [line(10, 0.5, 12, 0.5)]))
  expect totals(tab) == ["0", "0", "12", "11"]
  expect tab.texts(css(".problem"))
    == ["Lane A never reaches a gate. Clear its way, or turn its entrance round."]
}

test "gates with a net 1 m in front of them keep their turns" with test_tabs {
  tab = open_layout(with_fences(with_divider(0), [line(11, 1, 14, 1)]))
  expect tab.count(css(".gate.unused")) == 0
  expect tab.texts(css(".turns")) == [
    "0 merges · 4 seats in 5 · 1,920 an hour get on",
    "0 merges · 1 seat in 5 · 480 an hour get on",
  ]
}

// These are in half meters.
type Across = Int where 0 <= it <= 12
type Down = Int where 0 <= it <= 6

// A fence in the pen, which has one end 50 cm from the station. If it `divides`, it runs straight
// back to the entrances.
data Loose { near: Across, far: Across, down: Down, divides: Bool }

fn across(mark: Int) -> F64 { 2.0 + halves(mark) }

// A pen of 6 m has three entrances, and gates all along its front that meet at `posts`.
fn with_gates_between(posts: [Across]) -> Layout {
  ends = Set.of([0, 12] + posts.map(post => Int(post))).keys().sorted().map(across)
  gates = List.filled_by(ends.size - 1, index => line(ends[index], 0, ends[index + 1], 0))
  entrances = [2.0, 4.0, 6.0].map(x => line(x, 7, x + 2.0, 7))
  Layout { ..site([line(2, 0, 2, 7), line(8, 0, 8, 7)], entrances), width: 10, depth: 10, gates }
}

test "fencing off the slots of 50 cm changes no area's gates, and shuts no entrance" (
  posts: [Across; 4],
  loose: [Loose; 3],
) {
  set_time_limit(120s)
  fences = loose.map(it => {
    if it.divides { return line(across(it.near), 0.5, across(it.near), 7) }
    line(across(it.near), 0.5, across(it.far), halves(it.down))
  })

  layout = with_fences(with_gates_between(posts), fences.filter(it => it.from != it.to))
  slots = layout.ends()
    .filter(end => end.y == 50)
    .map(end => Segment { from: end, to: Point { ..end, y: 0 } })

  expect turns_of(layout) == turns_of(with_fences(layout, slots))
}

// The entrances that share each set of gates, and the gates that are unused.
fn turns_of(layout: Layout) -> (List<(List<Size>, List<Size>)>, List<Size>) {
  maze = survey(layout)
  at_lift = maze.lanes.filter(lane => lane.into is none)
  (at_lift.map(lane => (lane.entrances, lane.gates)), maze.unused_gates)
}

type Short = Int where 0 <= it <= 2

test "the gates behind a net are used only if it's 1 m from them, however it slants" (
  left: Short,
  right: Short,
  is_mirrored: Bool,
) {
  set_time_limit(120s)
  (from, to) = if is_mirrored { (6.0, 2.0) } else { (4.0, 8.0) }
  net = line(from, halves(left), to, halves(right))
  behind: List<Size> = if is_mirrored { [0, 1, 2, 3] } else { [2, 3, 4, 5] }
  expect survey(with_fences(with_gates_between([2, 4, 6, 8, 10]), [net])).unused_gates
    == if left == 2 and right == 2 { [] } else { behind }
}
