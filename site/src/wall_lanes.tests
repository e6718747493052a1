// Lanes that have a fence on one side and the station's wall on the other.
import test_tabs { css }
import ./geometry { Segment }
import ./helpers { holds, is_in_wall, line, line_in_halves, run_of, site, with_fences }
import ./layout { Layout }
import ./maze { survey }
import ./pages { open_layout, totals }

// It comes up from the slope, turns at the station, and runs 16 m along the wall.
fn round_the_corner(width: F64) -> Layout {
  fences = run_of([(4, 0), (4, width), (20, width), (20, 11)]) + [line(22, 0, 22, 11)]
  site(fences, [line(20, 11, 22, 11)])
}

fn all_along() -> Layout {
  site(run_of([(4, 0), (4, 2), (24, 2)]), [line(24, 2, 24, 0)])
}

test "a lane that turns along the wall is filled, and the wall takes no posts or nets"
    with test_tabs {
  tab = open_layout(round_the_corner(2))
  expect totals(tab) == ["28", "2,400", "19", "17"]
  expect tab.texts(css(".wait")) == ["7 min 30 s"] and tab.texts(css(".lane-tag")) == ["28"]
  expect tab.texts(css(".spill"))[0].starts_with("Up to 272 on the slope")
  expect tab.texts(css(".spill-tag")) == ["+272"]

  // The two files along the wall are 50 cm and 150 cm from it, and face the gate.
  for y in [50, 150] {
    expect tab.count(css(".skier[style*='matrix(-1, 0,'][style*=', {y})']")) >= 6
  }

  tab.click("Setup plan")
  expect tab.texts(css(".counts dd")) == ["19", "6", "13", "17", "38.0 m", "1", "28"]
  expect tab.texts(css(".openings tbody tr"))[1].ends_with("7 min 30 s, with 272 on the slope")
}

test "a lane can have the wall beside it all the way" with test_tabs {
  tab = open_layout(all_along())
  expect totals(tab) == ["21", "2,400", "10", "9"]
}

test "lanes merge along the wall" with test_tabs {
  fences = run_of([(4, 0), (4, 2), (12, 2), (12, 11)]) + run_of([(14, 11), (14, 2), (26, 2)])
  tab = open_layout(site(fences, [line(12, 11, 14, 11), line(26, 2, 26, 0)]))
  tab.click("Lanes")
  expect tab.texts(css("tbody td:nth-child(1)")) == ["A+B", "A", "B"]
  expect tab.texts(css("tbody td:nth-child(3)")) == ["8", "10", "13"]
  expect tab.texts(css("tbody td:nth-child(4)")) == ["2,400", "1,200", "1,200"]
}

test "a lane along the wall holds nobody if it's too narrow or fenced off" {
  narrow = survey(round_the_corner(0.5))
  expect narrow.routes is [:too_narrow(_, _)] and narrow.capacity() == 0
  closed = survey(with_fences(round_the_corner(2), [line(12, 0, 12, 2)]))
  expect closed.routes is [:no_gate] and closed.capacity() == 0
}

test "the wall alone makes no lane" {
  expect holds(Layout { ..all_along(), fences: [] }) == [0]
  expect holds(Layout { ..all_along(), fences: [line(4, 0, 4, 2)] }) == [0]
}

test "the wall round a narrow gate isn't a side of a lane that's fenced on both" {
  fences = [line(4, 0, 4, 9), line(7, 0, 7, 9)]
  expect holds(site(fences, [line(4, 9, 7, 9)], gate: line(5, 0, 6, 0))) == [20]
}

test "a lane along the wall changes nothing in a fenced one that ends at the same wall" {
  fences = [line(4, 0, 4, 9), line(7, 0, 7, 9)] + run_of([(7, 2), (24, 2)])
  layout = site(fences, [line(4, 9, 7, 9), line(24, 2, 24, 0)])
  both = holds(Layout { ..layout, gates: [line(5, 0, 6, 0), line(7, 0, 9, 0)] })
  expect both[0] == 20 and both[1] > 0
}

test "a pen along the wall that's over 6 m wide fills only if it's fenced in" {
  // Straight rows would be eleven of eight.
  fenced_in = site(run_of([(4, 0), (4, 6.5), (24, 6.5)]), [line(24, 6.5, 24, 0)])
  expect holds(fenced_in) is [80..=96]
  expect holds(fenced_in.without(:fence(0))) == [0]
}

// These are in half meters.
type Width = Int where 2 <= it <= 12
type Stretch = Int where 0 <= it <= 8

// A lane that runs along the wall to a gate, which is `pocket` from its closed end. It's `near`
// wide at that end and `far` wide at its entrance. A second lane may join it from the slope.
data WallLane {
  near: Width,
  far: Width,
  gate: Stretch,
  pocket: Stretch,
  joins_at: Stretch?,
  is_mirrored: Bool,
}

fn WallLane.line(self, x1: Int, y1: Int, x2: Int, y2: Int) -> Segment {
  (from_x, to_x) = if @is_mirrored { (40 - x1, 40 - x2) } else { (x1, x2) }
  line_in_halves(from_x, y1, to_x, y2)
}

fn WallLane.gate_ends(self) -> Int { 4 + @pocket + @gate }

fn WallLane.layout(self) -> Layout {
  var fences: List<Segment> = [@line(2, 0, 2, @near)], entrances = List<Segment>()
  entrances.push(if @is_mirrored { @line(38, 0, 38, @far) } else { @line(38, @far, 38, 0) })
  if @joins_at is some(stretch) {
    (left, right) = (4 + 2 * stretch, 8 + 2 * stretch)
    fences.extend([@line(2, @near, left, @near), @line(left, @near, left, 18)])
    fences.extend([@line(right, 18, right, @near), @line(right, @near, 38, @far)])
    entrances.push(
      if @is_mirrored { @line(right, 18, left, 18) } else { @line(left, 18, right, 18) }
    )
  } else {
    fences.push(@line(2, @near, 38, @far))
  }

  gate = @line(2 + @pocket, 0, @gate_ends(), 0)
  Layout { ..site(fences, entrances, gate: gate), width: 20, depth: 10 }
}

// A second lane that comes in behind the gate never passes the wall that the first one runs along.
fn WallLane.is_joined_behind_gate(self) -> Bool {
  @joins_at is some(stretch) and 4 + 2 * stretch < 2 + @pocket
}

fn expect_like_fenced_twin(lane: WallLane) {
  layout = lane.layout()
  found = survey(layout).lanes
  fenced = holds(with_fences(layout, [lane.line(lane.gate_ends(), 0, 38, 0)]))
  expect fenced.sum() > 0 and found.size == fenced.size
  for index, own in found {
    expect own.spots.filter(spot => is_in_wall(layout, spot)) == []
    if own.entrances == [1] and lane.is_joined_behind_gate() { continue }
    expect (own.spots.size - fenced[index]).abs() <= 1
  }
}

test "each lane holds what it would with a fence along the wall, give or take one" (
  lane: WallLane,
) {
  set_time_limit(120s)
  expect_like_fenced_twin(lane)
}

test "a lane that comes in behind the gate has the wall on its own side of it, or none" {
  beside = WallLane { near: 6, far: 11, gate: 0, pocket: 7, joins_at: 0, is_mirrored: false }
  expect_like_fenced_twin(beside)
  both_walls = [line(1, 0, 4.5, 0), line(5.5, 0, 19, 0)]
  expect holds(beside.layout()) == holds(with_fences(beside.layout(), both_walls))

  // This one comes up to the gate between fences, so the wall doesn't narrow its rows. Those
  // are all that it holds if there's a gap, as there is beside a short entrance.
  fenced = WallLane { ..beside, near: 9, far: 7, pocket: 5 }
  expect_like_fenced_twin(fenced)
  expect holds(fenced.layout()) == [2, 37, 12]
  expect holds(fenced.layout().with_line(:entrance(0), line(19, 2, 19, 1.5)))[2] == 11
}

test "open snow holds nobody, even by a gate with a fence at one post" (
  lane: WallLane,
  fence_length: Stretch,
) {
  set_time_limit(120s)
  x = 2 + lane.pocket
  fences = [lane.line(x, 0, x, 2 * fence_length)].filter(fence => fence.from != fence.to)
  expect survey(Layout { ..lane.layout(), fences }).capacity() == 0
}

test "the page's notes say that the wall can be a side" with test_tabs {
  tab = open_layout(all_along())
  tab.click("Lanes")
  expect tab.has_text(css(".note"), "its wall can be one of the sides")
  tab.click("Help")
  expect tab.has_text(css(".help"), "between a fence and the station's wall")
}
