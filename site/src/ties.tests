// Where a lane could join either of two others equally well, all three take equal turns.
import random
import test_tabs { css }
import ./flows { Share }
import ./geometry { Segment }
import ./helpers { line, line_in_halves, one_seat_in, run_of, site, with_fences }
import ./layout { Entrance, Layout }
import ./maze { survey }
import ./pages { expect_waits, open_layout }

// B is between A and C, and straight behind the fence that parts their gates.
fn three_to_two() -> Layout {
  fences = [
    line(10, 0, 10, 14), line(16, 0, 16, 14), line(13, 0, 13, 5), line(12, 11, 12, 14),
    line(14, 11, 14, 14),
  ]
  entrances = [10.0, 12.0, 14.0].map(x => line(x, 14, x + 2.0, 14))
  Layout { ..site(fences, entrances), gates: [line(10, 0, 13, 0), line(13, 0, 16, 0)] }
}

// The same pieces, drawn in another order, and some of them from their other end.
fn redrawn(take layout: Layout, seed: u8) -> Layout {
  var dice = random.new(seed)
  dice.shuffle(edit layout.fences)
  dice.shuffle(edit layout.gates)
  dice.shuffle(edit layout.entrances)
  for edit fence in layout.fences {
    if dice.below(2) == 0 { fence = fence.reversed() }
  }

  layout
}

// What each entrance gets, in the order of their signs.
fn shares(layout: Layout) -> List<Share> {
  maze = survey(layout)
  List
    .filled_by(layout.entrances.size, index => Size(index))
    .sorted_by(index => Int(layout.entrances[index].sign))
    .map(index => flows.share_of(maze, index))
}

test "a lane that's midway between two others shares one merge with both" with test_tabs {
  tab = open_layout(each(three_to_two(), redrawn(three_to_two(), each(1, 2, 3, 4))))
  expect tab.texts(css(".turns")) == List.filled(3, "1 merge · 1 seat in 3 · 800 an hour get on")
  expect_waits(tab, [450, 450, 450])
  expect tab.count(css(".merge")) == 1
}

test "a way that's only slightly easier still decides" {
  // A stub that's over 2 m from B's way takes a little of the room on one side.
  expect shares(with_fences(three_to_two(), [line(10, 9, 10.5, 9)])) == one_seat_in([2, 4, 4])
  expect shares(with_fences(three_to_two(), [line(16, 9, 15.5, 9)])) == one_seat_in([4, 4, 2])
}

test "in an area with a gap, the three share the turns of both gates" {
  gapped = with_fences(three_to_two(), [line(20, 0, 20, 14), line(22, 0, 22, 14)])
    .with_line(:fence(0), line(10, 0, 10, 12))
    .with_line(:fence(1), line(16, 0, 16, 12))
  layout = Layout {
    ..gapped,
    gates: gapped.gates + [line(20, 0, 22, 0)],
    entrances: gapped.entrances + [Entrance { sign: :d, line: line(20, 14, 22, 14) }],
  }

  expect survey(layout).shortcut is not none
  expect shares(layout) == List.filled(3, Share { seats: 2, out_of: 9 }) + one_seat_in([3])
}

test "the lane that could go either way doesn't take the snow of the one that it runs along" (
  seed: u8,
) {
  set_time_limit(120s)
  layout = redrawn(three_to_two(), seed)
  lanes = survey(layout).lanes[1..].sorted_by(lane => lane.back().x)
  expect lanes.map(lane => lane.spots.size) is [22..=25, 5..=7, 22..=25]
}

test "a choice of ways round an island leaves the merges as they are" {
  // A and B have joined before they come to it, and C joins them from the side after it.
  fences = [line(13, 0, 13, 18), line(11.5, 15, 11.5, 18), line(11.5, 8, 11.5, 10)]
    + run_of([(10, 0), (10, 3), (5, 3)])
    + run_of([(5, 4.5), (10, 4.5), (10, 18)])
  entrances = [line(10, 18, 11.5, 18), line(11.5, 18, 13, 18), line(5, 3, 5, 4.5)]
  expect shares(site(fences, entrances, gate: line(10, 0, 13, 0))) == one_seat_in([4, 4, 2])
}

test "a merge that the undecided lane may or may not go through becomes part of its one merge" {
  var layout = three_to_two()
  layout.fences =
    layout.fences[2..] + [10.0, 16.0].flat_map(x => [line(x, 0, x, 2), line(x, 3.5, x, 14)])
  layout.entrances.push(Entrance { sign: :d, line: line(10, 2, 10, 3.5) })
  layout.entrances.push(Entrance { sign: :e, line: line(16, 3.5, 16, 2) })
  expect shares(layout) == one_seat_in([5, 5, 5, 5, 5])
}

// These are in half meters, out from the middle of a pen and down from the station.
type Out = Int where 0 <= it <= 10
type Down = Int where 0 <= it <= 18

// Half of a pen. Its entrances meet at `doors`, and its gates at `posts`. Each divider runs
// straight down between two depths, and each loose fence runs any way.
data Half {
  doors: [Out; 2],
  posts: [Out; 2],
  dividers: [(Out, Down, Down); 3],
  loose: (Out, Down, Out, Down)?,
  has_gap: Bool,
}

// The pen's middle is 6 m across.
fn from_middle(x1: Int, y1: Int, x2: Int, y2: Int) -> Segment {
  line_in_halves(12 + x1, y1, 12 + x2, y2)
}

// Lines across the pen from end to end, between these marks on each side of its middle.
fn spans(marks: [Out], down: Down) -> List<Segment> {
  outs = Set.of([-1, 1].flat_map(side => (marks + [10]).map(out => side * out))).keys().sorted()
  List.filled_by(outs.size - 1, index => from_middle(outs[index], down, outs[index + 1], down))
}

fn Half.layout(self) -> Layout {
  var lines: List<(Out, Down, Out, Down)> = [(10, 0, 10, if @has_gap { 14 } else { 18 })]
  lines.extend(@dividers.map(((out, from, to)) => (out, from, out, to)))
  if @loose is some(fence) { lines.push(fence) }
  fences = lines.flat_map(
    ((x1, y1, x2, y2)) => [-1, 1].map(side => from_middle(side * x1, y1, side * x2, y2))
  )
  fenced = site(fences.filter(fence => fence.from != fence.to), spans(@doors, 18))
  Layout { ..fenced, width: 12, depth: 10, gates: spans(@posts, 0) }
}

test "entrances that mirror each other get the same share, however the plan was drawn" (
  half: Half,
  seed: u8,
) {
  set_time_limit(120s)
  found = shares(half.layout())
  expect found == found.reversed()
  expect shares(redrawn(half.layout(), seed)) == found
}
