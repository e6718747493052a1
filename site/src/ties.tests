// Where a lane could join either of two others equally well, all three take equal turns.
import random
import test_tabs { css }
import ./flows { Share }
import ./helpers { line, site, with_fences }
import ./layout { Layout }
import ./maze { survey }
import ./pages { expect_waits, open_layout }

// B is between A and C, and straight behind the fence that parts their gates.
fn three_to_two() -> Layout {
  fences = [
    line(10, 0, 10, 14), line(16, 0, 16, 14), line(13, 0, 13, 5), line(12, 11, 12, 14),
    line(14, 11, 14, 14),
  ]
  entrances = [10.0, 12.0, 14.0].map(x => line(x, 14, x + 2.0, 14))
  Layout { ..site(fences, entrances), gates: [line(10, 0, 13, 0), line(13, 0, 16, 0)] }
}

// The same pieces, drawn in another order, and some of them from their other end.
fn redrawn(take layout: Layout, seed: u8) -> Layout {
  var dice = random.new(seed)
  dice.shuffle(edit layout.fences)
  dice.shuffle(edit layout.gates)
  dice.shuffle(edit layout.entrances)
  for edit fence in layout.fences {
    if dice.below(2) == 0 { fence = fence.reversed() }
  }

  layout
}

// What each entrance gets, in the order of their signs.
fn shares(layout: Layout) -> List<Share> {
  maze = survey(layout)
  List
    .filled_by(layout.entrances.size, index => Size(index))
    .sorted_by(index => Int(layout.entrances[index].sign))
    .map(index => flows.share_of(maze, index))
}

fn one_seat_in(rounds: [Int]) -> List<Share> { rounds.map(out_of => Share { seats: 1, out_of }) }

test "a lane that's midway between two others shares one merge with both" with test_tabs {
  tab = open_layout(each(three_to_two(), redrawn(three_to_two(), each(1, 2, 3, 4))))
  expect tab.texts(css(".turns")) == List.filled(3, "1 merge · 1 seat in 3 · 800 an hour get on")
  expect_waits(tab, [450, 450, 450])
  expect tab.count(css(".merge")) == 1
}

test "a way that's only slightly easier still decides" {
  // A stub that's over 2 m from B's way takes a little of the room on one side.
  expect shares(with_fences(three_to_two(), [line(10, 9, 10.5, 9)])) == one_seat_in([2, 4, 4])
  expect shares(with_fences(three_to_two(), [line(16, 9, 15.5, 9)])) == one_seat_in([4, 4, 2])
}
