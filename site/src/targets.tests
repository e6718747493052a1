import ./examples { Example }
import ./helpers { Peg, at, comb, line, small_lane, with_fences }
import ./maze { survey }

fn picked(layout: Layout, x: F64, y: F64) -> Target? {
  pick(layout, survey(layout), Vector.of(at(x, y)), 30.0)
}

test "a press picks the marker, the post or the piece that it's on" {
  lane = small_lane(2, 9)
  expect picked(lane, 6.2, 5) == Target.piece(:fence(1))
  expect picked(lane, 4.1, 8.9) == Target.post(at(4, 9))
  expect picked(lane, 5, 9.3) == Target.piece(:entrance(0))
  expect picked(lane, 5, -0.8) == Target.piece(:gate(0))
  expect picked(lane, 5, 5) is none and picked(Layout {}, 5, 5) is none
  expect picked(Layout { fences: [line(1, 1, 1.5, 1)] }, 1.25, 1) == Target.piece(:fence(0))
}

test "a merge is its divider's tip and the corners of its funnel" {
  layout = Example.side_entry.plan().layout
  merge = picked(layout, 19, 5.75) else panic("no merge")
  expect merge.posts(layout).sorted()
    == [at(17.5, 6.5), at(18, 5), at(19, 7), at(20, 5), at(20.5, 6.5)]
}

test "moving a fence takes the gate, the entrance and the fences that meet it along" {
  lane = with_fences(small_lane(2, 9), [line(6, 4, 9, 4)])
  expect Target.piece(:fence(1)).moved(lane, at(1, 0)).layout
    == with_fences(small_lane(3, 9), [line(7, 4, 9, 4)])
}

test "an untied fence moves alone, and so does an entrance" {
  lane = small_lane(2, 9)
  expect Target.piece(:fence(1)).moved(lane, at(1, 1), is_untied: true).layout
    == lane.with_line(:fence(1), line(7, 1, 7, 10))
  expect Target.piece(:entrance(0)).moved(lane, at(0, -2)).layout
    == lane.with_line(:entrance(0), line(4, 7, 6, 7))
}

test "a move stops at the edge of the site, and keeps a gate at the station" {
  expect Target.piece(:fence(1)).moved(small_lane(2, 9), at(50, 2)).layout == small_lane(8, 9)
}

test "no move takes anything off the site, or a gate from the station" (
  which: u8,
  x: Peg,
  y: Peg,
  is_untied: Bool,
) {
  layout = comb(0, 0, 0)
  choices = all(layout, survey(layout))
  offset = Point { x: (x - 3) * 450, y: (y - 3) * 450 }
  changed = choices[Int(which) % choices.size].moved(layout, offset, is_untied: is_untied).layout
  expect changed.is_sound() or changed.lines().any(it => it.from == it.to)
}
