import ./flows { Share }
import ./helpers { one_seat_in }
import ./maze { survey }

fn turns_in(example: Example) -> List<Share> {
  maze = survey(example.plan().layout)
  List.filled_by(maze.routes.size, entrance => flows.share_of(maze, entrance))
}

expect turns_in(:side_entry) == one_seat_in([2, 4, 4])
expect turns_in(:three_abreast) == one_seat_in([3, 3, 3])
expect turns_in(:ski_school) == one_seat_in([8, 8, 8, 8, 2])

test "Ski school gate merges its four lanes in pairs" {
  merged = survey(Example.ski_school.plan().layout).lanes.filter(lane => lane.starts_at_merge())
  expect merged.map(lane => lane.entrances) == [[0, 1, 2, 3], [0, 1], [2, 3]]
}

test "each example's lanes hold a known number of people" {
  expect Example.all.map(example => survey(example.plan().layout).capacity())
    == [69, 51, 75, 68, 48, 0]
}

test "the finished examples are closed, and all their lanes are open" {
  for example in [Example.side_entry, :three_abreast, :ski_school, :four_turnstiles] {
    maze = survey(example.plan().layout)
    expect maze.shortcut is none and maze.routes.all(route => route is :open(_))
    expect maze.unused_gates == []
  }
}

test "Four turnstiles has four full branches, and gives the ski school one seat in five" {
  maze = survey(Example.four_turnstiles.plan().layout)
  expect maze.branches.map(branch => branch.spots.size) == [3, 3, 3, 3]
  expect turns_in(:four_turnstiles) == [4, 1].map(seats => Share { seats, out_of: 5 })
}

test "Three faults has one of each" {
  maze = survey(Example.three_faults.plan().layout)
  expect maze.routes is [:too_narrow(_, _), :open(_), :no_gate] and maze.shortcut is not none
}
