// A way that runs down from a gate at x = 0, and then takes these steps.
fn way(straight: Int, turns: [(Int, Int)]) -> Way {
  var points = List.filled_by(straight + 1, y => Point { x: 0, y })
  for (x, y) in turns { points.push(points[points.size - 1].plus(Point { x, y })) }
  Way { points }
}

fn shape(ways: [Way]) -> List<(List<Size>, Size?)> {
  stretches(ways).map(stretch => (stretch.ways, stretch.into))
}

expect stretches([]) == []

test "two ways share one stretch up to where they part" {
  expect stretches([way(10, [(1, 0), (1, 0)]), way(10, [(-1, 0)])]) == [
    Stretch { ways: [0, 1], from: 0, to: 10, into: none },
    Stretch { ways: [0], from: 10, to: 12, into: 0 },
    Stretch { ways: [1], from: 10, to: 11, into: 0 },
  ]
}

test "joins are two merges only if there's room to stand between them" {
  expect shape([way(10, [(1, 0)]), way(18, [(1, 0)]), way(30, [])])
    == [([0, 1, 2], none), ([0], 0), ([1, 2], 0), ([1], 2), ([2], 2)]
  expect shape([way(10, [(1, 0)]), way(17, [(1, 0)]), way(30, [])])
    == [([0, 1, 2], none), ([0], 0), ([1], 0), ([2], 0)]
}

test "two entrances in one place merge at once" {
  expect shape([way(5, []), way(5, [])]) == [([0, 1], none), ([0], 0), ([1], 0)]
}
