// Lemmas for the proof that the flows add up.
part of flows

proof fn grew_twice(
  a: [Size],
  b: [Size],
  c: [Size],
  first: [Size],
  second: [Size],
  wanted: [Size],
) {
  require grew_within(a, b, first, wanted) and grew_within(b, c, second, wanted)
  claim grew_within(a, c, first + second, wanted)
}

proof fn same_entrances(a: [Size], b: [Size], wanted: [Size]) {
  require is_permutation(a, b)
  claim total_for(a, wanted) == total_for(b, wanted)
  claim every entrance: Size { a.count_of(entrance) == b.count_of(entrance) }

  permutation_sum(a, b, entrance => wanted.get(entrance) else 0)
}

proof fn totals_add_up(maze: Maze, feeders: [Size], asked: [Size], wanted: [Size]) {
  require asked.size == feeders.size and every lane in feeders { lane < maze.lanes.size }
  require every turn, lane in feeders {
    asked[turn] == total_for(maze.lanes[lane].entrances, wanted)
  }

  claim asked.sum() == total_for(entrances_of(maze, feeders), wanted)

  if feeders.size > 0 {
    totals_add_up(maze, feeders[..feeders.size - 1], asked[..asked.size - 1], wanted)
  }
}

// A list that names each entrance where anyone comes, once, has all the people.
proof fn has_everyone(entrances: [Size], wanted: [Size]) {
  require every index in 0..wanted.size {
    wanted[index] == 0 or entrances.count_of(Size(index)) == 1
  }

  claim total_for(entrances, wanted) == wanted.sum()
  decreases wanted.size

  if wanted.size > 0 {
    has_everyone(entrances, wanted[..wanted.size - 1])
    last_adds(entrances, wanted)
  }
}

proof fn last_adds(entrances: [Size], wanted: [Size]) {
  require wanted.size > 0

  spec last = wanted.size - 1
  claim total_for(entrances, wanted)
    == total_for(entrances, wanted[..last]) + wanted[last] * entrances.count_of(Size(last))

  if entrances.size > 0 { last_adds(entrances[..entrances.size - 1], wanted) }
}
