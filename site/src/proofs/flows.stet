// Lemmas for the proof that the flows add up, and that lanes take turns.
part of flows

spec fn is_served(maze: Maze, lane: Size, share: Size, flows: [Size], wanted: [Size]) -> Bool {
  lane < maze.lanes.size
    and total_for(maze.lanes[lane].entrances, flows) == share
    and (maze.lanes[lane].entrances.size == 1 or take_turns(maze, lane, flows, wanted))
}

proof fn all_are_served(
  maze: Maze,
  merge: Size?,
  feeders: [Size],
  shares: [Size],
  flows: [Size],
  wanted: [Size],
) {
  require shares.size == feeders.size
  require every index, lane in maze.lanes { lane.into != merge or feeders.has(Size(index)) }
  require every turn, lane in feeders {
    is_served(maze, lane, shares[turn], flows, wanted)
      and (merge is none
        or shares[turn] == total_for(maze.lanes[lane].entrances, wanted)
        or every other in shares { other <= shares[turn] + 1 })
  }

  claim take_turns(maze, merge, flows, wanted)
}

// What's settled in a lane and behind it depends only on the flows from its own entrances.
proof fn undisturbed(maze: Maze, lane: Size, before: [Size], after: [Size], wanted: [Size]) {
  require lane < maze.lanes.size
  require every entrance in maze.lanes[lane].entrances {
    before.get(entrance) == after.get(entrance)
  }

  decreases maze.lanes.size - lane

  spec entrances = maze.lanes[lane].entrances
  claim total_for(entrances, before) == total_for(entrances, after)
  claim if take_turns(maze, lane, before, wanted) { take_turns(maze, lane, after, wanted) }

  prove every index, feeder in maze.lanes {
    if feeder.into == lane {
      total_for(feeder.entrances, before) == total_for(feeder.entrances, after)
        and if take_turns(maze, Size(index), before, wanted) {
          take_turns(maze, Size(index), after, wanted)
        }
    }
  } by {
    feeds_own_entrances(maze, Size(index), lane)
    undisturbed(maze, Size(index), before, after, wanted)
  }
}

proof fn share_no_entrance(maze: Maze, feeders: [Size], turn: Int) {
  require 0 <= turn < feeders.size and every lane in feeders { lane < maze.lanes.size }
  require are_different(entrances_of(maze, feeders))

  spec own = maze.lanes[feeders[turn]].entrances
  claim entrances_of(maze, feeders[..turn + 1]) == entrances_of(maze, feeders[..turn]) + own
  claim are_different(own)
  claim every done in 0..turn {
    every entrance in maze.lanes[feeders[done]].entrances { own.count_of(entrance) == 0 }
  }

  prove entrances_of(maze, feeders)
    == entrances_of(maze, feeders[..turn]) + own + entrances_of(maze, feeders[turn + 1..])
  prove every done in 0..turn {
    every entrance in maze.lanes[feeders[done]].entrances {
      entrances_of(maze, feeders[..turn]).has(entrance)
    }
  }
}

proof fn same_entrances(a: [Size], b: [Size], wanted: [Size]) {
  require is_permutation(a, b)
  claim total_for(a, wanted) == total_for(b, wanted)
  claim every entrance: Size { a.count_of(entrance) == b.count_of(entrance) }
}

proof fn totals_add_up(maze: Maze, feeders: [Size], asked: [Size], wanted: [Size]) {
  require asked.size == feeders.size and every lane in feeders { lane < maze.lanes.size }
  require every turn, lane in feeders {
    asked[turn] == total_for(maze.lanes[lane].entrances, wanted)
  }

  claim asked.sum() == total_for(entrances_of(maze, feeders), wanted)

  if feeders.size > 0 {
    totals_add_up(maze, feeders[..feeders.size - 1], asked[..asked.size - 1], wanted)
  }
}

// A list that names each entrance where anyone comes, once, has all the people.
proof fn has_everyone(entrances: [Size], wanted: [Size]) {
  require every index in 0..wanted.size {
    wanted[index] == 0 or entrances.count_of(Size(index)) == 1
  }

  claim total_for(entrances, wanted) == wanted.sum()
  decreases wanted.size

  if wanted.size > 0 { has_everyone(entrances, wanted[..wanted.size - 1]) }
}
