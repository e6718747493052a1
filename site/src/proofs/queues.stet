// Words and lemmas for the proof that the lift finds everyone who's waiting.
part of queues

// The lane that a merge is at the back of, or none for a gate's.
spec fn lane_at(maze: Maze, merge: Int) -> Size? {
  if 0 <= merge < maze.lanes.size { Size(merge) } else { none }
}

spec fn lists_only_feeders(maze: Maze, merges: [Merge]) -> Bool {
  every index, merge in merges {
    every lane in merge.feeders {
      lane < maze.lanes.size and maze.lanes[lane].into == lane_at(maze, index)
    }
  }
}

// A lane is at the merge that it feeds, or else at some gate's.
spec fn is_listed(maze: Maze, merges: [Merge], lane: Int) -> Bool {
  0 <= lane < maze.lanes.size
    and if maze.lanes[lane].into is some(into) {
      into < merges.size and merges[into].feeders.has(Size(lane))
    } else {
      any index in maze.lanes.size..merges.size { merges[index].feeders.has(Size(lane)) }
    }
}

spec fn no_line_grew(before: Queues, after: Queues) -> Bool {
  identical(after.maze, before.maze)
    and (every index, line in after.in_lanes { line.size <= before.in_lanes[index].size })
    and every index, line in after.on_slope { line.size <= before.on_slope[index].size }
}

// Every merge has the feeders that it had, and those in front of a lane have the same turn too.
spec fn keeps_turns(before: Queues, after: Queues, lane: Size?) -> Bool {
  after.next_gate == before.next_gate
    and after.merges.size == before.merges.size
    and every index, merge in after.merges {
      merge.feeders == before.merges[index].feeders
        and if lane is some(own) and (index < own or index >= after.maze.lanes.size) {
          merge.next_turn == before.merges[index].next_turn
        }
    }
}

// The feeder of `into` that people in a lane come through, or none if they never get there.
spec fn feeder_for(maze: Maze, lane: Size, into: Size?) -> Size? {
  require lane < maze.lanes.size
  decreases lane
  claim if result is some(feeder) { feeder < maze.lanes.size and maze.lanes[feeder].into == into }
  claim into is not none or result is not none

  if maze.lanes[lane].into == into { return lane }
  next = maze.lanes[lane].into else return none
  feeder_for(maze, next, into)
}

proof fn comes_through(maze: Maze, lane: Size, into: Size?) {
  require lane < maze.lanes.size
  decreases lane
  claim if feeder_for(maze, lane, into) is some(feeder) {
    feeder == lane or feeder_for(maze, lane, feeder) is not none
  }

  if maze.lanes[lane].into is some(next) { comes_through(maze, next, into) }
}

spec fn lanes_are_empty(queues: Queues, into: Size?) -> Bool {
  every index, line in queues.in_lanes {
    feeder_for(queues.maze, Size(index), into) is none or line.size == 0
  }
}

spec fn is_empty_behind(queues: Queues, into: Size?) -> Bool {
  lanes_are_empty(queues, into)
    and have_no_spill(queues.on_slope, fed_into(queues.maze.lanes, into))
}

// There's nobody in a lane, or anywhere behind it.
spec fn is_empty_from(queues: Queues, lane: Size) -> Bool {
  lane < queues.in_lanes.size
    and queues.in_lanes[lane].size == 0
    and lanes_are_empty(queues, lane)
    and have_no_spill(queues.on_slope, queues.maze.lanes[lane].entrances)
}

spec fn nobody_waits_at(queues: Queues, merge: Int) -> Bool {
  0 <= merge < queues.merges.size
    and every lane in queues.merges[merge].feeders { is_empty_from(queues, lane) }
}

proof fn feeders_are_empty(queues: Queues, into: Size?) {
  require every index, lane in queues.maze.lanes {
    lane.into != into or is_empty_from(queues, Size(index))
  }

  claim is_empty_behind(queues, into)

  prove every index, line in queues.in_lanes {
    feeder_for(queues.maze, Size(index), into) is none or line.size == 0
  } by {
    comes_through(queues.maze, Size(index), into)
  }
}

proof fn nobody_waits(queues: Queues) {
  require is_empty_behind(queues, none)
  claim queues.size() == 0
}
