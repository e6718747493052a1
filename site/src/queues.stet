// Who stands where. People move up at once when there's room, and lanes take turns at each merge.
import ./maze { Maze }

// `number` counts the people who came to that entrance. Times are milliseconds into the rush.
pub data Skier { entrance: Size, number: Int, arrived_at: Int }

type Merge { feeders: List<Size>, next_turn: Size = 0 }

// `merges` has the one at the back of each lane, and then the lift's, where the gates take turns.
pub type Queues {
  pub readonly in_lanes: List<Deque<Skier>>,
  pub readonly on_slope: List<Deque<Skier>>,
  merges: List<Merge>,
  pub readonly maze: ProofOnly<Maze>,
}
  claim @in_lanes.size == @maze.lanes.size and @on_slope.size == @maze.routes.size

  // A lane never has more people in it than it holds.
  claim every index, lane in @maze.lanes { @in_lanes[index].size <= lane.spots.size }

// How many people are waiting, in the lanes and on the slope.
pub spec fn Queues.size(self) -> Int {
  @in_lanes.sum(line => line.size) + @on_slope.sum(line => line.size)
}

// How many places someone is standing in.
pub spec fn Queues.count_of(self, skier: Skier) -> Int {
  places_in(@in_lanes, skier) + places_in(@on_slope, skier)
}

spec fn places_in(lines: [Deque<Skier>], skier: Skier) -> Int {
  claim result >= 0

  lines.sum(line => line.items().count_of(skier))
}

// The person who left, if anyone did, is the only one who's gone, and nobody new is there.
pub spec fn only_lost(before: Queues, after: Queues, left: Skier?) -> Bool {
  identical(after.maze, before.maze)
    and after.size() == before.size() - (if left is none { 0 } else { 1 })
    and every skier: Skier {
      after.count_of(skier) == before.count_of(skier) - if left == skier { 1 } else { 0 }
    }
}

pub fn Queues.new(maze: Maze) -> Queues {
  claim identical(result.maze, maze)
  claim result.size() == 0 and every skier: Skier { result.count_of(skier) == 0 }

  var merges = List.filled_by(maze.lanes.size, lane => Merge { feeders: maze.feeders(lane) })
  merges.push(Merge { feeders: maze.feeders(none) })
  Queues {
    in_lanes: List.filled(maze.lanes.size, Deque<Skier>()),
    on_slope: List.filled(maze.routes.size, Deque<Skier>()),
    merges,
    maze: proof_only(maze),
  }
}

// A lane only has room when everything behind it is empty, so a newcomer goes straight to the lane
// with room that's nearest the gate.
pub fn Queues.join(edit self, maze: Maze, skier: Skier) {
  proved require identical(@maze, maze)
  claim only_lost(self, old self, skier)

  for index, lane in maze.lanes {
    if lane.entrances.has(skier.entrance) and @in_lanes[index].size < lane.spots.size {
      return @in_lanes[index].push_back(skier)
    }
  }

  @on_slope[skier.entrance].push_back(skier)
}

// Takes the person whose turn it is for the lift, and moves up everyone behind them.
pub fn Queues.next_for_lift(edit self, maze: Maze) -> Skier? {
  proved require identical(@maze, maze)
  claim only_lost(old self, self, result)

  @next_through(maze, maze.lanes.size)
}

fn Queues.next_through(edit self, maze: Maze, merge: Size) -> Skier? {
  proved require identical(@maze, maze)
  claim only_lost(old self, self, result)

  count = @merges[merge].feeders.size
  for _ in 0..count {
    invariant only_lost(old self, self, none)

    turn = @merges[merge].next_turn
    @merges[merge].next_turn = (turn + 1) % count
    if @next_out_of(maze, @merges[merge].feeders[turn]) is some(skier) { return skier }
  }

  none
}

// Someone comes in at the back before the front one leaves, so a lane that holds nobody still
// passes people on.
fn Queues.next_out_of(edit self, maze: Maze, lane: Size) -> Skier? {
  proved require identical(@maze, maze)
  claim only_lost(old self, self, result)

  behind = if maze.lanes[lane].entrances is [entrance] {
    @on_slope[entrance].pop_front()
  } else {
    @next_through(maze, lane)
  }

  if behind is some(skier) { @in_lanes[lane].push_back(skier) }
  @in_lanes[lane].pop_front()
}
