// Who stands where. People move up at once when there's room, and lanes take turns at each merge.
import ./maze { Maze }

// `number` counts the people who came to that entrance. Times are milliseconds into the rush.
pub data Skier { entrance: Size, number: Int, arrived_at: Int }

type Merge { feeders: List<Size>, next_turn: Size = 0 }

// `merges` has the one at the back of each lane, and then the lift's, where the gates take turns.
pub type Queues {
  pub readonly in_lanes: List<Deque<Skier>>,
  pub readonly on_slope: List<Deque<Skier>>,
  merges: List<Merge>,
}

pub fn Queues.new(maze: Maze) -> Queues {
  var merges = List.filled_by(maze.lanes.size, lane => Merge { feeders: maze.feeders(lane) })
  merges.push(Merge { feeders: maze.feeders(none) })
  Queues {
    in_lanes: List.filled(maze.lanes.size, Deque<Skier>()),
    on_slope: List.filled(maze.routes.size, Deque<Skier>()),
    merges,
  }
}

// A lane only has room when everything behind it is empty, so a newcomer goes straight to the lane
// with room that's nearest the gate.
pub fn Queues.join(edit self, maze: Maze, skier: Skier) {
  for index, lane in maze.lanes {
    if lane.entrances.has(skier.entrance) and @in_lanes[index].size < lane.spots.size {
      return @in_lanes[index].push_back(skier)
    }
  }

  @on_slope[skier.entrance].push_back(skier)
}

// Takes the person whose turn it is for the lift, and moves up everyone behind them.
pub fn Queues.next_for_lift(edit self, maze: Maze) -> Skier? {
  @next_through(maze, maze.lanes.size)
}

fn Queues.next_through(edit self, maze: Maze, merge: Size) -> Skier? {
  count = @merges[merge].feeders.size
  for _ in 0..count {
    turn = @merges[merge].next_turn
    @merges[merge].next_turn = (turn + 1) % count
    if @next_out_of(maze, @merges[merge].feeders[turn]) is some(skier) { return skier }
  }

  none
}

// Someone comes in at the back before the front one leaves, so a lane that holds nobody still
// passes people on.
fn Queues.next_out_of(edit self, maze: Maze, lane: Size) -> Skier? {
  behind = if maze.lanes[lane].entrances is [entrance] {
    @on_slope[entrance].pop_front()
  } else {
    @next_through(maze, lane)
  }

  if behind is some(skier) { @in_lanes[lane].push_back(skier) }
  @in_lanes[lane].pop_front()
}
