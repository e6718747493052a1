// Who stands where. People move up at once when there's room, and lanes take turns at each merge.
import ./maze { Maze, fed_into }

part proofs/queues

// `number` counts the people who came to that entrance. Times are milliseconds into the rush.
pub data Skier { entrance: Size, number: Int, arrived_at: Int }

type Merge { feeders: List<Size>, next_turn: Size = 0 }

// `merges` has the one at the back of each lane, and then the one in each gate. `next_gate` counts
// from the first of those.
pub type Queues {
  pub readonly in_lanes: List<Deque<Skier>>,
  pub readonly on_slope: List<Deque<Skier>>,
  merges: List<Merge>,
  next_gate: Size = 0,
  pub readonly maze: ProofOnly<Maze>,
}
  claim @in_lanes.size == @maze.lanes.size and @on_slope.size == @maze.routes.size

  // A lane never has more people in it than it holds.
  claim every index, lane in @maze.lanes { @in_lanes[index].size <= lane.spots.size }

  // A line spills onto the slope only when every lane from there to the gate is full.
  claim every index, lane in @maze.lanes {
    @in_lanes[index].size == lane.spots.size or have_no_spill(@on_slope, lane.entrances)
  }

  // Nobody lines up at a closed entrance.
  claim every entrance, route in @maze.routes { route is :open(_) or @on_slope[entrance].size == 0 }

  claim @merges.size >= @maze.lanes.size and @next_gate < max(@merges.size - @maze.lanes.size, 1)
  claim lists_only_feeders(@maze, @merges)
  claim every lane in 0..@maze.lanes.size { is_listed(@maze, @merges, lane) }
  claim every merge in @merges { merge.next_turn < max(merge.feeders.size, 1) }

spec fn have_no_spill(on_slope: [Deque<Skier>], entrances: [Size]) -> Bool {
  every entrance in entrances { entrance < on_slope.size and on_slope[entrance].size == 0 }
}

// How many people are waiting, in the lanes and on the slope.
pub spec fn Queues.size(self) -> Int {
  @in_lanes.sum(line => line.size) + @on_slope.sum(line => line.size)
}

// How many places someone is standing in.
pub spec fn Queues.count_of(self, skier: Skier) -> Int {
  places_in(@in_lanes, skier) + places_in(@on_slope, skier)
}

spec fn places_in(lines: [Deque<Skier>], skier: Skier) -> Int {
  claim result >= 0

  lines.sum(line => line.items().count_of(skier))
}

// The person who left, if anyone did, is the only one who's gone, and nobody new is there.
pub spec fn only_lost(before: Queues, after: Queues, left: Skier?) -> Bool {
  identical(after.maze, before.maze)
    and after.size() == before.size() - (if left is none { 0 } else { 1 })
    and every skier: Skier {
      after.count_of(skier) == before.count_of(skier) - if left == skier { 1 } else { 0 }
    }
}

pub fn Queues.new(maze: Maze) -> Queues {
  claim identical(result.maze, maze)
  claim result.size() == 0 and every skier: Skier { result.count_of(skier) == 0 }

  var merges = List.filled_by(maze.lanes.size, lane => Merge { feeders: maze.feeders(lane) })
  gates = maze.gates()
  for done, gate in gates {
    invariant merges.size >= maze.lanes.size and lists_only_feeders(maze, merges)
    invariant every feeder, lane in maze.lanes {
      (lane.into is none and not gates[..done].has(lane.gates[0]))
        or is_listed(maze, merges, feeder)
    }

    merges.push(Merge { feeders: maze.lanes_to(gate) })
  }

  Queues {
    in_lanes: List.filled(maze.lanes.size, Deque<Skier>()),
    on_slope: List.filled(maze.routes.size, Deque<Skier>()),
    merges,
    maze: proof_only(maze),
  }
}

// A lane only has room when everything behind it is empty, so a newcomer goes straight to the lane
// with room that's nearest the gate.
pub fn Queues.join(edit self, maze: Maze, skier: Skier) {
  proved require identical(@maze, maze)
  proved require maze.routes.get(skier.entrance) is some(:open(_))
  claim only_lost(self, old self, skier)

  for index, lane in maze.lanes {
    if lane.entrances.has(skier.entrance) and @in_lanes[index].size < lane.spots.size {
      return @in_lanes[index].push_back(skier)
    }
  }

  @on_slope[skier.entrance].push_back(skier)
}

spec fn Queues.gate_count(self) -> Int { @merges.size - @maze.lanes.size }

// The gate whose turn it was last.
spec fn Queues.last_gate(self) -> Int {
  if @next_gate == 0 { @gate_count() - 1 } else { @next_gate - 1 }
}

// Whether the turn passes a gate, on its way round from `first` up to just before `last`.
spec fn is_passed(gate: Int, first: Int, last: Int) -> Bool {
  if first <= last { first <= gate < last } else { gate >= first or gate < last }
}

// Takes the person whose turn it is for the lift, and moves up everyone behind them.
pub fn Queues.next_for_lift(edit self, maze: Maze) -> Skier? {
  proved require identical(@maze, maze)
  claim only_lost(old self, self, result)

  // No seat goes empty while someone is waiting, so nobody is stranded in the maze.
  claim (result is none) == ((old self).size() == 0)

  // The turn goes round the gates in order, and only passes one that nobody is waiting for.
  claim if result is not none {
    every gate in 0..@gate_count() {
      not is_passed(gate, old @next_gate, @last_gate())
        or nobody_waits_at(self, maze.lanes.size + gate)
    }
  }

  count = @merges.size - maze.lanes.size
  spec first = @next_gate
  for asked in 0..count {
    invariant only_lost(old self, self, none) and @merges.size == maze.lanes.size + count
    invariant @next_gate
      == if first + asked < count { first + asked } else { first + asked - count }
    invariant every other in 0..count {
      if first <= other < first + asked or other < first + asked - count {
        nobody_waits_at(self, maze.lanes.size + other)
      }
    }

    gate = @next_gate
    @next_gate = (gate + 1) % count
    if @next_through(maze, maze.lanes.size + gate) is some(rider) { return rider }
  }

  proof feeders_are_empty(self, none)
  proof nobody_waits(self)
  none
}

fn Queues.next_through(edit self, maze: Maze, merge: Size) -> Skier? {
  proved require identical(@maze, maze)
  claim only_lost(old self, self, result) and no_line_grew(old self, self)
  claim if result is none { nobody_waits_at(self, merge) }
  claim keeps_turns(old self, self, lane_at(maze, merge))

  count = @merges[merge].feeders.size
  spec first = @merges[merge].next_turn
  spec feeders = @merges[merge].feeders
  for asked in 0..count {
    invariant only_lost(old self, self, none) and no_line_grew(old self, self)
    invariant keeps_turns(old self, self, lane_at(maze, merge))
    invariant @merges[merge].next_turn
      == if first + asked < count { first + asked } else { first + asked - count }
    invariant every place, lane in feeders {
      if first <= place < first + asked or place < first + asked - count {
        is_empty_from(self, lane)
      }
    }

    turn = @merges[merge].next_turn
    @merges[merge].next_turn = (turn + 1) % count
    if @next_out_of(maze, @merges[merge].feeders[turn]) is some(skier) { return skier }
  }

  none
}

// Someone comes in at the back before the front one leaves, so a lane that holds nobody still
// passes people on.
fn Queues.next_out_of(edit self, maze: Maze, lane: Size) -> Skier? {
  proved require identical(@maze, maze)
  claim only_lost(old self, self, result) and no_line_grew(old self, self)
  claim if result is none { is_empty_from(self, lane) }
  claim keeps_turns(old self, self, lane)

  behind = if maze.lanes[lane].entrances is [entrance] {
    @on_slope[entrance].pop_front()
  } else {
    @next_through(maze, lane)
  }

  proof if behind is none and maze.lanes[lane].entrances.size > 1 { feeders_are_empty(self, lane) }
  if behind is some(skier) { @in_lanes[lane].push_back(skier) }
  @in_lanes[lane].pop_front()
}
