// How many people an hour each entrance sends to the lift, once the lanes have filled.
import ./maze { Lane, Maze, entrances_of, fed_into, feeds_own_entrances }
import ./plan { Plan }
import ./turns { Seat, are_dealt_in_turn }

part proofs/flows

// How many people an hour come to each entrance. Nobody lines up at one that's closed.
pub fn demand(plan: Plan, maze: Maze) -> List<Size> {
  require maze.routes.size == plan.layout.entrances.size
  claim result.size == maze.routes.size
  claim every index, entrance in plan.layout.entrances {
    result[index] == if maze.routes[index] is :open(_) { entrance.arrivals } else { 0 }
  }

  List.filled_by(maze.routes.size, index => {
    Size(if maze.routes[index] is :open(_) { plan.layout.entrances[index].arrivals } else { 0 })
  })
}

pub fn hourly(plan: Plan, maze: Maze) -> List<Size> {
  require maze.routes.size == plan.layout.entrances.size
  claim result.size == maze.routes.size

  // The flows add up to no more than the lift carries.
  claim result.sum() <= plan.lift_rate

  // They fill the lift, or else carry everyone who comes to an open entrance.
  claim result.sum() == min(plan.lift_rate, demand(plan, maze).sum())

  // No entrance sends people who never came, and a closed one sends nobody.
  claim every index, entrance in plan.layout.entrances {
    result[index] <= entrance.arrivals and (maze.routes[index] is :open(_) or result[index] == 0)
  }

  // Lanes take turns at every merge, and gates take turns at the lift.
  claim take_turns(maze, none, result, demand(plan, maze))
  claim gates_take_turns(maze, result, demand(plan, maze))

  wanted = demand(plan, maze)
  var flows = List.filled(wanted.size, Size(0))
  proof has_everyone(fed_into(maze.lanes, none), wanted)
  serve(edit flows, maze, wanted, none, plan.lift_rate)
  proof has_everyone(fed_into(maze.lanes, none), flows)
  flows
}

// At a merge and at each one behind it, a lane that's held back is never more than one turn behind
// another. If `merge` is none, that's every merge in the maze.
spec fn take_turns(maze: Maze, merge: Size?, flows: [Size], wanted: [Size]) -> Bool {
  decreases if merge is some(lane) { max(maze.lanes.size - lane, 0) } else { maze.lanes.size + 1 }

  every index, lane in maze.lanes {
    if lane.into == merge {
      (merge is none or gets_its_turns(maze, lane, flows, wanted))
        and (lane.entrances.size == 1 or take_turns(maze, Size(index), flows, wanted))
    }
  }
}

spec fn gets_its_turns(maze: Maze, lane: Lane, flows: [Size], wanted: [Size]) -> Bool {
  flow = total_for(lane.entrances, flows)
  flow == total_for(lane.entrances, wanted) or every other in maze.lanes {
    if other.into == lane.into { total_for(other.entrances, flows) <= flow + 1 }
  }
}

spec fn gates_take_turns(maze: Maze, flows: [Size], wanted: [Size]) -> Bool {
  lanes = maze.feeders(none)
  any sent: List<Size> {
    any asked: List<Size> {
      are_totals(maze, lanes, sent, flows)
        and are_totals(maze, lanes, asked, wanted)
        and any seats: List<Seat> { are_dealt_in_turn(seats, sent, asked, by_gate(maze, lanes)) }
    }
  }
}

spec fn are_totals(maze: Maze, lanes: [Size], totals: [Size], people: [Size]) -> Bool {
  totals.size == lanes.size and every place, lane in lanes {
    lane < maze.lanes.size and totals[place] == total_for(maze.lanes[lane].entrances, people)
  }
}

spec fn total_for(entrances: [Size], people: [Size]) -> Int {
  entrances.sum(entrance => people.get(entrance) else 0)
}

// Shares `supply` among the lanes that feed a merge, and then among the lanes that feed those.
fn serve(edit flows: List<Size>, maze: Maze, wanted: [Size], merge: Size?, supply: Size) {
  spec behind = fed_into(maze.lanes, merge)
  proved require flows.size == wanted.size and wanted.size == maze.routes.size
  proved require are_different(behind)
  claim sets_only(behind, old flows, flows, wanted)
  claim total_for(behind, flows) == min(supply, total_for(behind, wanted))
  claim take_turns(maze, merge, flows, wanted)
  claim merge is not none or gates_take_turns(maze, flows, wanted)

  feeders = maze.feeders(merge)
  asked = feeders.map(lane => Size(maze.lanes[lane].entrances.sum(entrance => wanted[entrance])))
  proof totals_add_up(maze, feeders, asked, wanted)
  shares = if merge is none {
    turns.deal(supply, asked, by_gate(maze, feeders))
  } else {
    turns.share(supply, asked)
  }

  for turn, lane in feeders {
    invariant sets_only(entrances_of(maze, feeders[..turn]), old flows, flows, wanted)
    invariant every done in 0..turn { is_served(maze, feeders[done], shares[done], flows, wanted) }

    spec before = flows
    proof share_no_entrance(maze, feeders, turn)
    if maze.lanes[lane].entrances is [entrance] {
      flows[entrance] = shares[turn]
    } else {
      proof same_entrances(fed_into(maze.lanes, lane), maze.lanes[lane].entrances, wanted)
      serve(edit flows, maze, wanted, lane, shares[turn])
      proof same_entrances(fed_into(maze.lanes, lane), maze.lanes[lane].entrances, flows)
    }

    prove sets_only(maze.lanes[lane].entrances, before, flows, wanted)
    prove is_served(maze, lane, shares[turn], flows, wanted)
    prove every done in 0..turn { is_served(maze, feeders[done], shares[done], flows, wanted) } by {
      undisturbed(maze, feeders[done], before, flows, wanted)
    }
  }

  proof totals_add_up(maze, feeders, shares, flows)
  proof all_are_served(maze, merge, feeders, shares, flows, wanted)
}

// For each gate that takes a turn, the positions in `lanes` of those that come to it.
fn by_gate(maze: Maze, lanes: [Size]) -> List<List<Size>> {
  places = List.filled_by(lanes.size, place => Size(place))
  maze.gates().map(gate => places.filter(place => maze.lanes[lanes[place]].gates.has(gate)))
}

spec fn are_different(entrances: [Size]) -> Bool {
  every entrance: Size { entrances.count_of(entrance) <= 1 }
}

// These entrances have no more than they want, and the others have what they had.
spec fn sets_only(entrances: [Size], before: [Size], after: [Size], wanted: [Size]) -> Bool {
  before.size == wanted.size and after.size == wanted.size and every index in 0..wanted.size {
    if entrances.count_of(Size(index)) > 0 {
      after[index] <= wanted[index]
    } else {
      after[index] == before[index]
    }
  }
}

// So many seats in so many, in lowest terms.
pub data Share { seats: Int, out_of: Int }

pub fn Share.is_less_than(self, other: Share) -> Bool {
  @seats * other.out_of < other.seats * @out_of
}

// What an entrance gets when every lane has someone waiting.
pub fn share_of(maze: Maze, entrance: Size) -> Share {
  var seats = 0, out_of = 1
  for lane in maze.lanes_from(entrance) {
    if maze.lanes[lane].into is some(merge) {
      out_of *= maze.feeders(merge).size
      continue
    }

    for gate in maze.lanes[lane].gates {
      sharing = maze.lanes_to(gate).size
      (seats, out_of) = (seats * sharing + out_of, out_of * sharing)
    }

    out_of *= maze.gates().size
  }

  Share { seats: seats / seats.gcd(out_of), out_of: out_of / seats.gcd(out_of) }
}
