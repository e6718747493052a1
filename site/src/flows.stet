// How many people an hour each entrance sends to the lift, once the lanes have filled.
import ./maze { Maze }
import ./plan { Plan }
import ./turns

// How many people an hour come to each entrance. Nobody lines up at one that's closed.
pub fn demand(plan: Plan, maze: Maze) -> List<Size> {
  require maze.routes.size == plan.layout.entrances.size
  claim result.size == maze.routes.size
  claim every index, entrance in plan.layout.entrances {
    result[index] == if maze.routes[index] is :open(_) { entrance.arrivals } else { 0 }
  }

  List.filled_by(maze.routes.size, index => {
    Size(if maze.routes[index] is :open(_) { plan.layout.entrances[index].arrivals } else { 0 })
  })
}

pub fn hourly(plan: Plan, maze: Maze) -> List<Size> {
  require maze.routes.size == plan.layout.entrances.size
  claim result.size == maze.routes.size

  // The flows add up to no more than the lift carries.
  claim result.sum() <= plan.lift_rate

  // No entrance sends people who never came, and a closed one sends nobody.
  claim every index, entrance in plan.layout.entrances {
    result[index] <= entrance.arrivals and (maze.routes[index] is :open(_) or result[index] == 0)
  }

  wanted = demand(plan, maze)
  var flows = List.filled(wanted.size, Size(0))
  serve(edit flows, maze, wanted, none, plan.lift_rate)
  flows
}

// Shares `supply` among the lanes that feed a merge, and then among the lanes that feed those.
fn serve(edit flows: List<Size>, maze: Maze, wanted: [Size], merge: Size?, supply: Size) {
  proved require stays_within(flows, wanted)
  claim stays_within(flows, wanted) and flows.sum() <= old flows.sum() + supply

  feeders = maze.feeders(merge)
  asked = feeders.map(lane => Size(maze.lanes[lane].entrances.sum(entrance => wanted[entrance])))
  shares = turns.share(supply, asked)
  for turn, lane in feeders {
    invariant stays_within(flows, wanted) and flows.sum() <= old flows.sum() + shares[..turn].sum()

    if maze.lanes[lane].entrances is [entrance] {
      flows[entrance] = shares[turn]
    } else {
      serve(edit flows, maze, wanted, lane, shares[turn])
    }
  }
}

spec fn stays_within(flows: [Size], wanted: [Size]) -> Bool {
  flows.size == wanted.size and every index in 0..flows.size { flows[index] <= wanted[index] }
}

// When every lane has someone waiting, an entrance gets one seat in this many.
pub fn one_turn_in(maze: Maze, entrance: Size) -> Int {
  var turns_in_round = 1
  for lane in maze.lanes_from(entrance) {
    turns_in_round *= maze.feeders(maze.lanes[lane].into).size
  }

  turns_in_round
}
