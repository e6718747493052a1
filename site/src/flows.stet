// How many people an hour each entrance sends to the lift, once the lanes have filled.
import ./maze { Maze, entrances_of, fed_into }
import ./plan { Plan }
import ./turns

part proofs/flows

// How many people an hour come to each entrance. Nobody lines up at one that's closed.
pub fn demand(plan: Plan, maze: Maze) -> List<Size> {
  require maze.routes.size == plan.layout.entrances.size
  claim result.size == maze.routes.size
  claim every index, entrance in plan.layout.entrances {
    result[index] == if maze.routes[index] is :open(_) { entrance.arrivals } else { 0 }
  }

  List.filled_by(maze.routes.size, index => {
    Size(if maze.routes[index] is :open(_) { plan.layout.entrances[index].arrivals } else { 0 })
  })
}

pub fn hourly(plan: Plan, maze: Maze) -> List<Size> {
  require maze.routes.size == plan.layout.entrances.size
  claim result.size == maze.routes.size

  // The flows add up to no more than the lift carries.
  claim result.sum() <= plan.lift_rate

  // They fill the lift, or else carry everyone who comes to an open entrance.
  claim result.sum() == min(plan.lift_rate, demand(plan, maze).sum())

  // No entrance sends people who never came, and a closed one sends nobody.
  claim every index, entrance in plan.layout.entrances {
    result[index] <= entrance.arrivals and (maze.routes[index] is :open(_) or result[index] == 0)
  }

  wanted = demand(plan, maze)
  var flows = List.filled(wanted.size, Size(0))
  proof has_everyone(fed_into(maze.lanes, none), wanted)
  serve(edit flows, maze, wanted, none, plan.lift_rate)
  flows
}

// Shares `supply` among the lanes that feed a merge, and then among the lanes that feed those.
fn serve(edit flows: List<Size>, maze: Maze, wanted: [Size], merge: Size?, supply: Size) {
  proved require flows.size == wanted.size and wanted.size == maze.routes.size

  spec behind = fed_into(maze.lanes, merge)
  claim flows.sum() == old flows.sum() + min(supply, total_for(behind, wanted))
  claim grew_within(old flows, flows, behind, wanted)

  feeders = maze.feeders(merge)
  asked = feeders.map(lane => Size(maze.lanes[lane].entrances.sum(entrance => wanted[entrance])))
  prove every turn, lane in feeders { asked[turn] == total_for(maze.lanes[lane].entrances, wanted) }
  proof totals_add_up(maze, feeders, asked, wanted)
  shares = turns.share(supply, asked)
  for turn, lane in feeders {
    invariant flows.sum() == old flows.sum() + shares[..turn].sum()
    invariant grew_within(old flows, flows, entrances_of(maze, feeders[..turn]), wanted)

    spec before = flows
    if maze.lanes[lane].entrances is [entrance] {
      flows[entrance] += shares[turn]
    } else {
      proof same_entrances(fed_into(maze.lanes, lane), maze.lanes[lane].entrances, wanted)
      serve(edit flows, maze, wanted, lane, shares[turn])
    }

    prove grew_within(before, flows, maze.lanes[lane].entrances, wanted)
    proof grew_twice(
      old flows,
      before,
      flows,
      entrances_of(maze, feeders[..turn]),
      maze.lanes[lane].entrances,
      wanted,
    )
    prove entrances_of(maze, feeders[..turn + 1])
      == entrances_of(maze, feeders[..turn]) + maze.lanes[lane].entrances
  }
}

spec fn total_for(entrances: [Size], wanted: [Size]) -> Int {
  entrances.sum(entrance => wanted.get(entrance) else 0)
}

// Only these entrances have got more, and by no more than they want each time that they're listed.
spec fn grew_within(before: [Size], after: [Size], entrances: [Size], wanted: [Size]) -> Bool {
  before.size == wanted.size and after.size == wanted.size and every index in 0..wanted.size {
    after[index] <= before[index] + wanted[index] * entrances.count_of(Size(index))
  }
}

// When every lane has someone waiting, an entrance gets one seat in this many.
pub fn one_turn_in(maze: Maze, entrance: Size) -> Int {
  var turns_in_round = 1
  for lane in maze.lanes_from(entrance) {
    turns_in_round *= maze.feeders(maze.lanes[lane].into).size
  }

  turns_in_round
}
