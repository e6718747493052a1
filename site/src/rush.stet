// Plays a rush through, one seat of the lift at a time. People come at an even pace until the rush
// is over, and the lift runs until the last of them is on it. Times are in milliseconds.
import ./flows
import ./maze { Maze }
import ./plan { LiftRate, Plan, RushMinutes }
import ./queues { Queues, Skier }

pub const minute = 60_000
const hour = 3_600_000

// `seats` is how many have gone by, with or without anyone in them.
pub type Rush {
  pub readonly queues: Queues,
  pub readonly arrived: List<Int>,
  pub readonly boarded: Int = 0,
  pub readonly seats: Int = 0,
  demand: List<Size>,
  lift_rate: LiftRate,
  minutes: RushMinutes,
  pub readonly riders: ProofOnly<List<Skier>> = proof_only([]),
}
  claim 0 <= @boarded <= @seats and @boarded == @riders.size
  claim @arrived.size == @demand.size
  claim every entrance, rate in @demand {
    rate == 0 or @queues.maze.routes.get(entrance) is some(:open(_))
  }
  claim every entrance, rate in @demand { 0 <= @arrived[entrance] <= rate * @minutes / 60 }

  // Nobody is lost or boards twice. Whoever has come is in one line or has had one seat.
  claim @arrived.sum() == @boarded + @queues.size()
  claim every skier: Skier {
    @queues.count_of(skier) + @riders.count_of(skier)
      == if has_come(skier, @arrived, @demand) { 1 } else { 0 }
  }

spec fn has_come(skier: Skier, arrived: [Int], demand: [Size]) -> Bool {
  rate = demand.get(skier.entrance) else 0
  1 <= skier.number <= (arrived.get(skier.entrance) else 0)
    and rate > 0
    and skier.arrived_at == skier.number * hour / rate
}

pub fn Rush.new(plan: Plan, maze: Maze) -> Rush {
  claim identical(result.queues.maze, maze) and result.seats == 0
  claim result.demand == flows.demand(plan, maze) and result.minutes == plan.rush_minutes

  demand = flows.demand(plan, maze)
  Rush {
    queues: Queues(maze),
    arrived: List.filled(demand.size, 0),
    demand,
    lift_rate: plan.lift_rate,
    minutes: plan.rush_minutes,
  }
}

// How things stand after the last seat that has left by this time.
pub fn Rush.at(plan: Plan, maze: Maze, time: Size) -> Rush {
  claim result.boarded * hour <= plan.lift_rate * time
  claim every index, lane in maze.lanes { result.queues.in_lanes[index].size <= lane.spots.size }

  var rush = Rush(plan, maze)
  while (rush.seats + 1) * hour <= plan.lift_rate * time { _ = rush.fill_seat(maze) }
  rush
}

pub fn Rush.now(self) -> Int { (@seats * hour).ceil_div(@lift_rate) }

pub fn Rush.is_over(self) -> Bool {
  // It's over just when everyone has come, and nobody is left waiting.
  claim result
    == (@queues.size() == 0 and every entrance in 0..@demand.size { @have_all_come(entrance) })

  @boarded == @demand.sum(rate => rate * @minutes / 60)
}

// Lets in whoever has come by the time of the next seat, and returns the person who takes it.
pub fn Rush.fill_seat(edit self, maze: Maze) -> Skier? {
  proved require identical(@queues.maze, maze)
  claim @seats == old @seats + 1 and identical(@queues.maze, maze)
  claim @riders == old @riders + if result is some(rider) { [rider] } else { [] }

  // Everyone who's due by now has come.
  claim every entrance in 0..@demand.size { @is_due_later(entrance, @now()) }

  // A seat only goes empty if nobody is waiting.
  claim result is not none or @queues.size() == 0

  @seats += 1
  while @next_newcomer() is some(newcomer) and newcomer.arrived_at <= @now() {
    @arrived[newcomer.entrance] += 1
    @queues.join(maze, newcomer)
  }

  rider = try @queues.next_for_lift(maze)
  @boarded += 1
  @riders = proof_only(@riders + [rider])
  rider
}

spec fn Rush.have_all_come(self, entrance: Int) -> Bool {
  require 0 <= entrance < @demand.size

  @arrived[entrance] == @demand[entrance] * @minutes / 60
}

// Whoever is still to come to an entrance is due after this time.
spec fn Rush.is_due_later(self, entrance: Int, time: Int) -> Bool {
  require 0 <= entrance < @demand.size

  @have_all_come(entrance) or (@arrived[entrance] + 1) * hour / @demand[entrance] > time
}

spec fn Rush.is_next(self, skier: Skier) -> Bool {
  rate = @demand.get(skier.entrance) else return false
  skier.number == @arrived[skier.entrance] + 1
    and skier.number <= rate * @minutes / 60
    and rate > 0
    and skier.arrived_at == skier.number * hour / rate
}

fn Rush.next_newcomer(self) -> Skier? {
  claim if result is some(skier) { @is_next(skier) }
  claim every entrance in 0..@demand.size {
    if result is some(skier) {
      @is_due_later(entrance, skier.arrived_at - 1)
    } else {
      @have_all_come(entrance)
    }
  }

  var first: Skier? = none
  for entrance, rate in @demand {
    number = @arrived[entrance] + 1
    if number > rate * @minutes / 60 { continue }
    arrived_at = number * hour / rate
    if first is some(other) and other.arrived_at <= arrived_at { continue }
    first = Skier { entrance, number, arrived_at }
  }

  first
}
