// Plays a rush through, one seat of the lift at a time. People come at an even pace until the rush
// is over, and the lift runs until the last of them is on it. Times are in milliseconds.
import ./flows
import ./maze { Maze }
import ./plan { Plan }
import ./queues { Queues, Skier }

pub const minute = 60_000
const hour = 3_600_000

// `seats` is how many have gone by, with or without anyone in them.
pub type Rush {
  pub readonly queues: Queues,
  pub readonly arrived: List<Int>,
  pub readonly boarded: Int = 0,
  pub readonly seats: Int = 0,
  demand: List<Size>,
  lift_rate: Int,
  minutes: Int,
}
  claim 0 <= @boarded <= @seats

pub fn Rush.new(plan: Plan, maze: Maze) -> Rush {
  demand = flows.demand(plan, maze)
  Rush {
    queues: Queues(maze),
    arrived: List.filled(demand.size, 0),
    demand,
    lift_rate: plan.lift_rate,
    minutes: plan.rush_minutes,
  }
}

// How things stand after the last seat that has left by this time.
pub fn Rush.at(plan: Plan, maze: Maze, time: Size) -> Rush {
  claim result.boarded * hour <= plan.lift_rate * time

  var rush = Rush(plan, maze)
  while (rush.seats + 1) * hour <= plan.lift_rate * time { _ = rush.fill_seat(maze) }
  rush
}

pub fn Rush.now(self) -> Int { (@seats * hour).ceil_div(@lift_rate) }

pub fn Rush.is_over(self) -> Bool { @boarded == @demand.sum(rate => rate * @minutes / 60) }

// Lets in whoever has come by the time of the next seat, and returns the person who takes it.
pub fn Rush.fill_seat(edit self, maze: Maze) -> Skier? {
  claim @seats == old @seats + 1

  @seats += 1
  while @next_newcomer() is some(newcomer) and newcomer.arrived_at <= @now() {
    @arrived[newcomer.entrance] += 1
    @queues.join(maze, newcomer)
  }

  rider = try @queues.next_for_lift(maze)
  @boarded += 1
  rider
}

fn Rush.next_newcomer(self) -> Skier? {
  var first: Skier? = none
  for entrance, rate in @demand {
    number = @arrived[entrance] + 1
    if number > rate * @minutes / 60 { continue }
    arrived_at = number * hour / rate
    if first is some(other) and other.arrived_at <= arrived_at { continue }
    first = Skier { entrance, number, arrived_at }
  }

  first
}
