import ./helpers { Sketch, comb, scattered }
import ./layout { Arrivals }
import ./maze { survey }

fn standing(rush: Rush) -> Int {
  rush.queues.in_lanes.sum(lane => lane.size) + rush.queues.on_slope.sum(line => line.size)
}

test "in a full maze, A gets every second seat, and B and C share the others" {
  plan = Plan { layout: comb(4000, 4000, 4000) }
  maze = survey(plan.layout)
  var rush = Rush.at(plan, maze, 5 * minute)
  riders = List.filled_by(8, _ => rush.fill_seat(maze)?.entrance else panic("an empty seat"))
  expect "{riders.map(entrance => "{entrance}").join("")}".repeat(2).contains("01020102")
}

test "a long rush settles to the hourly flows" (a: Arrivals, b: Arrivals, c: Arrivals) {
  set_time_limit(120s)
  plan = Plan { layout: comb(a, b, c), lift_rate: 600, rush_minutes: 90 }
  maze = survey(plan.layout)
  var rush = Rush.at(plan, maze, 30 * minute), carried = [0, 0, 0]
  for _ in 0..600 {
    if rush.fill_seat(maze) is some(rider) { carried[rider.entrance] += 1 }
  }

  // The maze may still have been filling, so they can differ by as many people as it holds.
  for entrance, flow in flows.hourly(plan, maze) {
    expect (carried[entrance] - flow).abs() <= maze.capacity()
  }
}

test "nobody is lost, jumps their line, overfills a lane or waits by an empty seat" (
  sketches: List<Sketch>,
) {
  set_time_limit(120s)
  plan = Plan { layout: scattered(sketches), rush_minutes: 5 }
  maze = survey(plan.layout)
  var rush = Rush(plan, maze), carried = [0, 0, 0]
  while not rush.is_over() {
    if rush.fill_seat(maze) is some(rider) {
      carried[rider.entrance] += 1
      expect rider.number == carried[rider.entrance] and rider.arrived_at <= rush.now()
    } else {
      expect standing(rush) == 0
    }

    expect rush.arrived.sum() == rush.boarded + standing(rush)
    for index, lane in maze.lanes {
      expect rush.queues.in_lanes[index].size <= lane.spots.size
      if lane.entrances.any(entrance => rush.queues.on_slope[entrance].size > 0) {
        expect rush.queues.in_lanes[index].size == lane.spots.size
      }
    }
  }
}
