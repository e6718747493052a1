import ./examples { Example }
import ./helpers { Sketch, comb, scattered }
import ./layout { Arrivals, Layout }
import ./maze { survey }

fn standing(rush: Rush) -> Int {
  rush.queues.in_lanes.sum(lane => lane.size) + rush.queues.on_slope.sum(line => line.size)
}

test "in a full maze, A gets every second seat, and B and C share the others" {
  plan = Plan(comb(4000, 4000, 4000))
  maze = survey(plan.layout)
  var rush = Rush.at(plan, maze, 5 * minute)
  riders = List.filled_by(8, _ => rush.fill_seat(maze)?.entrance else panic("an empty seat"))
  expect "{riders.map(entrance => "{entrance}").join("")}".repeat(2).contains("01020102")
}

// How many of the next 24 seats each entrance gets, when they all have a crowd.
fn seats_when_full(example: Example) -> List<Int> {
  var layout = example.plan().layout
  for edit entrance in layout.entrances { entrance.arrivals = 4000 }
  plan = Plan(layout)
  maze = survey(plan.layout)
  var rush = Rush.at(plan, maze, 10 * minute), seats = List.filled(maze.routes.size, 0)
  for _ in 0..24 {
    seats[rush.fill_seat(maze)?.entrance else panic("an empty seat")] += 1
  }

  seats
}

test seats_when_full {
  :three_abreast => [8, 8, 8]
  :ski_school    => [3, 3, 3, 3, 12]
  :three_faults  => [0, 24, 0]
}

test "a long rush settles to the hourly flows" (a: Arrivals, b: Arrivals, c: Arrivals) {
  set_time_limit(120s)
  expect_to_settle(comb(a, b, c))
}

test "it settles with two gates, and with three lanes at one merge" (crowds: [Arrivals; 5]) {
  set_time_limit(120s)
  for example in [Example.ski_school, :three_abreast] {
    var layout = example.plan().layout
    for index in 0..layout.entrances.size { layout.entrances[index].arrivals = crowds[index] }
    expect_to_settle(layout)
  }
}

fn expect_to_settle(layout: Layout) {
  plan = Plan(layout, lift_rate: 600, rush_minutes: 90)
  maze = survey(plan.layout)
  var rush = Rush.at(plan, maze, 30 * minute), carried = List.filled(maze.routes.size, 0)
  for _ in 0..600 {
    if rush.fill_seat(maze) is some(rider) { carried[rider.entrance] += 1 }
  }

  // The maze may still have been filling, so they can differ by as many people as it holds.
  for entrance, flow in flows.hourly(plan, maze) {
    expect (carried[entrance] - flow).abs() <= maze.capacity()
  }
}

test "nobody is lost, jumps their line, overfills a lane or waits by an empty seat" (
  sketches: List<Sketch>,
) {
  set_time_limit(120s)
  plan = Plan(scattered(sketches), rush_minutes: 5)
  maze = survey(plan.layout)
  var rush = Rush(plan, maze), carried = [0, 0, 0]
  while not rush.is_over() {
    if rush.fill_seat(maze) is some(rider) {
      carried[rider.entrance] += 1
      expect rider.number == carried[rider.entrance] and rider.arrived_at <= rush.now()
    } else {
      expect standing(rush) == 0
    }

    expect rush.arrived.sum() == rush.boarded + standing(rush)
    for index, lane in maze.lanes {
      expect rush.queues.in_lanes[index].size <= lane.spots.size
      if lane.entrances.any(entrance => rush.queues.on_slope[entrance].size > 0) {
        expect rush.queues.in_lanes[index].size == lane.spots.size
      }
    }
  }
}
