// What a whole rush is like for the people at each entrance. Times are in milliseconds.
import ./maze { Maze }
import ./plan { Plan }
import ./rush { Rush, minute }

pub data Spill { starts_at: Int, most_people: Int }

// `waits` has the longest wait of those who came in each minute, or none if nobody did. A wait runs
// from joining the line, even out on the slope, to getting a seat.
pub data Outlook { waits: List<Int?>, spill: Spill? = none }

// There's an outlook for each of the layout's entrances.
pub data Forecast { outlooks: List<Outlook>, clears_at: Int }

pub fn Forecast.new(plan: Plan, maze: Maze) -> Forecast {
  var rush = Rush(plan, maze)
  var outlooks =
    List.filled(maze.routes.size, Outlook { waits: List.filled(plan.rush_minutes, none) })
  while not rush.is_over() {
    if rush.fill_seat(maze) is some(rider) {
      outlooks[rider.entrance].add_wait(rider.arrived_at, rush.now())
    }

    for entrance, line in rush.queues.on_slope {
      if line.size > 0 { outlooks[entrance].add_spill(line.size, rush.now()) }
    }
  }

  Forecast { outlooks, clears_at: rush.now() }
}

fn Outlook.add_wait(edit self, arrived_at: Int, boarded_at: Int) {
  index = (arrived_at - 1) / minute
  @waits[index] = max(@waits[index] else 0, boarded_at - arrived_at)
}

fn Outlook.add_spill(edit self, people: Int, now: Int) {
  so_far = @spill else Spill { starts_at: now, most_people: 0 }
  @spill = Spill { ..so_far, most_people: max(so_far.most_people, people) }
}

pub fn Outlook.longest_wait(self) -> Int? { @waits.filter_map(wait => wait).max() }

pub fn Forecast.longest_wait(self) -> Int? {
  @outlooks.filter_map(outlook => outlook.longest_wait()).max()
}
