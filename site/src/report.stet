// Puts the survey, the flows and the forecast together into what the supervisor reads.
import fields { Fields }
import ./center_line { CenterLine }
import ./flows { Share }
import ./forecast { Forecast, Outlook }
import ./layout { Entrance }
import ./maze { Maze }
import ./plan { Plan }
import ./routes { Route }
import ./turns
import ./wording { duration, place }

// A wait that's shorter than this isn't worth explaining, in milliseconds.
const short_wait = 30_000

// `fair_flow` is what the flow would be if all the entrances took turns at a single merge.
pub data Reading {
  entrance: Entrance,
  route: Route,
  merges: Int,
  share: Share,
  flow: Int,
  fair_flow: Int,
  outlook: Outlook,
}

pub fn readings(plan: Plan, maze: Maze, forecast: Forecast) -> List<Reading> {
  hourly = flows.hourly(plan, maze)
  fair = turns.share(plan.lift_rate, flows.demand(plan, maze))
  List.filled_by(maze.routes.size, index => Reading {
    entrance: plan.layout.entrances[index],
    route: maze.routes[index],
    merges: maze.lanes_from(index).count(lane => maze.lanes[lane].starts_at_merge()),
    share: flows.share_of(maze, index),
    flow: hourly[index],
    fair_flow: fair[index],
    outlook: forecast.outlooks[index],
  })
}

fn Reading.wait(self) -> Int { @outlook.longest_wait() else 0 }

// A closed entrance makes the other waits look better than they'd be, so that's said too.
pub fn verdict(readings: [Reading]) -> Text {
  closed = readings.filter(reading => reading.route is not :open(_))
  if closed.is_empty() { return who_waits(readings) }
  letters = closed.map(reading => reading.entrance.sign.letter).join(" or ")
  "{who_waits(readings)} That leaves out everyone who can't get in at {letters}."
}

fn who_waits(readings: [Reading]) -> Text {
  busy = readings.filter(reading => reading.outlook.longest_wait() is not none)
  worst = busy.max_by(reading => reading.wait()) else return "Nobody reaches the lift yet."
  best = busy.min_by(reading => reading.wait()) else worst
  if worst.wait() < short_wait { return "The lift keeps up, and nobody has to wait for long." }

  (slow, fast) = (worst.entrance.sign.letter, best.entrance.sign.letter)
  if busy.size == 1 { return "{slow} waits up to {duration(worst.wait())}." }
  if worst.wait() * 2 < best.wait() * 3 {
    return "The waits are about even, at up to {duration(worst.wait())}."
  }

  waits = "{slow} waits up to {duration(worst.wait())}, and {fast} only {duration(best.wait())}."

  // On a slow lift, people who come together may wait though there are seats for them all.
  if worst.flow == worst.entrance.arrivals { return waits }

  // One seat an hour can be lost just to rounding.
  reason = if worst.share.is_less_than(best.share) and worst.flow + 1 < worst.fair_flow {
    (less, more) = (wording.share(worst.share), "{best.share.seats} in {best.share.out_of}")
    "Taking turns gives {slow} {less}, and {fast} {more}."
  } else {
    "More people come to {slow} than its turns let through."
  }

  "{waits} {reason}"
}

// What has to be mended before the plan works.
pub fn problems(plan: Plan, maze: Maze) -> List<Text> {
  var found = List<Text>()
  if plan.layout.gates.is_empty() {
    found.push("The lift has no gate. Add one along the station.")
  }

  if maze.routes.is_empty() {
    found.push("There's no entrance. Fence a lane to a gate, and draw an entrance across its end.")
    return found
  }

  for index, route in maze.routes {
    letter = plan.layout.entrances[index].sign.letter
    match route {
      :open(_) => {}
      :too_narrow(_, pinch) =>
        found.push("Lane {letter} is too narrow for skis at {place(pinch)}. It needs 1 m.")
      :no_gate =>
        found.push("Lane {letter} never reaches a gate. Clear its way, or turn its entrance round.")
    }
  }

  if maze.shortcut is not none {
    found.push(
      "There's a gap in the fences, where skiers can reach a gate without lining up. "
        + "That area's pens and branches aren't counted until the gap is closed."
    )
  }

  for index in maze.unused_gates {
    (from, to) = (place(plan.layout.gates[index].from), place(plan.layout.gates[index].to))
    found.push("The gate from {from} to {to} is unused, since no open entrance can reach it.")
  }

  found
}

// `length` is in centimeters, and `flow` is in people an hour.
pub data LaneRow { name: Text, length: Int?, holds: Int, flow: Int }
pub LaneRow is Fields

// The lanes of the maze, and then one that holds nobody for each entrance that's closed.
pub fn lane_rows(plan: Plan, maze: Maze) -> List<LaneRow> {
  hourly = flows.hourly(plan, maze)
  var rows = maze.lanes.map(lane => LaneRow {
    name: wording.lane_name(plan.layout, lane),
    length: CenterLine(lane.path).length().round().to_int_clamped(),
    holds: lane.spots.size,
    flow: lane.entrances.sum(entrance => hourly[entrance]),
  })

  for index, route in maze.routes {
    if route is :open(_) { continue }
    name = "{plan.layout.entrances[index].sign.letter} (closed)"
    rows.push(LaneRow { name, length: none, holds: 0, flow: 0 })
  }

  rows
}
