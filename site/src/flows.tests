import ./helpers { Sketch, comb, flows_of, line, one_seat_in, scattered, with_fences }
import ./layout { Entrance }
import ./plan { LiftRate }
import ./maze { survey }

test "each merge on the way halves a busy lane's share" {
  expect flows_of(comb(4000, 4000, 4000)) == [1200, 600, 600]
  expect [0, 1, 2].map(entrance => share_of(survey(comb(0, 0, 0)), entrance))
    == one_seat_in([2, 4, 4])
}

test "turns that one lane can't use go to the others" {
  expect flows_of(comb(900, 900, 900)) == [900, 750, 750]
  expect flows_of(comb(4000, 100, 4000)) == [1200, 100, 1100]
  expect flows_of(comb(300, 200, 100)) == [300, 200, 100]
}

test "a closed lane gets nothing, and takes no turn" {
  blocked = with_fences(comb(4000, 4000, 4000), [line(7, 12, 8, 12)])
  expect flows_of(blocked) == [1200, 1200, 0]
}

test "gates take turns at the lift, so another gate doesn't carry more people" {
  var layout = with_fences(comb(4000, 4000, 4000), [line(9, 0, 9, 14)])
  layout.gates.push(line(8, 0, 9, 0))
  layout.entrances.push(Entrance { sign: :d, line: line(8, 14, 9, 14), arrivals: 4000 })
  expect flows_of(layout) == [600, 300, 300, 1200]
}

test "the flows fill the lift, or carry all who come to an open entrance" (
  sketches: List<Sketch>,
  lift_rate: LiftRate,
) {
  set_time_limit(120s)
  plan = Plan(scattered(sketches), lift_rate: lift_rate)
  maze = survey(plan.layout)
  var coming = 0
  for index, entrance in plan.layout.entrances {
    if maze.routes[index] is :open(_) { coming += entrance.arrivals }
  }

  expect hourly(plan, maze).sum() == min(lift_rate, coming)
}
