import ./examples { Example }
import ./helpers { comb, line, small_lane, with_fences }
import ./layout { Arrivals, Layout }
import ./maze { survey }
import ./plan { LiftRate }

fn verdict_on(layout: Layout) -> Text {
  (plan, maze) = (Plan(layout), survey(layout))
  verdict(readings(plan, maze, Forecast(plan, maze)))
}

fn problems_in(layout: Layout) -> List<Text> { problems(Plan(layout), survey(layout)) }

test "the verdict blames the merges only when they're the cause" {
  expect verdict_on(comb(900, 900, 900))
    .ends_with("Taking turns gives C 1 seat in 4, and A 1 in 2.")
  expect verdict_on(comb(3000, 100, 100))
    .ends_with("More people come to A than its turns let through.")
  expect verdict_on(comb(1800, 900, 900)).starts_with("The waits are about even, at up to 15 min")
  expect verdict_on(comb(3600, 0, 0)) == "A waits up to 15 min 00 s."
  expect verdict_on(comb(500, 500, 500)) == "The lift keeps up, and nobody has to wait for long."
  expect verdict_on(comb(0, 0, 0)) == "Nobody reaches the lift yet."
}

test "the merges aren't blamed for a crowd that gets all the seats that the others leave" {
  // C gets 2,200 of the 2,400 seats, as it would at any merge.
  expect verdict_on(comb(100, 100, 4000))
    == "C waits up to 22 min 30 s, and A only 3 s. More people come to C than its turns let through."
}

test "no reason is given where every crowd has seats enough" {
  expect verdict(readings_for(:side_entry, [40, 40, 40], 300))
    == "C waits up to 30 s, and A only 6 s."
}

fn readings_for(example: Example, crowds: [Arrivals], lift_rate: LiftRate) -> List<Reading> {
  var layout = example.plan().layout
  for index, arrivals in crowds { layout.entrances[index].arrivals = arrivals }
  plan = Plan(layout, lift_rate: lift_rate)
  maze = survey(plan.layout)
  readings(plan, maze, Forecast(plan, maze))
}

test "the reason that's given for a wait is true" (crowds: [Arrivals; 3], lift_rate: LiftRate) {
  set_time_limit(120s)
  found = readings_for(:side_entry, crowds, lift_rate)
  at_one_merge = readings_for(:three_abreast, crowds, lift_rate)
  said = verdict(found)
  for index, reading in found {
    letter = reading.entrance.sign.letter
    if said.contains("Taking turns gives {letter}") {
      expect reading.flow < at_one_merge[index].flow
    }

    if said.contains("More people come to {letter}") { expect reading.flow < crowds[index] }

    // Where the merges do cost it seats, and favor A, they get the blame.
    if said.starts_with("{letter} waits")
        and said.contains("and A only")
        and reading.flow + 1 < at_one_merge[index].flow {
      expect said.contains("Taking turns gives {letter}")
    }
  }
}

test "each fault is named" {
  expect problems_in(comb(0, 0, 0)) == []
  expect problems_in(small_lane(0.5, 9))
    == ["Lane A is too narrow for skis at 4.25 / 9. It needs 1 m."]
  expect problems_in(Layout {}).size == 2
  expect problems_in(comb(0, 0, 0).without(:entrance(2))) == [
    "There's a gap in the fences, where skiers can reach a gate without lining up. That area's pens and branches aren't counted until the gap is closed.",
  ]
}

test "a shared lane carries the flows of the lanes behind it, and a closed one has nothing" {
  layout = with_fences(comb(900, 2000, 900), [line(7, 12, 8, 12)])
  rows = lane_rows(Plan(layout), survey(layout))
  expect rows.map(row => "{row.name} {row.flow}") == ["A+B 2400", "A 900", "B 1500", "C (closed) 0"]
  expect rows[3].holds == 0
}

test "the verdict owns up to the people at a closed entrance" {
  expect verdict_on(with_fences(comb(500, 500, 4000), [line(7, 12, 8, 12)]))
    == "The lift keeps up, and nobody has to wait for long. That leaves out everyone who can't get in at C."
}
