// Gates take turns at the lift, however many lanes come to each.
import test_tabs { css }
import ./flows
import ./forecast { Forecast }
import ./helpers {
  at, flows_of, halves, line, shared_pen, side_lane, site, turnstiles, two_pens, with_fences,
}
import ./layout { Arrivals, Entrance, Layout, Sign }
import ./maze { survey }
import ./pages { open_layout, totals }
import ./plan { Plan }
import ./rush { Rush, minute }

// A and B share one gate, and the fence between them ends `tip` short of it. C has its own.
fn shared_gate(tip: F64) -> Layout {
  fences = [4.0, 8.0, 14.0, 16.0].map(x => line(x, 0, x, 12)) + [line(6, tip, 6, 12)]
  entrances = [line(4, 12, 6, 12), line(6, 12, 8, 12), line(14, 12, 16, 12)]
  Layout { ..site(fences, entrances), gates: [line(4, 0, 8, 0), line(14, 0, 16, 0)] }
}

test "two lanes that come to one gate share its turns" with test_tabs {
  tab = open_layout(shared_gate(each(2.5, 2.0, 0.0)))
  expect tab.texts(css(".turns")) == [
    "1 merge · 1 seat in 4 · 700 an hour get on",
    "1 merge · 1 seat in 4 · 700 an hour get on",
    "0 merges · 1 seat in 2 · 1,000 an hour get on",
  ]
}

test "a merge that's right in a gate is drawn there, and points into it" with test_tabs {
  tab = open_layout(shared_gate(0))
  expect tab.attribute(css(".merge"), "transform") == "translate(500 0) rotate(-90)"
}

// These are in half meters.
type Width = Int where 2 <= it <= 6
type Tip = Int where 0 <= it <= 10

// One of a row of lanes that run up to the station. If it shares the gate of the lane to its left,
// the fence between them ends `tip` short of that gate.
data Abreast { width: Width, shares_gate: Bool, tip: Tip }

test "every gate gets the same share of a full lift" (lanes: [Abreast; 5]) {
  set_time_limit(120s)
  var layout = Layout { width: 18, depth: 10, fences: [line(1, 0, 1, 9)] }
  var left = 1.0, gate_of = List<Int>()
  for index, lane in lanes {
    right = left + halves(lane.width)
    if index > 0 and lane.shares_gate {
      layout.fences[index].from = at(left, halves(lane.tip))
      layout.gates[layout.gates.size - 1].to = at(right, 0)
    } else {
      layout.gates.push(line(left, 0, right, 0))
    }

    layout.fences.push(line(right, 0, right, 9))
    layout.entrances.push(Entrance {
      sign: Sign.all[index],
      line: line(left, 9, right, 9),
      arrivals: 4000,
    })

    gate_of.push(layout.gates.size - 1)
    left = right
  }

  var through = List.filled(layout.gates.size, 0)
  for entrance, flow in flows.hourly(Plan(layout), survey(layout)) {
    through[gate_of[entrance]] += flow
  }

  expect through == List.filled(layout.gates.size, 2400 / layout.gates.size)
}

test "a row of turnstiles isn't a merge" with test_tabs {
  tab = open_layout(turnstiles())
  expect tab.texts(css(".turns")) == ["0 merges · every seat · 2,400 an hour get on"]
  expect tab.texts(css(".wait")) == ["7 min 30 s"]
}

test "a side lane with one gate in five gets one seat in five" with test_tabs {
  tab = open_layout(side_lane(900))
  expect tab.texts(css(".turns")) == [
    "0 merges · 4 seats in 5 · 1,920 an hour get on",
    "0 merges · 1 seat in 5 · 480 an hour get on",
  ]
}

test "areas with three, two and one gates get that many seats in six" with test_tabs {
  tab = open_layout(Layout {
    fences: [4.0, 7.0, 9.0, 11.0].map(x => line(x, 0, x, 9)),
    gates: [4.0, 5.0, 6.0, 7.0, 8.0].map(x => line(x, 0, x + 1.0, 0)) + [line(9, 0, 11, 0)],
    entrances: [
      Entrance { sign: :a, line: line(4, 9, 7, 9), arrivals: 3000 },
      Entrance { sign: :b, line: line(7, 9, 9, 9), arrivals: 300 },
      Entrance { sign: :c, line: line(9, 9, 11, 9), arrivals: 3000 },
    ],
  })

  expect totals(tab) == ["40", "2,400", "20", "16"]
  expect tab.texts(css(".turns")) == [
    "0 merges · 1 seat in 2 · 1,575 an hour get on",
    "0 merges · 1 seat in 3 · 300 an hour get on",
    "0 merges · 1 seat in 6 · 525 an hour get on",
  ]
  expect tab.texts(css(".wait")) == ["23 min 44 s", "5 s", "48 min 45 s"]
}

test "the verdict gives both shares" with test_tabs {
  tab = open_layout(side_lane(1500))
  expect tab.has_text(css(".verdict"), "Taking turns gives B 1 seat in 5, and A 4 in 5.")
}

test "the waits follow the gates' turns" {
  outlooks = Forecast(Plan(side_lane(900)), survey(side_lane(900))).outlooks
  for entrance, seconds in [16 * 60 + 52, 21 * 60 + 52] {
    expect ((outlooks[entrance].longest_wait() else 0) - seconds * 1000).abs() <= 10_000
  }
}

test "a turn that isn't needed passes on" {
  expect flows_of(side_lane(300)) == [2100, 300]
  expect flows_of(shared_pen(300)) == [1620, 480, 300]
}

test "a gate that nobody can get to takes no turn" {
  expect flows_of(with_fences(side_lane(900), [line(10, 2, each(11.0, 10.5), 2)])) == [1800, 600]
}

test "the lanes of a pen share the turns of all its gates" with test_tabs {
  expect open_layout(shared_pen(3000)).texts(css(".turns")) == [
    "1 merge · 2 seats in 5 · 960 an hour get on",
    "0 merges · 1 seat in 5 · 480 an hour get on",
    "1 merge · 2 seats in 5 · 960 an hour get on",
  ]
}

test "a gate under 1 m wide takes no turn, but an area always has one" {
  narrow = [10.0, 10.5].map(x => line(x, 0, x + 0.5, 0))
  layout = side_lane(3000)
  expect flows_of(Layout { ..layout, gates: narrow + layout.gates[1..] }) == [1800, 600]
  expect flows_of(Layout { ..layout, gates: narrow + layout.gates[4..] }) == [1200, 1200]

  // It has only one, though its lanes come to different gates.
  row = List.filled_by(8, index => line(10.0 + halves(index), 0, 10.5 + halves(index), 0))
  expect flows_of(Layout { ..shared_pen(3000), gates: row + layout.gates[4..] }) == [750, 900, 750]
}

test "an area with a gap has just the turn of the gate that its way ends in" {
  expect flows_of(side_lane(3000).with_line(:fence(0), line(10, 0, 10, 12))) == [1200, 1200]
  expect flows_of(two_pens()) == [1200, 1200]
  expect flows_of(with_fences(two_pens(), [line(17, 4, 17, 6)])) == [1200, 1200]
}

// A's last gate goes on across B's lane.
fn with_split_gate(layout: Layout) -> Layout {
  Layout { ..layout, gates: layout.gates[..3] + [line(13, 0, 15.5, 0)] }
}

fn riders(layout: Layout, seats: Int) -> Text {
  maze = survey(layout)
  var rush = Rush.at(Plan(layout), maze, 5 * minute)
  List
    .filled_by(seats, _ => {
      layout.entrances[rush.fill_seat(maze)?.entrance else panic("an empty seat")].sign.letter
    })
    .join("")
}

test "a gate that a fence splits between two areas takes one turn, which they share"
    with test_tabs {
  layout = with_split_gate(side_lane(3000))
  expect open_layout(layout).texts(css(".turns")) == [
    "0 merges · 7 seats in 8 · 2,100 an hour get on",
    "0 merges · 1 seat in 8 · 300 an hour get on",
  ]
  expect riders(layout, 24).contains("BAAAAAAABAAAAAAAB")
}

test "in the rush, the gates go round, and a pen's lanes alternate" {
  expect "ACACB".repeat(9).contains(riders(shared_pen(3000), 40))
    or "CACAB".repeat(9).contains(riders(shared_pen(3000), 40))
}

test "while people wait for two gates, neither gets more than a turn ahead" (
  crowds: [Arrivals; 3],
) {
  set_time_limit(120s)
  var layout = shared_pen(0)
  for index, crowd in crowds { layout.entrances[index].arrivals = crowd }
  maze = survey(layout)
  var rush = Rush(Plan(layout, rush_minutes: 5), maze), boarded = [0, 0, 0], run = ""
  while not rush.is_over() {
    rider = rush.fill_seat(maze) else continue
    boarded[rider.entrance] += 1

    // `run` has the seats since the pen or the side lane was last empty.
    run.add(if rider.entrance == 1 { "s" } else { "p" })
    expect "pppps".repeat(3).contains(run[max(run.size - 10, 0)..])
    is_waiting = [0, 1, 2].map(entrance => rush.arrived[entrance] > boarded[entrance])
    if not is_waiting[1] or not (is_waiting[0] or is_waiting[2]) { run.clear() }
  }
}
