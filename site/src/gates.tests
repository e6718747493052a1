// Gates take turns at the lift, however many lanes come to each.
import test_tabs { css }
import ./flows
import ./helpers { at, line, site }
import ./layout { Entrance, Layout, Sign }
import ./maze { survey }
import ./pages { open_layout }
import ./plan { Plan }

// A and B share one gate, and the fence between them ends `tip` short of it. C has its own.
fn shared_gate(tip: F64) -> Layout {
  fences = [4.0, 8.0, 14.0, 16.0].map(x => line(x, 0, x, 12)) + [line(6, tip, 6, 12)]
  entrances = [line(4, 12, 6, 12), line(6, 12, 8, 12), line(14, 12, 16, 12)]
  Layout { ..site(fences, entrances), gates: [line(4, 0, 8, 0), line(14, 0, 16, 0)] }
}

test "two lanes that come to one gate share its turns" with test_tabs {
  tab = open_layout(shared_gate(each(2.5, 2.0, 0.0)))
  expect tab.texts(css(".turns")) == [
    "1 merge · 1 seat in 4 · 700 an hour get on",
    "1 merge · 1 seat in 4 · 700 an hour get on",
    "0 merges · 1 seat in 2 · 1,000 an hour get on",
  ]
}

test "a merge that's right in a gate is drawn there, and points into it" with test_tabs {
  tab = open_layout(shared_gate(0))
  expect tab.attribute(css(".merge"), "transform") == "translate(500 0) rotate(-90)"
}

// These are in half meters.
type Width = Int where 2 <= it <= 6
type Tip = Int where 0 <= it <= 10

// One of a row of lanes that run up to the station. If it shares the gate of the lane to its left,
// the fence between them ends `tip` short of that gate.
data Abreast { width: Width, shares_gate: Bool, tip: Tip }

test "every gate gets the same share of a full lift" (lanes: [Abreast; 5]) {
  set_time_limit(120s)
  var layout = Layout { width: 18, depth: 10, fences: [line(1, 0, 1, 9)] }
  var left = 1.0, gate_of = List<Int>()
  for index, lane in lanes {
    right = left + F64(lane.width) / 2.0
    if index > 0 and lane.shares_gate {
      layout.fences[index].from.y = lane.tip * 50
      layout.gates[layout.gates.size - 1].to = at(right, 0)
    } else {
      layout.gates.push(line(left, 0, right, 0))
    }

    layout.fences.push(line(right, 0, right, 9))
    layout.entrances.push(Entrance {
      sign: Sign.all[index],
      line: line(left, 9, right, 9),
      arrivals: 4000,
    })

    gate_of.push(layout.gates.size - 1)
    left = right
  }

  var through = List.filled(layout.gates.size, 0)
  for entrance, flow in flows.hourly(Plan { layout }, survey(layout)) {
    through[gate_of[entrance]] += flow
  }

  expect through == List.filled(layout.gates.size, 2400 / layout.gates.size)
}
