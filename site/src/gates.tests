// Gates take turns at the lift, however many lanes come to each.
import test_tabs { css }
import ./helpers { line, site }
import ./layout { Layout }
import ./pages { open_layout }

// A and B share one gate, and the fence between them ends `tip` short of it. C has its own.
fn shared_gate(tip: F64) -> Layout {
  fences = [4.0, 8.0, 14.0, 16.0].map(x => line(x, 0, x, 12)) + [line(6, tip, 6, 12)]
  entrances = [line(4, 12, 6, 12), line(6, 12, 8, 12), line(14, 12, 16, 12)]
  Layout { ..site(fences, entrances), gates: [line(4, 0, 8, 0), line(14, 0, 16, 0)] }
}

test "two lanes that come to one gate share its turns" with test_tabs {
  tab = open_layout(shared_gate(each(2.5, 2.0, 0.0)))
  expect tab.texts(css(".turns")) == [
    "1 merge · 1 seat in 4 · 700 an hour get on",
    "1 merge · 1 seat in 4 · 700 an hour get on",
    "0 merges · 1 seat in 2 · 1,000 an hour get on",
  ]
}
