// A gap is where skiers can reach a gate without crossing an entrance.
import test_tabs { css }
import ./helpers { line, run_of, site, with_fences }
import ./layout { Layout }
import ./maze { survey }
import ./pages { open_layout, totals }

// A fence runs round the whole forecourt, and the lane has a hole of 2 m in its right side.
fn holed() -> Layout {
  fences = run_of([(2, 0), (2, 18), (30, 18), (30, 0)])
    + [line(10, 0, 10, 12), line(12, 0, 12, 4), line(12, 6, 12, 12)]
  site(fences, [line(10, 12, 12, 12)], gate: line(10, 0, 12, 0))
}

test "a hole in a lane is reported and marked, though the forecourt is fenced" with test_tabs {
  tab = open_layout(holed())
  expect tab.texts(css(".problem")) == [
    "There's a gap in the fences, where skiers can reach a gate without lining up. That area's pens and branches aren't counted until the gap is closed.",
  ]
  expect tab.texts(css(".alarm")) == ["Shortcut", "+288"] and totals(tab)[0] == "12"
  expect (tab.attribute(css("polyline.fault"), "points") else "").contains("1200,")

  mended = open_layout(with_fences(holed(), [line(12, 4, 12, 6)]))
  expect mended.texts(css(".problem, .alarm, .fault")) == ["+288"] and totals(mended)[0] == "12"
}

test "a hole is reported when a fence outside the entrance ends just behind its middle" {
  expect survey(with_fences(holed(), [line(11, 12.5, 11, 15)])).shortcut is not none
}

test "a hole is reported from a slanting entrance, whichever way it leans" {
  across = each(line(10, 9, 12, 11), line(10, 11, 12, 9), line(10, 7, 12, 12))
  layout = holed().with_line(:entrance(0), across)
  expect survey(layout).shortcut is not none
  expect survey(with_fences(layout, [line(12, 4, 12, 6)])).shortcut is none
}

test "a hole isn't reported from outside an entrance that's closed" {
  expect survey(with_fences(holed(), [line(10, 9, 12, 9)])).shortcut is none
}

test "an entrance that's drawn past its fence has nobody waiting in the next lane" {
  fences = [line(10, 0, 10, 12), line(12, 0, 12, 12), line(14, 0, 14, 12)]
  layout = site(fences, [line(10, 9, 12.5, 9), line(12, 12, 14, 12)], gate: line(10, 0, 14, 0))
  expect survey(layout).routes is [:open(_), :open(_)] and survey(layout).shortcut is none
}
