import test_tabs { css }
import ./helpers { line, run_of, side_lane, site, small_lane, two_pens, with_fences }
import ./maze { survey }
import ./pages { open_layout }

// The entrances and gates of each area, and whether it's fenced in.
fn areas_of(layout: Layout) -> List<(List<Size>, List<Size>, Bool)> {
  terrain = Terrain(layout)
  lines = layout.entrances.map(entrance => entrance.line)
  found = lines.map(across => routes.route_from(layout, terrain, across))
  find(layout, terrain, found, lines).map(area => (area.entrances, area.gates, area.is_fenced_in))
}

test "entrances share an area just when their snow joins" {
  expect areas_of(side_lane(900)) == [([0], [0, 1, 2, 3], true), ([1], [4], true)]
  opened = side_lane(900).with_line(:fence(1), line(14, 0, 14, 12))
  expect areas_of(opened) == [([0, 1], [0, 1, 2, 3, 4], true)]
}

test "a hole in one area leaves another fenced in" {
  expect areas_of(two_pens()) == [([0], [0], false), ([1], [1], true)]
}

test "the station's wall closes an area, and the site's edge doesn't" {
  along_wall = site(run_of([(4, 0), (4, 2), (24, 2)]), [line(24, 2, 24, 0)])
  expect areas_of(along_wall) == [([0], [0], true)]
  expect areas_of(small_lane(2, 9, x: 0).without(:fence(0))) == [([0], [0], false)]
}

test "a fenced forecourt isn't a pen" {
  fences = run_of([(2, 0), (2, 18), (30, 18), (30, 0)])
    + [line(10, 0, 10, 12), line(12, 0, 12, 4), line(12, 6, 12, 12)]
  holed = site(fences, [line(10, 12, 12, 12)], gate: line(10, 0, 12, 0))
  mended = with_fences(holed, [line(12, 4, 12, 6)])
  expect areas_of(holed) == [([0], [0], false)] and areas_of(mended) == [([0], [0], true)]
  expect survey(holed).capacity() == 12 and survey(mended).capacity() == 12

  // The gap that's reported here is the other one, from the site's edge.
  expect areas_of(Layout { ..holed, gates: holed.gates + [line(0, 0, 2, 0)] }) == areas_of(holed)
}

test "a gate behind a blind or pinched branch is marked as unused" with test_tabs {
  tab = open_layout(with_fences(side_lane(900), [line(10, 2, each(11.0, 10.5), 2)]))
  warning = "The gate from 10 / 0 to 11 / 0 is unused, since no open entrance can reach it."
  expect tab.texts(css(".problem")) == [warning]
  expect tab.count(css(".gate.unused")) == 1 and tab.count(css(".gate.unused rect[x='1006']")) == 1

  tab.click("Setup plan")
  expect tab.texts(css("p.fault")) == ["Not ready: {warning}"]
  expect tab.count(css(".sheet .gate.unused")) == 1
  expect tab.texts(css(".openings tbody td:nth-child(4)"))[..2] == ["Unused", ""]
}

test "no gate is unused until an entrance is open" {
  expect survey(with_fences(small_lane(2, 9), [line(4, 3, 6, 3)])).unused_gates == []
}

test "a gate that's only touched at its post is unused, unless skiers have to go through there" {
  gates = [line(3, 0, 4.5, 0), line(4.5, 0, 6, 0)]
  expect survey(Layout { ..small_lane(2, 9), gates }).unused_gates == [0]
  expect survey(Layout { ..small_lane(1, 9), gates }).unused_gates == []
}

test "a gate that's reached through a gap isn't unused" {
  expect survey(Layout {
    ..two_pens(),
    gates: two_pens().gates + [line(18, 0, 20, 0)],
  }).unused_gates == []
}
