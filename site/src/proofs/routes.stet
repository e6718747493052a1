// Words and lemmas for the proof that trying each straight run from an entrance misses no way.
part of routes

spec fn is_way_by(layout: Layout, entrance: Segment, stride: Point, way: [Point]) -> Bool {
  way.size > 1
    and is_skiable(layout, entrance, way)
    and way[1].x == way[0].x + stride.x
    and way[1].y == way[0].y + stride.y
}

spec fn has_way_by(layout: Layout, entrance: Segment, stride: Point) -> Bool {
  opaque

  any way: List<Point> { is_way_by(layout, entrance, stride, way) }
}

// The run goes straight from its start, up to the first point that's off every entrance.
spec fn runs_clear(layout: Layout, start: Point, stride: Point, run: [Point]) -> Bool {
  run.size > 1
    and run[0] == start
    and is_straight(run, stride)
    and every i in 1..run.size { is_off_entrances(layout, run[i]) == (i == run.size - 1) }
}

spec fn is_straight(run: [Point], stride: Point) -> Bool {
  every i in 1..run.size {
    run[i].x == run[i - 1].x + stride.x and run[i].y == run[i - 1].y + stride.y
  }
}

// A way sets off in one of the eight directions, to the entrance's left.
proof fn sets_off_inward(layout: Layout, entrance: Segment, way: [Point]) {
  require is_skiable(layout, entrance, way)
  claim any (dx, dy) in directions {
    (entrance.to.y - entrance.from.y) * dx > (entrance.to.x - entrance.from.x) * dy
      and has_way_by(layout, entrance, Point { x: dx * 25, y: dy * 25 })
  }
}

// A way begins with the whole of the run that has its first stride.
proof fn follows_run(
  layout: Layout,
  entrance: Segment,
  stride: Point,
  way: [Point],
  run: [Point],
  last: Int,
) {
  require is_way_by(layout, entrance, stride, way) and runs_clear(layout, way[0], stride, run)
  require 1 <= last < run.size
  decreases last
  claim last < way.size and every i in 0..=last { way[i] == run[i] }

  if last > 1 { follows_run(layout, entrance, stride, way, run, last - 1) }
}

// From the end of that run, it stays off the entrances, since only its first points may be by one.
proof fn goes_on_from_run(
  layout: Layout,
  entrance: Segment,
  stride: Point,
  way: [Point],
  run: [Point],
) {
  require has_gates_at_station(layout) and is_way_by(layout, entrance, stride, way)
  require runs_clear(layout, way[0], stride, run)
  claim run.size <= way.size and is_way_on(layout, run[run.size - 1], way[run.size - 1..])

  follows_run(layout, entrance, stride, way, run, run.size - 1)
}

// Any other way on from the end of that run will do as well.
proof fn joins_run(
  layout: Layout,
  entrance: Segment,
  stride: Point,
  way: [Point],
  run: [Point],
  rest: [Point],
) {
  require has_gates_at_station(layout) and is_way_by(layout, entrance, stride, way)
  require runs_clear(layout, way[0], stride, run) and is_way_on(layout, run[run.size - 1], rest)
  claim is_skiable(layout, entrance, run[..run.size - 1] + rest)

  follows_run(layout, entrance, stride, way, run, run.size - 1)
  ends_in_gate(layout, rest[rest.size - 1])
}

// A point of the station's front that has room from its wall is in a gate.
proof fn ends_in_gate(layout: Layout, end: Point) {
  require has_gates_at_station(layout) and has_room(layout, end)
  require end.y == 0 and 0 <= end.x <= layout.width * 100
  claim any gate in layout.gates { geometry.lies_on(gate, end) }
}
