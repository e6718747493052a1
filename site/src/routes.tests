import ./helpers { Sketch, at, line, scattered, straight_lane, with_fences }

fn route(layout: Layout) -> Route {
  route_from(layout, Terrain(layout), layout.entrances[0].line)
}

test "skiers keep to the middle of a lane" {
  :open(way) = route(straight_lane(1.5, 9)) else panic("the route is of another kind")
  expect way.size == 37 and way.all(point => point.x == 475)
}

test "a lane has to be a meter wide" {
  expect route(straight_lane(1, 9)) is :open(_)
  expect route(straight_lane(0.5, 9)) is :too_narrow(_, _)
}

test "one pinch closes a wide lane" {
  pinched = with_fences(straight_lane(2, 9), [line(4, 5, 5.5, 5)])
  :too_narrow(_, pinch) = route(pinched) else panic("the route is of another kind")
  expect pinch.distance_to(at(5.75, 5)) <= 75.0
  expect route(with_fences(straight_lane(2, 9), [line(4, 5, 5, 5)])) is :open(_)
}

test "a narrow gate closes a wide lane" {
  expect route(Layout { ..straight_lane(2, 9), gates: [line(4.5, 0, 5, 0)] }) is :too_narrow(_, _)
}

test "a lane that's fenced off, or has no gate, leads nowhere" {
  lane = straight_lane(2, 9)
  expect route(with_fences(lane, [line(4, 3, 6, 5)])) is :no_gate
  expect route(Layout { ..lane, gates: [] }) is :no_gate
  expect route(Layout { ..lane, gates: [line(8, 0, 10, 0)] }) is :no_gate
}

test "an entrance only lets skiers through one way" {
  lane = straight_lane(2, 9)
  expect route(lane.with_line(:entrance(0), lane.entrances[0].line.reversed())) is :no_gate
}

test "skiers go the long way round before they squeeze" {
  wall = [line(2, 4, 3, 4), line(3.5, 4, 8.5, 4)]
  :open(way) =
    route(with_fences(straight_lane(8, 9, x: 2), wall)) else panic("the route is of another kind")
  expect way.any(point => point.x > 850)
}

test "a gap in the fences is a shortcut only if skis fit through it" {
  lane = straight_lane(2, 9)
  expect Terrain(lane).shortcut() is none
  expect Terrain(with_fences(lane.without(:fence(0)), [line(4, 0, 4, 8.5)])).shortcut() is none
  expect Terrain(with_fences(lane.without(:fence(0)), [line(4, 0, 4, 7)])).shortcut() is not none
}

test "no open route crosses a fence" (sketches: List<Sketch>) {
  set_time_limit(120s)
  layout = scattered(sketches)
  way = route(layout).open_way() else return
  for index in 1..way.size {
    stride = Segment { from: way[index - 1], to: way[index] }
    expect layout.fences.all(fence => fence.crossing(stride) is none and not fence.has(stride.to))
  }
}
