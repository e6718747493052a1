import ./helpers { at, is_in_wall, is_off_site, line }
import ./layout { Layout }

type Nudge = Int where -100 <= it <= 100
type Degrees = Int where 0 <= it < 360

// The gate runs from 4 to 6 m, and this tries the snow and the station round one of its posts.
test "someone is outside the station unless they'd be drawn in its wall" (
  x: Nudge,
  y: Nudge,
  degrees: Degrees,
) {
  layout = Layout { gates: [line(4, 0, 6, 0)] }
  angle = F64(degrees).to_radians()
  spot = Spot(Vector { x: 600.0 + F64(x), y: F64(y) }, Vector { x: angle.cos(), y: angle.sin() })
  if is_in_wall(layout, spot) { expect not spot.is_outside_station(layout.station_walls()) }
  if y > 80 { expect spot.is_outside_station(layout.station_walls()) }
}

test "a tip in a gate doesn't get behind its post by rounding" {
  layout = Layout { gates: [line(4, 0, 6, 0)] }
  angle = 343.0.to_radians()
  spot = Spot(Vector { x: 523.0, y: 0.0 }, Vector { x: angle.cos(), y: angle.sin() })
  expect is_in_wall(layout, spot) and not spot.is_outside_station(layout.station_walls())
}

test "tips may reach into a gate, but not into the wall beside it" {
  walls = Layout { gates: [line(4, 0, 6, 0)] }.station_walls()
  expect Spot { line: line(5, 1.2, 5, -0.1) }.is_outside_station(walls)
  expect not Spot { line: line(7, 1.4, 7, 0.1) }.is_outside_station(walls)
  expect Spot { line: line(7, 1.45, 7, 0.15) }.is_outside_station(walls)
}

test "someone is on the site unless they'd be drawn over an edge" (
  x: Nudge,
  y: Nudge,
  degrees: Degrees,
) {
  (layout, angle) = (Layout { width: 10, depth: 12 }, F64(degrees).to_radians())
  for left in [0.0, 1000.0] {
    middle = Vector { x: left + F64(x), y: 1100.0 + F64(y) }
    spot = Spot(middle, Vector { x: angle.cos(), y: angle.sin() })
    if is_off_site(layout, spot) { expect not spot.is_on_site(layout.far_corner()) }
    if 85.0 <= middle.x <= 915.0 and middle.y <= 1115.0 {
      expect spot.is_on_site(layout.far_corner())
    }
  }
}

test "someone is seen from a path only within 3 m, and with no fence in between" {
  (path, spot) = ([at(2, 4), at(2, 5)], Spot { line: line(5, 5.65, 5, 4.35) })
  expect seen_from(spot, path, [], 0) == 1 and seen_from(spot, [at(1.99, 5)], [], 0) is none
  expect seen_from(spot, path, [line(3, 0, 3, 9)], 0) is none
  expect seen_from(spot, path, [line(3, 0, 3, 5), line(3, 5, 3, 9)], 0) is none
  expect seen_from(spot, path, [line(3, 0, 3, 4.5), line(6, 0, 6, 9)], 0) == 1

  // The search goes round to the points before the likely one.
  expect seen_from(spot, path.reversed(), [], 1) == 0
}
