import ./geometry { Point }
import ./helpers { at, detour, line, pen, plain_lane, snow_of }
import ./layout { Layout }

// How far the line turns to the right of straight up, in degrees.
fn bearings(layout: Layout, points: [Point]) -> List<F64> {
  snow = snow_of(layout)
  current = Current(snow, [layout.entrances[0].line])
  points.map(point => {
    heading = current.headings[snow.node_at(point) else panic("the point is in the area")]
    heading.x.atan2(-heading.y).to_degrees()
  })
}

test "in a pen, the line heads straight for the gate" {
  // The nearest that someone's middle can pass the gate's post is 11/0.
  found = bearings(pen(6, 9, line(10, 0, 11.5, 0)), [at(11, 6), at(15, 4), at(15, 8)])
  for index, wanted in [0.0, -45.0, -26.6] { expect found[index].is_near(wanted, 5.0) }
}

test "the line moves forward all along a branch, even where it's shorter to turn back" {
  found = bearings(detour(), [at(13, 11), at(21, 7), at(13, 3), at(11, 7)])
  for index, wanted in [90.0, 0.0, -90.0, 0.0] { expect found[index].is_near(wanted, 25.0) }
}

test "the level falls evenly along a straight lane" {
  layout = plain_lane(2, 9)
  snow = snow_of(layout)
  for node, level in Current(snow, [layout.entrances[0].line]).levels {
    expect level.is_near(F64(snow.points[node].y + 60) / 950.0, 0.03)
  }
}
