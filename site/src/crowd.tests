import ./examples { Example }
import ./helpers { is_in_wall, line, site }
import ./maze { survey }
import ./rush { Rush, minute }

test "everyone who's drawn has a place of their own, and the slope is outside the fences" {
  plan = Example.side_entry.plan()
  maze = survey(plan.layout)
  outside = slopes(plan.layout, [false, true, true])
  expect outside[0] == [] and outside.flat_map(it => it).all(spot => spot.line.middle().y > 1400)

  rush = Rush.at(plan, maze, 15 * minute)
  drawn = figures(plan.layout, maze, outside, rush.queues)
  expect drawn.size == rush.arrived.sum() - rush.boarded
  for later, figure in drawn {
    expect drawn[..later].all(
      other => other.id != figure.id and other.spot.is_apart_from(figure.spot)
    )
  }
}

test "a crowd that spills along the station keeps its skis out of the wall" {
  layout = site([], [line(24, each(2.0, 3.0, 4.0, 5.0, 6.0), 24, 0)])
  outside = slopes(layout, [true])[0]
  expect outside.size > 0 and outside.filter(spot => is_in_wall(layout, spot)) == []
}
