import ./helpers { Sketch, halves, line, run_of, straight_rows }

const up = Vector { x: 0.0, y: -1.0 }

fn rows_in(bounds: [Segment], heading: Vector = up, style: Style = :staggered) -> List<Plot> {
  var plots = List<Plot>()
  sweep(edit plots, bounds, heading, style, _ => :for_these_rows)
  plots
}

fn box(width: F64, length: F64) -> List<Segment> {
  run_of([(0, 0), (width, 0), (width, length), (0, length), (0, 0)])
}

// These are in half meters.
type Length = Int where 1 <= it <= 40

test "a box holds its whole rows times the people abreast" (width: Length, length: Length) {
  expect rows_in(box(halves(width), halves(length))).size
    == straight_rows(halves(width), halves(length))
}

test "a funnel holds its whole rows, and as many in staggered files" {
  // Those are rows of 5, 5, 7, 9, 11, 13 and 15, and there's snow for 85.
  funnel = run_of([(14, 0), (14, 2), (9, 14), (23, 14), (18, 2), (18, 0), (14, 0)])
  expect rows_in(funnel, style: :in_line).size == 65 and 65 <= rows_in(funnel).size <= 85

  // The first two rows reach into its neck.
  expect rows_in(funnel, style: :between_sides).size == 10
}

test "rows follow a lane that slants" {
  // It's 2.5 m by 10 m.
  lane = run_of([(0, 1.5), (2, 0), (8, 8), (6, 9.5), (0, 1.5)])
  expect rows_in(lane, heading: Vector { x: -0.6, y: -0.8 }, style: :between_sides).size == 15
}

test "the rows stay in line behind a place that's left for others" {
  var plots = List<Plot>()
  sweep(edit plots, box(3, 9), up, :staggered, middle => {
    if middle.x > 150.0 and middle.y < 100.0 { :for_other_rows } else { :for_these_rows }
  })

  expect plots.size == 18 and plots.all(plot => plot.middle.rounded().y % 180 == 90)
}

type Degrees = Int where 0 <= it < 360

test "whichever ways they face, people keep clear of the fences and of each other" (
  sketches: [Sketch; 4],
  degrees: Degrees,
) {
  set_time_limit(120s)
  bounds = box(9, 9) + sketches.map(sketch => sketch.segment(scale: 150))
  slant = Vector { x: F64(degrees).to_radians().cos(), y: F64(degrees).to_radians().sin() }
  var plots = List<Plot>()
  for heading in [slant, up, up.left()] {
    sweep(edit plots, bounds, heading, :staggered, middle => {
      if heading == slant and middle.y > 400.0 { :for_nobody } else { :for_these_rows }
    })
  }

  standing = plots.map(plot => plot.spot())
  for later, spot in standing {
    expect bounds.all(fence => spot.is_clear_of(fence))
    expect standing[..later].all(other => spot.is_apart_from(other))
  }
}
