import ./helpers { Peg, Sketch, at, line }
import ./vector { Vector }

expect line(0, 0, 3, 4).length() == 500.0
expect line(0, 0, 3, 4).middle() == at(1.5, 2)
expect line(0, 5, 2, 5).left() == at(0, -2)

test "a segment has its ends and what's between them" {
  slant = line(0, 0, 4, 2)
  expect slant.has(at(0, 0)) and slant.has(at(2, 1)) and slant.has(at(4, 2))
  expect not slant.has(at(6, 3)) and not slant.has(at(2, 1.5))
}

test "only an X is a crossing" {
  expect line(0, 0, 4, 0).crossing(line(1, -1, 1, 3)) == at(1, 0)
  expect line(0, 0, 4, 0).crossing(line(1, 0, 1, 3)) is none
  expect line(0, 0, 4, 0).crossing(line(2, 0, 6, 0)) is none
  expect line(0, 0, 4, 0).crossing(line(5, -1, 5, 3)) is none
}

test "two segments agree on where they cross" (first: Sketch, second: Sketch) {
  (a, b) = (first.segment(), second.segment())
  expect a.crossing(b) == b.crossing(a) and a.crossing(b) == a.reversed().crossing(b)
}

test "clearance is measured to the side of a segment, or to its nearer end" {
  fence = line(0, 0, 4, 0)
  expect fence.is_clear_of(at(2, 0.5), 50) and not fence.is_clear_of(at(2, 0.49), 50)
  expect fence.is_clear_of(at(4.3, 0.4), 50) and not fence.is_clear_of(at(4.3, 0.39), 50)
  expect fence.is_clear_of(at(-0.5, 0), 50) and not fence.is_clear_of(at(-0.49, 0), 50)
}

test "clearance agrees with a walk along the segment" (sketch: Sketch, x: Peg, y: Peg) {
  (fence, point) = (sketch.segment(), Point { x: x * 100, y: y * 100 })
  var nearest = F64.infinity()
  for step in 0..=600 {
    nearest = min(nearest, fence.point_at(step, 600).distance_to(point))
  }

  expect fence.is_clear_of(point, max(nearest.to_int_clamped() - 2, 0))
  expect not fence.is_clear_of(point, nearest.to_int_clamped() + 2)
}

test "segments that cross don't keep apart, however far off their ends are" {
  expect line(0, 0, 4, 0).keeps_from(line(2, 0.5, 2, 3), 50)
  expect not line(0, 0, 4, 0).keeps_from(line(2, 0.4, 2, 3), 50)
  expect not line(0, 0, 4, 0).keeps_from(line(2, -3, 2, 3), 50)
}

test "keeping apart agrees with a walk along one segment" (first: Sketch, second: Sketch) {
  (a, b) = (first.segment(), second.segment())
  var nearest = F64.infinity()
  for step in 0..=600 {
    nearest = min(nearest, Vector.of(a.point_at(step, 600)).way_to(b).length())
  }

  expect nearest < 3.0 or a.keeps_from(b, nearest.to_int_clamped() - 2)
  expect not a.keeps_from(b, nearest.to_int_clamped() + 2)
}

test "segments miss each other unless they cross or touch" (first: Sketch, second: Sketch) {
  (a, b) = (first.segment(), second.segment())
  is_touching = a.has(b.from) or a.has(b.to) or b.has(a.from) or b.has(a.to)
  expect a.misses(b) == (a.crossing(b) is none and not is_touching)
}
