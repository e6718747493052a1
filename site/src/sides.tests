// Open snow holds nobody, even where a lane or an opening is just ahead or just behind.
import ./helpers { at, halves, line, run_of, site, straight_rows }
import ./maze { survey }

test "a pen that's 10 m wide holds nobody behind its opening while it has a gap" {
  fences = run_of([(11, 2), (11, 12), (15, 12)]) + run_of([(21, 0), (21, 12), (17, 12)])
  expect survey(site(fences, [line(15, 12, 17, 12)], gate: line(15, 0, 17, 0))).capacity() == 0
}

test "a gap in one long fence holds just the row that stands in it" {
  fences = [line(0, 8, 15, 8), line(17, 8, 32, 8)]
  standing = survey(site(fences, [line(15, 14, 17, 14)], gate: line(15, 0, 17, 0))).lanes[0].spots
  expect standing.size <= 3
  expect standing.all(spot => spot.line.to.y <= 800 <= spot.line.from.y)
}

// These are in half meters.
type Width = Int where 2 <= it <= 12
type Length = Int where 0 <= it <= 12

// A straight lane, with open snow between it and its gate, and between it and its entrance. It may
// have a long fence across each of its ends, with just the lane left open.
data Detached { width: Width, length: Length, ahead: Length, behind: Length, has_wings: Bool }

test "everyone who's counted has their skis between the fences of the lane" (lane: Detached) {
  set_time_limit(120s)
  (left, right) = (12.0, 12.0 + halves(lane.width))
  front = halves(lane.ahead)
  back = front + halves(lane.length + 1)
  entrance = back + halves(lane.behind)
  var fences: List<Segment> = [line(left, front, left, back), line(right, front, right, back)]
  if lane.has_wings {
    for y in [front, back] { fences.extend([line(0, y, left, y), line(right, y, 32, y)]) }
  }

  layout = site(fences, [line(left, entrance, right, entrance)], gate: line(left, 0, right, 0))
  standing = survey(layout).lanes[0].spots
  for spot in standing {
    expect at(left, 0).x < spot.line.middle().x < at(right, 0).x
    expect spot.line.from.y >= at(0, front).y and spot.line.to.y <= at(0, back).y
  }

  // And the lane itself is full, at 1.8 m by 75 cm each, unless skiers can go round it.
  if not lane.has_wings and lane.ahead > 0 and lane.behind > 0 { return }
  expect standing.size >= straight_rows(right - left, back - front)
}
