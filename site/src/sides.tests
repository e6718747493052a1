// Open snow holds nobody, even where a lane or an opening is just ahead or just behind.
import ./helpers { line, run_of, site }
import ./maze { survey }

test "a pen that's 10 m wide holds nobody behind its opening" {
  fences = run_of([(11, 0), (11, 12), (15, 12)]) + run_of([(21, 0), (21, 12), (17, 12)])
  expect survey(site(fences, [line(15, 12, 17, 12)], gate: line(15, 0, 17, 0))).capacity() == 0
}

test "a gap in one long fence holds just the row that stands in it" {
  fences = [line(0, 8, 15, 8), line(17, 8, 32, 8)]
  standing = survey(site(fences, [line(15, 14, 17, 14)], gate: line(15, 0, 17, 0))).lanes[0].spots
  expect standing.size <= 3
  expect standing.all(spot => spot.line.to.y <= 800 <= spot.line.from.y)
}
