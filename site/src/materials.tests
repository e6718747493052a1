import ./helpers { Sketch, at, line }

fn counts(fences: [Segment]) -> (Int, Int) {
  needed = needed_for(fences, 250)
  (needed.posts.size, needed.nets.size)
}

expect counts([]) == (0, 0)
expect counts([line(0, 0, 5, 0)]) == (3, 2)
expect counts([line(0, 0, 5.5, 0)]) == (4, 3)
expect needed_for([line(0, 0, 6, 0)], 250).posts == [at(0, 0), at(2, 0), at(4, 0), at(6, 0)]

test "a corner post is counted once" {
  expect counts([line(0, 0, 5, 0), line(5, 5, 5, 0)]) == (5, 4)
}

test "a fence that ends on another shares a post with it" {
  expect counts([line(0, 0, 5, 0), line(2.5, 0, 2.5, 2)]) == (4, 3)

  // Here the joint leaves 1 m on one side and 4 m on the other, which takes two nets.
  expect counts([line(0, 0, 5, 0), line(1, 0, 1, 2)]) == (5, 4)
}

test "fences that cross share a post" {
  expect counts([line(0, 0, 3, 3), line(0, 3, 3, 0)]) == (5, 4)
}

test "fences that overlap share their posts and nets" {
  expect counts([line(0, 0, 7, 0), line(7, 0, 0, 0)]) == (4, 3)
  expect counts([line(0, 0, 5, 0), line(7.5, 0, 2.5, 0)]) == (4, 3)
}

test "a run lists only what the fences before it haven't set out" {
  needed = needed_for([line(0, 0, 5, 0), line(5, 0, 5, 2), line(0, 0, 5, 0)], 250)
  expect needed.runs.map(run => (run.posts, run.nets)) == [(3, 2), (1, 1), (0, 0)]
}

fn fences_of(sketches: [Sketch]) -> List<Segment> {
  sketches.map(sketch => sketch.segment()).filter(fence => fence.from != fence.to)
}

test "every net hangs between two posts, and is long enough" (sketches: List<Sketch>) {
  needed = needed_for(fences_of(sketches), 250)
  for net in needed.nets {
    expect needed.posts.has(net.from) and needed.posts.has(net.to)

    // Posts are placed to the nearest centimeter.
    expect net.length() < 252.0
  }
}

test "drawing every fence again, backward, takes nothing more" (sketches: List<Sketch>) {
  fences = fences_of(sketches)
  expect counts(fences.map(fence => fence.reversed()).reversed() + fences) == counts(fences)
}

// The length of all the fences, with each piece that they share counted once.
fn covered(fences: [Segment]) -> F64 {
  var pieces = Set<(Point, Point)>()
  for fence in fences {
    var pegs = List<Point>()
    for x in 0..=6 {
      for y in 0..=6 {
        if fence.has(at(F64(x), F64(y))) { pegs.push(at(F64(x), F64(y))) }
      }
    }

    for index in 1..pegs.size { pieces.add((pegs[index - 1], pegs[index])) }
  }

  var total = 0.0
  for (from, to) in pieces { total += from.distance_to(to) }
  total
}

// How many lines a net stands on. It's one, unless fences that part very slowly have the same
// posts.
fn lines_through(net: Segment, fences: [Segment], net_length: NetLength) -> Int {
  var spans = List<Point>()
  for fence in fences {
    if spans.any(span => span.cross(fence.span()) == 0) { continue }
    if nets_between(posts_along(fence, fences, net_length)).has(net) { spans.push(fence.span()) }
  }

  spans.size
}

test "fences that part very slowly share a net where they have the same two posts" {
  fences = [line(4, 6, 1, 4), line(5, 1, 2, 5), line(2, 5, 6, 0)]
  needed = needed_for(fences, 1000)
  expect needed.posts.size == 6 and needed.nets.size == 5
  expect needed.nets.filter(net => lines_through(net, fences, 1000) == 2)
    == [line(2, 5, 2.17, 4.78)]
}

test "the nets cover the fences just once" (sketches: List<Sketch>, net_length: NetLength) {
  set_time_limit(120s)
  fences = fences_of(sketches[..min(sketches.size, 12)])
  var total = 0.0
  for net in needed_for(fences, net_length).nets {
    total += net.length() * F64(lines_through(net, fences, net_length))
  }

  // Rounding bends a fence a little at each post.
  expect (total - covered(fences)).abs() < 20.0
}

test "slanting fences that overlap share the post where a third crosses between pegs" {
  fences = [line(0, 0, 4, 2), line(6, 3, 2, 1), line(3, 0, 3.5, 3)]
  expect needed_for(fences, 1000).posts.sorted()
    == [at(0, 0), at(2, 1), at(3, 0), at(3.27, 1.64), at(3.5, 3), at(4, 2), at(6, 3)]
  expect needed_for(fences, 1000).nets.size == 6
}
