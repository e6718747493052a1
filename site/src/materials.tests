import ./helpers { Sketch, at, line }

fn counts(fences: [Segment]) -> (Int, Int) {
  needed = needed_for(fences, 250)
  (needed.posts().size, needed.nets.size)
}

expect counts([]) == (0, 0)
expect counts([line(0, 0, 5, 0)]) == (3, 2)
expect counts([line(0, 0, 5.5, 0)]) == (4, 3)
expect needed_for([line(0, 0, 6, 0)], 250).anchor_posts == [at(0, 0), at(6, 0)]
expect needed_for([line(0, 0, 6, 0)], 250).light_posts == [at(2, 0), at(4, 0)]

test "a corner post is counted once" {
  expect counts([line(0, 0, 5, 0), line(5, 5, 5, 0)]) == (5, 4)
}

test "a fence that ends on another shares a post with it" {
  expect counts([line(0, 0, 5, 0), line(2.5, 0, 2.5, 2)]) == (4, 3)

  // Here the joint leaves 1 m on one side and 4 m on the other, which takes two nets.
  expect counts([line(0, 0, 5, 0), line(1, 0, 1, 2)]) == (5, 4)
}

test "fences that cross share a post" {
  expect counts([line(0, 0, 3, 3), line(0, 3, 3, 0)]) == (5, 4)
}

test "fences that overlap share their posts and nets" {
  expect counts([line(0, 0, 7, 0), line(7, 0, 0, 0)]) == (4, 3)
  expect counts([line(0, 0, 5, 0), line(7.5, 0, 2.5, 0)]) == (4, 3)
}

// The anchor posts, light posts and nets that each fence adds.
fn runs_of(fences: [Segment]) -> List<(Int, Int, Int)> {
  needed_for(fences, 250).runs.map(run => (run.anchor_posts, run.light_posts, run.nets))
}

test "a run lists only what the fences before it haven't set out" {
  expect runs_of([line(0, 0, 5, 0), line(5, 0, 5, 2), line(0, 0, 5, 0)])
    == [(2, 1, 2), (1, 0, 1), (0, 0, 0)]
}

test "the post in a T is an anchor, whichever fence sets it out" {
  (bar, stem) = (line(0, 0, 5, 0), line(2.5, 0, 2.5, 4))
  expect runs_of([bar, stem]) == [(3, 0, 2), (1, 1, 2)]
  expect runs_of([stem, bar]) == [(2, 1, 2), (2, 0, 2)]
}

test "the post where fences only cross is light, until a third ends there" {
  cross = [line(0, 0, 3, 3), line(0, 3, 3, 0)]
  expect runs_of(cross) == [(2, 1, 2), (2, 0, 2)]
  expect runs_of(cross + [line(1.5, 1.5, 1.5, 3)]) == [(3, 0, 2), (2, 0, 2), (1, 0, 1)]
}

test "fences along one line have an anchor wherever one of them ends" {
  expect runs_of([line(0, 0, 5, 0), line(5, 0, 10, 0)]) == [(2, 1, 2), (1, 1, 2)]
  expect runs_of([line(0, 0, 5, 0), line(7.5, 0, 2.5, 0)]) == [(3, 0, 2), (1, 0, 1)]
}

fn fences_of(sketches: [Sketch]) -> List<Segment> {
  sketches.map(sketch => sketch.segment()).filter(fence => fence.from != fence.to)
}

test "every net hangs between two posts, and is long enough" (sketches: List<Sketch>) {
  needed = needed_for(fences_of(sketches), 250)
  posts = needed.posts()
  for net in needed.nets {
    expect posts.has(net.from) and posts.has(net.to)

    // Posts are placed to the nearest centimeter.
    expect net.length() < 252.0
  }
}

test "each post is in the run of the first fence that it's on, under its own kind" (
  sketches: List<Sketch>,
) {
  fences = fences_of(sketches[..min(sketches.size, 12)])
  var set_out = Set<Point>()
  for run in needed_for(fences, 250).runs {
    added = posts_along(run.fence, fences, 250).filter(post => not set_out.has(post))
    at_ends = added.count(post => fences.any(fence => fence.from == post or fence.to == post))
    expect run.anchor_posts == at_ends and run.light_posts == added.size - at_ends
    for post in added { set_out.add(post) }
  }
}

test "drawing every fence again, backward, takes nothing more" (sketches: List<Sketch>) {
  fences = fences_of(sketches)
  expect counts(fences.map(fence => fence.reversed()).reversed() + fences) == counts(fences)
}

// The length of all the fences, with each piece that they share counted once.
fn covered(fences: [Segment]) -> F64 {
  var pieces = Set<(Point, Point)>()
  for fence in fences {
    var pegs = List<Point>()
    for x in 0..=6 {
      for y in 0..=6 {
        if fence.has(at(F64(x), F64(y))) { pegs.push(at(F64(x), F64(y))) }
      }
    }

    for index in 1..pegs.size { pieces.add((pegs[index - 1], pegs[index])) }
  }

  var total = 0.0
  for (from, to) in pieces { total += from.distance_to(to) }
  total
}

// How many lines a net stands on. It's one, unless fences that part very slowly have the same
// posts.
fn lines_through(net: Segment, fences: [Segment], net_length: NetLength) -> Int {
  var spans = List<Point>()
  for fence in fences {
    if spans.any(span => span.cross(fence.span()) == 0) { continue }
    if nets_between(posts_along(fence, fences, net_length)).has(net) { spans.push(fence.span()) }
  }

  spans.size
}

test "fences that part very slowly share a net where they have the same two posts" {
  fences = [line(4, 6, 1, 4), line(5, 1, 2, 5), line(2, 5, 6, 0)]
  needed = needed_for(fences, 1000)
  expect needed.posts().size == 6 and needed.nets.size == 5
  expect needed.nets.filter(net => lines_through(net, fences, 1000) == 2)
    == [line(2, 5, 2.17, 4.78)]
}

test "the nets cover the fences just once" (sketches: List<Sketch>, net_length: NetLength) {
  set_time_limit(120s)
  fences = fences_of(sketches[..min(sketches.size, 12)])
  var total = 0.0
  for net in needed_for(fences, net_length).nets {
    total += net.length() * F64(lines_through(net, fences, net_length))
  }

  // Rounding bends a fence a little at each post.
  expect (total - covered(fences)).abs() < 20.0
}

test "slanting fences that overlap share the post where a third crosses between pegs" {
  fences = [line(0, 0, 4, 2), line(6, 3, 2, 1), line(3, 0, 3.5, 3)]
  expect needed_for(fences, 1000).posts().sorted()
    == [at(0, 0), at(2, 1), at(3, 0), at(3.27, 1.64), at(3.5, 3), at(4, 2), at(6, 3)]
  expect needed_for(fences, 1000).nets.size == 6
}
