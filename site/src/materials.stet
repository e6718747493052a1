// Works out the posts and nets that a set of fences takes.
import ./geometry {
  Place, Point, Segment, cross_at, is_in_box, is_on_line, lies_on, meeting, rounds_to, side,
  straddles,
}

part proofs/materials
part proofs/overlaps

// The longest stretch that one net can close, in centimeters.
pub type NetLength = Int where 100 <= it <= 1000

// What one fence adds to the fences before it.
pub data Run { fence: Segment, anchor_posts: Int, light_posts: Int, nets: Int }

// A net pulls on the ends of its fence, so those get heavy anchor posts.
pub data Materials {
  anchor_posts: List<Point>,
  light_posts: List<Point>,
  nets: List<Segment>,
  runs: List<Run>,
}

pub fn Materials.posts(self) -> List<Point> { @anchor_posts + @light_posts }

pub fn needed_for(fences: [Segment], net_length: NetLength) -> Materials {
  // A post that fences share is counted once, as one kind, and so is a net.
  claim has_no_repeats(result.posts()) and has_no_repeats(result.nets)

  // Both ends of every fence have an anchor post, and nothing else does.
  claim every post: Point {
    result.anchor_posts.has(post) == any fence in fences { is_end(fence, post) }
  }

  // No fence is left to pull on a light post, even where it ends on another fence.
  claim every fence in fences {
    not result.light_posts.has(fence.from) and not result.light_posts.has(fence.to)
  }

  // The posts are those that the fences need, and no others. `share_a_post` and `share_their_posts`
  // show that fences which meet need the same ones.
  claim every post: Point {
    result.posts().has(post) == any fence in fences { needs_post(fence, fences, net_length, post) }
  }

  // The crew's list of fences adds up to the totals.
  claim result.runs.map(run => run.fence) == fences
  claim result.runs.sum(run => run.anchor_posts) == result.anchor_posts.size
  claim result.runs.sum(run => run.light_posts) == result.light_posts.size
  claim result.runs.sum(run => run.nets) == result.nets.size

  ends = Set.of(fences.flat_map(fence => [fence.from, fence.to]))
  prove every post: Point {
    ends.has(post) == any fence in fences { is_end(fence, post) }
  }

  var anchor_posts = List<Point>(), light_posts = List<Point>()
  var nets = List<Segment>(), runs = List<Run>()
  for done, fence in fences {
    invariant has_no_repeats(anchor_posts) and has_no_repeats(light_posts)
    invariant every post in anchor_posts { ends.has(post) }
    invariant every post in light_posts { not ends.has(post) }
    invariant every earlier in fences[..done] {
      anchor_posts.has(earlier.from) and anchor_posts.has(earlier.to)
    }

    invariant every post: Point {
      (anchor_posts.has(post) or light_posts.has(post))
        == any earlier in fences[..done] { needs_post(earlier, fences, net_length, post) }
    }

    own_posts = posts_along(fence, fences, net_length)
    new_anchors = add_new(edit anchor_posts, own_posts.filter(post => ends.has(post)))
    new_lights = add_new(edit light_posts, own_posts.filter(post => not ends.has(post)))
    new_nets = add_new(edit nets, nets_between(own_posts))
    runs.push(Run { fence, anchor_posts: new_anchors, light_posts: new_lights, nets: new_nets })
  }

  Materials { anchor_posts, light_posts, nets, runs }
}

// A fence needs a post at each of its joints, and some more between each joint and the next.
spec fn needs_post(fence: Segment, fences: [Segment], net_length: NetLength, post: Point) -> Bool {
  opaque

  is_joint(fence, fences, post) or any stretch: Segment {
    is_stretch(fence, fences, stretch) and stands_within(stretch, net_length, post)
  }
}

spec fn is_joint(fence: Segment, fences: [Segment], point: Point) -> Bool {
  opaque

  is_end(fence, point) or any other in fences { meets_at(fence, other, point) }
}

spec fn is_end(fence: Segment, point: Point) -> Bool { point == fence.from or point == fence.to }

// The other fence ends on this one there, or crosses it.
spec fn meets_at(fence: Segment, other: Segment, point: Point) -> Bool {
  (is_end(other, point) and lies_on(fence, point)) or cross_at(fence, other, point)
}

// A stretch runs from one joint to the next.
spec fn is_stretch(fence: Segment, fences: [Segment], stretch: Segment) -> Bool {
  (start, end) = (rank(fence, stretch.from), rank(fence, stretch.to))
  is_joint(fence, fences, stretch.from)
    and is_joint(fence, fences, stretch.to)
    and start < end
    and every point: Point {
      not (is_joint(fence, fences, point) and start < rank(fence, point) < end)
    }
}

// This puts the points of a fence in order, from left to right or else from the top down.
spec fn rank(fence: Segment, point: Point) -> Int {
  if climbs(fence) { point.x - point.y } else { point.x + point.y }
}

spec fn stands_within(stretch: Segment, net_length: NetLength, post: Point) -> Bool {
  opaque

  posts_between(stretch, net_length) returns _ and posts_between(stretch, net_length).has(post)
}

// Fences that cross, or that meet at a corner or in a T, both need their post at that one point.
pub proof fn share_a_post(
  a: Segment,
  b: Segment,
  fences: [Segment],
  net_length: NetLength,
  post: Point,
) {
  require fences.has(a) and fences.has(b) and meets_at(a, b, post)
  claim needs_post(a, fences, net_length, post) and needs_post(b, fences, net_length, post)

  if cross_at(a, b, post) { geometry.cross_at_one_point(a, b, post, post) }
}

// Fences that lie along one line need the same posts wherever they overlap.
pub proof fn share_their_posts(
  a: Segment,
  b: Segment,
  fences: [Segment],
  net_length: NetLength,
  post: Point,
) {
  require fences.has(a) and fences.has(b) and are_in_line(a, b)
  require needs_post(a, fences, net_length, post) and is_in_box(b, post)
  claim needs_post(b, fences, net_length, post)

  if is_joint(a, fences, post) { share_a_joint(a, b, fences, post) }
  prove every stretch: Segment {
    if is_stretch(a, fences, stretch) and stands_within(stretch, net_length, post) {
      is_joint(b, fences, post) or is_stretch(b, fences, stretch)
    }
  } by {
    share_a_stretch(a, b, fences, stretch, post)
  }
}

spec fn are_in_line(a: Segment, b: Segment) -> Bool {
  a.from != a.to and b.from != b.to and side(a, b.from) == 0 and side(a, b.to) == 0
}

spec fn has_no_repeats<T: Equal>(items: [T]) -> Bool {
  every later in 0..items.size {
    every earlier in 0..later { items[earlier] != items[later] }
  }
}

// Returns how many of the items weren't in the list yet.
fn add_new<T: Equal + Copy + Owned>(edit list: List<T>, items: [T]) -> Int {
  from items
  claim result == list.size - old list.size
  claim if has_no_repeats(old list) { has_no_repeats(list) }
  claim every item: T { list.has(item) == ((old list).has(item) or items.has(item)) }

  before = list.size
  for item in items {
    if not list.has(item) { list.push(item) }
  }

  list.size - before
}

// A fence has a post at each joint, and as few as will do between them, evenly spaced. They're in
// the same order whichever way the fence was drawn, so fences that overlap get the same posts.
fn posts_along(fence: Segment, fences: [Segment], net_length: NetLength) -> List<Point> {
  claim result.has(fence.from) and result.has(fence.to)
  claim every post: Point {
    result.has(post) == needs_post(fence, fences, net_length, post)
  }

  joints = joints_of(fence, fences)
  var posts = List<Point>()
  for index, joint in joints {
    invariant every post: Point {
      posts.has(post) == is_among(joints[..index], net_length, post)
    }

    if index > 0 {
      posts.extend(posts_between(Segment { from: joints[index - 1], to: joint }, net_length))
    }

    posts.push(joint)
  }

  prove every post: Point {
    is_among(joints, net_length, post) == needs_post(fence, fences, net_length, post)
  } by {
    stretches_are_neighbors(fence, fences, joints, net_length, post)
  }

  posts
}

fn posts_between(stretch: Segment, net_length: NetLength) -> List<Point> {
  claim every post in result { is_in_box(stretch, post) }

  bays = (stretch.length() / F64(net_length)).ceil().to_int_clamped()
  var posts = List<Point>()
  for bay in 1..bays {
    post = stretch.point_at(bay, bays)
    proof geometry.along_is_in_box(stretch, bay, bays, post)
    posts.push(post)
  }

  posts
}

// A fence's ends, and each place where another fence ends on it or crosses it.
fn joints_of(fence: Segment, fences: [Segment]) -> List<Point> {
  claim lists_joints(fence, fences, result)

  var met: List<Point> = [fence.from, fence.to]
  for done, other in fences {
    invariant every point: Point {
      met.has(point)
        == (is_end(fence, point)
          or any earlier in fences[..done] { meets_at(fence, earlier, point) })
    }

    met.extend(meetings(fence, other))
  }

  var joints = List<Point>()
  _ = add_new(edit joints, met)
  sorted =
    joints.sorted_by(joint => if climbs(fence) { joint.x - joint.y } else { joint.x + joint.y })
  prove every later in 0..sorted.size {
    every earlier in 0..later { rank(fence, sorted[earlier]) < rank(fence, sorted[later]) }
  } by {
    joints_line_up(fence, fences, sorted[earlier], sorted[later])
  }

  sorted
}

fn meetings(fence: Segment, other: Segment) -> List<Point> {
  claim every point: Point { result.has(point) == meets_at(fence, other, point) }

  if fence.crossing(other) is some(crossing) { return [crossing] }

  var ends = List<Point>()
  if fence.has(other.from) { ends.push(other.from) }
  if fence.has(other.to) { ends.push(other.to) }
  ends
}

// Whether a fence gets nearer to the station as it goes to the right.
fn climbs(fence: Segment) -> Bool {
  (fence.from.x < fence.to.x and fence.from.y > fence.to.y)
    or (fence.from.x > fence.to.x and fence.from.y < fence.to.y)
}

fn nets_between(posts: [Point]) -> List<Segment> {
  var nets = List<Segment>()
  for index in 1..posts.size {
    nets.push(Segment { from: posts[index - 1], to: posts[index] })
  }

  nets
}
