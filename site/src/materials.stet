// Works out the posts and nets that a set of fences takes.
import ./geometry { Point, Segment }

// The longest stretch that one net can close, in centimeters.
pub type NetLength = Int where 100 <= it <= 1000

// What one fence adds to the fences before it.
pub data Run { fence: Segment, posts: Int, nets: Int }

pub data Materials { posts: List<Point>, nets: List<Segment>, runs: List<Run> }

pub fn needed_for(fences: [Segment], net_length: NetLength) -> Materials {
  // A post that fences share is counted once, and so is a net.
  claim has_no_repeats(result.posts) and has_no_repeats(result.nets)
  claim every fence in fences { result.posts.has(fence.from) and result.posts.has(fence.to) }

  // The crew's list of fences adds up to the totals.
  claim result.runs.map(run => run.fence) == fences
  claim result.runs.sum(run => run.posts) == result.posts.size
  claim result.runs.sum(run => run.nets) == result.nets.size

  var posts = List<Point>(), nets = List<Segment>(), runs = List<Run>()
  for fence in fences {
    own_posts = posts_along(fence, fences, net_length)
    new_posts = add_new(edit posts, own_posts)
    new_nets = add_new(edit nets, nets_between(own_posts))
    runs.push(Run { fence, posts: new_posts, nets: new_nets })
  }

  Materials { posts, nets, runs }
}

spec fn has_no_repeats<T: Equal>(items: [T]) -> Bool {
  every later in 0..items.size {
    every earlier in 0..later { items[earlier] != items[later] }
  }
}

// Returns how many of the items weren't in the list yet.
fn add_new<T: Equal + Copy + Owned>(edit list: List<T>, items: [T]) -> Int {
  from items

  before = list.size
  for item in items {
    if not list.has(item) { list.push(item) }
  }

  list.size - before
}

// A fence has a post at each joint, and as few as will do between them, evenly spaced. They're in
// the same order whichever way the fence was drawn, so fences that overlap get the same posts.
fn posts_along(fence: Segment, fences: [Segment], net_length: NetLength) -> List<Point> {
  claim result.has(fence.from) and result.has(fence.to)

  joints = joints_of(fence, fences)
  var posts = List<Point>()
  for index, joint in joints {
    invariant every done in joints[..index] { posts.has(done) }

    if index > 0 {
      posts.extend(posts_between(joints[index - 1], joint, net_length))
    }

    posts.push(joint)
  }

  posts
}

fn posts_between(from: Point, to: Point, net_length: NetLength) -> List<Point> {
  stretch = Segment { from, to }
  bays = (stretch.length() / F64(net_length)).ceil().to_int_clamped()
  var posts = List<Point>()
  for bay in 1..bays { posts.push(stretch.point_at(bay, bays)) }
  posts
}

// A fence's ends, and each place where another fence ends on it or crosses it.
fn joints_of(fence: Segment, fences: [Segment]) -> List<Point> {
  claim result.has(fence.from) and result.has(fence.to)

  ends = fences.flat_map(other => [other.from, other.to]).filter(end => fence.has(end))
  var joints = List<Point>()
  _ = add_new(edit joints, ends + fences.filter_map(other => fence.crossing(other)))
  _ = add_new(edit joints, [fence.from, fence.to])

  direction = if fence.from < fence.to { fence.span() } else { fence.reversed().span() }
  joints.sorted_by(joint => joint.dot(direction))
}

fn nets_between(posts: [Point]) -> List<Segment> {
  var nets = List<Segment>()
  for index in 1..posts.size {
    nets.push(Segment { from: posts[index - 1], to: posts[index] })
  }

  nets
}
