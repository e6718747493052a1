// Lemmas for the proof that fences which meet need the same posts.
part of materials

spec fn lists_joints(fence: Segment, fences: [Segment], joints: [Point]) -> Bool {
  (every point: Point { joints.has(point) == is_joint(fence, fences, point) })
    and every later in 0..joints.size {
      every earlier in 0..later { rank(fence, joints[earlier]) < rank(fence, joints[later]) }
    }
}

spec fn is_among(joints: [Point], net_length: NetLength, post: Point) -> Bool {
  joints.has(post) or any index in 1..joints.size {
    stands_within(Segment { from: joints[index - 1], to: joints[index] }, net_length, post)
  }
}

proof fn stretches_are_neighbors(
  fence: Segment,
  fences: [Segment],
  joints: [Point],
  net_length: NetLength,
  post: Point,
) {
  require lists_joints(fence, fences, joints)
  claim is_among(joints, net_length, post) == needs_post(fence, fences, net_length, post)
}

// Going from one point to the other, x and y each change the way that they do along the fence.
spec fn precedes(fence: Segment, a: Point, b: Point) -> Bool {
  a.x <= b.x and if climbs(fence) { a.y >= b.y } else { a.y <= b.y }
}

spec fn line_up(fence: Segment, a: Point, b: Point) -> Bool {
  precedes(fence, a, b) or precedes(fence, b, a)
}

proof fn joints_line_up(fence: Segment, fences: [Segment], a: Point, b: Point) {
  require is_joint(fence, fences, a) and is_joint(fence, fences, b)
  claim line_up(fence, a, b)

  // Both are rounded from places on the fence, and rounding keeps those in order.
  joint_is_on_fence(fence, fences, a)
  joint_is_on_fence(fence, fences, b)
  if fence.from != fence.to { near_points_line_up(fence, a, b) }
}

// The point is the nearest one to some place on the fence's line.
spec fn is_near(fence: Segment, point: Point) -> Bool {
  opaque

  any place: Place { is_on_line(fence, place) and rounds_to(place, point) }
}

proof fn is_near_by(fence: Segment, place: Place, point: Point) {
  require is_on_line(fence, place) and rounds_to(place, point)
  claim is_near(fence, point)
}

proof fn joint_is_on_fence(fence: Segment, fences: [Segment], point: Point) {
  require is_joint(fence, fences, point)
  claim is_near(fence, point) and is_in_box(fence, point)

  unfold is_joint(fence, fences, point)
  if lies_on(fence, point) {
    is_near_by(fence, Place { x: point.x, y: point.y, scale: 1 }, point)
  } else if fences.first_where(other => cross_at(fence, other, point)) is some(other) {
    geometry.meet_on_both(fence, other)
    is_near_by(fence, meeting(fence, other), point)
    geometry.crossing_is_in_box(fence, other, point)
  }
}

proof fn near_points_line_up(fence: Segment, a: Point, b: Point) {
  require fence.from != fence.to and is_near(fence, a) and is_near(fence, b)
  claim line_up(fence, a, b)

  prove every first: Place {
    every second: Place {
      if is_on_line(fence, first)
          and rounds_to(first, a)
          and is_on_line(fence, second)
          and rounds_to(second, b) {
        line_up(fence, a, b)
      }
    }
  } by {
    places_line_up(fence, first, second, a, b)
  }
}

proof fn places_line_up(fence: Segment, first: Place, second: Place, a: Point, b: Point) {
  require fence.from != fence.to and is_on_line(fence, first) and is_on_line(fence, second)
  require rounds_to(first, a) and rounds_to(second, b)
  claim line_up(fence, a, b)

  spec x = second.x * first.scale - first.x * second.scale
  spec y = second.y * first.scale - first.y * second.scale
  multiply_both_sides(
    (fence.to.x - fence.from.x) * (first.y - fence.from.y * first.scale),
    (fence.to.y - fence.from.y) * (first.x - fence.from.x * first.scale),
    second.scale,
  )
  multiply_both_sides(
    (fence.to.x - fence.from.x) * (second.y - fence.from.y * second.scale),
    (fence.to.y - fence.from.y) * (second.x - fence.from.x * second.scale),
    first.scale,
  )
  prove (fence.to.x - fence.from.x) * y == (fence.to.y - fence.from.y) * x
  slope_alike(fence.to.x - fence.from.x, fence.to.y - fence.from.y, x, y)
  geometry.keep_their_order(first, second, a, b)
}

// Two vectors that are parallel go the same way up or down, as they go to the right.
proof fn slope_alike(x1: Int, y1: Int, x2: Int, y2: Int) {
  require x1 * y2 == y1 * x2 and (x1 != 0 or y1 != 0)
  claim (x2 == 0 and y2 == 0)
    or ((x1 > 0) == (x2 > 0)
      and (x1 < 0) == (x2 < 0)
      and (y1 > 0) == (y2 > 0)
      and (y1 < 0) == (y2 < 0))
    or ((x1 > 0) == (x2 < 0)
      and (x1 < 0) == (x2 > 0)
      and (y1 > 0) == (y2 < 0)
      and (y1 < 0) == (y2 > 0))
}
