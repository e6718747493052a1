// Lemmas for the proof that fences along one line need the same posts where they overlap.
part of materials

// A stretch that reaches out of the other fence has only that fence's end in common with it.
proof fn share_a_stretch(a: Segment, b: Segment, fences: [Segment], stretch: Segment, post: Point) {
  require fences.has(a) and fences.has(b) and are_in_line(a, b)
  require is_stretch(a, fences, stretch) and is_in_box(stretch, post) and is_in_box(b, post)
  claim is_joint(b, fences, post) or is_stretch(b, fences, stretch)

  in_line_both_ways(a, b)
  joint_is_on_fence(a, fences, stretch.from)
  joint_is_on_fence(a, fences, stretch.to)
  joints_line_up(a, fences, stretch.from, stretch.to)
  if is_in_box(b, stretch.from) and is_in_box(b, stretch.to) {
    // Its ends are joints of both fences, and a joint between them would be too.
    share_a_joint(a, b, fences, stretch.from)
    share_a_joint(a, b, fences, stretch.to)
    prove every point: Point {
      if is_joint(b, fences, point) {
        not (rank(b, stretch.from) < rank(b, point) < rank(b, stretch.to))
      }
    } by {
      joints_line_up(b, fences, stretch.from, point)
      joints_line_up(b, fences, stretch.to, point)
      if is_in_box(a, point) { share_a_joint(b, a, fences, point) }
    }
  } else {
    end_is_outside(a, b, fences, stretch, b.from)
    end_is_outside(a, b, fences, stretch, b.to)
  }
}

proof fn end_is_outside(a: Segment, b: Segment, fences: [Segment], stretch: Segment, end: Point) {
  require fences.has(b) and are_in_line(a, b) and is_end(b, end) and is_stretch(a, fences, stretch)
  claim precedes(a, end, stretch.from) or precedes(a, stretch.to, end)

  joint_is_on_fence(a, fences, stretch.from)
  joint_is_on_fence(a, fences, stretch.to)
  is_near_by(a, Place { x: end.x, y: end.y, scale: 1 }, end)
  near_points_line_up(a, stretch.from, end)
  near_points_line_up(a, stretch.to, end)
  if is_in_box(a, end) { prove is_joint(a, fences, end) }
}

proof fn share_a_joint(a: Segment, b: Segment, fences: [Segment], point: Point) {
  require fences.has(a) and are_in_line(a, b) and is_joint(a, fences, point) and is_in_box(b, point)
  claim is_joint(b, fences, point)

  same_sides(a, b, point)
  prove every other in fences {
    if cross_at(a, other, point) { is_end(b, point) or cross_at(b, other, point) }
  } by {
    share_a_crossing(a, b, other, point)
  }
}

proof fn share_a_crossing(a: Segment, b: Segment, other: Segment, point: Point) {
  require are_in_line(a, b) and cross_at(a, other, point) and is_in_box(b, point)
  claim is_end(b, point) or cross_at(b, other, point)

  same_sides(a, b, other.from)
  same_sides(a, b, other.to)
  meet_alike(a, b, other)
  geometry.rounds_alike(meeting(a, other), meeting(b, other), point)
  spec start = side(other, b.from)
  spec end = side(other, b.to)
  if not straddles(b, other) {
    geometry.beyond_rounds_to_end(
      b,
      if start >= end { start } else { -start },
      (start - end).abs(),
      point,
    )
  }
}

// The two fences' lines meet a third in the same place.
proof fn meet_alike(a: Segment, b: Segment, other: Segment) {
  require are_in_line(a, b) and straddles(other, a) and straddles(other, b)

  spec first = meeting(a, other)
  spec second = meeting(b, other)
  claim second.scale > 0
  claim first.x * second.scale == second.x * first.scale
  claim first.y * second.scale == second.y * first.scale

  prove side(other, b.from) - side(other, b.to) == side(b, other.to) - side(b, other.from)
  geometry.meet_only_there(a, other, second)
}

proof fn in_line_both_ways(a: Segment, b: Segment) {
  require are_in_line(a, b)
  claim are_in_line(b, a) and climbs(a) == climbs(b)

  same_sides(a, b, a.from)
}

// Fences along one line have the same sides, which are swapped if they were drawn opposite ways.
proof fn same_sides(a: Segment, b: Segment, point: Point) {
  require are_in_line(a, b)

  spec (a_x, a_y) = (a.to.x - a.from.x, a.to.y - a.from.y)
  spec (b_x, b_y) = (b.to.x - b.from.x, b.to.y - b.from.y)
  spec is_same_way = (a_x > 0) == (b_x > 0) and (a_y > 0) == (b_y > 0)
  claim (side(a, point) > 0) == if is_same_way { side(b, point) > 0 } else { side(b, point) < 0 }
  claim (side(a, point) < 0) == if is_same_way { side(b, point) < 0 } else { side(b, point) > 0 }

  if a_x != 0 {
    slope_alike(a_x, side(a, point), b_x, side(b, point))
  } else {
    slope_alike(a_y, side(a, point), b_y, side(b, point))
  }
}
