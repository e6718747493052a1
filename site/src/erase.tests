// Cutting a gap in a fence.
import test_tabs
import ./geometry { Point, Segment }
import ./helpers { at, halves, line, run_of }
import ./layout { Layout }
import ./materials
import ./pages { drag, open_layout, saved_plan, totals }
import ./tools { Stroke }

fn expect_cut(fences: [Segment], stroke: [F64; 4], left: [Segment], posts: Int, nets: Int) {
  tab = open_layout(Layout { fences })
  tab.click("Erase")
  drag(tab, stroke[0], stroke[1], stroke[2], stroke[3])
  expect saved_plan(tab).layout.fences == left and totals(tab)[2..] == ["{posts}", "{nets}"]
  tab.click("Undo")
  expect saved_plan(tab).layout.fences == fences
}

test "a short stroke cuts a short gap in a slanting fence" with test_tabs {
  fence = line(4, 4, 14, 7.5)
  expect_cut([fence], [8, 5.5, 10, 6], [line(4, 4, 8, 5.5), line(10, 6, 14, 7.5)], 6, 4)
  expect_cut([fence], [6, 4.5, 8, 5.5], [line(4, 4, 6, 4.5), line(8, 5.5, 14, 7.5)], 6, 4)
}

test "what's left of a fence bends at the post of one that ends on it" with test_tabs {
  branch = line(9, 6, 9, 12)
  left = [branch] + run_of([(4, 4), (9, 6), (11, 7)]) + [line(13, 7.5, 14, 8)]
  expect_cut([line(4, 4, 14, 8), branch], [11, 7, 13, 7.5], left, 10, 8)
}

test "a gap ends nearest to where the pointer itself was on the fence" with test_tabs {
  // Snapping these to the grid before finding them on the fence would give 6 / 4.5 and 12 / 7.
  left = [line(4, 4, 6, 5), line(12, 6.5, 14, 7.5)]
  expect_cut([line(4, 4, 14, 7.5)], [6.22, 4.78, 11.78, 6.72], left, 4, 2)
}

// These are in half meters.
type Stride = Int where -7 <= it <= 7
type Count = Int where 1 <= it <= 4

type Percent = Int where -10 <= it <= 110

// A fence of `count` strides, with a branch that ends on it after each stride if it `has_branches`.
// The stroke runs from `start` to `end` of the way along it.
data Cut { x: Stride, y: Stride, count: Count, has_branches: Bool, start: Percent, end: Percent }

// Where a walk along the fences ends, if it starts from one end of a run of them.
fn far_end(fences: [Segment], start: Point) -> Point {
  fences.first_where(fence => fence.from == start).map(fence => far_end(fences, fence.to))
    else start
}

// A point is placed to the centimeter, so either of two grid points may do.
fn is_nearest_on_grid(post: Point, point: Point) -> Bool {
  (post.x - point.x).abs() <= 26 and (post.y - point.y).abs() <= 26
}

test "a cut leaves a gap just where the stroke was, and keeps the rest tied" (cut: Cut) {
  if cut.x == 0 and cut.y == 0 { return }
  joints =
    List.filled_by(cut.count + 1, n => at(16.0 + halves(cut.x * n), 16.0 + halves(cut.y * n)))
  fence = Segment { from: joints[0], to: joints[cut.count] }
  tied = if cut.has_branches { joints[1..cut.count] } else { [] }
  branches =
    tied.map(post => Segment { from: post, to: post.plus(at(halves(cut.y), halves(-cut.x))) })
  layout = Layout { width: 34, depth: 34, fences: branches + [fence] }

  line = Segment { from: fence.point_at(cut.start, 100), to: fence.point_at(cut.end, 100) }
  stroke = Stroke { tool: :erase, line, held: :piece(:fence(branches.size)) }
  if stroke.is_click() { return }
  after = (stroke.applied_to(layout) else panic("a fence is held")).layout
  expect after.is_sound() and after.fences[..branches.size] == branches

  (first, last) = (min(cut.start, cut.end).clamp(0, 100), max(cut.start, cut.end).clamp(0, 100))
  if after == layout {
    gap = fence.point_at(last, 100).minus(fence.point_at(first, 100))
    expect gap.x.abs() <= 51 and gap.y.abs() <= 51
    return
  }

  left = after.fences[branches.size..]
  expect is_nearest_on_grid(far_end(left, fence.from), fence.point_at(first, 100))
  expect is_nearest_on_grid(
    far_end(left.map(it => it.reversed()), fence.to),
    fence.point_at(last, 100),
  )
  if cut.x == 0 or cut.y == 0 or cut.x.abs() == cut.y.abs() {
    expect left.size <= 2 and left.all(it => fence.has(it.from) and fence.has(it.to))
  }

  posts = materials.needed_for(after.fences, 250).posts()
  for index, post in tied {
    expect posts.count(it => it == post) == 1
    if not (first * cut.count <= (index + 1) * 100 <= last * cut.count) {
      expect left.any(it => it.has(post))
    }
  }
}
