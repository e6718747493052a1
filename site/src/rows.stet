// Sets out straight rows of people on snow of any shape. Each of them gets a whole plot of 1.8 m by
// 75 cm, which no fence crosses and nobody else has a part of.
import ./geometry { Point, Segment }
import ./spots { Spot, file_width, row_length }
import ./vector { Vector }

// Behind something that slants, a row is tried this often.
const shuffle = 15.0

// Spots are rounded to the centimeter, so a plot may overlap what's beside it by this much.
const slack = 1.01

// Anything that's less than this far into a row only touches it.
const touch = 0.01

// A side is a fence that runs the way that the rows face.
type Kind = side | barrier | person

// This allows about 15°.
pub fn runs_along(span: Vector, heading: Vector) -> Bool {
  span.dot(heading.left()).abs() < 0.27 * span.dot(heading).abs()
}

// `length` is a little over a row's on a slant, where rounding might bring two people too close.
pub data Plot { middle: Vector, heading: Vector, length: F64 }

pub fn Plot.under(spot: Spot) -> Plot {
  span = Vector.of(spot.line.span())
  middle = Vector.of(spot.line.from).plus(span.times(0.5))
  Plot { middle, heading: span.unit(), length: span.length() + F64(spots.gap_to_skier) }
}

pub fn Plot.spot(self) -> Spot { Spot(@middle, @heading) }

pub fn Plot.has(self, point: Point) -> Bool {
  offset = Vector.of(point).minus(@middle)
  offset.dot(@heading).abs() <= @length / 2.0
    and offset.dot(@heading.left()).abs() <= F64(file_width) / 2.0
}

fn Plot.corners(self) -> List<Vector> {
  (ahead, left) = (@heading.times(@length / 2.0), @heading.left().times(F64(file_width) / 2.0))
  (tip, tail) = (@middle.plus(ahead), @middle.minus(ahead))
  [tip.plus(left), tip.minus(left), tail.minus(left), tail.plus(left)]
}

// Something that's in the way, as the rows see it: x runs to their right, and y to their back.
data Outline { corners: List<Vector>, front: F64, back: F64, is_square: Bool, kind: Kind }

fn Outline.new(on_site: [Vector], heading: Vector) -> Outline {
  corners =
    on_site.map(corner => Vector { x: -corner.dot(heading.left()), y: -corner.dot(heading) })
  var front = corners[0].y, back = corners[0].y
  for corner in corners { (front, back) = (min(front, corner.y), max(back, corner.y)) }
  edge = corners[1].minus(corners[0])
  kind: Kind = if corners.size > 2 {
    :person
  } else if runs_along(on_site[1].minus(on_site[0]), heading) {
    :side
  } else {
    :barrier
  }

  Outline { corners, front, back, is_square: min(edge.x.abs(), edge.y.abs()) < touch, kind }
}

// The part of a row's width that's taken, and what's at each end of it.
data Block { left: F64, right: F64, on_left: Kind, on_right: Kind }

fn Outline.block(self, front: F64, back: F64) -> Block {
  var left = F64.infinity(), right = -F64.infinity(), from = @corners[@corners.size - 1]
  for to in @corners {
    if front <= to.y <= back { (left, right) = (min(left, to.x), max(right, to.x)) }
    for y in [front, back] {
      if (from.y < y) == (to.y < y) { continue }
      x = from.x + (to.x - from.x) * (y - from.y) / (to.y - from.y)
      (left, right) = (min(left, x), max(right, x))
    }

    from = to
  }

  Block { left, right, on_left: @kind, on_right: @kind }
}

// Blocks with no room for a file between them become one, which leaves few to sort.
fn add_block(edit blocks: List<Block>, take block: Block) {
  for index in reverse 0..blocks.size {
    between = max(block.left - blocks[index].right, blocks[index].left - block.right)
    if between + slack >= F64(file_width) { continue }
    other = blocks.swap_remove(index)
    if other.left < block.left or (other.left == block.left and other.on_left is :side) {
      (block.left, block.on_left) = (other.left, other.on_left)
    }

    if other.right > block.right or (other.right == block.right and other.on_right is :side) {
      (block.right, block.on_right) = (other.right, other.on_right)
    }
  }

  blocks.push(block)
}

// What a place is to the rows. A plot that's for people who face another way is left whole, so that
// the rows behind it stay in line.
pub type Place = for_these_rows | for_other_rows | for_nobody

// Staggered files each start as far forward as they can. Rows between sides reach right across.
pub type Style = staggered | in_line | between_sides

// Adds the plots that face one way, from the front backward, wherever there's room and their middle
// is a place for them.
pub fn sweep(
  edit plots: List<Plot>,
  bounds: [Segment],
  heading: Vector,
  style: Style,
  place_at: fn(Vector) -> Place,
) {
  var coming = bounds.map(line => Outline([Vector.of(line.from), Vector.of(line.to)], heading))
    + plots.map(plot => Outline(plot.corners(), heading))
  coming.sort_by(outline => -outline.front)
  length = F64(row_length) + if heading.x * heading.y == 0.0 { 0.0 } else { 2.0 }
  var in_row = List<Outline>(), front = coming.last()?.front else return
  loop {
    while coming.last() is some(outline) and outline.front < front + length - touch {
      in_row.push(coming.remove(coming.size - 1))
    }

    in_row.retain(outline => outline.back > front + touch)
    var blocks = List<Block>()
    for outline in in_row {
      add_block(edit blocks, outline.block(front + touch, front + length - touch))
    }

    for x in files_between(blocks, style is :between_sides) {
      middle = heading.left().times(-x).minus(heading.times(front + length / 2.0))
      plot = Plot { middle, heading, length }
      match place_at(middle) {
        :for_these_rows => plots.push(plot)
        :for_other_rows => {}
        :for_nobody => continue
      }

      in_row.push(Outline(plot.corners(), heading))
    }

    front = next_front(in_row, coming, front, style) else return
  }
}

// The next row that could have more room is where something begins or ends, or a shuffle along a
// slant. A crowd has too many corners to stop at each.
fn next_front(in_row: [Outline], coming: [Outline], front: F64, style: Style) -> F64? {
  keeps_line = style is :in_line and in_row.any(it => it.kind is :person and it.is_square)
  var next = if keeps_line {
    none
  } else {
    (coming.last()?.front).map(it => max(it, front + shuffle))
  }

  for outline in in_row {
    if keeps_line and not outline.is_square { continue }
    if not outline.is_square { next = earlier(next, front + shuffle) }
    if outline.is_square or outline.kind is not :person { next = earlier(next, outline.back) }
  }

  next
}

fn earlier(so_far: F64?, other: F64) -> F64 { min(so_far else other, other) }

// The middles of as many files as fit. They spread out between fences, but close up to other
// people, which leaves the spare room in one piece.
fn files_between(take blocks: List<Block>, needs_sides: Bool) -> List<F64> {
  blocks.sort_by(block => block.left)
  var found = List<F64>()
  for index in 1..blocks.size {
    (before, after) = (blocks[index - 1], blocks[index])
    width = after.left - before.right
    count = ((width + slack) / F64(file_width)).floor()
    if not needs_sides or (before.on_right is :side and after.on_left is :side) {
      pitch = if before.on_right is :person or after.on_left is :person {
        F64(file_width)
      } else {
        width / count
      }

      start = if before.on_right is :person { before.right } else { after.left - count * pitch }
      for file in 0..count.to_int_clamped() { found.push(start + (F64(file) + 0.5) * pitch) }
    }
  }

  found
}
