// Fills an area that's fenced in: its pens and its branches, as well as its lanes.
import ./areas { Area }
import ./current { Current }
import ./dead_ends { first_meter }
import ./geometry { Point, Segment }
import ./layout { Layout }
import ./rows { Plot }
import ./snow { Snow }
import ./spots { Spot, row_length }
import ./terrain { reach }
import ./vector { Vector }

// People face within this many degrees of the way that the line moves.
const most_off = 60.0

const up = Vector { x: 0.0, y: -1.0 }

// An order to set rows out in. Those that face `first` come before the others, and may be
// `most_off` degrees from the way that the line moves. Lanes that slant may come before them all.
data Pattern { first: Vector, most_off: F64 = most_off, has_lanes_first: Bool = false }

// `barriers` is all that nobody can stand on, and `sides` is the part of that which this snow
// borders on, other than its gates and entrances.
pub type Pen {
  pub readonly snow: Snow,
  pub readonly current: Current,
  blind_depths: List<F64?>,
  barriers: List<Segment>,
  pub readonly sides: List<Segment>,
  pub readonly entrances: List<Segment>,
  slants: List<Vector>,
}

pub fn Pen.new(layout: Layout, area: Area) -> Pen {
  entrances = area.entrances.map(entrance => layout.entrances[entrance].line)
  barriers = layout.lines() + layout.station_walls()
  bounds = barriers.filter(line => area.snow.borders(line))
  sides = bounds.filter(line => not layout.gates.has(line) and not entrances.has(line))
  Pen {
    snow: area.snow,
    current: Current(area.snow, entrances),
    blind_depths: dead_ends.blind_depths(area.snow, bounds, entrances),
    slants: slants_of(sides),
    barriers,
    sides,
    entrances,
  }
}

// Both ways along each fence that slants, longest first.
fn slants_of(fences: [Segment]) -> List<Vector> {
  var found = Set<Point>()
  for fence in fences.sorted_by(fence => -fence.length()) {
    (x, y) = (fence.span().x, fence.span().y)
    if x == 0 or y == 0 { continue }
    for divisor in [-y.sign() * x.gcd(y), y.sign() * x.gcd(y)] {
      found.add(Point { x: x / divisor, y: y / divisor })
    }
  }

  found.keys().map(slant => Vector.of(slant).unit())
}

pub fn Pen.node_of(self, spot: Spot) -> Size {
  middle = spot.line.middle()
  if @snow.node_near(Vector.of(middle)) is some(node) { return node }
  @snow.nodes_where(_ => true).min_by(node => @snow.points[node].distance_to(middle))
    else panic("an area has some snow")
}

pub fn Pen.level_of(self, spot: Spot) -> F64 { @current.levels[@node_of(spot)] }

// Everyone that the area holds, who are never fewer than the rows along its ways have `in_lanes`.
// `others` stand in other areas. No one pattern suits every shape, so this tries a few.
pub fn Pen.fill(self, in_lanes: [Spot], others: [Spot]) -> List<Spot> {
  claim result.size >= in_lanes.size

  var best = List<Spot>()
  for first in square_to(up)[..3] + @slants[..min(@slants.size, 1)] {
    best = fuller(best, @filled([], others, Pattern { first }))
  }

  follows_lanes = Pattern { first: up, has_lanes_first: true }
  if not @slants.is_empty() { best = fuller(best, @filled([], others, follows_lanes)) }

  // The rows along the ways are best in a lane that bends, but may be in the way where it opens
  // out.
  kept = in_lanes.filter(spot => not @is_in_blind_branch(spot))
  topped_up = @filled(kept, others, follows_lanes)
  added = topped_up[kept.size..]
  apart = kept.filter(spot => added.all(other => spot.line.keeps_from(other.line, reach)))
  if 0 < apart.size < kept.size { best = fuller(best, @filled(apart, others, follows_lanes)) }
  best = if added.is_empty() { fuller(topped_up, best) } else { fuller(best, topped_up) }

  // People turn less toward a narrow gate if that would cost over a tenth of straight rows.
  inward = Vector.of(@entrances[0].left()).unit()
  for first in if inward == up { [up][..] } else { [up, inward][..] } {
    straight = @filled([], others, Pattern { first, most_off: 89.9 })
    if is_nine_tenths(best, straight) { continue }
    between = @filled([], others, Pattern { first, most_off: 78.0 })
    best = if is_nine_tenths(between, straight) { between } else { straight }
  }

  fuller(best, in_lanes)
}

fn is_nine_tenths(part: [Spot], whole: [Spot]) -> Bool { part.size * 10 >= whole.size * 9 }

fn fuller(take preferred: List<Spot>, take other: List<Spot>) -> List<Spot> {
  if other.size > preferred.size { other } else { preferred }
}

fn square_to(first: Vector) -> List<Vector> {
  [first, first.left(), first.left().times(-1.0), first.times(-1.0)]
}

fn Pen.is_in_blind_branch(self, spot: Spot) -> Bool {
  @blind_depths[@node_of(spot)] is some(depth) and depth >= first_meter
}

// The people who are `kept`, and then as many more as the pattern fits round them.
fn Pen.filled(self, kept: [Spot], others: [Spot], pattern: Pattern) -> List<Spot> {
  var plots = (kept + others).map(spot => Plot.under(spot))
  if pattern.has_lanes_first {
    for heading in @slants { @sweep(edit plots, heading, most_off, needs_sides: true) }
  }

  @sweep(edit plots, pattern.first, pattern.most_off)
  for heading in square_to(up) + @slants {
    if heading != pattern.first { @sweep(edit plots, heading, most_off) }
  }

  kept + plots[kept.size + others.size..].map(plot => plot.spot())
}

fn Pen.sweep(
  self,
  edit plots: List<Plot>,
  heading: Vector,
  degrees_off: F64,
  needs_sides: Bool = false,
) {
  (least, usual) = (degrees_off.to_radians().cos(), most_off.to_radians().cos())
  rows.sweep(edit plots, @barriers, heading, needs_sides, middle => {
    node = @snow.node_near(middle) else return :for_nobody
    if @blind_depths[node] is not none { return :for_nobody }
    alignment = @current.headings[node].dot(heading)
    if alignment >= usual or (alignment >= least and not @is_across_lane(middle, heading)) {
      :for_these_rows
    } else {
      :for_other_rows
    }
  })
}

// Whether a fence leaves no room for another row behind someone.
fn Pen.is_across_lane(self, middle: Vector, heading: Vector) -> Bool {
  behind = Segment {
    from: middle.rounded(),
    to: middle.minus(heading.times(1.5 * F64(row_length))).rounded(),
  }

  @sides.any(side => not side.misses(behind))
}
