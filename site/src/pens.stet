// Fills an area that's fenced in: its pens and its branches, as well as its lanes.
import ./areas { Area }
import ./current { Current }
import ./dead_ends { first_meter }
import ./geometry { Point, Segment }
import ./layout { Layout }
import ./rows { Place, Plot, Style }
import ./snow { Snow }
import ./spots { Spot, row_length }
import ./terrain { elbow_room, reach, step }
import ./vector { Vector }

// How well people face the way that the line moves. These are the cosines of 35°, 46°, 60°, 78° and
// 90°.
const along_lane = 0.82
const fairly = 0.69
const loosely = 0.5
const barely = 0.2
const not_away = -0.001

const up = Vector { x: 0.0, y: -1.0 }
const square: List<Vector> = [up, up.left(), up.left().times(-1.0), up.times(-1.0)]

// Rows that all face one way, wherever that's at `least` so well aligned with the line.
data Pass { heading: Vector, least: F64, style: Style = :staggered }

// An order to set rows out in. The lanes that slant may come even before the first pass.
data Pattern { first: Pass, has_lanes_first: Bool = false }

fn Pattern.facing(heading: Vector, least: F64) -> Pattern {
  Pattern { first: Pass { heading, least } }
}

const faces_station = Pattern.facing(up, loosely)
const follows_lanes = Pattern { ..faces_station, has_lanes_first: true }

// `barriers` is all that nobody can stand on, and `sides` is the part of that which this snow
// borders on, other than its gates and entrances.
pub type Pen {
  pub readonly snow: Snow,
  pub readonly current: Current,
  blind_depths: List<F64?>,
  barriers: List<Segment>,
  pub readonly sides: List<Segment>,
  pub readonly entrances: List<Segment>,
  slants: List<Vector>,
}

pub fn Pen.new(layout: Layout, area: Area) -> Pen {
  entrances = area.entrances.map(entrance => layout.entrances[entrance].line)
  barriers = layout.lines() + layout.station_walls()
  bounds = barriers.filter(line => area.snow.borders(line))
  sides = bounds.filter(line => not layout.gates.has(line) and not entrances.has(line))
  Pen {
    snow: area.snow,
    current: Current(area.snow, entrances),
    blind_depths: dead_ends.blind_depths(area.snow, bounds, entrances),
    slants: slants_of(sides),
    barriers,
    sides,
    entrances,
  }
}

// Both ways along each fence that slants, longest first.
fn slants_of(fences: [Segment]) -> List<Vector> {
  var found = Set<Point>()
  for fence in fences.sorted_by(fence => -fence.length()) {
    (x, y) = (fence.span().x, fence.span().y)
    if x == 0 or y == 0 { continue }
    for divisor in [-y.sign() * x.gcd(y), y.sign() * x.gcd(y)] {
      found.add(Point { x: x / divisor, y: y / divisor })
    }
  }

  found.keys().map(slant => Vector.of(slant).unit())
}

pub fn Pen.node_of(self, spot: Spot) -> Size {
  middle = spot.line.middle()
  if @snow.node_near(Vector.of(middle)) is some(node) { return node }
  @snow.nodes_where(_ => true).min_by(node => @snow.points[node].distance_to(middle))
    else panic("an area has some snow")
}

pub fn Pen.level_of(self, spot: Spot) -> F64 { @current.levels[@node_of(spot)] }

// Everyone that the area holds, who are never fewer than the rows along its ways have `in_rows`.
// `others` stand in other areas. No one pattern suits every shape, so this tries a few.
pub fn Pen.pack(self, in_rows: [Spot], others: [Spot]) -> List<Spot> {
  claim result.size >= in_rows.size

  fullest = @attempts(in_rows, others).max_by(people => people.size)
    else panic("some patterns are always tried")
  chosen = @or_straighter(fullest, others)

  // A way may swing into the wide mouth of a blind branch. Its rows stay if there's no making up
  // for them, since a plan mustn't hold fewer for being fenced in.
  if chosen.size < in_rows.size { @set_out(in_rows, others, follows_lanes) } else { chosen }
}

// The people of each attempt that faces them along the line. Of two that are equally full, the
// earlier one wins.
fn Pen.attempts(self, in_rows: [Spot], others: [Spot]) -> List<List<Spot>> {
  var tried = @patterns().map(pattern => @set_out([], others, pattern))

  // The rows along the ways are best in a lane that bends, but waste snow where it opens out. So
  // they're tried with more people round them, and again without the rows that are near those.
  kept = in_rows.filter(spot => not @is_in_blind_branch(spot))
  topped_up = @set_out(kept, others, follows_lanes)
  added = topped_up[kept.size..]
  apart = kept.filter(spot => added.all(other => spot.line.keeps_from(other.line, reach)))
  if 0 < apart.size < kept.size { tried.push(@set_out(apart, others, follows_lanes)) }

  // Rows that left no room for anyone else give way only to an attempt that's fuller.
  tried.insert(if added.is_empty() { 0 } else { tried.size }, topped_up)
  tried
}

// The patterns to try on empty snow.
fn Pen.patterns(self) -> List<Pattern> {
  along_line = @main_headings().map(heading => Pattern.facing(heading, fairly))
  slant = @lane_slants().first() else return [faces_station] + along_line
  [faces_station] + along_line + [Pattern.facing(slant, fairly), follows_lanes]
}

// People turn less toward a narrow gate if that would cost over a tenth of straight rows, which
// face the station or straight in from the entrance.
fn Pen.or_straighter(self, take people: List<Spot>, others: [Spot]) -> List<Spot> {
  inward = Vector.of(@entrances[0].left()).unit()
  so_far = @with_nine_tenths_of_rows(people, up, others)
  if inward == up { so_far } else { @with_nine_tenths_of_rows(so_far, inward, others) }
}

// The first of these to hold nine tenths of the straight rows that face one way: the people as they
// are, people who barely turn from that way, and those rows themselves.
fn Pen.with_nine_tenths_of_rows(
  self,
  take people: List<Spot>,
  heading: Vector,
  others: [Spot],
) -> List<Spot> {
  in_line = Pattern { first: Pass { heading, least: not_away, style: :in_line } }
  straight = @set_out([], others, in_line)
  if is_nine_tenths(people, straight) { return people }
  barely_turned = @set_out([], others, Pattern.facing(heading, barely))
  if is_nine_tenths(barely_turned, straight) { barely_turned } else { straight }
}

// The ways, other than up, that are closest to the line's on a quarter of the snow.
fn Pen.main_headings(self) -> List<Vector> {
  choices = square + @slants
  var votes = List.filled(choices.size, 0)
  for heading in @current.headings {
    var closest = 0
    for index, choice in choices {
      if choice.dot(heading) > choices[closest].dot(heading) { closest = index }
    }

    votes[closest] += 1
  }

  List
    .filled_by(choices.size, index => index)
    .filter(index => index > 0 and votes[index] * 4 >= @snow.points.size)
    .map(index => choices[index])
}

// The slants that two sides have, or nearly.
fn Pen.lane_slants(self) -> List<Vector> {
  @slants.filter(slant => @sides.count(side => rows.runs_along(Vector.of(side.span()), slant)) > 1)
}

fn is_nine_tenths(part: [Spot], whole: [Spot]) -> Bool { part.size * 10 >= whole.size * 9 }

fn Pen.is_in_blind_branch(self, spot: Spot) -> Bool {
  @blind_depths[@node_of(spot)] is some(depth) and depth >= first_meter
}

// The people who are `kept`, and then as many more as the pattern fits round them.
fn Pen.set_out(self, kept: [Spot], others: [Spot], pattern: Pattern) -> List<Spot> {
  claim result.size >= kept.size

  var plots = (kept + others).map(spot => Plot.under(spot))
  var is_free = @blind_depths.map(depth => depth is none), covered = 0
  for pass in @passes(pattern) {
    for plot in plots[covered..] { @cover(edit is_free, plot) }
    covered = plots.size

    // Most passes would add nobody, and this is a quicker way to tell.
    if not @may_have_room(is_free, pass) { continue }
    rows.sweep(edit plots, @barriers, pass.heading, pass.style, middle => @place_at(middle, pass))
  }

  kept + plots[kept.size + others.size..].map(plot => plot.spot())
}

fn Pen.passes(self, pattern: Pattern) -> List<Pass> {
  in_lanes =
    @lane_slants().map(heading => Pass { heading, least: along_lane, style: :between_sides })
  rest = (square + @slants).filter(heading => heading != pattern.first.heading)
  (if pattern.has_lanes_first { in_lanes } else { [] })
    + [pattern.first]
    + rest.map(heading => Pass { heading, least: if heading == up { loosely } else { fairly } })
}

fn Pen.cover(self, edit is_free: List<Bool>, plot: Plot) {
  (middle, reach_in_steps) = (plot.middle.rounded(), row_length / 2 / step + 1)
  for row in middle.y / step - reach_in_steps..=middle.y / step + reach_in_steps {
    for column in middle.x / step - reach_in_steps..=middle.x / step + reach_in_steps {
      point = Point { x: column * step, y: row * step }
      if plot.has(point) and @snow.node_at(point) is some(node) { is_free[node] = false }
    }
  }
}

fn Pen.may_have_room(self, is_free: [Bool], pass: Pass) -> Bool {
  for node, point in @snow.points {
    if not is_free[node] or @current.headings[node].dot(pass.heading) < pass.least { continue }
    (ahead, behind) = @nodes_under_skis(Vector.of(point), pass.heading) else continue
    if is_free[ahead] and is_free[behind] { return true }
  }

  false
}

fn Pen.nodes_under_skis(self, middle: Vector, heading: Vector) -> (Size, Size)? {
  ahead = heading.times(F64(elbow_room))
  (try @snow.node_near(middle.plus(ahead)), try @snow.node_near(middle.minus(ahead)))
}

// The line swerves round each post, so it has to go someone's way along their skis too.
fn Pen.place_at(self, middle: Vector, pass: Pass) -> Place {
  node = @snow.node_near(middle) else return :for_nobody
  if @blind_depths[node] is not none { return :for_nobody }
  (ahead, behind) = @nodes_under_skis(middle, pass.heading) else return :for_nobody
  headings = @current.headings
  along_skis = headings[ahead].plus(headings[node]).plus(headings[behind]).unit()
  alignment = min(headings[node].dot(pass.heading), along_skis.dot(pass.heading))
  if alignment < pass.least or (alignment < loosely and @is_across_lane(middle, pass.heading)) {
    :for_other_rows
  } else {
    :for_these_rows
  }
}

// Another row would end a row and a half from someone's middle. This is just short of that, so a
// side that the row would only touch doesn't count as being in its way.
const rows_to_end_of_next = 1.49

// Whether the sides leave no room for another row, either ahead of someone or behind.
fn Pen.is_across_lane(self, middle: Vector, heading: Vector) -> Bool {
  [-rows_to_end_of_next, rows_to_end_of_next].all(rows_ahead => {
    end = middle.plus(heading.times(rows_ahead * F64(row_length)))
    @sides.any(side => not side.misses(Segment { from: middle.rounded(), to: end.rounded() }))
  })
}
