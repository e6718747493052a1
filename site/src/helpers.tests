// Tests give positions in meters, as the page shows them.
import ./flows { Share }
import ./geometry { Point, Segment }
import ./layout { Arrivals, Entrance, Layout, Sign }
import ./maze { survey }
import ./plan { Plan }
import ./snow { Snow }
import ./spots { Spot }
import ./terrain { Terrain }
import ./vector { Vector }

pub fn at(x: F64, y: F64) -> Point {
  Point { x: (x * 100.0).round().to_int_clamped(), y: (y * 100.0).round().to_int_clamped() }
}

pub fn line(x1: F64, y1: F64, x2: F64, y2: F64) -> Segment {
  Segment { from: at(x1, y1), to: at(x2, y2) }
}

// Generated plans count in half meters, which is the grid's step. This gives meters.
pub fn halves(count: Int) -> F64 { F64(count) / 2.0 }

pub fn line_in_halves(x1: Int, y1: Int, x2: Int, y2: Int) -> Segment {
  line(halves(x1), halves(y1), halves(x2), halves(y2))
}

// How many fit in a rectangle, in whole rows of 1.8 m and whole files of 75 cm.
pub fn straight_rows(width: F64, length: F64) -> Int {
  ((width / 0.75 + 1e-9).floor() * (length / 1.8 + 1e-9).floor()).to_int_clamped()
}

// Few enough places that generated fences often meet, cross and overlap.
pub type Peg = Int where 0 <= it <= 6

pub data Sketch { x1: Peg, y1: Peg, x2: Peg, y2: Peg }

pub fn Sketch.segment(self, scale: Int = 100) -> Segment {
  Segment {
    from: Point { x: @x1 * scale, y: @y1 * scale },
    to: Point { x: @x2 * scale, y: @y2 * scale },
  }
}

// Two parallel fences, with a gate all across their front and an entrance across their back. The
// left one starts at `x`, and ends `aside` to the right of that.
pub fn plain_lane(width: F64, length: F64, x: F64 = 10.0, aside: F64 = 0.0) -> Layout {
  (left, right) = (x + aside, x + aside + width)
  fences = [line(x, 0, left, length), line(x + width, 0, right, length)]
  site(fences, [line(left, length, right, length)], gate: line(x, 0, x + width, 0))
}

// A plain lane on a site of 12 m each way, which is quick to search, with 600 arrivals an hour.
pub fn small_lane(width: F64, length: F64, x: F64 = 4.0) -> Layout {
  var layout = Layout { ..plain_lane(width, length, x: x), width: 12, depth: 12 }
  layout.entrances[0].arrivals = 600
  layout
}

// A plain lane with some other gate.
pub fn pen(width: F64, length: F64, gate: Segment) -> Layout {
  Layout { ..plain_lane(width, length), gates: [gate] }
}

// A lane of 2 m by 9 m, whose fences were drawn up the slope, and whose gate from right to left.
pub fn backward_lane(arrivals: Arrivals) -> Layout {
  Layout {
    fences: [line(10, 9, 10, 0), line(12, 9, 12, 0)],
    gates: [line(12, 0, 10, 0)],
    entrances: [Entrance { sign: :a, line: line(10, 9, 12, 9), arrivals }],
  }
}

pub fn with_fences(layout: Layout, fences: List<Segment>) -> Layout {
  Layout { ..layout, fences: layout.fences + fences }
}

// A fence from each corner to the next.
pub fn run_of(corners: [(F64, F64)]) -> List<Segment> {
  posts = corners.map(((x, y)) => at(x, y))
  List.filled_by(posts.size - 1, index => Segment { from: posts[index], to: posts[index + 1] })
}

// A site of the usual size, whose entrances share 3,000 arrivals an hour.
pub fn site(fences: [Segment], entrances: [Segment], gate: Segment = line(4, 0, 6, 0)) -> Layout {
  Layout {
    fences,
    gates: [gate],
    entrances: List.filled_by(entrances.size, index => Entrance {
      sign: Sign.all[index],
      line: entrances[index],
      arrivals: 3000 / entrances.size,
    }),
  }
}

// How many people each lane holds.
pub fn holds(layout: Layout) -> List<Int> { survey(layout).lanes.map(lane => lane.spots.size) }

// How many get on in an hour from each entrance, on a lift that carries 2,400.
pub fn flows_of(layout: Layout) -> List<Size> {
  flows.hourly(Plan(layout, lift_rate: 2400), survey(layout))
}

pub fn one_seat_in(rounds: [Int]) -> List<Share> {
  rounds.map(out_of => Share { seats: 1, out_of })
}

// The tails and tips of someone's skis, as skiers.stet draws them.
fn ski_ends(spot: Spot) -> List<Vector> {
  (middle, heading) = (Vector.of(spot.line.middle()), Vector.of(spot.line.span()).unit())
  [(-76.0, -10.0), (-76.0, 10.0), (78.0, -10.0), (78.0, 10.0)].map(
    ((along, across)) => middle.plus(heading.times(along)).plus(heading.left().times(across))
  )
}

// Whether someone's middle is inside the station, or an end of a ski is, other than in a gate.
pub fn is_in_wall(layout: Layout, spot: Spot) -> Bool {
  ends = ski_ends(spot).filter(end => 0.0 <= end.x <= F64(layout.far_corner().x))
  spot.line.middle().y < 0 or ends.any(end => {
    end.y < 0.0 and not layout.gates.any(gate => gate.has(Point { ..end.rounded(), y: 0 }))
  })
}

// Whether a ski reaches past the left, right or bottom edge of the site.
pub fn is_off_site(layout: Layout, spot: Spot) -> Bool {
  (width, depth) = (F64(layout.width * 100), F64(layout.depth * 100))
  ski_ends(spot).any(end => end.x < 0.0 or end.x > width or end.y > depth)
}

// Fences scattered over a small site, between three entrances and two gates.
pub fn scattered(sketches: [Sketch]) -> Layout {
  fences = sketches[..min(sketches.size, 8)].map(sketch => sketch.segment(scale: 150))
  Layout {
    width: 10,
    depth: 10,
    fences: fences.filter(fence => fence.from != fence.to),
    gates: [line(1.5, 0, 3, 0), line(6, 0, 7.5, 0)],
    entrances: [
      Entrance { sign: :a, line: line(0, 9, 3, 9), arrivals: 2000 },
      Entrance { sign: :b, line: line(3, 9, 4.5, 9), arrivals: 300 },
      Entrance { sign: :c, line: line(7.5, 9, 9, 7.5), arrivals: 1500 },
    ],
  }
}

// Three lanes that are each a meter wide. A joins the main lane from the side 4 m before the gate,
// and B does 8 m before it, while C comes straight up from behind.
pub fn comb(a: Arrivals, b: Arrivals, c: Arrivals) -> Layout {
  Layout {
    width: 12,
    depth: 16,
    fences: [
      line(8, 0, 8, 14),
      line(7, 0, 7, 3.5),
      line(7, 4.5, 7, 7.5),
      line(7, 8.5, 7, 14),
      line(7, 3.5, 1.5, 3.5),
      line(7, 4.5, 1.5, 4.5),
      line(7, 7.5, 3.5, 7.5),
      line(7, 8.5, 3.5, 8.5),
    ],
    gates: [line(7, 0, 8, 0)],
    entrances: [
      Entrance { sign: :a, line: line(1.5, 3.5, 1.5, 4.5), arrivals: a },
      Entrance { sign: :b, line: line(3.5, 7.5, 3.5, 8.5), arrivals: b },
      Entrance { sign: :c, line: line(7, 14, 8, 14), arrivals: c },
    ],
  }
}

// A pen of 4 m by 5.5 m leads to four lanes of 1 m by 9 m, and each of those has a gate.
pub fn turnstiles() -> Layout {
  fences =
    [10.0, 14.0].map(x => line(x, 0, x, 14.5)) + [11.0, 12.0, 13.0].map(x => line(x, 0, x, 9))
  gates = [10.0, 11.0, 12.0, 13.0].map(x => line(x, 0, x + 1.0, 0))
  Layout { ..site(fences, [line(10, 14.5, 14, 14.5)]), gates }
}

// Beside the turnstiles, B has a lane and a gate of its own.
pub fn side_lane(arrivals: Arrivals) -> Layout {
  var layout = with_fences(turnstiles(), [line(15.5, 0, 15.5, 14.5)])
  layout.gates.push(line(14, 0, 15.5, 0))
  layout.entrances.push(Entrance { sign: :b, line: line(14, 14.5, 15.5, 14.5), arrivals })
  layout
}

// A has a pen with four gates, and B a lane with one. The fence between them starts `short` of the
// station.
pub fn with_divider(short: F64) -> Layout {
  fences = [line(10, 0, 10, 14.5), line(14, short, 14, 14.5), line(15.5, 0, 15.5, 14.5)]
  Layout { ..side_lane(900), fences }
}

// Each is 7 m by 9 m, and A's has a hole from 17/4 to 17/6.
pub fn two_pens() -> Layout {
  Layout {
    fences: [10.0, 22.0, 29.0].map(x => line(x, 0, x, 9))
      + [line(17, 0, 17, 4), line(17, 6, 17, 9)],
    gates: [line(10, 0, 17, 0), line(22, 0, 29, 0)],
    entrances: [
      Entrance { sign: :a, line: line(10, 9, 17, 9), arrivals: 3000 },
      Entrance { sign: :b, line: line(22, 9, 29, 9), arrivals: 3000 },
    ],
  }
}

// A and C share the pen in front of the turnstiles, and B has its side lane.
pub fn shared_pen(at_c: Arrivals) -> Layout {
  var layout = with_fences(side_lane(900), [line(12, 12.5, 12, 14.5)])
  layout.entrances[0].line = line(10, 14.5, 12, 14.5)
  layout.entrances.push(Entrance { sign: :c, line: line(12, 14.5, 14, 14.5), arrivals: at_c })
  layout
}

// A lane of 2 m forks at 11 down. One branch goes straight on, and the other rejoins it at 3 down,
// after going 10 m to the right and back.
pub fn detour() -> Layout {
  fences = run_of([(10, 0), (10, 16)])
    + run_of([(12, 0), (12, 2), (22, 2), (22, 12), (12, 12), (12, 16)])
    + run_of([(12, 4), (20, 4), (20, 10), (12, 10), (12, 4)])
  site(fences, [line(10, 16, 12, 16)], gate: line(10, 0, 12, 0))
}

// The snow in front of the last gate.
pub fn snow_of(layout: Layout) -> Snow {
  Snow(Terrain(layout), layout.far_corner(), layout.gates[layout.gates.size - 1].middle())
}

// A lane from 10 to 12 across, with a dead end off its right side that begins 5 m down.
pub fn side_pocket(width: F64, depth: F64) -> Layout {
  (end, side, back) = (12.0 + depth, 5.0 + width, 10.0 + width)
  fences = [line(10, 0, 10, back)]
    + run_of([(12, 0), (12, 5), (end, 5), (end, side), (12, side), (12, back)])
  site(fences, [line(10, back, 12, back)], gate: line(10, 0, 12, 0))
}
