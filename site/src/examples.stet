// Plans to start from. Positions are in meters here.
import ./geometry { Point, Segment }
import ./layout { Arrivals, Entrance, Layout, Sign }
import ./plan { Plan }
import ./vector { Vector }

pub table Example | title: Str        | hint: Str {
  side_entry      | "Side entry"      | "Equal crowds, unequal waits"
  three_abreast   | "Three abreast"   | "The same crowds at one fair merge"
  ski_school      | "Ski school gate" | "Two gates, and four lanes in pairs"
  four_turnstiles | "Four turnstiles" | "A funnel to a row of gates, and a side lane"
  three_faults    | "Three faults"    | "A pinch, a dead end and a gap to mend"
  empty           | "Empty site"      | "Just a gate"
}

pub fn Example.plan(self) -> Plan {
  layout = match self {
    :side_entry => side_entry()
    :three_abreast => three_abreast()
    :ski_school => ski_school()
    :four_turnstiles => four_turnstiles()
    :three_faults => three_faults()
    :empty => Layout { gates: [gate(15, 17)] }
  }

  Plan(layout, title: @title)
}

fn side_entry() -> Layout {
  Layout {
    fences: chain([(6, 0), (6, 6), (5.5, 7.5), (5.5, 14)])
      + chain([(8, 0), (8, 6), (8.5, 7.5), (8.5, 10.5)])
      + chain([(7, 8), (7, 14)])
      + chain([(7, 12), (10, 12), (10, 3), (18, 3), (18, 5), (17.5, 6.5), (17.5, 9)])
      + chain([(17.5, 9), (11.5, 9), (11.5, 12), (14, 12), (14, 14)])
      + chain([(8, 1.5), (20, 1.5), (20, 5), (20.5, 6.5), (20.5, 9)])
      + chain([(20.5, 9), (28, 9), (28, 12), (25, 12), (25, 14)])
      + chain([(19, 7), (19, 10.5)])
      + chain([(13, 10.5), (26.5, 10.5)])
      + chain([(15.5, 10.5), (15.5, 14)])
      + chain([(23.5, 10.5), (23.5, 14)]),
    gates: [gate(6, 8)],
    entrances: [
      entrance(:a, "Village", 5.5, 7, 900),
      entrance(:b, "Glacier run", 14, 15.5, 900),
      entrance(:c, "Valley run", 23.5, 25, 900),
    ],
  }
}

fn three_abreast() -> Layout {
  left_half = chain([
    (15, 0), (15, 3), (13.5, 5), (13.5, 7.5), (4, 7.5), (4, 10.5), (7, 10.5), (7, 14),
  ])
    + chain([(15, 6), (15, 14)])
    + chain([(15, 9), (5.5, 9)])
    + chain([(8.5, 9), (8.5, 14)])
  Layout {
    fences: left_half + mirrored(left_half),
    gates: [gate(15, 17)],
    entrances: [
      entrance(:a, "Village", 7, 8.5, 900),
      entrance(:b, "Glacier run", 15, 17, 900),
      entrance(:c, "Valley run", 23.5, 25, 900),
    ],
  }
}

fn ski_school() -> Layout {
  left_half = chain([
    (14.5, 0), (14.5, 2), (14, 3), (14, 4.5), (8, 4.5), (8, 7.5), (7.5, 9), (7.5, 14),
  ])
    + chain([(16, 6), (10, 6), (10, 7.5), (10.5, 9), (10.5, 14)])
    + chain([(9, 9.5), (9, 14)])
  Layout {
    fences: left_half
      + mirrored(left_half)
      + chain([(16, 3.5), (16, 6)])
      + chain([(17.5, 1.5), (29, 1.5), (29, 14)])
      + chain([(19, 0), (30.5, 0), (30.5, 14)]),
    gates: [gate(14.5, 17.5), gate(17.5, 19)],
    entrances: [
      entrance(:a, "Village", 7.5, 9, 650),
      entrance(:b, "Car park", 9, 10.5, 450),
      entrance(:c, "Glacier run", 21.5, 23, 600),
      entrance(:d, "Valley run", 23, 24.5, 600),
      entrance(:e, "Ski school", 29, 30.5, 250),
    ],
  }
}

fn four_turnstiles() -> Layout {
  left_half = chain([(14, 0), (14, 7), (10, 12.5), (10, 14)]) + chain([(15, 0), (15, 5.5)])
  Layout {
    fences: left_half
      + chain([(16, 0), (16, 5.5)])
      + mirrored(left_half)
      + chain([(19.5, 0), (19.5, 4), (27.5, 4), (27.5, 14)])
      + chain([(18, 5.5), (26, 5.5), (26, 14)]),
    gates: [gate(14, 15), gate(15, 16), gate(16, 17), gate(17, 18), gate(18, 19.5)],
    entrances: [entrance(:a, "Main line", 10, 22, 2500), entrance(:b, "Ski school", 26, 27.5, 500)],
  }
}

fn three_faults() -> Layout {
  var layout = side_entry()
  layout.fences = layout.fences.filter(fence => fence.from != at(8, 1.5))
    + chain([(8, 1.5), (13, 1.5)])
    + chain([(15, 1.5), (20, 1.5)])
    + chain([(5.5, 11), (6.5, 11)])
    + chain([(23, 9), (23, 10.5)])
  layout
}

fn at(x: F64, y: F64) -> Point { Vector { x, y }.times(100.0).rounded() }

fn chain(corners: [(F64, F64)]) -> List<Segment> {
  posts = corners.map(((x, y)) => at(x, y))
  List.filled_by(posts.size - 1, index => Segment { from: posts[index], to: posts[index + 1] })
}

fn mirrored(fences: [Segment]) -> List<Segment> {
  width = Layout {}.far_corner().x
  fences.map(fence => Segment {
    from: Point { x: width - fence.from.x, y: fence.from.y },
    to: Point { x: width - fence.to.x, y: fence.to.y },
  })
}

fn gate(left: F64, right: F64) -> Segment { Segment { from: at(left, 0), to: at(right, 0) } }

// The examples' entrances are all 14 m from the station, and face it.
fn entrance(sign: Sign, name: Str, left: F64, right: F64, arrivals: Arrivals) -> Entrance {
  Entrance { sign, name, line: Segment { from: at(left, 14), to: at(right, 14) }, arrivals }
}
