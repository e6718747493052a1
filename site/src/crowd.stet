// Where each waiting person is drawn, in the lanes and out on the slope.
import ./geometry { Segment }
import ./layout { Layout, Sign }
import ./maze { Maze }
import ./queues { Queues, Skier }
import ./spots { Spot, file_width, row_length }
import ./vector { Vector }

// People who can't get in bunch up in arcs round the entrance. The angle is in radians, to each
// side.
const first_arc = 200
const arc_count = 5
const widest_angle = 1.15

pub data Figure { key id: Int, sign: Sign, spot: Spot }

// `slopes` has the spots outside each entrance. Anyone beyond the last of them isn't drawn.
pub fn figures(layout: Layout, maze: Maze, slopes: [List<Spot>], queues: Queues) -> List<Figure> {
  var found = List<Figure>()
  for index, lane in maze.lanes {
    found.extend(stand(layout, queues.in_lanes[index], lane.spots))
  }

  for index, slope in slopes {
    found.extend(
      bunch(layout.entrances[index].sign, slope[..min(queues.on_slope[index].size, slope.size)])
    )
  }

  // In a steady order, each one keeps its element from frame to frame, and glides to its next spot.
  found.sorted_by(figure => figure.id)
}

fn stand(layout: Layout, line: Deque<Skier>, places: [Spot]) -> List<Figure> {
  List.filled_by(min(line.size, places.size), place => {
    skier = line.get(place) else panic("the place is in the line")
    sign = layout.entrances[skier.entrance].sign
    Figure { id: figure_id(skier.number, sign), sign, spot: places[place] }
  })
}

// On the slope a figure belongs to its spot. If it followed a person, it would dart from side to
// side.
fn bunch(sign: Sign, places: [Spot]) -> List<Figure> {
  List.filled_by(places.size, place => Figure {
    id: figure_id(-1 - place, sign),
    sign,
    spot: places[place],
  })
}

fn figure_id(number: Int, sign: Sign) -> Int { number * Sign.all.size + Int(sign) }

// The spots on the slope outside each entrance that spills, nearest first.
pub fn slopes(layout: Layout, spills: [Bool]) -> List<List<Spot>> {
  var found = List.filled(layout.entrances.size, List<Spot>()), taken = List<Spot>()
  for arc in 0..arc_count {
    for index, entrance in layout.entrances {
      if not spills[index] { continue }
      for spot in along_arc(entrance.line, F64(first_arc + arc * row_length)) {
        if nearest_spill(layout, spills, spot) != index { continue }
        if is_on_slope(layout, entrance.line, spot) and taken.all(it => spot.is_apart_from(it)) {
          taken.push(spot)
          found[index].push(spot)
        }
      }
    }
  }

  found
}

// Neighbors that both spill split the slope between them.
fn nearest_spill(layout: Layout, spills: [Bool], spot: Spot) -> Int? {
  spilling = List.filled_by(spills.size, index => index).filter(index => spills[index])
  spilling.min_by(index => layout.entrances[index].line.middle().distance_to(spot.line.middle()))
}

// From the middle of the arc outward, to the left and the right in turn.
fn along_arc(entrance: Segment, radius: F64) -> List<Spot> {
  (middle, inward) = (Vector.of(entrance.middle()), Vector.of(entrance.left()).unit())
  spacing = F64(file_width) / radius * 1.08
  List.filled_by(2 * (widest_angle / spacing).floor().to_int_clamped() + 1, place => {
    angle = F64((place + 1) / 2) * if place % 2 == 0 { spacing } else { -spacing }
    heading = inward.times(angle.cos()).plus(inward.left().times(angle.sin()))
    Spot(middle.minus(heading.times(radius)), heading)
  })
}

fn is_on_slope(layout: Layout, entrance: Segment, spot: Spot) -> Bool {
  sight = Segment { from: entrance.middle(), to: spot.line.from }
  layout.nearest_on_site(spot.line.from) == spot.line.from
    and layout.station_walls().all(wall => spot.is_clear_of(wall))
    and layout.lines().all(line => spot.is_clear_of(line) and line.crossing(sight) is none)
}
