// Tells a blind branch from a pen's corner. A dead end is blind if it's deeper than the square of
// half its mouth, in meters.
import ./geometry { Point, Segment }
import ./snow { Snow }
import ./terrain { directions, elbow_room, step }
import ./vector { Vector }

// A mouth that's wider than this has to start at a post that juts into the snow.
const widest_plain_mouth = 300.0

// No site has room for a blind branch behind a wider mouth than this.
const widest_mouth = 1700.0

pub const first_meter = 100.0

// How many steps each node is from a gate, and from an entrance.
data Steps { from_gates: List<Int>, from_entrances: List<Int> }

// How far each node is into a blind branch, or none if it isn't in one. `bounds` are the lines that
// the snow borders on.
pub fn blind_depths(snow: Snow, bounds: [Segment], entrances: [Segment]) -> List<F64?> {
  steps = Steps {
    from_gates: snow.steps_from(snow.nodes_in_gates()),
    from_entrances: snow.steps_from(snow.nodes_by(entrances)),
  }

  // The narrowest go first, so that a blind branch doesn't add to the depth of the pen that it's
  // off. Of those that are alike, the outermost does.
  in_order = mouths(snow, bounds).sorted_by(
    mouth => (
      mouth.span().dot(mouth.span()),
      nodes_along(snow, mouth).map(node => steps.from_gates[node]).min() else 0,
    )
  )

  var depths: List<F64?> = List.filled(snow.points.size, none)
  for across in in_order {
    for mouth in [across, across.reversed()] {
      behind = dead_end(snow, steps, mouth) else continue
      inside = behind
        .filter(node => depths[node] is none)
        .map(node => (node, Vector.of(snow.points[node]).way_to(mouth).length()))

      // The snow goes on past its last node, by the room that a skier needs.
      deepest = (inside.map(((_, depth)) => depth).max() else continue) + F64(elbow_room)
      if deepest <= max(first_meter, (mouth.length() / 2.0).powi(2) / 100.0) { continue }
      for (node, depth) in inside { depths[node] = depth }
    }
  }

  depths
}

// The shortest lines over the snow from each post to each side. A mouth may cross any island but
// the one that it starts on. It has to end there too, or skiers could go round and cut nothing off.
fn mouths(snow: Snow, bounds: [Segment]) -> List<Segment> {
  islands = snow.islands()
  sides = bounds.map(line => (line, islands.at(snow, Vector.of(line.from))))
  var found = List<Segment>()
  for post in Set.of(bounds.flat_map(line => [line.from, line.to])) {
    own = islands.at(snow, Vector.of(post))
    for (side, island) in sides {
      if island != own { continue }
      way = Vector.of(post).way_to(side)
      if not (F64(elbow_room) < way.length() <= widest_mouth) { continue }
      middle = Vector.of(post).plus(way.times(0.5))
      if snow.node_near(middle) is none and not is_other(islands.at(snow, middle), own) { continue }
      mouth = Segment { from: post, to: post.plus(way.rounded()) }
      if way.length() > widest_plain_mouth and not juts(mouth, bounds) { continue }
      inner = Segment { from: mouth.point_at(1, 20), to: mouth.point_at(19, 20) }
      if sides.all(((line, on)) => is_other(on, own) or line.misses(inner)) { found.push(mouth) }
    }
  }

  found
}

fn is_other(island: Int?, own: Int?) -> Bool { island is not none and island != own }

// Whether the snow goes more than halfway round the post that a mouth starts at.
fn juts(mouth: Segment, bounds: [Segment]) -> Bool {
  arms = bounds
    .filter(line => line.has(mouth.from))
    .flat_map(line => [line.from, line.to])
    .filter(end => end != mouth.from)
    .map(end => end.minus(mouth.from))
  angles = arms.map(
    arm => F64(mouth.span().cross(arm))
      .atan2(F64(mouth.span().dot(arm)))
      .to_degrees()
      .floor_mod(360.0)
  )

  angles.all(angle => angles.all(other => angle - other < 179.9))
}

// The nodes that a mouth cuts off on its left. It's none if they have any other way to a gate or
// an entrance, which shows as soon as one is nearer to those than all of the mouth is.
fn dead_end(snow: Snow, steps: Steps, mouth: Segment) -> List<Size>? {
  starts = just_inside(snow, mouth)
  to_gate = try starts.map(node => steps.from_gates[node]).min()
  to_entrance = try starts.map(node => steps.from_entrances[node]).min()
  var has_way_out = to_gate == 0 or to_entrance == 0
  behind = snow.spread(starts, (node, next) => {
    if has_way_out or leaves(mouth, snow.points[node], snow.points[next]) { return false }
    has_way_out = steps.from_gates[next] < to_gate or steps.from_entrances[next] < to_entrance
    true
  })

  if has_way_out { none } else { behind }
}

fn nodes_along(snow: Snow, mouth: Segment) -> List<Size> {
  pieces = (mouth.length() / F64(step)).ceil().to_int_clamped()
  List
    .filled_by(pieces - 1, piece => Vector.of(mouth.point_at(piece + 1, pieces)))
    .filter_map(place => snow.node_near(place))
}

fn just_inside(snow: Snow, mouth: Segment) -> List<Size> {
  var near = Set<Size>()
  for node in nodes_along(snow, mouth) {
    near.add(node)
    for (dx, dy) in directions { near.add(snow.neighbor(node, dx, dy) else continue) }
  }

  near.keys().filter(node => directions.any(((dx, dy)) => {
    snow.neighbor(node, dx, dy) is some(next)
      and leaves(mouth, snow.points[node], snow.points[next])
  }))
}

// Whether a step from a mouth's left goes onto it or over it.
fn leaves(mouth: Segment, from: Point, to: Point) -> Bool {
  mouth.left().dot(to.minus(mouth.from)) <= 0
    and mouth.left().dot(from.minus(mouth.from)) > 0
    and not mouth.misses(Segment { from, to })
}
