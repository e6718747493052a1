// How figures are written on the page.
import ./geometry { Point }
import ./layout { Layout }
import ./maze { Lane }

pub fn meters(centimeters: F64) -> Text { "{(centimeters / 100.0).to_fixed(1)} m" }

// Across the site, and then down from the station.
pub fn place(point: Point) -> Text {
  "{(F64(point.x) / 100.0).to_fixed(1)} / {(F64(point.y) / 100.0).to_fixed(1)}"
}

// A lane is named after the entrances that use it, as in "B+C".
pub fn lane_name(layout: Layout, lane: Lane) -> Text {
  lane.entrances.map(index => layout.entrances[index].sign.letter).sorted().join("+")
}

expect meters(254.0) == "2.5 m" and place(Point { x: 1250, y: 0 }) == "12.5 / 0.0"
