// How figures are written on the page.
import ./flows { Share }
import ./geometry { Point }
import ./layout { Layout }
import ./maze { Lane }

pub fn meters(centimeters: F64) -> Text { "{(centimeters / 100.0).to_fixed(1)} m" }

pub fn duration(milliseconds: Int) -> Text {
  seconds = (milliseconds + 500) / 1000
  if seconds < 60 { return "{seconds} s" }
  if seconds < 3600 { return "{seconds / 60} min {(seconds % 60).zero_pad(2)} s" }
  "{seconds / 3600} h {(seconds / 60 % 60).zero_pad(2)} min"
}

// Minutes and seconds into the rush.
pub fn clock(milliseconds: Int) -> Text {
  "{milliseconds / 60_000}:{(milliseconds / 1000 % 60).zero_pad(2)}"
}

// Across the site, and then down from the station.
pub fn place(point: Point) -> Text { "{in_meters(point.x)} / {in_meters(point.y)}" }

fn in_meters(centimeters: Int) -> Text {
  places = if centimeters % 100 == 0 { 0 } else if centimeters % 10 == 0 { 1 } else { 2 }
  (F64(centimeters) / 100.0).to_fixed(places)
}

pub fn share(part: Share) -> Text {
  if part.seats == part.out_of {
    "every seat"
  } else {
    "{part.seats.with_noun("seat")} in {part.out_of}"
  }
}

// A lane is named after the entrances that use it, as in "B+C".
pub fn lane_name(layout: Layout, lane: Lane) -> Text {
  lane.entrances.map(index => layout.entrances[index].sign.letter).sorted().join("+")
}

expect meters(254.0) == "2.5 m" and place(Point { x: 1250, y: 0 }) == "12.5 / 0"
expect [0, 59_499, 59_500, 3_725_000].map(duration) == ["0 s", "59 s", "1 min 00 s", "1 h 02 min"]
expect clock(65_900) == "1:05"
