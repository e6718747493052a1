// The part of the world that a drawing shows: the site, the station above it, and rulers.
import ./layout { Layout }
import ./vector { Vector }

const margin = 130
const right_margin = 50

pub const station_depth = 260

pub data Frame { left: Int, top: Int, width: Int, height: Int }

pub fn Frame.of(layout: Layout) -> Frame {
  Frame {
    left: -margin,
    top: -station_depth,
    width: margin + layout.far_corner().x + right_margin,
    height: station_depth + layout.far_corner().y + margin,
  }
}

pub fn Frame.view_box(self) -> Text { "{@left} {@top} {@width} {@height}" }

// The point at a pixel of an <svg> of this size, and how many centimeters a pixel covers. The frame
// is drawn as large as fits, in the middle.
pub fn Frame.point_under(self, pixel: Vector, width: F64, height: F64) -> (Vector, F64) {
  scale = max(F64(@width) / max(width, 1.0), F64(@height) / max(height, 1.0))
  middle = Vector { x: F64(@left) + F64(@width) / 2.0, y: F64(@top) + F64(@height) / 2.0 }
  (middle.plus(pixel.minus(Vector { x: width / 2.0, y: height / 2.0 }).times(scale)), scale)
}

pub fn polyline(points: [Vector]) -> Text {
  points.map(point => "{point.x.to_fixed(0)},{point.y.to_fixed(0)}").join(" ")
}

// An SVG transform that puts the origin at `middle`, with the x axis along `heading`.
pub fn placed(middle: Vector, heading: Vector) -> Text {
  "translate({middle.x.to_fixed(0)} {middle.y.to_fixed(0)}) rotate({degrees(heading).to_fixed(0)})"
}

pub fn degrees(heading: Vector) -> F64 { heading.y.atan2(heading.x).to_degrees() }
