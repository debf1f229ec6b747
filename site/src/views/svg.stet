// The text of SVG attributes.
import ../window/grid { Point, window_height, window_width }
import ../window/outline { Outline }
import ../window/plane { Vec }
import ../window/strip { Strip }

// The drawing takes in the wooden frame, so that a line can be started from just outside the glass.
pub const frame_width = 20
pub const drawing_width = window_width + 2 * frame_width
pub const drawing_height = window_height + 2 * frame_width
pub const view_box = "{-frame_width} {-frame_width} {drawing_width} {drawing_height}"

// The size of a painted eye.
pub const dot_radius = 6.5

pub fn line_path(points: [Point]) -> Text {
  "M" + points.map(point => "{point.x} {point.y}").join("L")
}

pub fn outline_path(outline: Outline) -> Text {
  "{line_path(outline.rim)}Z" + outline.holes.map(hole => "{line_path(hole)}Z").join("")
}

pub fn strips_path(strips: [Strip]) -> Text {
  strips.map(strip => line_path([strip.from, strip.to])).join("")
}

// With round caps, a line of no length is a dot.
pub fn dots_path(points: [Point]) -> Text {
  points.map(point => line_path([point, point])).join("")
}

pub fn curve_path(places: [Vec]) -> Text {
  "M" + places.map(place => "{place.x.round_to(1)} {place.y.round_to(1)}").join("L")
}
