// Where things are. Outside the rules, places are measured in spans, of 1,000 units each.
import shading { Camera2d, Vec2, vec2 }
import ./rules/frame
import ./rules/jars
import ./rules/thread { Point }

pub fn spans(units: Int) -> F32 { F32(units) / 1000 }

pub fn units(length: F32) -> Int {
  (length * 1000).round().to_int_clamped(-10_000_000, 10_000_000)
}

pub fn to_place(point: Point) -> Vec2 { vec2(spans(point.x), spans(point.y)) }
pub fn to_point(place: Vec2) -> Point { Point { x: units(place.x), y: units(place.y) } }

pub const frame_size = vec2(spans(frame.width), spans(frame.height))
pub const ground_y = spans(jars.ground_y)

pub fn jar_x(index: Int) -> F32 { spans(jars.center_x(index)) }
pub fn jar_center(index: Int) -> Vec2 { vec2(jar_x(index), spans(jars.mouth_y + jars.base_y) / 2) }

// Every window shows at least this, which leaves room for the controls above and below the net.
const least_size = vec2(132, 116)
const middle = vec2(60, 44)

// How the picture makes way for the toolbar. It shrinks toward the middle of the frame's top, and
// then goes `shift` spans to the right.
pub data Fit { scale: F32 = 1, shift: F32 = 0 }

// `window` is its width and height, in any unit.
pub fn camera_for(window: Vec2, fit: Fit = Fit {}) -> Camera2d {
  size = window * max(least_size.x / window.x, least_size.y / window.y) / fit.scale
  Camera2d { top_left: vec2(middle.x - fit.shift, middle.y / fit.scale) - size / 2, size }
}

// The frame's posts stand out this far to each side of the net.
const post_width = 1.7

// A jar's two figures take this many pixels, with a little room above them.
const figures_height = 27

// The picture stays as it is if that's clear of the toolbar, whose top right corner is given. These
// are in pixels.
pub fn fit_for(window: Vec2, toolbar: Vec2) -> Fit {
  view = camera_for(window)
  pixel = view.size.x / window.x
  corner = view.top_left + toolbar * pixel
  if corner.x <= -post_width or corner.y >= spans(jars.base_y) { return Fit {} }

  // In a low window, the toolbar is beside the net.
  if corner.x < middle.x { return Fit { shift: corner.x + post_width + 1 } }

  // A window that's under 320 pixels high may have no room for a picture at all.
  Fit { scale: max((corner.y - figures_height * pixel) / spans(jars.base_y), 0.4) }
}
