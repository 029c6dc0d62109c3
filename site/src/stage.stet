// Where things are. Outside the rules, places are measured in spans, of 1,000 units each.
import shading { Camera2d, Vec2, vec2 }
import ./rules/frame
import ./rules/jars
import ./rules/thread { Point }

pub fn spans(units: Int) -> F32 { F32(units) / 1000 }

pub fn units(length: F32) -> Int {
  (length * 1000).round().to_int_clamped(-10_000_000, 10_000_000)
}

pub fn to_place(point: Point) -> Vec2 { vec2(spans(point.x), spans(point.y)) }
pub fn to_point(place: Vec2) -> Point { Point { x: units(place.x), y: units(place.y) } }

pub const frame_size = vec2(spans(frame.width), spans(frame.height))
pub const ground_y = spans(jars.ground_y)

// The middle of each of the frame's posts is `post_offset` outside the net.
pub const post_offset: F32 = 0.8
pub const post_radius: F32 = 0.9
const post_width = post_offset + post_radius

pub const jar_spacing = spans(jars.spacing)

pub fn jar_x(index: Int) -> F32 { spans(jars.center_x(index)) }
pub fn jar_center(index: Int) -> Vec2 { vec2(jar_x(index), spans(jars.mouth_y + jars.base_y) / 2) }

// Every window shows at least this, which leaves room for the controls above and below the net.
const least_size = vec2(132, 116)
const middle = vec2(60, 44)

// How the picture makes way for the toolbar. It shrinks toward the middle of the frame's top, and
// then goes `shift` spans to the right.
pub data Fit { scale: F32 = 1, shift: F32 = 0 }

// `window` is its width and height, in any unit.
pub fn camera_for(window: Vec2, fit: Fit = Fit {}) -> Camera2d {
  size = window * max(least_size.x / window.x, least_size.y / window.y) / fit.scale
  Camera2d { top_left: vec2(middle.x - fit.shift, middle.y / fit.scale) - size / 2, size }
}

// How the picture lies in a window. This is the one place that converts between the page's pixels
// and spans.
pub type Viewport { pub readonly fit: Fit, window: Vec2, camera: Camera2d }

pub fn Viewport.new(width: F64, height: F64, fit: Fit = Fit {}) -> Viewport {
  window = vec2(F32(max(width, 1)), F32(max(height, 1)))
  Viewport { fit, window, camera: camera_for(window, fit: fit) }
}

pub fn Viewport.in_spans(self, pixels: F32) -> F32 { pixels * (@camera.size.x / @window.x) }
pub fn Viewport.in_pixels(self, length: F32) -> F32 { length * @window.x / @camera.size.x }

// The place in the picture that's at this pixel.
pub fn Viewport.place_at(self, x: F64, y: F64) -> Vec2 {
  @camera.top_left + vec2(@in_spans(F32(x)), @in_spans(F32(y)))
}

// The pixel that the frame's top left corner is at.
pub fn Viewport.frame_corner(self) -> Vec2 {
  vec2(@in_pixels(-@camera.top_left.x), @in_pixels(-@camera.top_left.y))
}

// A jar's two figures take this many pixels, with a little room above them.
const figures_height = 27

// The picture stays as it is if that's clear of the toolbar, whose right and top edges are given.
pub fn fit_for(usual: Viewport, toolbar_right: F64, toolbar_top: F64) -> Fit {
  corner = usual.place_at(toolbar_right, toolbar_top)
  if corner.x <= -post_width or corner.y >= spans(jars.base_y) { return Fit {} }

  // In a low window, the toolbar is beside the net.
  if corner.x < middle.x { return Fit { shift: corner.x + post_width + 1 } }

  // A window that's under 320 pixels high may have no room for a picture at all.
  Fit { scale: max((corner.y - usual.in_spans(figures_height)) / spans(jars.base_y), 0.4) }
}
