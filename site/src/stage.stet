// Where things are. Outside the rules, places are measured in spans, of 1,000 units each.
import shading { Camera2d, Vec2, vec2 }
import ./rules/jars
import ./rules/net
import ./rules/thread { Point }

pub fn spans(units: Int) -> F32 { F32(units) / 1000 }

pub fn units(length: F32) -> Int {
  (length * 1000).round().to_int_clamped(-10_000_000, 10_000_000)
}

pub fn to_place(point: Point) -> Vec2 { vec2(spans(point.x), spans(point.y)) }
pub fn to_point(place: Vec2) -> Point { Point { x: units(place.x), y: units(place.y) } }

pub const frame_size = vec2(spans(net.width), spans(net.height))
pub const ground_y = spans(jars.ground_y)

pub fn jar_x(index: Int) -> F32 { spans(jars.center_x(index)) }
pub fn jar_center(index: Int) -> Vec2 { vec2(jar_x(index), spans(jars.mouth_y + jars.base_y) / 2) }

// Every window shows at least this, which leaves room for the controls above and below the net.
const least_size = vec2(132, 116)
const middle = vec2(60, 44)

// `window` is its width and height, in any unit.
pub fn camera_for(window: Vec2) -> Camera2d {
  size = window * max(least_size.x / window.x, least_size.y / window.y)
  Camera2d { top_left: middle - size / 2, size }
}
