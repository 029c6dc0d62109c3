// The frame that the net is strung on. Its top left corner is at (0, 0), and it's 2.4 meters wide.
import ./thread { Point }

pub const width = 120_000
pub const height = 62_000
pub const meter = 50_000

// The place in the frame that's nearest to this point.
pub fn inside_frame(point: Point) -> Point {
  Point { x: point.x.clamp(0, width), y: point.y.clamp(0, height) }
}
