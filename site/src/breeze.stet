// How the net sways. This moves only its picture, and has no effect on the water.
import math { pi }
import shading { Vec2, saturate, sin, vec2 }
import ./gust { Gust }
import ./rules/thread { Point }
import ./stage { frame_size, to_place }

pub data Breeze { time: F32, tremor: Gust }

// Where a point of the net is seen. Its edges are tied to the frame, so they keep still.
pub fn Breeze.sway(self, point: Point) -> Vec2 {
  at = to_place(point)
  freedom = sin(saturate(at.x / frame_size.x) * pi) * sin(saturate(at.y / frame_size.y) * pi)
  billow = vec2(
    sin(@time * 0.9 - at.x * 0.04) + sin(@time * 1.7 + at.y * 0.09) * 0.4,
    sin(@time * 1.3 - at.x * 0.07) * 0.6,
  )
  shiver = vec2(sin(@time * 38), sin(@time * 47)) * @tremor.strength_at(at)
  at + (billow * 0.36 + shiver) * freedom
}
