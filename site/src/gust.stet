// A breath of mist or a shake, which lingers for a moment where the hand made it.
import shading { Vec2, smoothstep }

pub const radius: F32 = 11

pub data Gust { at: Vec2 = Vec2.zero(), strength: F32 = 0 }

pub fn Gust.fade(edit self) { @strength = max(@strength - 0.025, 0) }

pub fn Gust.strength_at(self, at: Vec2) -> F32 {
  @strength * smoothstep(radius * 1.3, radius * 0.3, (at - @at).length())
}
