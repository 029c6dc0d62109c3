// The banks of fog that blow through from the left. The shaders draw the same ones that wet the
// net.
import shading { Vec2, noise, smoothstep, vec2 }

// In spans a second.
pub const wind: F32 = 5

// How thick the fog is, from 0.15 between the banks to 1 inside them.
pub fn density(at: Vec2, time: F32) -> F32 {
  carried = vec2(at.x - wind * time, at.y)
  banks =
    noise(carried / vec2(70, 34)) * 0.7 + noise(carried / vec2(26, 13) + vec2(9, time * 0.04)) * 0.3
  0.15 + 0.85 * smoothstep(0.3, 0.72, banks)
}
