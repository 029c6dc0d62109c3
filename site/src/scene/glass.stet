// The jars, and the water in them. Each is of a different color.
import gpu
import graphics { RenderPass }
import shading {
  Quad, Rgb, Rgba, Vec2, direction, exp, fract, mix, noise, rgb, saturate, sin, smoothstep, vec2,
}
import ../routes { jar_tints }
import ../rules/jars { Jar }
import ../stage { jar_center, spans }
import ./sky { Sky }

const half_height = spans(jars.base_y - jars.mouth_y) / 2
pub const neck = spans(jars.mouth_radius)
const belly = neck + 1.1

// These are measured down from the jar's center.
const empty_level = spans(jars.empty_y) - jar_center(0).y
const full_level = spans(jars.full_y) - jar_center(0).y

// In radians, which is a little past lying on its side.
const steepest_tilt = 1.85

// `turn` is the cosine and the sine of its tilt.
data Glass { center: Vec2, turn: Vec2, tint: Rgb, level: F32, is_pouring: Bool }

fn Glass.new(index: Int, jar: Jar) -> Glass {
  turn = direction(F32(jar.tilt) / jars.full_tilt * steepest_tilt)
  level = level_of(jar, turn)
  Glass {
    center: jar_center(index),
    turn,
    tint: jar_tints[index],
    level,
    is_pouring: jar.is_pouring,
  }
}

fn level_of(jar: Jar, turn: Vec2) -> F32 {
  if jar.is_pouring { return max(full_level, lip(turn).y - 1.1) }

  // A jar that's swinging back is empty, so its level is put below every part of it.
  if jar.tilt > 0 { return half_height + belly }
  spans(jar.surface_y()) - jar_center(0).y
}

fn lip(turn: Vec2) -> Vec2 { vec2(neck, -half_height).rotate(turn) }

pub fn draw(edit pass: RenderPass, sky: Sky, row: [Jar]) {
  glasses = List.filled_by(row.size, index => Glass(index, row[index]))
  pass.draw_quads(
    gpu.Buffer.of(glasses.filter(glass => glass.is_pouring)),
    :alpha,
    glass => Quad.square(glass.center + vec2(9, 2), 11),
    (pixel, glass) => glass.stream_at(pixel.position_2d() - glass.center, sky),
  )
  pass.draw_quads(
    gpu.Buffer.of(glasses),
    :premultiplied,
    glass => Quad.square(glass.center, 11),
    (pixel, glass) => glass.color_at(pixel.position_2d() - glass.center, sky),
  )
}

// The stream arcs away from the lip, and narrows as it gathers speed.
fn Glass.stream_at(self, at: Vec2, sky: Sky) -> Rgba {
  from_lip = at - lip(@turn) + vec2(0.4, 1)
  fallen = max(from_lip.y, 0)
  aside = from_lip.x - fallen.sqrt() * 0.85
  rush = noise(vec2(aside * 3, fallen * 0.5 - sky.time * 12))
  half_width = (0.9 + rush * 0.5) / (1 + fallen * 0.12) * smoothstep(0, 0.2, @turn.y)
    * smoothstep(-0.5, 1, fallen)
  ((@tint * 0.6 + 0.2) * (0.6 + rush * 1.2)).with_alpha(
    sky.cover(max(aside.abs() - half_width, -from_lip.y)) * 0.85
  )
}

// The distance to a jar's outline, which is negative inside it.
fn outside_jar(at: Vec2) -> F32 {
  rounding: F32 = if at.y > 0 { 2.2 } else { 0.3 }
  lip = smoothstep(0.9, 0.5, at.y + half_height) * 0.45
  half_width = mix(neck, belly, smoothstep(1.2, 4.2, at.y + half_height)) + lip
  corner = at.abs() - vec2(half_width, half_height) + rounding
  corner.max(Vec2.zero()).length() + min(max(corner.x, corner.y), 0) - rounding
}

fn Glass.color_at(self, at: Vec2, sky: Sky) -> Rgba {
  // The glass turns, but the water in it stays level.
  on_glass = at.rotate(@turn * vec2(1, -1))
  outside = outside_jar(on_glass)
  inside_walls = sky.cover(outside + 0.4) * sky.cover(on_glass.y - empty_level)
  water = @water_at(at, sky) * inside_walls
  walls = @walls_at(on_glass, outside, sky)
  (walls + water * (1 - walls.a)) * sky.cover(outside)
}

fn Glass.water_at(self, at: Vec2, sky: Sky) -> Rgba {
  ripple = sin(at.x * 0.9 + sky.time * 2 + @center.x) * 0.05
  depth = at.y - @level + ripple
  drift = vec2(sky.time * 0.25 + @center.x, 0)
  caustics = saturate(1 - (noise(at * 0.45 + drift) - noise(at * 0.6 - drift)).abs()).powi(12)
  body = @tint * (0.16 + 0.5 * exp(max(depth, 0) / -3.5) + caustics * 0.13)
    * (1.15 - (at.x / belly).powi(2) * 0.5)
  surface = (@tint + 0.6) * smoothstep(0.35, 0, depth)
  (body + surface).opaque() * (sky.cover(-depth) * 0.88)
}

fn Glass.walls_at(self, at: Vec2, outside: F32, sky: Sky) -> Rgba {
  edge =
    smoothstep(-0.55, 0, outside) + smoothstep(0.16, 0, (at.y + half_height - 0.85).abs()) * 0.6
  upright = smoothstep(-4.8, -3, at.y) * smoothstep(6.2, 2, at.y)
  shine = (
    smoothstep(0.55, 0.2, (at.x + 5).abs()) * 0.55 + smoothstep(0.2, 0, (at.x + 3.8).abs()) * 0.3
  ) * upright
  gleam = edge * 0.9 + shine + scale_marks(at, sky) * 0.7
  film = (@tint * 0.12).opaque() * (0.16 + smoothstep(-2.5, 0, outside) * 0.25)
  film + ((sky.ambient() + 0.12) * (@tint * 0.5 + 0.8) * gleam).with_alpha(0)
}

// There's a mark for each eighth of a jar, and a longer one for each quarter.
fn scale_marks(at: Vec2, sky: Sky) -> F32 {
  spacing = (empty_level - full_level) / 8
  eighths = (empty_level - at.y) / spacing
  mark = shading.clamp(eighths.round(), 1, 7)
  left: F32 = if fract(mark / 2) < 0.25 { 3 } else { 4.1 }
  sky.cover((eighths - mark).abs() * spacing - 0.05) * sky.cover(max(left - at.x, at.x - 5.2))
}
