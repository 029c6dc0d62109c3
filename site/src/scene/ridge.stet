// The ground that everything stands on, and its grass.
import gpu
import graphics { RenderPass }
import shading { Camera2d, Quad, Rgba, Vec2, exp, mix, noise, random, rgb, sin, smoothstep, vec2 }
import ../stage { frame_size, ground_y }
import ./backdrop { billows }
import ./sky { Sky }

// The ridge is level under the frame, and falls away on both sides.
pub fn crest(x: F32) -> F32 {
  beyond = max((x - frame_size.x / 2).abs() - 62, 0)
  ground_y - 0.5 + noise(vec2(x / 7, 0)) * 0.8 + beyond * smoothstep(0, 60, beyond) * 0.2
}

data Blade { root: Vec2, height: F32, lean: F32, shade: F32 }

const blade_count = 3600

// Later blades are nearer, and so are lower in the picture and darker.
fn Blade.new(index: Int, view: Camera2d) -> Blade {
  nearness = F32(index) / blade_count
  corner = view.top_left + view.size
  x = mix(view.top_left.x, corner.x, random(index *% 4))
  tuft = noise(vec2(x / 4, nearness * 5)) * (1 + smoothstep(56, 80, (x - 60).abs()) * 2.2)
  Blade {
    root: vec2(x, crest(x) + 0.6 + nearness.powi(3) * (corner.y + 3 - ground_y)),
    height: 1 + (1 + tuft * 2.4) * random(index *% 4 +% 1) + nearness * 1.5,
    lean: random(index *% 4 +% 2) * 0.8 - 0.3,
    shade: (0.4 + random(index *% 4 +% 3) * 0.6) * (1 - nearness * 0.7),
  }
}

pub fn draw(edit pass: RenderPass, sky: Sky) {
  pass.fill_with_alpha(:alpha, pixel => soil_at(pixel.position_2d(), sky))
  blades = gpu.Buffer.filled_by(blade_count, index => Blade(index, sky.view))
  pass.draw_quads(
    blades,
    :alpha,
    blade => blade.quad(),
    (pixel, blade) => blade.color_at(pixel.position_2d(), sky),
  )
}

fn soil_at(at: Vec2, sky: Sky) -> Rgba {
  if at.y < ground_y - 2 { return shading.transparent }
  depth = at.y - crest(at.x)
  soil =
    rgb(0.035, 0.062, 0.04) * (0.5 + billows(at / vec2(5, 1.6))) * (0.55 + exp(max(depth, 0) / -6))
  (soil * sky.ambient() + sky.colors.mist * 0.04).with_alpha(sky.cover(-depth))
}

fn Blade.quad(self) -> Quad {
  Quad.rectangle(
    @root + vec2(@lean, -1) * (@height / 2),
    vec2((@lean.abs() + 0.35) * @height + 0.6, @height),
    0,
  )
}

fn Blade.color_at(self, at: Vec2, sky: Sky) -> Rgba {
  up = (@root.y - at.y) / @height
  bend = (@lean + sin(sky.time * 1.6 - @root.x * 0.12) * 0.14) * @height * up * up
  outside = (at.x - @root.x - bend).abs() - 0.17 * (1 - up)
  color = rgb(0.05, 0.085, 0.07).mix(rgb(0.36, 0.36, 0.17), up * @shade)
  (color * sky.ambient()).with_alpha(
    sky.cover(outside) * smoothstep(0, 0.25, up) * smoothstep(1, 0.85, up)
  )
}
