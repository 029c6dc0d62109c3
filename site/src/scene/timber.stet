// The bamboo frame that the net is strung on, and the stands that hold the jars.
import gpu
import graphics { RenderPass }
import shading { Quad, Rgba, Vec2, fract, noise, rgb, saturate, sin, smoothstep, vec2 }
import ../rules/jars
import ../stage { frame_size, ground_y, jar_center, post_offset, post_radius }
import ./sky { Sky }

data Pole { from: Vec2, to: Vec2, radius: F32, is_rope: Bool = false }

const poles = build_poles()

fn build_poles() -> List<Pole> {
  right = frame_size.x
  var built: List<Pole> = [
    Pole { from: vec2(-4.5, -0.6), to: vec2(right + 4.5, -0.6), radius: 0.7 },
  ]
  for x in [-post_offset, right + post_offset] {
    built.push(Pole { from: vec2(x, -3.6), to: vec2(x, ground_y + 2), radius: post_radius })
    for y in [F32(-1.2), -0.6, 0] {
      built.push(Pole {
        from: vec2(x - post_radius, y - 0.2),
        to: vec2(x + post_radius, y + 0.2),
        radius: 0.26,
        is_rope: true,
      })
    }

    peg = vec2(x + (x - right / 2) * 0.5, ground_y + 8)
    built.push(Pole { from: vec2(x, 0), to: peg, radius: 0.13, is_rope: true })
  }

  for index in 0..jars.count {
    pivot = jar_center(index)
    for side in [F32(-1), 1] {
      built.push(Pole { from: pivot, to: vec2(pivot.x + side * 6, ground_y + 2), radius: 0.42 })
    }
  }

  built
}

pub fn draw(edit pass: RenderPass, sky: Sky) {
  pass.draw_quads(
    gpu.Buffer.of(poles),
    :alpha,
    pole => Quad.stroke(pole.from, pole.to, pole.radius * 1.2 + sky.pixel),
    (pixel, pole) => pole.color_at(pixel.position_2d(), sky),
  )
}

fn Pole.color_at(self, at: Vec2, sky: Sky) -> Rgba {
  whole = @to - @from
  reached = whole * saturate((at - @from).dot(whole) / whole.length_squared())
  (along, outward) = (reached.length(), (at - @from - reached) / @radius)
  aside = whole.normalize_or_zero().cross(outward)

  from_joint = if @is_rope { 9 } else { (fract(along / 11 + @from.x) - 0.5).abs() * 11 }
  surface = if @is_rope {
    rgb(0.5, 0.4, 0.26) * (0.8 + 0.25 * sin(along * 7 + aside * 2))
  } else {
    rgb(0.4, 0.27, 0.11) * (0.6 + noise(vec2(along * 0.15, aside * 3)) * 0.5)
      * (0.45 + 0.55 * smoothstep(0.05, 0.25, from_joint))
  }

  // The sun is behind the frame, so it catches only an edge.
  rim = saturate(outward.dot((sky.sun_at - at).normalize_or_zero())).powi(4)
  light =
    sky.ambient() * (0.85 - 0.55 * saturate(outward.length_squared())) + sky.sunlight * (rim * 1.3)
  girth = 1 + 0.14 * smoothstep(0.7, 0, from_joint)
  (surface * light).with_alpha(sky.cover((outward.length() - girth) * @radius))
}
