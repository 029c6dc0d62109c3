// Drops of water, on the net and in the air. Each is a lens, and shows the mountains upside down.
import gpu
import graphics { RenderPass, Texture }
import shading { Quad, Rgba, Vec2, exp, mix, noise, rgb, saturate, sin, smoothstep, vec2 }
import ../breeze { Breeze }
import ../rules/collector { Collector }
import ../rules/drop { radius_of }
import ../stage { spans, to_place }
import ./sky { Sky }

// `tail` is how far it trails out behind. `glint` is how brightly it flashes, from 0 to 1.
data Bead { at: Vec2, radius: F32, heading: Vec2, tail: F32, glint: F32 }

pub fn draw(
  edit pass: RenderPass,
  sky: Sky,
  distance: Texture,
  collector: Collector,
  breeze: Breeze,
) {
  hanging = collector.beads.drops.map(drop => Bead {
    at: breeze.sway(drop.center),
    radius: spans(drop.radius),
    heading: (to_place(drop.thread.bottom) - to_place(drop.thread.top)).normalize_or_zero(),
    tail: spans(drop.speed) * 9,
    glint: max(twinkle(to_place(drop.center), sky.time), saturate(spans(drop.speed)) * 0.9),
  })

  falling = collector.falling.map(falling => Bead {
    at: breeze.sway(falling.at),
    radius: spans(radius_of(falling.size)) * mix(1, 0.65, saturate(spans(falling.speed) * 1.5)),
    heading: vec2(0, 1),
    tail: spans(falling.speed) * 3,
    glint: 0,
  })

  beads = gpu.Buffer.of(hanging + falling)
  pass.draw_quads(
    beads,
    :premultiplied,
    bead => bead.quad(sky),
    (pixel, bead) => bead.color_at(pixel.position_2d(), sky, distance),
  )
  pass.draw_quads(
    beads,
    :add,
    bead => bead.star_quad(sky),
    (pixel, bead) => bead.star_at(pixel.uv * 2 - 1, sky),
  )
}

// Each bead flashes now and then, and more of them do in patches that wander over the net.
fn twinkle(at: Vec2, time: F32) -> F32 {
  patch = smoothstep(0.3, 0.8, noise(at / 22 - vec2(time * 0.15, 0)))
  smoothstep(0.93, 1, sin(time * 0.9 + noise(at * 1.3) * 60)) * (0.25 + patch * 0.75)
}

fn Bead.quad(self, sky: Sky) -> Quad {
  margin = @radius + sky.pixel
  Quad {
    center: @at - @heading * (@tail / 2),
    across: @heading * (margin + @tail / 2),
    down: @heading.perpendicular() * margin,
  }
}

// The whole sky lights a drop too, so its highlight is never far from the top.
fn Bead.lit_side(self, sky: Sky) -> Vec2 {
  (
    (sky.sun_at - @at).normalize_or_zero() * saturate(sky.sunlight.g * 2) - vec2(0, 1.1)
  ).normalize_or_zero()
}

fn Bead.color_at(self, at: Vec2, sky: Sky, distance: Texture) -> Rgba {
  // The tail is a row of ever smaller circles.
  behind = saturate((@at - at).dot(@heading) / max(@tail, 0.001))
  off_tail =
    (at - @at + @heading * (behind * @tail)).length() - @radius * (1 - behind) * (1 - behind * 0.4)
  outside = min((at - @at).length() - @radius, off_tail)

  offset = (at - @at) / max(@radius, (at - @at).length())
  lit_side = @lit_side(sky)
  scenery = distance.sample(
    sky.uv_of(vec2(mix(@at.x, sky.sun_at.x, 0.3), 30) - offset * vec2(44, 34))
  ).rgb()
  rim = smoothstep(-0.3 * @radius, 0, outside)
  focus = smoothstep(0.35, 1, -offset.dot(lit_side))
  highlight = smoothstep(0.3, 0.12, (offset - lit_side * 0.48).length())
  glow = sky.ambient() * 0.7 + rgb(0.17, 0.22, 0.28)
  lens = scenery * rgb(1.1, 1.45, 1.6) * (1 - rim * 0.6)
    + glow * (rim * 0.7 + focus * 1.6)
    + (sky.colors.light + 0.8) * (highlight * 2.2)

  // A bead of a pixel or two has no room for a picture, and is just a point of light.
  pearl = glow * 1.4 + sky.haze(at) * 1.2
  lens.mix(pearl, smoothstep(3, 1.2, @radius / sky.pixel)).opaque() * sky.cover(outside)
}

fn Bead.star_quad(self, sky: Sky) -> Quad {
  reach = (1.2 + min(@radius, 0.8) * 3.5) * @glint
  Quad.rectangle(@at + @lit_side(sky) * (@radius * 0.48), vec2(reach, reach) * 2, 0.3)
}

// `offset` runs from -1 to 1 across the star. Drops split the light, so each star has its own tint.
fn Bead.star_at(self, offset: Vec2, sky: Sky) -> Rgba {
  rays = exp(offset.x.abs() * -34) + exp(offset.y.abs() * -34) + exp(offset.length() * -9) * 1.5
  hue = @at.x * 0.5 + @at.y * 0.8
  tint = rgb(sin(hue), sin(hue + 2.1), sin(hue + 4.2)) * 0.4 + 1
  ((sky.colors.light + 0.7) * tint * (rays * 2)).with_alpha(
    saturate(1 - offset.length()).powi(2) * @glint
  )
}
