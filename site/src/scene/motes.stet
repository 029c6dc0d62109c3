// The fog's own droplets, which blow past in front of the net, and the visitor's puff of mist.
import gpu
import graphics { RenderPass }
import math { pi, tau }
import shading {
  Quad, Rgba, Vec2, direction, fract, noise, random, saturate, sin, smoothstep, vec2,
}
import ../fog
import ../gust { Gust }
import ./backdrop { billows }
import ./sky { Sky }

const in_wind = 7000
const in_puff = 700

data Mote { at: Vec2, radius: F32, opacity: F32 }

// A mote's place depends only on its index and the time, so nothing is kept between frames.
pub fn draw(edit pass: RenderPass, sky: Sky, puff: Gust) {
  pass.draw_quads(
    gpu.Buffer.of([puff]),
    :alpha,
    cloud => Quad.square(cloud.at, gust.radius * 1.3),
    (pixel, cloud) => cloud_at(pixel.position_2d(), cloud, sky),
  )

  motes = gpu.Buffer.filled_by(in_wind + in_puff, index => if index < in_wind {
    blown(index *% 3, sky)
  } else {
    puffed(index *% 3, sky, puff)
  })

  pass.draw_quads(
    motes,
    :add,
    mote => Quad.square(mote.at, max(mote.radius, sky.pixel)),
    (pixel, mote) => {
      (sky.haze(mote.at) + sky.ambient() * 0.6).with_alpha(
        mote.opacity * smoothstep(0.5, 0.1, (pixel.uv - 0.5).length())
      )
    },
  )
}

// Nearer motes are larger, quicker and more blurred.
fn blown(seed: Int, sky: Sky) -> Mote {
  nearness = random(seed).powi(5)
  traveled = sky.time * fog.wind * (0.9 + nearness * 1.8) / sky.view.size.x
  carried =
    sky.view.top_left + vec2(fract(random(seed +% 1) + traveled), random(seed +% 2)) * sky.view.size
  at = carried + vec2(0, noise(carried / 17 + nearness * 9) * 7 - 3.5)
  density = fog.density(at, sky.fog_time).powi(2) * sky.thickness * smoothstep(-20, 5, at.y)
    * smoothstep(92, 60, at.y)
  Mote {
    at,
    radius: 0.15 + nearness.powi(3) * 0.45,
    opacity: saturate(density * 0.3) * (1 - nearness * 0.8),
  }
}

fn puffed(seed: Int, sky: Sky, puff: Gust) -> Mote {
  age = fract(sky.time * 0.8 + random(seed))
  outward = direction(random(seed +% 1) * tau + age * 0.7) * (0.4 + random(seed +% 2) * 0.8)
  Mote {
    at: puff.at + outward * (age.sqrt() * gust.radius),
    radius: 0.17,
    opacity: saturate(sin(age * pi)) * puff.strength,
  }
}

fn cloud_at(at: Vec2, puff: Gust, sky: Sky) -> Rgba {
  swirl = billows(at / 5 + vec2(-0.9, 0.5) * sky.time)
  (sky.haze(at) + sky.ambient() * 0.5).with_alpha(puff.strength_at(at) * swirl * 0.55)
}
