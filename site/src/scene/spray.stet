// The spray that's thrown up where a drop comes down. It's only for show, and holds no droplets.
import gpu
import graphics { RenderPass }
import shading { Quad, Rgb, Vec2, random, rgb, smoothstep, vec2 }
import ../routes { jar_tints }
import ../stage { ground_y, jar_x, spans }
import ../world { RecentSplash, World, splash_seconds }
import ./glass

const specks_per_splash = 7
const gravity = 70

pub data Speck { at: Vec2, radius: F32, color: Rgb }

pub fn draw(edit pass: RenderPass, world: World) {
  pass.draw_quads(
    gpu.Buffer.of(specks(world)),
    :alpha,
    speck => Quad.square(speck.at, speck.radius),
    (pixel, speck) => speck.color.with_alpha(smoothstep(0.5, 0.25, (pixel.uv - 0.5).length())),
  )
}

pub fn specks(world: World) -> List<Speck> {
  world.splashes.flat_map(
    recent => List.filled_by(specks_per_splash, k => speck_of(recent, k, world))
  )
}

fn speck_of(recent: RecentSplash, index: Int, world: World) -> Speck {
  (splash, age) = (recent.splash, recent.age)
  seed = recent.seed + index * 3
  force = min(F32(splash.size) / 60, 1.5).sqrt()
  thrown = vec2(random(seed) * 16 - 8, -8 - random(seed + 1) * 12) * force
  flown = thrown * age + vec2(spans(splash.x), gravity * age * age / 2)
  radius = (0.25 + random(seed + 2) * 0.3) * force * (1 - age / splash_seconds)

  jar = splash.jar
    else return Speck { at: flown + vec2(0, ground_y), radius, color: rgb(0.7, 0.9, 1.1) }
  x = shading.clamp(flown.x, jar_x(jar) - glass.neck, jar_x(jar) + glass.neck)
  Speck {
    at: vec2(x, flown.y + spans(world.collector.jars[jar].surface_y())),
    radius,
    color: jar_tints[jar] + 0.5,
  }
}
