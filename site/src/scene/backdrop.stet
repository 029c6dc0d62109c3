// All that's behind the net: the sky, the mountains, and the fog that pours between them.
import shading { Rgb, Vec2, abs, exp, floor, noise, random, rgb, saturate, sin, smoothstep, vec2 }
import ../fog
import ./sky { Sky }

const ranges = 5

pub fn color_at(at: Vec2, sky: Sky) -> Rgb {
  var color = heavens(at, sky)
  for range in 0..ranges { color = add_range(color, at, F32(range), sky) }

  wisps = billows(vec2(at.x - fog.wind * sky.time, at.y) / vec2(24, 6) + vec2(0, sin(at.x / 25)))
  veil =
    fog.density(at, sky.fog_time) * (0.1 + wisps * 0.55) * smoothstep(-25, 20, at.y) * sky.thickness
  color.mix(sky.haze(at), 1 - exp(-veil))
}

// Noise with detail at three scales, from 0 to 1.
pub fn billows(at: Vec2) -> F32 {
  noise(at) * 0.57 + noise(at * 2.1 + 7) * 0.29 + noise(at * 4.7 + 3) * 0.14
}

fn heavens(at: Vec2, sky: Sky) -> Rgb {
  from_sun = (at - sky.sun_at).length()
  air = sky.colors.zenith.mix(sky.colors.horizon, saturate(exp((at.y - 22) / 13)))
  sun = smoothstep(2.5, 2.1, from_sun) * 3 + exp(from_sun / -4) * 0.7 + exp(from_sun / -20) * 0.14
  cloud =
    smoothstep(0.5, 0.85, billows(vec2(at.x - sky.time * 0.6, at.y + at.x * 0.06) / vec2(46, 5)))
  clear = air + sky.sunlight * sun + rgb(0.7, 0.8, 1) * (stars(at, sky.time) * sky.darkness)
  clear.mix(sky.colors.horizon * 0.45 + sky.haze(at) * 0.6, cloud * 0.55)
}

// The sky is cut into squares, and each has a star somewhere inside it. Most are too dim to see.
fn stars(at: Vec2, time: F32) -> F32 {
  cell = (at / 3).map(floor)
  seed = (cell.x + cell.y * 517).to_int_clamped(-1_000_000, 1_000_000) * 3
  star = (cell + vec2(random(seed), random(seed + 1)) * 0.7 + 0.15) * 3
  twinkle = 0.75 + 0.25 * sin(time * 2 + star.x * 9)
  smoothstep(0.26, 0, (at - star).length()) * random(seed + 2).powi(9) * twinkle
}

// Range 0 is the farthest. Each one rises out of its own sea of cloud.
fn add_range(behind: Rgb, at: Vec2, range: F32, sky: Sky) -> Rgb {
  nearness = range / F32(ranges - 1)
  x = at.x / (30 + range * 7) + range * 13.7
  peaks = abs(noise(vec2(x, range)) - 0.5) * 16 + billows(vec2(x * 3.3, range + 5)) * 7
  trees = noise(vec2(at.x * (1.7 - nearness * 0.8), range)) * nearness * 0.9
  depth = at.y - (12 + range * 10.5 + peaks)

  rock = (sky.haze(at) * 0.75 + sky.colors.horizon * 0.1).mix(
    sky.colors.mist * rgb(0.06, 0.13, 0.14),
    1 - (1 - nearness).powi(3),
  )
  swell = billows(vec2(at.x - sky.time * (0.5 + range * 0.5), at.y) / vec2(20, 6) + range * 5)
  cloud = smoothstep(2, 21, depth + (swell - 0.5) * 17) * (0.85 - nearness * 0.4)
  behind.mix(rock.mix(sky.haze(at), cloud), smoothstep(-0.25, 0.25, depth + trees))
}
