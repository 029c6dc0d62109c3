// The time of day, and the light that everything is drawn in.
import math { pi }
import shading { Camera2d, Rgb, Vec2, exp, fract, mix, rgb, sin, smoothstep, vec2 }

const day_seconds: F32 = 300

// The sun is up for this much of the day, and the moon for the rest.
const daylight: F32 = 0.64

// `light` comes from the sun or the moon, and `mist` is the color of fog in the shade.
pub data Palette { zenith: Rgb, horizon: Rgb, light: Rgb, mist: Rgb }
pub Palette is vector

const dawn = Palette {
  zenith: rgb(0.02, 0.06, 0.15),
  horizon: rgb(0.72, 0.36, 0.24),
  light: rgb(1.5, 0.85, 0.42),
  mist: rgb(0.075, 0.18, 0.29),
}

const noon = Palette {
  zenith: rgb(0.015, 0.1, 0.3),
  horizon: rgb(0.3, 0.45, 0.55),
  light: rgb(1.3, 1.1, 0.75),
  mist: rgb(0.06, 0.22, 0.34),
}

const dusk = Palette {
  zenith: rgb(0.04, 0.03, 0.12),
  horizon: rgb(0.8, 0.22, 0.15),
  light: rgb(1.6, 0.6, 0.28),
  mist: rgb(0.16, 0.12, 0.24),
}

const night = Palette {
  zenith: rgb(0.002, 0.005, 0.02),
  horizon: rgb(0.025, 0.055, 0.12),
  light: rgb(0.3, 0.45, 0.75),
  mist: rgb(0.022, 0.048, 0.1),
}

// `view` is the part of the world that the window shows, and `pixel` is how many spans one pixel
// covers. `sun_at` is the moon's place at night, and `sunlight` is what it gives at this height.
// The banks of fog go by `fog_time`, since they start over for a trial.
pub data Sky {
  time: F32,
  fog_time: F32,
  view: Camera2d,
  pixel: F32,
  thickness: F32,
  colors: Palette,
  darkness: F32,
  sun_at: Vec2,
  sunlight: Rgb,
}

pub fn Sky.new(time: F32, fog_time: F32, thickness: F32, view: Camera2d, pixel: F32) -> Sky {
  hour = fract(time / day_seconds - 0.03)
  darkness = smoothstep(0.6, 0.68, hour) * smoothstep(1, 0.93, hour)
  by_day = blend(blend(dawn, noon, smoothstep(0.12, 0.28, hour)), dusk, smoothstep(0.4, 0.56, hour))
  colors = blend(if hour < 0.8 { by_day } else { dawn }, night, darkness)

  crossed = if hour < daylight { hour / daylight } else { (hour - daylight) / (1 - daylight) }
  height = sin(crossed * pi)
  sun_at = vec2(mix(12, 108, crossed), 28 - height * 23.5)
  sunlight = colors.light * smoothstep(0, 0.35, height)
  Sky { time, fog_time, view, pixel, thickness, colors, darkness, sun_at, sunlight }
}

fn blend(a: Palette, b: Palette, amount: F32) -> Palette { a + (b - a) * amount }

// Where a place is in the picture, from (0, 0) to (1, 1).
pub fn Sky.uv_of(self, at: Vec2) -> Vec2 { (at - @view.top_left) / @view.size }

// How much of a pixel a shape covers, when the pixel is this far outside its edge.
pub fn Sky.cover(self, outside: F32) -> F32 { smoothstep(@pixel * 0.8, @pixel * -0.8, outside) }

// Fog scatters light forward, so it's brightest toward the sun.
pub fn Sky.haze(self, at: Vec2) -> Rgb {
  @colors.mist + @colors.horizon * 0.06 + @sunlight * (0.27 * exp((at - @sun_at).length() / -34))
}

// The light that falls on things in the foreground.
pub fn Sky.ambient(self) -> Rgb {
  @colors.mist * 1.3 + @colors.light * 0.3 + rgb(0.04, 0.04, 0.05)
}
