// Draws a world, from far to near.
import browser
import graphics { Frame, RenderPass, Texture }
import shading { Rgb, Vec2, black, exp, random, transparent, vec2 }
import ../loom { Loom }
import ../stage { Fit }
import ../world { World }
import ./backdrop
import ./drops
import ./flowers
import ./glass
import ./guides
import ./motes
import ./ridge
import ./sky { Sky }
import ./spray
import ./threads
import ./timber

pub fn draw(canvas: HTMLCanvasElement, world: World, loom: Loom, fit: Fit) {
  var frame = Frame.new(canvas)
  (width, height) = (frame.width, frame.height)
  view = stage.camera_for(vec2(F32(width), F32(height)), fit: fit)
  sky = Sky(world.time(), world.fog_time(), world.fog_thickness(), view, view.size.y / F32(height))

  // The distance is drawn at half size, which is quicker, and leaves it a little out of focus.
  distance = frame.render_to_texture(
    width.ceil_div(2),
    height.ceil_div(2),
    transparent,
    (edit pass) => {
      pass.camera = view
      pass.fill(pixel => backdrop.color_at(pixel.position_2d(), sky))
    },
  )

  scene = frame.render_to_texture(width, height, transparent, (edit pass) => {
    draw_scene(edit pass, world, sky, distance)
    guides.draw(edit pass, sky, loom, world)
  })

  glow = glow_of(edit frame, scene, sky)
  frame.render_to_screen(black, (edit pass) => pass.fill(pixel => {
    develop(
      (pixel.sample(scene, pixel.uv) + pixel.sample(glow, pixel.uv)).rgb(),
      pixel.uv,
      random(pixel.column() +% pixel.row() *% 8191),
    )
  }))
}

fn draw_scene(edit pass: RenderPass, world: World, sky: Sky, distance: Texture) {
  pass.camera = sky.view
  pass.fill(pixel => pixel.sample(distance, pixel.uv).rgb())
  timber.draw(edit pass, sky)
  threads.draw(edit pass, sky, world.traces, world.age(), world.breeze())
  drops.draw(edit pass, sky, distance, world.collector, world.breeze())
  glass.draw(edit pass, sky, world.collector.jars)
  ridge.draw(edit pass, sky)
  flowers.draw(edit pass, sky, world.meadow)
  spray.draw(edit pass, world)
  motes.draw(edit pass, sky, world.puff)
}

// The halo around whatever is very bright. It's blurred across, and then down.
fn glow_of(edit frame: Frame, scene: Texture, sky: Sky) -> Texture {
  across = blur(edit frame, scene, vec2(0.22, 0) / sky.view.size, 0.75)
  blur(edit frame, across, vec2(0, 0.22) / sky.view.size, 0)
}

fn blur(edit frame: Frame, source: Texture, stride: Vec2, threshold: F32) -> Texture {
  frame.render_to_texture(
    frame.width.ceil_div(2),
    frame.height.ceil_div(2),
    transparent,
    (edit pass) => pass.fill(pixel => {
      var sum = black
      for k in -8..=8 {
        excess = (pixel.sample(source, pixel.uv + stride * F32(k)).rgb() - threshold).max(black)
        sum += excess * exp(F32(k * k) / -26)
      }

      sum * 0.1
    }),
  )
}

// Darkens the corners and the shadows, and lets bright colors fade gently to white. A little grain
// hides the bands that smooth fog would show.
fn develop(light: Rgb, uv: Vec2, grain: F32) -> Rgb {
  exposure = 1.7 - (uv - 0.5).length_squared() * 1.1 + (grain - 0.5) * 0.04
  light.map(amount => max(1 - exp(-amount * exposure), 0).pow(1.3))
}
