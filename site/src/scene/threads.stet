// The threads of the net, which shine where water has run.
import gpu
import graphics { RenderPass }
import shading { Quad, Rgb, Rgba, Vec2, noise, saturate, smoothstep, vec2 }
import ../breeze { Breeze }
import ../traces { Traces }
import ./sky { Sky }

// A thread is drawn a patch at a time, which also lets it bend in the breeze.
data Stretch { from: Vec2, to: Vec2, tint: Rgb, wetness: F32, freshness: F32 }

pub fn draw(edit pass: RenderPass, sky: Sky, traces: Traces, age: F32, breeze: Breeze) {
  var stretches = List<Stretch>()
  for thread, trace in traces.by_thread {
    var from = breeze.sway(thread.top)
    for k, patch in trace.patches {
      to = breeze.sway(thread.point_at(thread.length * (k + 1) / trace.patches.size))
      stretches.push(Stretch {
        from,
        to,
        tint: trace.tint,
        wetness: patch.wetness(age),
        freshness: patch.freshness(age),
      })

      from = to
    }
  }

  pass.draw_quads(
    gpu.Buffer.of(stretches),
    :premultiplied,
    stretch => stretch.quad(),
    (pixel, stretch) => stretch.color_at(pixel.position_2d(), sky),
  )
}

// Its ends are square, so that neighboring stretches don't overlap.
fn Stretch.quad(self) -> Quad {
  across = (@to - @from) / 2
  Quad { center: @from + across, across, down: across.normalize_or_zero().perpendicular() }
}

fn Stretch.color_at(self, at: Vec2, sky: Sky) -> Rgba {
  aside = (@to - @from).normalize_or_zero().cross(at - @from).abs()

  // A thread that's finer than a pixel is drawn a pixel wide, but fainter.
  fiber = sky.cover(aside - max(0.06, sky.pixel * 0.5)) * saturate(0.16 / sky.pixel)
  dry = (sky.ambient() * 0.7 + sky.haze(at) * 0.9).opaque() * (fiber * 0.6)

  sparkle = noise(at * 1.6 - vec2(0, sky.time * 2.5)).powi(6)
  sheen = @tint * (0.7 + @wetness * 1.2 + @freshness * 0.8)
    + (@tint + 0.3) * (sparkle * @wetness * 7)
    + @freshness * 0.3
  film = sky.cover(aside - 0.05 - @wetness * 0.16 - @freshness * 0.06)
    * saturate(@wetness * 7 + @freshness)
  halo = @tint * (smoothstep(1, 0, aside).powi(2) * (@wetness * 0.45 + @freshness * 0.12))
  dry.mix(sheen.opaque(), film) + halo.with_alpha(0)
}
