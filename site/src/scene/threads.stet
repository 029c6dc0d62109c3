// The threads of the net.
import gpu
import graphics { RenderPass }
import shading { Quad, Rgba, Vec2, saturate }
import ../breeze { Breeze }
import ../rules/net { Net }
import ./sky { Sky }

// A thread is drawn in stretches of about this length, so that it can bend in the breeze.
const stretch_length = 2000

data Stretch { from: Vec2, to: Vec2 }

pub fn draw(edit pass: RenderPass, sky: Sky, net: Net, breeze: Breeze) {
  var stretches = List<Stretch>()
  for thread in net.threads {
    count = thread.length.ceil_div(stretch_length)
    for k in 0..count {
      from = breeze.sway(thread.point_at(thread.length * k / count))
      to = breeze.sway(thread.point_at(thread.length * (k + 1) / count))
      stretches.push(Stretch { from, to })
    }
  }

  pass.draw_quads(
    gpu.Buffer.of(stretches),
    :premultiplied,
    stretch => stretch.quad(),
    (pixel, stretch) => stretch.color_at(pixel.position_2d(), sky),
  )
}

// Its ends are square, so that neighboring stretches don't overlap.
fn Stretch.quad(self) -> Quad {
  across = (@to - @from) / 2
  Quad { center: @from + across, across, down: across.normalize_or_zero().perpendicular() }
}

fn Stretch.color_at(self, at: Vec2, sky: Sky) -> Rgba {
  aside = (@to - @from).normalize_or_zero().cross(at - @from).abs()

  // A thread that's finer than a pixel is drawn a pixel wide, but fainter.
  fiber = sky.cover(aside - max(0.06, sky.pixel * 0.5)) * saturate(0.16 / sky.pixel)
  (sky.ambient() * 0.7 + sky.haze(at) * 0.9).opaque() * (fiber * 0.6)
}
