// The flowers that spilled water brings up.
import gpu
import graphics { RenderPass }
import shading { Quad, Rgb, Rgba, Vec2, cos, mix, random, rgb, saturate, sin, smoothstep, vec2 }
import ../meadow { Meadow }
import ../rules/jars
import ../stage { units }
import ./ridge { crest }
import ./sky { Sky }

const seed_count = 420

const petal_colors = [
  rgb(1, 0.95, 0.85), rgb(1.2, 0.62, 0.08), rgb(0.42, 0.4, 1.2), rgb(1.1, 0.25, 0.42),
]

data Flower { root: Vec2, head: Vec2, radius: F32, color: Rgb }

pub fn draw(edit pass: RenderPass, sky: Sky, ground: Meadow) {
  var flowers = List<Flower>()
  for index in 0..seed_count {
    if sprout(index, ground, sky.time) is some(flower) { flowers.push(flower) }
  }

  pass.draw_quads(
    gpu.Buffer.of(flowers),
    :premultiplied,
    flower => Quad.stroke(flower.root, flower.head, 1.5),
    (pixel, flower) => flower.color_at(pixel.position_2d(), sky),
  )
}

// Some seeds are thirstier than others, so a bed fills in as it gets wetter.
fn sprout(index: Int, ground: Meadow, time: F32) -> Flower? {
  x = mix(meadow.left, meadow.right, random(index * 4))
  grown = saturate((ground.growth_at(x) - 0.02 - random(index * 4 + 1) * 0.6) * 7)
  if grown < 0.05 { return none }

  // Those in front of a jar are few and short, so as not to hide it.
  is_by_jar = jars.under(units(x)) is not none
  if is_by_jar and index % 3 != 0 { return none }
  tallest: F32 = if is_by_jar { 4.5 } else { 11 }
  height = mix(1.6, tallest, random(index * 4 + 2)) * grown
  lean = (random(index * 4 + 3) - 0.5) * 0.5 + sin(time * 1.6 - x * 0.12) * 0.07
  root = vec2(x, crest(x) + 1.4)
  radius = (0.55 + random(index) * 0.6) * smoothstep(0, 1, grown)
  Flower {
    root,
    head: root + vec2(lean, -1) * height,
    radius,
    color: petal_colors[index % petal_colors.size],
  }
}

fn Flower.color_at(self, at: Vec2, sky: Sky) -> Rgba {
  light = sky.ambient() * 0.9 + 0.16
  up = saturate((@root.y - at.y) / (@root.y - @head.y))
  on_stem = vec2(mix(@root.x, @head.x, up * up), mix(@root.y, @head.y, up))
  stem = (rgb(0.12, 0.3, 0.1) * light).opaque()
    * (sky.cover((at - on_stem).length() - 0.08) * smoothstep(0, 0.2, up))

  offset = (at - @head) * vec2(1, 1.2)
  petal = cos(offset.y.atan2(offset.x + 0.0001) * 2.5 + @root.x * 9).abs()
  reach = offset.length() / @radius
  bloom = rgb(1.3, 0.8, 0.12).mix(@color * (0.55 + reach * 0.6), smoothstep(0.2, 0.32, reach))
  stem.mix((bloom * light).opaque(), sky.cover(offset.length() - @radius * (0.5 + petal * 0.5)))
}
