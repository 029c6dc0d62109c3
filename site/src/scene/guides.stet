// Marks that follow the hand: the threads that are being drawn or moved, and the route that water
// would take.
import gpu
import graphics { RenderPass }
import shading { Quad, Rgb, Rgba, Vec2, rgb, saturate, sin, smoothstep }
import ../breeze { Breeze }
import ../gust
import ../loom { Hand, Loom }
import ../routes
import ../rules/jars
import ../rules/net { Net }
import ../rules/snapping { snap_end }
import ../rules/thread { Point }
import ../stage { spans, to_place }
import ../world { World }
import ./sky { Sky }

const gold = rgb(2.6, 2, 1)
const red = rgb(2.8, 0.4, 0.3)

// A mark is the outline that keeps `radius` away from a line. So it's a ring if the line has no
// length, and the line itself if there's no radius.
data Mark { from: Vec2, to: Vec2, color: Rgb, radius: F32 = 0, is_dashed: Bool = false }

fn ring(at: Vec2, radius: F32, color: Rgb) -> Mark { Mark { from: at, to: at, color, radius } }

pub fn draw(edit pass: RenderPass, sky: Sky, loom: Loom, world: World) {
  hand = loom.hand else return
  pass.draw_quads(
    gpu.Buffer.of(marks_for(hand, loom, world, sky)),
    :alpha,
    mark => Quad.stroke(mark.from, mark.to, mark.radius + 0.3 + sky.pixel),
    (pixel, mark) => mark.color_at(pixel.position_2d(), sky),
  )
}

// No tool works in a trial, so there the hand shows a route whichever it holds.
fn marks_for(hand: Hand, loom: Loom, world: World, sky: Sky) -> List<Mark> {
  if world.trial is not none {
    return route_marks(world.collector.net, hand, world.breeze())
  }

  match loom.tool {
    :string => stringing_marks(loom, hand, world.breeze())
    :cut => [ring(to_place(hand.at), spans(hand.reach) / 2, red)]
    :mist | :shake => [ring(to_place(hand.at), gust.radius, sky.ambient() * 0.7)]
    :move => moving_marks(loom, hand, world.breeze())
  }
}

fn stringing_marks(loom: Loom, hand: Hand, breeze: Breeze) -> List<Mark> {
  if loom.draft() is some((start, end)) {
    (from, to) = (breeze.sway(start), breeze.sway(end))
    return [Mark { from, to, color: gold }, ring(from, 0.8, gold), ring(to, 0.8, gold)]
  }

  route_marks(loom.net, hand, breeze)
    + [ring(breeze.sway(snap_end(loom.net, hand.at, hand.reach)), 0.8, gold)]
}

fn moving_marks(loom: Loom, hand: Hand, breeze: Breeze) -> List<Mark> {
  if not loom.is_pressed() {
    knot = loom.net.nearest_knot(hand.at, hand.reach) else return []
    return [ring(breeze.sway(knot), 0.8, gold)]
  }

  move = loom.held_move() else return []
  pieces = loom.net.threads.filter_map(thread => move.stretch(thread))
  pieces.map(piece => Mark {
    from: breeze.sway(piece.top),
    to: breeze.sway(piece.bottom),
    color: gold,
  }) + [ring(breeze.sway(move.to), 0.8, gold)]
}

fn route_marks(net: Net, hand: Hand, breeze: Breeze) -> List<Mark> {
  thread = net.nearest_thread(hand.at, hand.reach) else return []
  var path = routes.path_from(net, thread, thread.nearest_along(hand.at))
  outlet = path[path.size - 1]
  path.push(Point {
    x: outlet.x,
    y: if jars.under(outlet.x) is none { jars.ground_y } else { jars.mouth_y },
  })

  color = routes.tint_below(outlet) * 3 + 0.5
  List.filled_by(path.size - 1, k => Mark {
    from: breeze.sway(path[k]),
    to: breeze.sway(path[k + 1]),
    color,
    is_dashed: true,
  })
}

fn Mark.color_at(self, at: Vec2, sky: Sky) -> Rgba {
  whole = @to - @from
  reached = whole * saturate((at - @from).dot(whole) / max(whole.length_squared(), 0.001))
  outside = ((at - @from - reached).length() - @radius).abs() - max(0.13, sky.pixel * 0.6)
  dash = if @is_dashed {
    smoothstep(-0.3, 0.3, sin(reached.length() * 3.2 - sky.time * 14))
  } else {
    1
  }

  @color.with_alpha(sky.cover(outside) * dash)
}
