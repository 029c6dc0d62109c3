// Where the net leads its water, if a drop neither stalls nor falls on the way.
import shading { Rgb, rgb }
import ./rules/jars
import ./rules/knots { way_down }
import ./rules/net { Net }
import ./rules/thread { Point, Thread }

pub const jar_tints = [
  rgb(0.1, 0.75, 0.5), rgb(0.08, 0.62, 0.9), rgb(0.28, 0.4, 1.1), rgb(0.85, 0.32, 0.75),
  rgb(1.1, 0.55, 0.14),
]

const spill_tint = rgb(0.4, 0.42, 0.45)

pub fn tint_below(point: Point) -> Rgb {
  if jars.under(point.x) is some(jar) { jar_tints[jar] } else { spill_tint }
}

// Gives each thread the color of the jar that it drains to. An even fork mixes two colors.
pub fn tints(net: Net) -> Map<Thread, Rgb> {
  var found = Map<Thread, Rgb>()

  // The lowest threads go first, so every way down has its color by the time that it's needed.
  for thread in net.threads.sorted_by(thread => -thread.bottom.y) {
    choices = [0, 1].map(size => match way_down(net.threads, thread.bottom, size) {
      some(way) => found.get(way) else panic("a way down ends lower")
      none => tint_below(thread.bottom)
    })

    found[thread] = choices[0].mix(choices[1], 0.5)
  }

  found
}

// The knots that water passes from this thread on, of which the last is where it drips off. At an
// even fork, this shows one of the ways.
pub fn knots_below(net: Net, thread: Thread) -> List<Point> {
  var knot = thread.bottom, knots: List<Point> = [thread.bottom]
  while way_down(net.threads, knot, 0) is some(way) {
    knot = way.bottom
    knots.push(knot)
  }

  knots
}
