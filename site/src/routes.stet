// Where the net leads its water. This follows a drop that's just heavy enough to drip, and doesn't
// grow. A lighter one goes the same way, or waits for more water.
import shading { Rgb, rgb }
import ./rules/drop { Drop, drip_size }
import ./rules/jars
import ./rules/net { Net }
import ./rules/thread { Point, Thread }

pub const jar_tints = [
  rgb(0.1, 0.75, 0.5), rgb(0.08, 0.62, 0.9), rgb(0.28, 0.4, 1.1), rgb(0.85, 0.32, 0.75),
  rgb(1.1, 0.55, 0.14),
]

const spill_tint = rgb(0.4, 0.42, 0.45)

pub fn tint_below(point: Point) -> Rgb {
  if jars.under(point.x) is some(jar) { jar_tints[jar] } else { spill_tint }
}

// The drop slides to the end of a thread, or else drips onto another, or else has left the net.
fn next_stop(net: Net, drop: Drop) -> Drop? {
  claim if result is some(next) { next.center.y > drop.center.y }

  if drop.next_slide(net.threads) is some(slide) {
    return Drop(slide.thread, slide.thread.length, drop.size)
  }

  (thread, along) = try net.place_below(drop.center)
  Drop(thread, along, drop.size)
}

// The places that water passes from this one on, of which the last is where it leaves the net. At
// an even fork, this shows one of the ways.
pub fn path_from(net: Net, thread: Thread, along: Int) -> List<Point> {
  var drop = Drop(thread, along, drip_size), path: List<Point> = [drop.center]
  while next_stop(net, drop) is some(next) {
    drop = next
    path.push(drop.center)
  }

  path
}

// Gives each thread the color of the jar that its lower end drains to. An even fork mixes two
// colors.
pub fn tints(net: Net) -> Map<Thread, Rgb> {
  var found = Map<Thread, Rgb>()

  // The lowest threads go first, so every way down has its color by the time that it's needed.
  for thread in net.threads.sorted_by(thread => -thread.bottom.y) {
    choices = [drip_size, drip_size + 1].map(
      size => tint_ahead(net, Drop(thread, thread.length, size), found)
    )

    found[thread] = choices[0].mix(choices[1], 0.5)
  }

  found
}

fn tint_ahead(net: Net, drop: Drop, found: Map<Thread, Rgb>) -> Rgb {
  next = next_stop(net, drop) else return tint_below(drop.center)
  if next.along < next.thread.length { return tint_ahead(net, next, found) }
  found.get(next.thread) else panic("each stop is lower than the last")
}
