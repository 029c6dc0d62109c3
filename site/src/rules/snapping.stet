// Where the pointer puts a stroke's end, or a knot that it holds.
import ./frame { height, inside_frame, width }
import ./knots { knot_gap }
import ./moves { Move }
import ./net { Net }
import ./thread { Point, squared_gap }

// Where a thread that's held at this point gets tied: to a knot if one is within reach, or else to
// the frame, or else to another thread.
pub fn snap_end(net: Net, point: Point, reach: Int) -> Point {
  held = inside_frame(point)
  if knots.first_nearest(net.knots(), held, reach) is some(knot) { return knot }
  edge_near(held, reach) else net.nearest_thread(held, reach)?.nearest_point(held) else held
}

// Where the knot `from` is put if it's held at this point. It snaps to another knot from half as
// far as a thread's end does, and never to a thread, so that it can be nudged among them. Otherwise
// it snaps to the frame, and becomes one with any knot that it's then near.
pub fn snap_held(net: Net, from: Point, point: Point, reach: Int) -> Point {
  claim 0 <= result.x <= width and 0 <= result.y <= height
  claim net.allows(Move { from, to: result })

  // If any other knot is within half the reach, it goes to the nearest of them.
  spec hand = inside_frame(point)
  claim every other: Point {
    if net.has_knot_at(other)
        and other != from
        and squared_gap(other, hand) <= (reach / 2) * (reach / 2) {
      net.has_knot_at(result)
        and result != from
        and (squared_gap(result, hand), result.y, result.x)
          <= (squared_gap(other, hand), other.y, other.x)
    }
  }

  (held, others) = (inside_frame(point), net.knots_besides(from))
  if knots.nearest(others, held, reach / 2) is some(knot) { return knot }
  place = edge_near(held, reach) else held
  knots.nearest(others, place, knot_gap) else place
}

fn edge_near(held: Point, reach: Int) -> Point? {
  if held.y <= reach { return Point { ..held, y: 0 } }
  if held.y >= height - reach { return Point { ..held, y: height } }
  if held.x <= reach { return Point { ..held, x: 0 } }
  if held.x >= width - reach { return Point { ..held, x: width } }
  none
}
