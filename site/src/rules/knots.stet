// Keeps a net's knots, bends and loose ends apart, so that what looks like one knot is one.
import ./spacing { are_one_or_apart, is_in_frame }
import ./thread { Point, squared_gap }

// Places that come this near to each other become one knot.
pub const knot_gap = 300

// The places where pieces may end, while a stroke or a move is being tied in.
pub type Knots { pub readonly places: List<Point> }
  claim every a in @places {
    is_in_frame(a) and every b in @places { are_one_or_apart(a, b) }
  }

pub fn Knots.new(take places: List<Point>) -> Knots {
  proved require every a in places {
    is_in_frame(a) and every b in places { are_one_or_apart(a, b) }
  }

  Knots { places }
}

// The knot that this point is part of, which is a new one unless another is near.
pub fn Knots.take_in(edit self, point: Point) -> Point {
  proved require is_in_frame(point)
  claim @places.has(result) and squared_gap(result, point) <= 300 * 300
  claim every place in old @places { @places.has(place) }

  if nearest(@places, point, knot_gap) is some(knot) { return knot }
  @places.push(point)
  point
}

// The nearest knot within reach. A tie goes to the highest, and then the leftmost.
pub fn nearest(knots: [Point], point: Point, reach: Int) -> Point? {
  claim if result is some(knot) {
    knots.has(knot) and squared_gap(knot, point) <= reach * reach
  }

  claim every other in knots {
    if squared_gap(other, point) <= reach * reach {
      result is some(knot)
        and (squared_gap(knot, point), knot.y, knot.x)
          <= (squared_gap(other, point), other.y, other.x)
    }
  }

  found = try knots.min_by(knot => (knot.distance_squared(point), knot.y, knot.x))
  if found.is_within(reach, point) { found } else { none }
}

// This differs from `nearest` only in that a tie goes to the knot that's listed first. A stroke's
// end snaps by it, so midway between two loose threads it joins the one that was strung first.
pub fn first_nearest(knots: [Point], point: Point, reach: Int) -> Point? {
  found = try knots.min_by(knot => knot.distance_squared(point))
  if found.is_within(reach, point) { found } else { none }
}
