// What it means for threads to be knotted wherever they meet. Only claims use these.
import ./frame { height, width }
import ./thread { Point, Thread, squared_gap }

// The two have no point in common, except perhaps an end of both. If they overlapped, they'd have
// the same ends, or an end of one would lie on the other.
pub spec fn meet_only_at_a_knot(a: Thread, b: Thread) -> Bool {
  not (a.top == b.top and a.bottom == b.bottom)
    and not (lies_on(a, b.top) or lies_on(a, b.bottom) or lies_on(b, a.top) or lies_on(b, a.bottom))
    and not (straddles(a, b) and straddles(b, a))
}

// All the knots, bends and loose ends are in the frame, and no two are within 300 units of each
// other, which is 6 mm.
pub spec fn are_spaced(threads: [Thread]) -> Bool {
  opaque

  every a: Point {
    if has_end_at(threads, a) {
      is_in_frame(a) and every b: Point {
        if has_end_at(threads, b) { are_one_or_apart(a, b) }
      }
    }
  }
}

pub spec fn is_in_frame(point: Point) -> Bool { 0 <= point.x <= width and 0 <= point.y <= height }

pub spec fn fits_frame(thread: Thread) -> Bool {
  is_in_frame(thread.top) and is_in_frame(thread.bottom)
}

pub spec fn has_end_at(threads: [Thread], point: Point) -> Bool {
  any thread in threads { thread.ends_at(point) }
}

pub spec fn are_one_or_apart(a: Point, b: Point) -> Bool {
  opaque

  a == b or squared_gap(a, b) > 300 * 300
}

// The point is on the thread, and isn't one of its ends.
pub spec fn lies_on(thread: Thread, point: Point) -> Bool {
  opaque

  (top, bottom) = (thread.top, thread.bottom)
  side(thread, point) == 0
    and min(top.x, bottom.x) <= point.x <= max(top.x, bottom.x)
    and top.y <= point.y <= bottom.y
    and point != top
    and point != bottom
}

// The thread has an end on each side of the other's line.
pub spec fn straddles(thread: Thread, other: Thread) -> Bool {
  opaque

  (first, last) = (side(other, thread.top), side(other, thread.bottom))
  (first < 0 and last > 0) or (first > 0 and last < 0)
}

pub spec fn side(thread: Thread, point: Point) -> Int {
  (top, bottom) = (thread.top, thread.bottom)
  (bottom.x - top.x) * (point.y - top.y) - (bottom.y - top.y) * (point.x - top.x)
}
