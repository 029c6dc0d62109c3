// What it means for threads to be knotted wherever they meet. Only claims use these.
import ./thread { Point, Thread }

// The two have no point in common, except perhaps an end of both. If they overlapped, they'd have
// the same ends, or an end of one would lie on the other.
pub spec fn meet_only_at_a_knot(a: Thread, b: Thread) -> Bool {
  not (a.top == b.top and a.bottom == b.bottom)
    and not (lies_on(a, b.top) or lies_on(a, b.bottom) or lies_on(b, a.top) or lies_on(b, a.bottom))
    and not (straddles(a, b) and straddles(b, a))
}

// The point is on the thread, and isn't one of its ends.
pub spec fn lies_on(thread: Thread, point: Point) -> Bool {
  opaque

  (top, bottom) = (thread.top, thread.bottom)
  side(thread, point) == 0
    and min(top.x, bottom.x) <= point.x <= max(top.x, bottom.x)
    and top.y <= point.y <= bottom.y
    and point != top
    and point != bottom
}

// The thread has an end on each side of the other's line.
pub spec fn straddles(thread: Thread, other: Thread) -> Bool {
  opaque

  (first, last) = (side(other, thread.top), side(other, thread.bottom))
  (first < 0 and last > 0) or (first > 0 and last < 0)
}

pub spec fn side(thread: Thread, point: Point) -> Int {
  (top, bottom) = (thread.top, thread.bottom)
  (bottom.x - top.x) * (point.y - top.y) - (bottom.y - top.y) * (point.x - top.x)
}
