// What it means for a net's knots to be in the frame and apart. Only claims use these.
import ./frame { height, width }
import ./thread { Point, Thread, squared_gap }

// All the knots, bends and loose ends are in the frame, and no two are within 300 units of each
// other, which is 6 mm.
pub spec fn are_spaced(threads: [Thread]) -> Bool {
  opaque

  every a: Point {
    if has_end_at(threads, a) {
      is_in_frame(a) and every b: Point {
        if has_end_at(threads, b) { are_one_or_apart(a, b) }
      }
    }
  }
}

pub spec fn is_in_frame(point: Point) -> Bool { 0 <= point.x <= width and 0 <= point.y <= height }

pub spec fn fits_frame(thread: Thread) -> Bool {
  is_in_frame(thread.top) and is_in_frame(thread.bottom)
}

pub spec fn has_end_at(threads: [Thread], point: Point) -> Bool {
  any thread in threads { thread.ends_at(point) }
}

pub spec fn are_one_or_apart(a: Point, b: Point) -> Bool {
  opaque

  a == b or squared_gap(a, b) > 300 * 300
}
