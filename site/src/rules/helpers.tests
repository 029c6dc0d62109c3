// Tests give places in spans, which are 1,000 of the rules' units.
import ./net { Net }
import ./thread { Point, Thread }

pub fn point(x: Int, y: Int) -> Point { Point { x: x * 1000, y: y * 1000 } }

pub fn line(x1: Int, y1: Int, x2: Int, y2: Int) -> Thread {
  Thread.between(point(x1, y1), point(x2, y2)) else panic("a thread needs two different ends")
}

pub fn net_of(threads: [Thread]) -> Net {
  var woven = Net()
  for thread in threads {
    if not woven.string(thread.top, thread.bottom) { panic("the net is full") }
  }

  woven
}

// Generated threads lie on a coarse grid, a little out of true, so that they often share a knot,
// overlap or just miss each other.
type Peg = Int where 0 <= it <= 6
pub data Spot { column: Peg, row: Peg, nudge_x: u8, nudge_y: u8 }

pub fn Spot.point(self) -> Point {
  Point { x: @column * 20_000 + @nudge_x, y: @row * 10_000 + @nudge_y }
}

pub fn Spot.peg(self, spacing: Int) -> Point { Point { x: @column * spacing, y: @row * spacing } }

// ## A second opinion on geometry
// This is in floats, and shares nothing with the code that ties the knots.

fn offset(from: Point, to: Point) -> (F64, F64) { (F64(to.x - from.x), F64(to.y - from.y)) }

fn distance(from: Point, to: Point) -> F64 {
  (x, y) = offset(from, to)
  (x * x + y * y).sqrt()
}

pub fn gap(thread: Thread, place: Point) -> F64 {
  (across, down) = offset(thread.top, thread.bottom)
  (x, y) = offset(thread.top, place)
  share = ((x * across + y * down) / (across * across + down * down)).clamp(0, 1)
  (x - across * share).hypot(y - down * share)
}

// How far along `a`, from 0 to 1, the line of `b` cuts it.
fn share_at_crossing(a: Thread, b: Thread) -> F64? {
  (ax, ay) = offset(a.top, a.bottom)
  (bx, by) = offset(b.top, b.bottom)
  (x, y) = offset(a.top, b.top)
  if ax * by == ay * bx { none } else { (x * by - y * bx) / (ax * by - ay * bx) }
}

fn cuts(a: Thread, b: Thread) -> Bool { share_at_crossing(a, b) is some(share) and 0 < share < 1 }

// A knot's reach is 150 units, of which rounding can lose 2.
fn lies_on(thread: Thread, end: Point) -> Bool {
  gap(thread, end) <= 148
    and max(distance(thread.top, end), distance(thread.bottom, end))
      < distance(thread.top, thread.bottom)
}

// Two threads that meet and have no knot there. If they overlap, then either they have the same
// ends, or an end of one lies on the other.
pub fn missing_knot(woven: Net) -> (Thread, Thread)? {
  for i, a in woven.threads {
    for j, b in woven.threads {
      is_double = i != j and a.ends_at(b.top) and a.ends_at(b.bottom)
      if is_double or lies_on(a, b.top) or lies_on(a, b.bottom) or (cuts(a, b) and cuts(b, a)) {
        return (a, b)
      }
    }
  }

  none
}
