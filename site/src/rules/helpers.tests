// Tests give places in spans, which are 1,000 of the rules' units.
import ./net { Net }
import ./thread { Point, Thread }

pub fn point(x: Int, y: Int) -> Point { Point { x: x * 1000, y: y * 1000 } }

pub fn line(x1: Int, y1: Int, x2: Int, y2: Int) -> Thread {
  Thread.between(point(x1, y1), point(x2, y2)) else panic("a thread needs two different ends")
}

pub fn net_of(threads: [Thread]) -> Net {
  var woven = Net()
  for thread in threads {
    if not woven.string(thread.top, thread.bottom) { panic("the net is full") }
  }

  woven
}

// Generated threads lie on a coarse grid, a little out of true, so that they often share a knot,
// overlap or just miss each other.
type Peg = Int where 0 <= it <= 6
pub data Spot { column: Peg, row: Peg, nudge_x: u8, nudge_y: u8 }

pub fn Spot.point(self) -> Point {
  Point { x: @column * 20_000 + @nudge_x, y: @row * 10_000 + @nudge_y }
}
