// Tests give places in spans, which are 1,000 of the rules' units.
import ./thread { Point, Thread }

pub fn point(x: Int, y: Int) -> Point { Point { x: x * 1000, y: y * 1000 } }

pub fn line(x1: Int, y1: Int, x2: Int, y2: Int) -> Thread {
  Thread.between(point(x1, y1), point(x2, y2)) else panic("a thread needs two different ends")
}
