// Points and straight threads. The rules measure in whole numbers, with y running down.
import ./contacts { straddles }
import ./rounding

pub data Point { x: Int, y: Int }

pub spec fn squared_gap(a: Point, b: Point) -> Int {
  (a.x - b.x) * (a.x - b.x) + (a.y - b.y) * (a.y - b.y)
}

pub fn Point.distance_squared(self, other: Point) -> Int {
  (@x - other.x) * (@x - other.x) + (@y - other.y) * (@y - other.y)
}

pub fn Point.is_within(self, distance: Int, other: Point) -> Bool {
  @distance_squared(other) <= distance * distance
}

// A thread runs from one knot to the next. If it's level, its left end counts as its top.
pub type Thread { pub readonly top: Point, pub readonly bottom: Point, pub readonly length: Int }
  claim @top.y <= @bottom.y and @length >= 1
  claim @top.y < @bottom.y or @top.x < @bottom.x
  claim is_distance_between(@top, @bottom, @length)

// A distance is rounded down.
spec fn is_distance_between(a: Point, b: Point, distance: Int) -> Bool {
  opaque

  distance * distance <= squared_gap(a, b) < (distance + 1) * (distance + 1)
}

pub fn Thread.between(a: Point, b: Point) -> Thread? {
  claim (result is none) == (a == b)
  claim if result is some(thread) { thread.ends_at(a) and thread.ends_at(b) }

  if a == b { return none }
  (top, bottom) = if (a.y, a.x) < (b.y, b.x) { (a, b) } else { (b, a) }
  Thread { top, bottom, length: a.distance_squared(b).isqrt() }
}

pub fn Thread.ends_at(self, point: Point) -> Bool { @top == point or @bottom == point }

// How far it goes down, and how far to either side.
pub fn Thread.fall(self) -> Int { @bottom.y - @top.y }
pub fn Thread.run(self) -> Int { (@bottom.x - @top.x).abs() }

// This compares fall over run exactly, with no division.
pub fn Thread.is_steeper_than(self, other: Thread) -> Bool {
  @fall() * other.run() > other.fall() * @run()
}

// `along` is a distance from the top.
pub spec fn Thread.x_at(self, along: Int) -> Int { @top.x + (@bottom.x - @top.x) * along / @length }
pub spec fn Thread.y_at(self, along: Int) -> Int { @top.y + (@bottom.y - @top.y) * along / @length }

pub spec fn Thread.has_point_at(self, along: Int, point: Point) -> Bool {
  opaque

  point.x == @x_at(along) and point.y == @y_at(along)
}

pub fn Thread.point_at(self, along: Int) -> Point {
  claim @has_point_at(along, result)
  claim if along == 0 { result == @top }
  claim if along == @length { result == @bottom }

  Point {
    x: @top.x + (@bottom.x - @top.x) * along / @length,
    y: @top.y + @fall() * along / @length,
  }
}

pub spec fn Thread.is_nearest_at(self, along: Int, point: Point) -> Bool {
  opaque

  dot = (point.x - @top.x) * (@bottom.x - @top.x) + (point.y - @top.y) * (@bottom.y - @top.y)
  along == min(max(dot / @length, 0), @length)
}

// How far from the top the thread comes nearest to this point.
pub fn Thread.nearest_along(self, point: Point) -> Int {
  claim 0 <= result <= @length and @is_nearest_at(result, point)

  @abreast_of(point).clamp(0, @length)
}

// How far down the thread's line the point is, times the thread's length.
pub spec fn Thread.dot(self, point: Point) -> Int {
  (point.x - @top.x) * (@bottom.x - @top.x) + (point.y - @top.y) * (@bottom.y - @top.y)
}

// The point is neither ahead of this place nor behind it by more than 10 units, or a fifth of a
// millimeter. It may be off to one side.
pub spec fn Thread.is_abreast(self, point: Point, along: Int) -> Bool {
  opaque

  (@dot(point) - along * @length).abs() <= 10 * @length
}

// How far from the top the thread's line, which goes on past both ends, comes nearest to this
// point.
pub fn Thread.abreast_of(self, point: Point) -> Int {
  ((point.x - @top.x) * (@bottom.x - @top.x) + (point.y - @top.y) * @fall()) / @length
}

pub fn Thread.nearest_point(self, point: Point) -> Point {
  claim @spans(result)

  @point_at(@nearest_along(point))
}

// The point is neither above the thread nor below it, nor off to one side.
pub spec fn Thread.spans(self, point: Point) -> Bool {
  min(@top.x, @bottom.x) <= point.x <= max(@top.x, @bottom.x) and @top.y <= point.y <= @bottom.y
}

// Of the thread's places that have this x, the one at `along` is the highest. On an upright thread,
// that's its top.
pub spec fn Thread.is_highest_at(self, along: Int, x: Int) -> Bool {
  opaque

  claim if result { 0 <= along <= @length }

  0 <= along <= @length and @x_at(along) == x and every higher in 0..along { @x_at(higher) != x }
}

// How far from the top a plumb line first meets the thread.
pub fn Thread.along_at(self, x: Int) -> Int? {
  claim if result is some(along) { @is_highest_at(along, x) }
  claim every along in 0..=@length {
    if @is_highest_at(along, x) { result == along }
  }

  prove every along in 0..=@length {
    min(@top.x, @bottom.x) <= @x_at(along) <= max(@top.x, @bottom.x)
  } by {
    rounding.x_goes_by_along(self, along, x)
  }

  if x < min(@top.x, @bottom.x) or x > max(@top.x, @bottom.x) { return none }
  if x == @top.x { return 0 }
  first = ((x - @top.x).abs() * @length).ceil_div(@run())
  proof rounding.x_goes_by_along(self, first, x)
  prove every higher in 0..first { @x_at(higher) != x } by {
    rounding.x_goes_by_along(self, higher, x)
  }

  first
}

// This is zero on the thread's line, and its sign says which side of that the point is on.
fn Thread.side_of(self, point: Point) -> Int {
  (@bottom.x - @top.x) * (point.y - @top.y) - @fall() * (point.x - @top.x)
}

fn Thread.separates_ends_of(self, other: Thread) -> Bool {
  @side_of(other.top).sign() * @side_of(other.bottom).sign() < 0
}

// Where two threads pass over each other, rounded up the frame and to the left. Those that only
// touch don't cross.
pub fn Thread.crossing(self, other: Thread) -> Point? {
  claim (result is not none) == (straddles(self, other) and straddles(other, self))
  claim if result is some(point) { @spans(point) }

  if not (@separates_ends_of(other) and other.separates_ends_of(self)) { return none }
  (before, after) = (other.side_of(@top).abs(), other.side_of(@bottom).abs())
  Point {
    x: @top.x + ((@bottom.x - @top.x) * before).floor_div(before + after),
    y: @top.y + @fall() * before / (before + after),
  }
}
