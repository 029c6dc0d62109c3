// One drop on a thread: when it slides, which way, and when it lets go. Its size is a number of
// droplets.
import ./forks { is_steepest_way, leads_down_from, way_down }
import ./thread { Point, Thread, squared_gap }

// A drop this size just slides down an upright thread. It needs `slope_grip` more for each step
// that its thread goes sideways while going one down.
pub const grip = 10
const slope_grip = 7

// A drop that can't slide drips off at this size.
pub const drip_size = 56

// No thread holds more than this in one drop, even while it's sliding.
pub const heaviest = 130

pub type Droplets = Int where it >= 1

pub fn radius_of(size: Droplets) -> Int {
  claim result >= 154

  (size * 24_000).isqrt()
}

// No drop that hangs on the net has a larger radius.
pub const widest = radius_of(heaviest)

// `along` is its distance from the top of its thread, and `speed` is in units a step.
pub type Drop {
  pub readonly center: Point,
  pub readonly radius: Int,
  pub readonly size: Droplets,
  pub readonly thread: Thread,
  pub readonly along: Int,
  pub readonly speed: Int,
}
  claim 0 <= @along <= @thread.length and @center == @thread.point_at(@along)
  claim @thread.has_point_at(@along, @center)
  claim @radius >= 154 and @radius == radius_of(@size)
  claim if @size <= heaviest { @radius <= widest }

pub fn Drop.new(thread: Thread, along: Int, size: Droplets, speed: Int = 0) -> Drop {
  require 0 <= along <= thread.length

  Drop { center: thread.point_at(along), radius: radius_of(size), size, thread, along, speed }
}

pub fn Drop.plus(self, droplets: Droplets) -> Drop {
  claim every other: Drop {
    if are_touching(other, self) { are_touching(other, result) }
  }

  grown = Drop(@thread, @along, @size + droplets, speed: @speed)

  // The prover finds this step by itself only after a long search.
  prove grown.center == @center and grown.radius >= @radius
  grown
}

pub spec fn are_touching(a: Drop, b: Drop) -> Bool {
  opaque

  claim if result {
    max((a.center.x - b.center.x).abs(), (a.center.y - b.center.y).abs()) <= a.radius + b.radius
  }

  squared_gap(a.center, b.center) <= (a.radius + b.radius) * (a.radius + b.radius)
}

pub fn Drop.touches(self, other: Drop) -> Bool {
  claim result == are_touching(self, other)

  // Most pairs are far apart, and this rules them out without multiplying.
  apart = @radius + other.radius
  -apart <= @center.x - other.center.x <= apart and @center.is_within(apart, other.center)
}

// Some place on the way straight down from this point to this height is in the drop, or on its
// edge.
pub spec fn Drop.is_on_path(self, from: Point, to_y: Int) -> Bool {
  opaque

  claim if result {
    (@center.x - from.x).abs() <= @radius and from.y - @radius <= @center.y <= to_y + @radius
  }

  any y in from.y..=to_y { @covers(from.x, y) }
}

spec fn Drop.covers(self, x: Int, y: Int) -> Bool {
  opaque

  claim if result { max((@center.x - x).abs(), (@center.y - y).abs()) <= @radius }

  (@center.x - x) * (@center.x - x) + (@center.y - y) * (@center.y - y) <= @radius * @radius
}

pub fn Drop.is_pierced(self, from: Point, to_y: Int) -> Bool {
  claim result == @is_on_path(from, to_y)

  nearest = Point { x: from.x, y: min(max(@center.y, from.y), to_y) }
  is_inside = @center.is_within(@radius, nearest)
  prove is_inside == @covers(from.x, nearest.y)
  from.y <= to_y and is_inside
}

pub fn Drop.is_too_heavy(self) -> Bool { @size > heaviest }

pub fn Drop.is_at_knot(self) -> Bool { @along == 0 or @along == @thread.length }

spec fn slides_on(size: Int, thread: Thread) -> Bool {
  thread.bottom.y > thread.top.y
    and (size - grip) * (thread.bottom.y - thread.top.y)
      >= slope_grip * (thread.bottom.x - thread.top.x).abs()
}

// Weight that's enough for one slope is enough for any that's at least as steep.
proof fn steeper_is_easier(weight: Int, fall: Int, run: Int, steep_fall: Int, steep_run: Int) {
  require fall > 0 and steep_fall > 0 and fall * steep_run <= steep_fall * run
  require weight * fall >= slope_grip * run
  claim weight * steep_fall >= slope_grip * steep_run
}

// The stretch of one thread that a drop covers in one step. It never goes past a knot.
pub data Slide { thread: Thread, from: Int, to: Int, speed: Int }
  where 0 <= from < to <= thread.length

pub fn Slide.passes(self, drop: Drop) -> Bool {
  @from <= drop.along <= @to and drop.thread == @thread
}

// At a knot, a drop moves as soon as it's heavy enough for some way down.
pub spec fn Drop.can_slide(self, threads: [Thread]) -> Bool {
  opaque

  claim if result { @size >= grip }

  if 0 < @along < @thread.length { return slides_on(@size, @thread) }
  any way in threads { leads_down_from(way, @center) and slides_on(@size, way) }
}

// It takes the steepest way from a knot, keeps to its thread between knots, and never goes far
// enough to leap over anything.
pub spec fn Drop.may_take(self, slide: Slide, threads: [Thread]) -> Bool {
  opaque

  slide.to - slide.from <= @radius
    and if @along == 0 or @along == @thread.length {
      is_steepest_way(threads, @center, slide.thread) and slide.from == 0
    } else {
      slide.thread == @thread and slide.from == @along
    }
}

// Where the drop goes in the next step, or none if it stays.
pub fn Drop.next_slide(self, threads: [Thread]) -> Slide? {
  claim (result is not none) == @can_slide(threads)
  claim if result is some(slide) { @may_take(slide, threads) }
  claim if result is some(slide) { slide.thread.point_at(slide.from) == @center }

  if not @is_at_knot() { return @slide_down(@thread, @along) }
  way = try way_down(threads, @center, @size)
  prove every other in threads {
    if leads_down_from(other, @center) and slides_on(@size, other) { slides_on(@size, way) }
  } by {
    if leads_down_from(other, @center) and slides_on(@size, other) {
      (fall, run) = (other.bottom.y - @center.y, (other.bottom.x - @center.x).abs())
      (steep_fall, steep_run) = (way.bottom.y - @center.y, (way.bottom.x - @center.x).abs())
      steeper_is_easier(@size - grip, fall, run, steep_fall, steep_run)
    }
  }

  @slide_down(way, 0)
}

// A drop gathers speed gradually. Large drops and steep threads are the quickest.
fn Drop.slide_down(self, thread: Thread, from: Int) -> Slide? {
  if thread.fall() == 0 or (@size - grip) * thread.fall() < slope_grip * thread.run() {
    return none
  }

  top_speed = @radius * (thread.length + 4 * thread.fall()) / (17 * thread.length)
  speed = (@speed + (top_speed - @speed) / 20).clamp(1, @radius)
  Slide { thread, from, to: min(from + speed, thread.length), speed }
}
