// The jars that stand under the net, and the drops that are on their way down.
import ./drop { Drop, Droplets }
import ./thread { Point }

pub const count = 5
pub const capacity = 6000
pub const mouth_radius = 6000
pub const mouth_y = 68_000
pub const full_y = 69_200
pub const empty_y = 82_300
pub const base_y = 83_000
pub const ground_y = 87_000
pub const spacing = 24_000
pub const gravity = 24

pub fn center_x(index: Int) -> Int { spacing / 2 + index * spacing }

// A jar pours into the gap on its right.
pub fn puddle_x(index: Int) -> Int { center_x(index) + spacing / 2 - 1000 }

// A drop falls straight down, from the height `from_y` where it last let go of the net.
pub data Falling { at: Point, from_y: Int, size: Droplets, speed: Int = 0 }

pub fn Falling.from(drop: Drop) -> Falling {
  Falling { at: drop.center, from_y: drop.center.y, size: drop.size, speed: drop.speed / 2 }
}

pub fn Falling.moved(self) -> Falling {
  speed = @speed + gravity
  Falling { ..self, at: Point { x: @at.x, y: @at.y + speed }, speed }
}

pub fn under(x: Int) -> Int? {
  nearest = x.floor_div(spacing).clamp(0, count - 1)
  if (x - center_x(nearest)).abs() <= mouth_radius { nearest } else { none }
}

// It takes a jar this many steps to tip all the way over.
pub const full_tilt = 200

pub type Jar {
  pub readonly water: Int,
  pub readonly tilt: Int = 0,
  pub readonly is_pouring: Bool = false,
}
  claim 0 <= @water <= capacity and 0 <= @tilt <= full_tilt

pub fn Jar.new() -> Jar { Jar { water: 0 } }

pub fn Jar.surface_y(self) -> Int { empty_y - (empty_y - full_y) * @water / capacity }

// Whether a drop that's falling in line with the jar reaches its water between these two heights.
pub fn Jar.stops(self, from_y: Int, to_y: Int) -> Bool {
  @tilt == 0 and from_y < empty_y and to_y >= @surface_y()
}

// Returns how many of the droplets don't fit.
pub fn Jar.fill(edit self, droplets: Droplets) -> Int {
  claim 0 <= result <= droplets and @water + result == old @water + droplets

  kept = min(droplets, capacity - @water)
  @water += kept
  droplets - kept
}

// A full jar tips over, empties itself and swings back. This returns how many droplets it poured.
pub fn Jar.step(edit self) -> Int {
  claim result >= 0 and @water + result == old @water
  claim if result > 0 { old (@is_pouring or @water == capacity) }

  @is_pouring = (@is_pouring or @water == capacity) and @tilt < full_tilt
  if not @is_pouring {
    @tilt -= @tilt.ceil_div(16)
    return 0
  }

  @tilt += 1
  poured = min(@water, capacity / full_tilt)
  @water -= poured
  poured
}
