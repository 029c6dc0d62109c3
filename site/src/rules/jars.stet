// The jars that stand under the net, and the drops that are on their way down.
import ./drop { Drop, Droplets }
import ./thread { Point }

pub const count = 5
pub const capacity = 6000
pub const mouth_radius = 6000
pub const mouth_y = 68_000
pub const base_y = 83_000
pub const ground_y = 87_000
const spacing = 24_000
const gravity = 24

pub fn center_x(index: Int) -> Int { spacing / 2 + index * spacing }

pub data Falling { at: Point, size: Droplets, speed: Int = 0 }

pub fn Falling.from(drop: Drop) -> Falling {
  Falling { at: drop.center, size: drop.size, speed: drop.speed / 2 }
}

pub fn Falling.moved(self) -> Falling {
  speed = @speed + gravity
  Falling { ..self, at: Point { x: @at.x, y: @at.y + speed }, speed }
}

pub fn under(x: Int) -> Int? {
  nearest = x.floor_div(spacing).clamp(0, count - 1)
  if (x - center_x(nearest)).abs() <= mouth_radius { nearest } else { none }
}

// The jar whose mouth a drop goes through, on its way from one point down to another.
pub fn entered(from: Point, to: Point) -> Int? {
  if from.y < mouth_y <= to.y { under(to.x) } else { none }
}

pub type Jar { pub readonly water: Int }
  claim 0 <= @water <= capacity

pub fn Jar.new() -> Jar { Jar { water: 0 } }

// Returns how many of the droplets don't fit.
pub fn Jar.fill(edit self, droplets: Droplets) -> Int {
  claim 0 <= result <= droplets and @water + result == old @water + droplets

  kept = min(droplets, capacity - @water)
  @water += kept
  droplets - kept
}
