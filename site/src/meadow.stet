// Spilled water isn't wasted: the ridge flowers wherever it lands, and withers when it's left dry.
import shading { exp }

// The ground is divided into beds, which reach well past both ends of the frame.
pub const left: F32 = -30
pub const right: F32 = 150
const bed_count = 90
const bed_width: F32 = (right - left) / bed_count

// A bed is half grown when it has this many droplets.
const thirst: F32 = 4000
const seepage: F32 = 5
const drying_seconds: F32 = 150
const growing_seconds: F32 = 5

type Bed { moisture: F32 = 0, growth: F32 = 0 }

pub type Meadow { beds: List<Bed> }

pub fn Meadow.new() -> Meadow { Meadow { beds: List.filled(bed_count, Bed {}) } }

pub fn Meadow.water(edit self, x: F32, droplets: Int) {
  for index in 0..bed_count {
    distance = (left + (F32(index) + 0.5) * bed_width - x).abs()
    @beds[index].moisture += F32(droplets) * exp(-distance / seepage)
  }
}

pub fn Meadow.grow(edit self, seconds: F32) {
  for edit bed in @beds {
    bed.moisture *= 1 - seconds / drying_seconds
    bed.growth += (bed.moisture / (bed.moisture + thirst) - bed.growth) * seconds / growing_seconds
  }
}

// From 0 for bare grass to 1 for full bloom.
pub fn Meadow.growth_at(self, x: F32) -> F32 {
  @beds[((x - left) / bed_width).to_int_clamped(0, bed_count - 1)].growth
}
