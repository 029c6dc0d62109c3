// How well the net has been doing lately.
import ./rules/jars

// Water counts for less as it ages, and by this many seconds it counts for about a third.
const memory = 15.0

// These are droplets a second: those that fell toward each jar, and those that missed them all.
pub type Gauge { pub readonly rates: List<F64> = List.filled(jars.count, 0.0), missed: F64 = 0 }

pub fn Gauge.new() -> Gauge { Gauge {} }

pub fn Gauge.record(edit self, x: Int, droplets: Int) {
  rate = F64(droplets) / memory
  if jars.under(x) is some(jar) { @rates[jar] += rate } else { @missed += rate }
}

pub fn Gauge.fade(edit self, seconds: F64) {
  for edit rate in @rates { rate *= 1 - seconds / memory }
  @missed *= 1 - seconds / memory
}

// This is none while there's too little water to judge by.
pub fn Gauge.percent_on_target(self) -> Int? {
  on_target = @rates.sum()
  if on_target + @missed < 1 { return none }
  (100 * on_target / (on_target + @missed)).round().to_int()
}
