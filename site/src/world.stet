// The collector on its ridge, with the fog that wets it. None of this needs a GPU.
import random
import shading { Vec2 }
import ./breeze { Breeze }
import ./fog
import ./gauge { Gauge }
import ./gust { Gust }
import ./meadow { Meadow }
import ./rules/collector { Collector, Splash }
import ./rules/net { Net }
import ./rules/thread { Point }
import ./stage { spans, to_place, units }
import ./traces { Traces }

pub const steps_a_second = 60

// In each step, a droplet drifts up to the net about once in this much thread.
const droplet_spacing = 85_000

// A puff of mist is this many times as thick as ordinary fog.
const puff_thickness = 14

// A splash is remembered for as long as its spray is in the air.
pub const splash_seconds: F32 = 0.6
pub data RecentSplash { splash: Splash, seed: Int, age: F32 = 0 }

// `thickness` scales the fog, and is 1 on an ordinary day.
pub type World {
  pub readonly collector: Collector,
  pub readonly traces: Traces,
  pub readonly gauge: Gauge = Gauge(),
  pub readonly meadow: Meadow = Meadow(),
  pub readonly splashes: List<RecentSplash> = [],
  pub thickness: F32 = 1,
  pub readonly puff: Gust = Gust {},
  tremor: Gust = Gust {},
  steps: Int = 0,
  rng: random.Rng,
}

pub fn World.new(take net: Net) -> World {
  World { traces: Traces(net), collector: Collector(net), rng: random.new(1) }
}

pub fn World.age(self) -> F32 { F32(@steps) / steps_a_second }

// The weather starts over each hour, since a shader's F32s would be too coarse by the end of a
// fair.
pub fn World.time(self) -> F32 { F32(@steps % (3600 * steps_a_second)) / steps_a_second }

pub fn World.breeze(self) -> Breeze { Breeze { time: @time(), tremor: @tremor } }

pub fn World.restring(edit self, net: Net) {
  if net == @collector.net { return }
  @traces.move_to(net)
  @collector.restring(net)
}

pub fn World.breathe_on(edit self, point: Point) {
  @puff = Gust { at: to_place(point), strength: 1 }
}

pub fn World.shake(edit self, point: Point) {
  @tremor = Gust { at: to_place(point), strength: 1 }
  @collector.shake(point, units(gust.radius))
}

pub fn World.step(edit self) {
  @steps += 1
  @catch_fog()
  events = @collector.step()
  for run in events.runs { @traces.record(run, @age()) }
  for splash in events.splashes { @gauge.record(splash.x, splash.size) }
  for splash in events.splashes + events.pours { @splash(splash) }
  @age_by(1.0 / steps_a_second)
}

fn World.age_by(edit self, seconds: F32) {
  @puff.fade()
  @tremor.fade()
  @gauge.fade(F64(seconds))
  @meadow.grow(seconds)
  for edit recent in @splashes { recent.age += seconds }
  @splashes.retain(recent => recent.age < splash_seconds)
}

fn World.splash(edit self, splash: Splash) {
  if splash.jar is none { @meadow.water(spans(splash.x), splash.size) }
  if splash.size >= 5 {
    @splashes.push(RecentSplash { splash, seed: @steps * 31 + splash.x })
  }
}

pub fn World.run_for(edit self, seconds: Int) {
  for _ in 0..seconds * steps_a_second { @step() }
}

fn World.catch_fog(edit self) {
  (time, puff) = (@time(), @puff)
  if @thickness > 0 { @sprinkle(@thickness, at => fog.density(at, time)) }
  if puff.strength > 0 { @sprinkle(puff_thickness, at => puff.strength_at(at)) }
}

// This walks along all the threads in random strides, so that every span is tried equally often.
fn World.sprinkle(edit self, thickness: F32, chance_at: fn(Vec2) -> F32) {
  var along = @stride(thickness)
  for index in 0..@collector.net.threads.size {
    thread = @collector.net.threads[index]
    while along < thread.length {
      chance = chance_at(to_place(thread.point_at(along)))
      if @rng.float() < F64(chance) { @collector.catch_droplet(index, along) }
      along += @stride(thickness)
    }

    along -= thread.length
  }
}

fn World.stride(edit self, thickness: F32) -> Int {
  (-(1 - @rng.float()).ln() * droplet_spacing / F64(thickness)).to_int_clamped(1, net.spool)
}
