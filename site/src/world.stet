// The collector on its ridge, with the fog that wets it. None of this needs a GPU.
import random
import shading { Vec2 }
import ./breeze { Breeze }
import ./fog
import ./gauge { Gauge }
import ./gust { Gust }
import ./meadow { Meadow }
import ./rules/collector { Collector, Splash }
import ./rules/moves { MadeMove }
import ./rules/net { Net }
import ./rules/thread { Point }
import ./rules/trial { Outcome, Trial }
import ./stage { spans, to_place, units }
import ./traces { Traces }

pub const steps_a_second = 60

// In each step, a droplet drifts up to the net about once in this much thread.
const droplet_spacing = 85_000

// A puff of mist is this many times as thick as ordinary fog.
const puff_thickness = 14

// A splash is remembered for as long as its spray is in the air.
pub const splash_seconds: F32 = 0.6
pub data RecentSplash { splash: Splash, seed: Int, age: F32 = 0 }

const fog_seed = 1

// `thickness` scales the fog in free play, and is 1 on an ordinary day. `fog_began` is the step at
// which the banks of fog last started over.
pub type World {
  pub readonly collector: Collector,
  pub readonly traces: Traces,
  pub readonly gauge: Gauge = Gauge(),
  pub readonly meadow: Meadow = Meadow(),
  pub readonly splashes: List<RecentSplash> = [],
  pub thickness: F32 = 1,
  pub readonly puff: Gust = Gust {},
  pub readonly trial: Trial? = none,
  tremor: Gust = Gust {},
  steps: Int = 0,
  fog_began: Int = 0,
  rng: random.Rng,
}
  // A trial has counted all the water that has come down, and no other.
  claim if @trial is some(trial) { trial.landed() == @collector.landed() }

pub fn World.new(take net: Net) -> World {
  World { traces: Traces(net), collector: Collector(net), rng: random.new(fog_seed) }
}

pub fn World.age(self) -> F32 { F32(@steps) / steps_a_second }

// The weather starts over each hour, since a shader's F32s would be too coarse by the end of a
// fair.
fn weather_time(steps: Int) -> F32 { F32(steps % (3600 * steps_a_second)) / steps_a_second }

pub fn World.time(self) -> F32 { weather_time(@steps) }
pub fn World.fog_time(self) -> F32 { weather_time(@steps - @fog_began) }

pub fn World.fog_thickness(self) -> F32 {
  if @trial is none { @thickness } else { 1 }
}

pub fn World.breeze(self) -> Breeze { Breeze { time: @time(), tremor: @tremor } }

// The water and the fog start afresh. The day and the meadow go on, as they don't affect the water.
pub fn World.begin_trial(edit self, net: Net) {
  // Nothing that decides the water's course is left from before.
  claim @collector == Collector(net.in_order()) and @trial == Trial()
  claim @rng == random.new(fog_seed) and @fog_began == @steps and @puff.strength == 0

  self = World {
    ..World(net.in_order()),
    trial: Trial(),
    meadow: @meadow,
    thickness: @thickness,
    steps: @steps,
    fog_began: @steps,
  }
}

pub fn World.stop_trial(edit self) { @trial = none }

pub fn World.restring(edit self, net: Net) {
  claim if old @trial is not none { identical(self, old self) }

  // This doesn't ask `is_same_as`, since the order of the pieces decides where the fog lands.
  if @trial is not none or net.threads == @collector.net.threads { return }
  @traces.restring(net)
  @collector.restring(net)
}

// The net may have changed in other ways since the last frame, so this catches up with those first.
pub fn World.move_knot(edit self, made: MadeMove) {
  claim if old @trial is not none { identical(self, old self) }

  if @trial is not none { return }
  @restring(made.before)
  @collector.move_knot(made)
  @traces.restring(made.after)
}

pub fn World.breathe_on(edit self, point: Point) {
  claim if old @trial is not none { identical(self, old self) }

  if @trial is not none { return }
  @puff = Gust { at: to_place(point), strength: 1 }
}

pub fn World.shake(edit self, point: Point) {
  claim if old @trial is not none { identical(self, old self) }

  if @trial is not none { return }
  @tremor = Gust { at: to_place(point), strength: 1 }
  @collector.shake(point, units(gust.radius))
}

// The last step of a trial returns its outcome, and free play goes on from there.
pub fn World.step(edit self) -> ignorable Outcome? {
  @steps += 1
  @catch_fog()
  events = @collector.step()
  if edit @trial is some(trial) { trial.record(events.splashes) }
  for run in events.runs { @traces.record(run, @age()) }
  for splash in events.splashes { @gauge.record(splash.x, splash.size) }
  for splash in events.splashes + events.pours { @splash(splash) }
  @age_by(1.0 / steps_a_second)
  if @trial?.steps_left != 0 { return none }
  @trial.take()?.outcome(@collector)
}

fn World.age_by(edit self, seconds: F32) {
  @puff.fade()
  @tremor.fade()
  @gauge.fade(F64(seconds))
  @meadow.grow(seconds)
  for edit recent in @splashes { recent.age += seconds }
  @splashes.retain(recent => recent.age < splash_seconds)
}

fn World.splash(edit self, splash: Splash) {
  if splash.jar is none { @meadow.water(spans(splash.x), splash.size) }
  if splash.size >= 5 {
    @splashes.push(RecentSplash { splash, seed: @steps * 31 + splash.x })
  }
}

pub fn World.run_for(edit self, seconds: Int) {
  for _ in 0..seconds * steps_a_second { @step() }
}

fn World.catch_fog(edit self) {
  (time, thickness, puff) = (@fog_time(), @fog_thickness(), @puff)
  if thickness > 0 { @sprinkle(thickness, at => fog.density(at, time)) }
  if puff.strength > 0 { @sprinkle(puff_thickness, at => puff.strength_at(at)) }
}

// This walks along all the threads in random strides, so that every span is tried equally often.
fn World.sprinkle(edit self, thickness: F32, chance_at: fn(Vec2) -> F32) {
  var along = @stride(thickness)
  for index in 0..@collector.net.threads.size {
    thread = @collector.net.threads[index]
    while along < thread.length {
      chance = chance_at(to_place(thread.point_at(along)))
      if @rng.float() < F64(chance) { @collector.catch_droplet(index, along) }
      along += @stride(thickness)
    }

    along -= thread.length
  }
}

fn World.stride(edit self, thickness: F32) -> Int {
  (-(1 - @rng.float()).ln() * droplet_spacing / F64(thickness)).to_int_clamped(1, net.spool)
}
