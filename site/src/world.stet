// The collector on its ridge, with the fog that wets it. None of this needs a GPU.
import random
import ./breeze { Breeze }
import ./fog
import ./rules/collector { Collector }
import ./rules/net { Net }
import ./stage { to_place }
import ./traces { Traces }

pub const steps_a_second = 60

// In each step, a droplet drifts up to the net about once in this much thread.
const droplet_spacing = 85_000

// `thickness` scales the fog, and is 1 on an ordinary day.
pub type World {
  pub readonly collector: Collector,
  pub readonly traces: Traces,
  pub thickness: F32 = 1,
  steps: Int = 0,
  rng: random.Rng,
}

pub fn World.new(take net: Net) -> World {
  World { traces: Traces(net), collector: Collector(net), rng: random.new(1) }
}

pub fn World.time(self) -> F32 { F32(@steps) / steps_a_second }

pub fn World.breeze(self) -> Breeze { Breeze { time: @time() } }

pub fn World.restring(edit self, net: Net) {
  if net == @collector.net { return }
  @traces.move_to(net)
  @collector.restring(net)
}

pub fn World.step(edit self) {
  @steps += 1
  @catch_fog()
  events = @collector.step()
  for run in events.runs { @traces.record(run, @time()) }
}

pub fn World.run_for(edit self, seconds: Int) {
  for _ in 0..seconds * steps_a_second { @step() }
}

// This walks along all the threads in random strides, so that every span has the same chance.
fn World.catch_fog(edit self) {
  var along = @stride()
  for index in 0..@collector.net.threads.size {
    thread = @collector.net.threads[index]
    while along < thread.length {
      density = fog.density(to_place(thread.point_at(along)), @time())
      if @rng.float() < F64(density) { @collector.catch_droplet(index, along) }
      along += @stride()
    }

    along -= thread.length
  }
}

fn World.stride(edit self) -> Int {
  if @thickness <= 0 { return net.spool }
  (-(1 - @rng.float()).ln() * droplet_spacing / F64(@thickness)).to_int_clamped(1, net.spool)
}
