import tasks
import ./patterns { Pattern }
import ./rules/helpers { full_net, line, net_of, point, scribble, uprights }

fn catch_in_a_minute(woven: Net, thickness: F32) -> Int {
  var world = World(woven)
  world.thickness = thickness
  world.run_for(60)
  world.collector.caught
}

test "nothing is caught without both fog and thread" {
  expect catch_in_a_minute(Pattern.harp.weave(), 0) == 0
  expect catch_in_a_minute(Net(), 1) == 0
}

test "twice the fog or twice the thread catches twice the water" {
  one = net_of([line(0, 10, 120, 20)])
  two = net_of([line(0, 10, 120, 20), line(0, 11, 120, 21)])
  usual = catch_in_a_minute(one, 1)
  expect usual > 1000
  expect usual * 18 < catch_in_a_minute(one, 2) * 10 < usual * 22
  expect usual * 18 < catch_in_a_minute(two, 1) * 10 < usual * 22
}

test "the web fills every jar, at different rates" {
  var world = World(Pattern.web.weave())
  world.run_for(50)
  levels = world.collector.jars.map(jar => jar.water).sorted()
  expect levels[0] > 0 and levels[4] > levels[0] * 3 / 2
}

test "a breath of mist wets only what's near, and then dies away" {
  var world = World(net_of([line(0, 30, 120, 30)]))
  world.thickness = 0
  world.breathe_on(point(80, 30))
  world.run_for(1)
  caught = world.collector.caught
  expect caught > 20
    and world.collector.beads.drops.all(drop => drop.center.is_within(15_000, point(80, 30)))
  world.run_for(5)
  expect world.collector.caught == caught
}

test "only spilled water grows flowers" {
  var world = World(net_of([line(24, 0, 24, 60), line(84, 0, 84, 60)]))
  world.run_for(90)
  expect world.meadow.growth_at(24) > 0.1 and world.meadow.growth_at(84) < 0.001
}

test "traces go on drying when the weather starts over" {
  var world = World(net_of([line(36, 0, 36, 60)]))
  world.steps = 3540 * steps_a_second
  world.run_for(59)
  world.thickness = 0
  world.run_for(31)
  expect world.time() == 30
  wetness = world.traces.by_thread.values()[0].patches.map(patch => patch.wetness(world.age()))
  expect wetness.any(level => level > 0.1) and wetness.all(level => level < 0.7)
}

fn expect_sound_water(world: World) {
  ledger = world.collector.ledger()
  expect ledger.caught == ledger.on_threads + ledger.falling + ledger.in_jars + ledger.spilled
  expect Set.of(world.traces.by_thread.keys()) == Set.of(world.collector.net.threads)
  expect world.collector.beads.drops.all(drop => world.traces.by_thread.has(drop.thread))
}

// The proofs say nothing of a step that panics or never ends, and this is the likeliest place.
test "a net at both limits takes the thickest fog, drains, and can be taken down" {
  set_time_limit(10m)
  var world = World(full_net())
  world.thickness = 2.5
  for second in 0..20 {
    world.breathe_on(point(20 + 4 * second, 30))
    if second == 15 { world.shake(point(60, 15)) }
    world.run_for(1)
    expect_sound_water(world)
  }

  expect world.collector.beads.drops.size > 2000
  expect world.collector.jars.all(jar => jar.water > 0 or jar.tilt > 0)

  world.thickness = 0
  world.run_for(40)
  expect_sound_water(world)
  expect world.collector.falling.is_empty()
  expect world.collector.beads.drops.all(drop => drop.speed == 0 and drop.size < 56)

  at_rest = world.collector.ledger().on_threads
  world.restring(Net())
  expect at_rest > 2000 and world.collector.ledger().falling == at_rest
  world.run_for(2)
  expect_sound_water(world)
  expect world.collector.falling.is_empty()
}

test "a net at both limits that's put straight back catches most of its own drops" {
  set_time_limit(10m)
  woven = full_net()
  var world = World(woven)
  world.thickness = 2.5
  world.run_for(3)
  world.thickness = 0
  world.restring(Net())
  dropped = world.collector.ledger().falling
  world.restring(woven)
  for _ in 0..30 { world.step() }
  expect_sound_water(world)
  expect world.collector.ledger().on_threads > dropped / 2 > 1000
}

// Runs the world for a minute, and fails if its steps take more than this on average. A test
// measures that by counting calls and passes of loops, so it's the same on any machine.
fn expect_quick_steps(woven: Net, thickness: F32, step_time: Duration) {
  steps = 60 * steps_a_second
  _ = tasks.isolated(limits: tasks.Limits { cpu: :total(step_time * steps) }, () => {
    var world = World(woven)
    world.thickness = thickness
    for _ in 0..steps { world.step() }
    world.collector.caught
  })
}

// Before the drops were found by their place, a step came to 11.4 ms by this measure.
test "64 upright threads stand in the thickest fog for a minute, at under 5.7 ms a step" {
  set_time_limit(10m)
  expect_quick_steps(uprights(), 2.5, 5.7ms)
}

test "on 64 upright threads in the thickest fog, the account adds up after every step" {
  set_time_limit(10m)
  var world = World(uprights())
  world.thickness = 2.5
  for _ in 0..60 * steps_a_second {
    world.step()
    ledger = world.collector.ledger()
    expect ledger.caught == ledger.on_threads + ledger.falling + ledger.in_jars + ledger.spilled
  }

  expect world.collector.caught > 160_000
}

type Width = Int where 10 <= it <= 120
type Height = Int where 10 <= it <= 62

test "no scribble that fills the net takes a millisecond a step" (
  seed: u8,
  width: Width,
  height: Height,
) {
  set_time_limit(10m)
  expect_quick_steps(scribble(seed, width, height), 2.5, 1ms)
}

test "nor does a net at both limits, or one of long threads that are upright or level" {
  set_time_limit(10m)
  rows = List.filled_by(31, k => line(0, 2 * k, 120, 2 * k))
  expect_quick_steps(each(full_net(), uprights(), net_of(rows)), 2.5, 1ms)
}

test "the opening web takes under a fifth of a millisecond a step" {
  set_time_limit(10m)
  expect_quick_steps(Pattern.web.weave(), 1, 0.2ms)
}
