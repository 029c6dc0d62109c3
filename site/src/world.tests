import random
import tasks
import ./patterns { Pattern }
import ./rules/helpers { Sketch, aim, full_net, line, net_from, net_of, point, scribble, uprights }

fn catch_in_a_minute(woven: Net, thickness: F32) -> Int {
  var world = World(woven)
  world.thickness = thickness
  world.run_for(60)
  world.collector.caught
}

test "nothing is caught without both fog and thread" {
  expect catch_in_a_minute(Pattern.harp.weave(), 0) == 0
  expect catch_in_a_minute(Net(), 1) == 0
}

test "twice the fog or twice the thread catches twice the water" {
  one = net_of([line(0, 10, 120, 20)])
  two = net_of([line(0, 10, 120, 20), line(0, 11, 120, 21)])
  usual = catch_in_a_minute(one, 1)
  expect usual > 1000
  expect usual * 18 < catch_in_a_minute(one, 2) * 10 < usual * 22
  expect usual * 18 < catch_in_a_minute(two, 1) * 10 < usual * 22
}

test "the web fills every jar, at different rates" {
  var world = World(Pattern.web.weave())
  world.run_for(50)
  levels = world.collector.jars.map(jar => jar.water).sorted()
  expect levels[0] > 0 and levels[4] > levels[0] * 3 / 2
}

test "a breath of mist wets only what's near, and then dies away" {
  var world = World(net_of([line(0, 30, 120, 30)]))
  world.thickness = 0
  world.breathe_on(point(80, 30))
  world.run_for(1)
  caught = world.collector.caught
  expect caught > 20
    and world.collector.beads.drops.all(drop => drop.center.is_within(15_000, point(80, 30)))
  world.run_for(5)
  expect world.collector.caught == caught
}

test "only spilled water grows flowers" {
  var world = World(net_of([line(24, 0, 24, 60), line(84, 0, 84, 60)]))
  world.run_for(90)
  expect world.meadow.growth_at(24) > 0.1 and world.meadow.growth_at(84) < 0.001
}

test "traces go on drying when the weather starts over" {
  var world = World(net_of([line(36, 0, 36, 60)]))
  world.steps = 3540 * steps_a_second
  world.run_for(59)
  world.thickness = 0
  world.run_for(31)
  expect world.time() == 30
  wetness = world.traces.by_thread.values()[0].patches.map(patch => patch.wetness(world.age()))
  expect wetness.any(level => level > 0.1) and wetness.all(level => level < 0.7)
}

fn expect_sound_water(world: World) {
  ledger = world.collector.ledger()
  expect ledger.caught == ledger.on_threads + ledger.falling + ledger.in_jars + ledger.spilled
  expect Set.of(world.traces.by_thread.keys()) == Set.of(world.collector.net.threads)
  expect world.collector.beads.drops.all(drop => world.traces.by_thread.has(drop.thread))
}

// The proofs say nothing of a step that panics or never ends, and this is the likeliest place.
test "a net at both limits takes the thickest fog, drains, and can be taken down" {
  set_time_limit(10m)
  var world = World(full_net())
  world.thickness = 2.5
  for second in 0..20 {
    world.breathe_on(point(20 + 4 * second, 30))
    if second == 15 { world.shake(point(60, 15)) }
    world.run_for(1)
    expect_sound_water(world)
  }

  expect world.collector.beads.drops.size > 2000
  expect world.collector.jars.all(jar => jar.water > 0 or jar.tilt > 0)

  world.thickness = 0
  world.run_for(40)
  expect_sound_water(world)
  expect world.collector.falling.is_empty()
  expect world.collector.beads.drops.all(drop => drop.speed == 0 and drop.size < 56)

  at_rest = world.collector.ledger().on_threads
  world.restring(Net())
  expect at_rest > 2000 and world.collector.ledger().falling == at_rest
  world.run_for(2)
  expect_sound_water(world)
  expect world.collector.falling.is_empty()
}

test "a net at both limits that's put straight back catches most of its own drops" {
  set_time_limit(10m)
  woven = full_net()
  var world = World(woven)
  world.thickness = 2.5
  world.run_for(3)
  world.thickness = 0
  world.restring(Net())
  dropped = world.collector.ledger().falling
  world.restring(woven)
  for _ in 0..30 { world.step() }
  expect_sound_water(world)
  expect world.collector.ledger().on_threads > dropped / 2 > 1000
}

fn made_move(woven: Net, from: Point, to: Point) -> MadeMove {
  aim(woven, from, to).make_on(woven) else panic("the net has room")
}

test "the web's hub takes its water along, and the water runs on from there" {
  var world = World(Pattern.web.weave())
  world.run_for(20)
  before = world.collector.ledger()
  world.move_knot(made_move(world.collector.net, point(58, 26), point(59, 27)))
  expect world.collector.net.threads.count(thread => thread.ends_at(point(59, 27))) == 15
  expect world.collector.ledger() == before
  for _ in 0..5 {
    expect_sound_water(world)
    world.run_for(1)
  }
}

// Each of the sixty spokes comes to cross eleven uprights.
test "a move that nearly fills the net takes all of its water along" {
  set_time_limit(10m)
  spokes = List.filled_by(60, k => line(0, k, 20, 30))
  var world = World(net_of(spokes + List.filled_by(11, k => line(22 + k, 0, 22 + k, 62))))
  world.thickness = 2.5
  world.run_for(10)
  before = world.collector.ledger()
  world.move_knot(made_move(world.collector.net, point(20, 30), point(48, 30)))
  expect world.collector.net.threads.size == 1391 and world.collector.net.length() > 74 * 50_000
  expect world.collector.ledger() == before and before.on_threads > 3000
  world.run_for(1)
  expect_sound_water(world)
}

// Runs the world for a minute, and fails if its steps take more than this on average. A test
// measures that by counting calls and passes of loops, so it's the same on any machine.
fn expect_quick_steps(woven: Net, thickness: F32, step_time: Duration) {
  steps = 60 * steps_a_second
  _ = tasks.isolated(limits: tasks.Limits { cpu: :total(step_time * steps) }, () => {
    var world = World(woven)
    world.thickness = thickness
    for _ in 0..steps { world.step() }
    world.collector.caught
  })
}

test "on 64 upright threads in the thickest fog, the account adds up after every step" {
  set_time_limit(10m)
  var world = World(uprights())
  world.thickness = 2.5
  for _ in 0..60 * steps_a_second {
    world.step()
    ledger = world.collector.ledger()
    expect ledger.caught == ledger.on_threads + ledger.falling + ledger.in_jars + ledger.spilled
  }

  expect world.collector.caught > 160_000
}

type Width = Int where 10 <= it <= 120
type Height = Int where 10 <= it <= 62

test "no scribble that fills the net takes a millisecond a step" (
  seed: u8,
  width: Width,
  height: Height,
) {
  set_time_limit(10m)
  expect_quick_steps(scribble(seed, width, height), 2.5, 1ms)
}

test "a full grid, or a net of long upright or level threads, takes under a millisecond a step" {
  set_time_limit(10m)
  rows = List.filled_by(31, k => line(0, 2 * k, 120, 2 * k))
  expect_quick_steps(each(full_net(), uprights(), net_of(rows)), 2.5, 1ms)
}

test "the opening web takes under a fifth of a millisecond a step" {
  set_time_limit(10m)
  expect_quick_steps(Pattern.web.weave(), 1, 0.2ms)
}

// ## Trials

fn World.finish_trial(edit self) -> Outcome {
  for _ in 1..3600 { expect @step() is none }
  outcome = @step() else panic("a trial lasts 3,600 steps")
  expect @trial is none and outcome.leaks.values().sum() == outcome.missed
  expect outcome.caught
    == outcome.harvest + outcome.turned_away + outcome.missed + outcome.on_threads + outcome.falling
  outcome
}

// Runs a trial of the net to its end. The tests of other files use this too.
pub fn tried(woven: Net) -> (World, Outcome) {
  var world = World(Net())
  world.begin_trial(woven)
  outcome = world.finish_trial()
  (world, outcome)
}

test "an upright thread over a jar harvests what the jar holds, and loses nothing" {
  (world, outcome) = tried(net_of([line(60, 0, 60, 62)]))
  expect outcome.missed == 0 and outcome.turned_away == 0 and outcome.leaks.is_empty()
  expect outcome.harvest == world.collector.jars[2].water and 850 < outcome.harvest < 1150
}

test "an upright thread between two jars harvests nothing, and all its leaks are on it" {
  (world, outcome) = tried(net_of([line(48, 0, 48, 62)]))
  expect outcome.harvest == 0 and outcome.missed == world.collector.ledger().spilled > 0
  expect outcome.leaks.all((place, _) => place.x == 48_000 and 0 <= place.y <= 62_000)
}

test "eleven threads over one jar fill it and tip it, so that it turns some water away" {
  (world, outcome) = tried(net_of(List.filled_by(11, k => line(55 + k, 0, 55 + k, 62))))
  expect outcome.harvest > 6000 and outcome.turned_away > 0 and outcome.missed == 0

  // The page's own account still counts what was poured out as spilled.
  ledger = world.collector.ledger()
  expect ledger.spilled == outcome.harvest - ledger.in_jars + outcome.turned_away
}

// The figures are the harvest, and what was turned away, missed, on threads and falling.
test "each ready-made net has its known result, and leaves its known number of marks" {
  set_time_limit(5m)
  (pattern, figures, marks) = each(
    (Pattern.web, (14_608, 0, 8012, 6691, 745), 42),
    (Pattern.feathers, (17_423, 0, 0, 4910, 0), 0),
    (Pattern.harp, (15_039, 1148, 5127, 3649, 561), 30),
    (Pattern.mesh, (11_549, 0, 9753, 4157, 762), 49),
    (Pattern.river, (6560, 0, 5390, 2683, 385), 26),
  )
  outcome = tried(pattern.weave()).1
  expect (outcome.harvest, outcome.turned_away, outcome.missed, outcome.on_threads, outcome.falling)
    == figures
  expect outcome.places().size == marks
}

test "a trial's fog brings more to a thread over the first jar than to one over the last" {
  (x, harvest, caught) = each((12, 1082, 1226), (108, 687, 848))
  outcome = tried(net_of([line(x, 0, x, 62)])).1
  expect outcome.harvest == harvest and outcome.caught == caught
}

// Its jars, its threads and the air are all wet, and a breath and a shake have yet to die away.
fn busy_world(woven: Net, seconds: Int) -> World {
  var world = World(woven)
  world.thickness = 2.5
  world.run_for(seconds)
  world.breathe_on(point(60, 30))
  world.shake(point(30, 30))
  world
}

test "a trial starts with no water anywhere, but leaves the time of day and the flowers" {
  woven = Pattern.web.weave()
  var world = busy_world(woven, 30)
  (time, meadow) = (world.time(), copy world.meadow)
  world.begin_trial(woven)
  expect world.collector == Collector(woven.in_order()) and world.gauge == Gauge()
  expect world.traces == Traces(woven.in_order()) and world.splashes.is_empty()
  expect world.puff.strength == 0 and world.fog_thickness() == 1 and world.fog_time() == 0
  expect world.time() == time and world.meadow == meadow
}

test "a net gets the same result however it was strung, and whatever is done before or during" (
  strokes: Sketch,
  seed: u8,
) {
  set_time_limit(10m)

  // The even fork sends a drop by the order of its threads.
  var woven = net_from(strokes)
  for (x, y) in [(60, 0), (48, 60), (72, 60)] { expect woven.string(point(60, 40), point(x, y)) }
  var rng = random.new(seed), pieces = copy woven.threads
  rng.shuffle(edit pieces)
  restrung = net_of(pieces)
  expect restrung.is_same_as(woven)

  made = made_move(woven, point(60, 40), point(30, 30))
  var world = busy_world(woven, rng.below(5))
  world.begin_trial(woven)
  world.run_for(rng.below(3))
  world.begin_trial(restrung)
  for _ in 1..3600 {
    match rng.below(50) {
      0 => world.breathe_on(point(60, 30))
      1 => world.shake(point(60, 30))
      2 => world.restring(Net())
      3 => world.thickness = F32(rng.below(3))
      4 => world.move_knot(made)
      else => {}
    }

    world.step()
  }

  (undisturbed, outcome) = tried(woven)
  expect world.step() == outcome
    and world.collector.net.threads == undisturbed.collector.net.threads
}

test "water in a trial goes just as it does in free play" {
  set_time_limit(10m)
  woven = each(Pattern.web, Pattern.mesh).weave()
  var free = World(woven.in_order())
  free.run_for(60)
  (world, outcome) = tried(woven)
  expect world.collector == free.collector and world.gauge == free.gauge
  expect outcome.leaks.all((place, _) => woven.nearest_thread(place, 3) is not none)
}

test "after a trial, finished or stopped, the water stays and the slider's fog is back" {
  woven = net_of([line(84, 0, 84, 62), line(36, 0, 36, 62)])
  var world = World(woven)
  world.thickness = 0
  world.begin_trial(woven)
  if each(true, false) {
    _ = world.finish_trial()
  } else {
    world.run_for(20)
    world.stop_trial()
  }

  ledger = world.collector.ledger()
  world.restring(woven)
  expect world.collector.ledger() == ledger and ledger.on_threads > 0
  for _ in 0..3600 { expect world.step() is none }
  expect world.collector.caught == ledger.caught
}

// A trial takes four steps a frame.
test "a trial of a net at both limits takes under a millisecond a step, from start to marks" {
  set_time_limit(10m)
  woven = each(full_net(), uprights())
  marked = tasks.isolated(limits: tasks.Limits { cpu: :total(1ms * 3600) }, () => {
    (world, outcome) = tried(woven)
    expect Pattern.matching(world.collector.net) is none
    (outcome.places().sum(place => place.droplets), outcome.missed)
  })

  expect marked.0 == marked.1 > 1000
}
