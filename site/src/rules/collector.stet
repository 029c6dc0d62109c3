// The net with its water and its jars. Every droplet that's caught is accounted for here.
import ./beads { Beads, Run }
import ./drop { Drop, heaviest }
import ./jars { Falling, Jar }
import ./merges { is_arrival, is_restrung, total_size }
import ./net { Net }
import ./thread { Point, squared_gap }

pub type Collector {
  pub readonly net: Net,
  pub readonly beads: Beads,
  pub readonly falling: List<Falling>,
  pub readonly jars: List<Jar>,
  pub readonly spilled: Int,
  pub readonly caught: Int,
}
  claim @caught == @beads.water() + in_air(@falling) + in_jars(@jars) + @spilled
  claim @spilled >= 0
  claim every drop in @beads.drops { @net.threads.has(drop.thread) }

spec fn in_air(falling: [Falling]) -> Int { falling.sum(drop => drop.size) }
spec fn in_jars(row: [Jar]) -> Int { row.sum(jar => jar.water) }

pub fn Collector.new(take net: Net) -> Collector {
  Collector {
    net,
    beads: Beads(),
    falling: [],
    jars: List.filled(jars.count, Jar()),
    spilled: 0,
    caught: 0,
  }
}

// The figures that the page shows.
pub data Ledger {
  caught: Int = 0,
  on_threads: Int = 0,
  falling: Int = 0,
  in_jars: Int = 0,
  spilled: Int = 0,
}

pub fn Collector.ledger(self) -> Ledger {
  claim result.caught == result.on_threads + result.falling + result.in_jars + result.spilled

  Ledger {
    caught: @caught,
    on_threads: @beads.drops.sum(drop => drop.size),
    falling: @falling.sum(drop => drop.size),
    in_jars: @jars.sum(jar => jar.water),
    spilled: @spilled,
  }
}

// One droplet of fog lands on the net's thread with this index.
pub fn Collector.catch_droplet(edit self, index: Int, along: Int) {
  require 0 <= index < @net.threads.size and 0 <= along <= @net.threads[index].length
  claim @caught == old @caught + 1 and @net == old @net
  claim is_arrival(old @beads.drops, Drop(old @net.threads[index], along, 1), @beads.drops)

  var fallen = List<Drop>()
  @beads.attach(Drop(@net.threads[index], along, 1), edit fallen)
  let_fall(edit @falling, fallen)
  @caught += 1
}

// Puts another net in place of this one. Drops stay wherever there's still a thread to hold them.
pub fn Collector.restring(edit self, take net: Net) {
  claim @net == old net and is_restrung(@net, old @beads.drops, @beads.drops)
  claim @caught == old @caught and @spilled == old @spilled

  var fallen = List<Drop>()
  @beads.move_to(net, edit fallen)
  let_fall(edit @falling, fallen)
  @net = net
}

pub fn Collector.shake(edit self, center: Point, reach: Int) {
  claim every drop: Drop {
    @beads.drops.has(drop)
      == ((old @beads.drops).has(drop) and squared_gap(drop.center, center) > reach * reach)
  }

  claim @caught == old @caught and @spilled == old @spilled

  let_fall(edit @falling, @beads.release(drop => drop.center.is_within(reach, center)))
}

fn let_fall(edit falling: List<Falling>, fallen: [Drop]) {
  claim in_air(falling) == old in_air(falling) + total_size(fallen)

  for drop in fallen { falling.push(Falling.from(drop)) }
}

// A drop that has come down in a jar, or else on the ground.
pub data Splash { x: Int, size: Int, jar: Int? }

// What there was to see in a step.
pub data Events { runs: List<Run>, splashes: List<Splash>, pours: List<Splash> }

// Moves the water on by a sixtieth of a second.
pub fn Collector.step(edit self) -> Events {
  claim every run in result.runs { run.turned_rightly(old @net.threads) }
  claim @caught == old @caught and @spilled >= old @spilled

  var fallen = List<Drop>(), splashes = List<Splash>()
  runs = @beads.step(@net.threads, edit fallen)
  let_fall(edit @falling, fallen)

  // Going backward means that removing a drop moves only those that have had their turn.
  for index in reverse 0..@falling.size {
    if @fall(index) is some(splash) { splashes.push(splash) }
  }

  Events { runs, splashes, pours: @tip_jars() }
}

fn Collector.tip_jars(edit self) -> List<Splash> {
  claim @caught == old @caught and @spilled >= old @spilled

  var pours = List<Splash>()
  for index in 0..@jars.size {
    size = @jars[index].step()
    @spilled += size
    if size > 0 {
      pours.push(Splash { x: jars.puddle_x(index), size, jar: none })
    }
  }

  pours
}

fn Collector.fall(edit self, index: Int) -> Splash? {
  claim @caught == old @caught and @spilled >= old @spilled

  before = @falling.swap_remove(index)
  drop = before.moved()
  if landing(@net, before, drop.at) is some(landed) {
    var fallen = List<Drop>()
    @beads.attach(landed, edit fallen)
    let_fall(edit @falling, fallen)
    return none
  }

  if jars.under(drop.at.x) is some(jar) and @jars[jar].stops(before.at.y, drop.at.y) {
    @spilled += @jars[jar].fill(drop.size)
    return Splash { x: drop.at.x, size: drop.size, jar }
  }

  if drop.at.y >= jars.ground_y {
    @spilled += drop.size
    return Splash { x: drop.at.x, size: drop.size, jar: none }
  }

  @falling.push(drop)
  none
}

// Until a drop is falling this fast, it's still getting clear of the threads that it left.
const clearing_speed = 280

// The first thread in its way catches a falling drop, unless the drop is too heavy for any.
fn landing(net: Net, drop: Falling, next: Point) -> Drop? {
  claim if result is some(landed) { landed.size == drop.size and net.threads.has(landed.thread) }

  if drop.size > heaviest or drop.speed < clearing_speed { return none }
  crossed = net.threads.filter_map(thread => {
    y = try thread.y_at(next.x)
    if drop.at.y < y <= next.y { (thread, y) } else { none }
  })

  (first, y) = try crossed.min_by(found => found.1)
  Drop(first, first.nearest_along(Point { x: next.x, y }), drop.size)
}
