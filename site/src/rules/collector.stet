// The net with its water and its jars. Every droplet that's caught is accounted for here.
import ./beads { Beads, Run }
import ./drop { Drop, heaviest, widest }
import ./grid { Area }
import ./jars { Falling, Jar }
import ./merges { is_arrival, is_moved, is_restrung, is_same_place, total_size }
import ./moves { MadeMove }
import ./net { Net }
import ./thread { Point, Thread, squared_gap }
import ./turns { is_step, was_not_passed }

pub type Collector {
  pub readonly net: Net,
  pub readonly beads: Beads,
  pub readonly falling: List<Falling>,
  pub readonly jars: List<Jar>,
  pub readonly spilled: Int,
  pub readonly caught: Int,
}
  claim @caught == @beads.water() + in_air(@falling) + in_jars(@jars) + @spilled
  claim @spilled >= 0
  claim every drop in @beads.drops { @net.threads.has(drop.thread) }

spec fn in_air(falling: [Falling]) -> Int { falling.sum(drop => drop.size) }
pub spec fn in_jars(row: [Jar]) -> Int { row.sum(jar => jar.water) }

// All that has come down, whether it's in a jar now or not.
pub spec fn Collector.landed(self) -> Int { in_jars(@jars) + @spilled }

pub fn Collector.new(take net: Net) -> Collector {
  claim result.net == old net and result.caught == 0 and result.landed() == 0

  Collector {
    net,
    beads: Beads(),
    falling: [],
    jars: List.filled(jars.count, Jar()),
    spilled: 0,
    caught: 0,
  }
}

// The figures that the page shows.
pub data Ledger {
  caught: Int = 0,
  on_threads: Int = 0,
  falling: Int = 0,
  in_jars: Int = 0,
  spilled: Int = 0,
}

pub fn Collector.ledger(self) -> Ledger {
  claim result.caught == result.on_threads + result.falling + result.in_jars + result.spilled
  claim result.caught == @caught and result.on_threads == @beads.water()
  claim result.falling == in_air(@falling) and result.in_jars == in_jars(@jars)

  Ledger {
    caught: @caught,
    on_threads: @beads.drops.sum(drop => drop.size),
    falling: @falling.sum(drop => drop.size),
    in_jars: @jars.sum(jar => jar.water),
    spilled: @spilled,
  }
}

// One droplet of fog lands on the net's thread with this index.
pub fn Collector.catch_droplet(edit self, index: Int, along: Int) {
  require 0 <= index < @net.threads.size and 0 <= along <= @net.threads[index].length
  claim @caught == old @caught + 1 and @net == old @net
  claim @spilled == old @spilled and @jars == old @jars
  claim is_arrival(old @beads.drops, Drop(old @net.threads[index], along, 1), @beads.drops)

  var fallen = List<Drop>()
  @beads.attach(Drop(@net.threads[index], along, 1), edit fallen)
  let_fall(edit @falling, fallen)
  @caught += 1
}

// Puts another net in place of this one. Drops stay wherever there's still a thread to hold them.
pub fn Collector.restring(edit self, take net: Net) {
  claim @net == old net and is_restrung(@net, old @beads.drops, @beads.drops)
  claim @caught == old @caught and @spilled == old @spilled and @jars == old @jars

  var fallen = List<Drop>()
  @beads.restring(net, edit fallen)
  let_fall(edit @falling, fallen)
  @net = net
}

// Takes the water along with a move. This panics unless the move was made on the net that's here.
pub fn Collector.move_knot(edit self, made: MadeMove) {
  require @net.threads == made.before.threads
  claim @net == made.after and is_moved(made.move, made.after, old @beads.drops, @beads.drops)
  claim @caught == old @caught and @spilled == old @spilled and @jars == old @jars

  // All that falls is too heavy for any thread, or else wasn't on a piece that's been carried off.
  claim every drop in @falling {
    (old @falling).has(drop) or drop.size > heaviest or any was in old @beads.drops {
      drop == Falling.from(was) and not made.move.carries(was.thread)
    }
  }

  var fallen = List<Drop>()
  @beads.move_knot(made.move, made.after, edit fallen)
  let_fall(edit @falling, fallen)
  @net = made.after
}

pub fn Collector.shake(edit self, center: Point, reach: Int) {
  claim every drop: Drop {
    @beads.drops.has(drop)
      == ((old @beads.drops).has(drop) and squared_gap(drop.center, center) > reach * reach)
  }

  claim @caught == old @caught and @spilled == old @spilled and @jars == old @jars

  let_fall(edit @falling, @beads.release(drop => drop.center.is_within(reach, center)))
}

fn let_fall(edit falling: List<Falling>, fallen: [Drop]) {
  claim falling.size == old falling.size + fallen.size
  claim every k, drop in falling {
    if k < old falling.size {
      drop == (old falling)[k]
    } else {
      drop == Falling.from(fallen[k - old falling.size])
    }
  }

  claim in_air(falling) == old in_air(falling) + total_size(fallen)

  for drop in fallen { falling.push(Falling.from(drop)) }
}

// A drop that has come down in a jar, or else on the ground. It fell from the height `from_y`, and
// `kept` is how many of its droplets the jar had room for.
pub data Splash { x: Int, from_y: Int, size: Int, jar: Int?, kept: Int = 0 }

// What there was to see in a step.
pub data Events { runs: List<Run>, splashes: List<Splash>, pours: List<Splash> }

// Moves the water on by a sixtieth of a second.
pub fn Collector.step(edit self) -> Events {
  // The drops take their turns, and then those in the air have theirs. Nothing else moves them.
  claim any slid: List<Drop> {
    is_step(@net.threads, old @beads.drops, result.runs, slid) and any queue: List<Falling> {
      is_permutation(queue, old @falling) and are_landings(@net, slid, queue, @beads.drops)
    }
  }

  // No drop is left where a run went by, unless it came there afterward.
  claim every now in @beads.drops {
    was_not_passed(now, result.runs) or any drip in old @falling { lands_at(@net, drip, now) }
  }

  // No drop is left where the center of a heavy one went through it.
  claim every now in @beads.drops {
    every drop in old @falling { not sweeps(drop, now) }
  }

  // A jar that isn't upright gains nothing, whichever way it's swinging.
  claim every k, jar in old @jars {
    if jar.tilt > 0 { @jars[k].water <= jar.water }
  }

  // The splashes are just the water that came down, and the jars gained just what they say was
  // kept.
  claim @landed() == old @landed() + result.splashes.sum(splash => splash.size)
  claim in_jars(@jars) + result.pours.sum(pour => pour.size)
    == old in_jars(@jars) + result.splashes.sum(splash => splash.kept)

  claim @net == old @net
  claim every run in result.runs { run.turned_rightly(old @net.threads) }
  claim @caught == old @caught and @spilled >= old @spilled

  // The heavy drops have the last turns, so that a drip can't land in the path that one has swept.
  @falling.sort_by(drop => drop.size <= heaviest)
  spec queue = @falling

  // A drop that lets go in this step begins to fall in the next.
  airborne = @falling.size
  var fallen = List<Drop>(), splashes = List<Splash>()
  runs = @beads.step(@net.threads, edit fallen)
  let_fall(edit @falling, fallen)
  spec slid = @beads.drops

  // Going backward means that removing a drop moves none that's still to have its turn.
  for index in reverse 0..airborne {
    invariant index <= @falling.size and every k in 0..index { @falling[k] == queue[k] }
    invariant are_landings(@net, slid, queue[index..], @beads.drops)
    invariant every now in @beads.drops {
      every k in index..airborne { not sweeps(queue[k], now) }
    }

    invariant every now in @beads.drops {
      was_not_passed(now, runs) or any drip in old @falling { lands_at(@net, drip, now) }
    }

    // Each drop that has come down has a splash, which says how much of it a jar kept.
    invariant @landed() == old @landed() + splashes.sum(splash => splash.size)
    invariant in_jars(@jars) == old in_jars(@jars) + splashes.sum(splash => splash.kept)

    if @fall(index) is some(splash) { splashes.push(splash) }
  }

  Events { runs, splashes, pours: @tip_jars() }
}

fn Collector.tip_jars(edit self) -> List<Splash> {
  claim @jars.size == old @jars.size and every k, jar in old @jars { @jars[k].water <= jar.water }
  claim @landed() == old @landed()
  claim in_jars(@jars) + result.sum(pour => pour.size) == old in_jars(@jars)
  claim @net == old @net and @beads == old @beads
  claim @caught == old @caught and @spilled >= old @spilled

  var pours = List<Splash>()
  for index in 0..@jars.size {
    size = @jars[index].step()
    @spilled += size
    if size > 0 {
      pours.push(Splash { x: jars.puddle_x(index), from_y: jars.mouth_y, size, jar: none })
    }
  }

  pours
}

fn Collector.fall(edit self, index: Int) -> Splash? {
  require 0 <= index < @falling.size
  claim is_landing(@net, old @beads.drops, old @falling[index], @beads.drops)
  claim every now in @beads.drops {
    lands_at(@net, old @falling[index], now)
      or any was in old @beads.drops { is_same_place(now, was) }
  }

  // A drop that doesn't land keeps its line and its speed, and has all that's gone from the net.
  spec was = old @falling[index]
  claim if landing(@net, was) is none {
    size = was.size + old @beads.water() - @beads.water()
    match result {
      some(splash) => splash.x == was.at.x and splash.from_y == was.from_y and splash.size == size
      none => @falling.last() is some(now)
        and now.at == was.moved().at
        and now.from_y == was.from_y
        and now.speed == was.moved().speed
        and now.size == size
    }
  }

  claim @landed() == old @landed() + (result?.size else 0)
  claim in_jars(@jars) == old in_jars(@jars) + (result?.kept else 0)
  claim are_tipped_jars_unchanged(old @jars, @jars)
  claim @net == old @net
  claim index <= @falling.size and every k in 0..index { @falling[k] == (old @falling)[k] }
  claim @caught == old @caught and @spilled >= old @spilled

  before = @falling.swap_remove(index)
  if landing(@net, before) is some(landed) {
    var fallen = List<Drop>()
    @beads.attach(landed, edit fallen)
    let_fall(edit @falling, fallen)
    return none
  }

  drop = Falling { ..before.moved(), size: before.size + sweep(edit @beads, before) }
  splash = Splash { x: drop.at.x, from_y: drop.from_y, size: drop.size, jar: none }
  if jars.under(drop.at.x) is some(jar) and @jars[jar].stops(before.at.y, drop.at.y) {
    overflow = @jars[jar].fill(drop.size)
    @spilled += overflow
    return Splash { ..splash, jar, kept: drop.size - overflow }
  }

  if drop.at.y >= jars.ground_y {
    @spilled += drop.size
    return splash
  }

  @falling.push(drop)
  none
}

// Takes the drops that a falling one swallows in its next step, and returns their droplets.
fn sweep(edit beads: Beads, drop: Falling) -> Int {
  claim result >= 0 and beads.water() + result == old beads.water()
  claim if drop.size <= heaviest { beads == old beads }
  claim every bead: Drop {
    beads.drops.has(bead) == ((old beads.drops).has(bead) and not sweeps(drop, bead))
  }

  if drop.size <= heaviest { return 0 }
  to = drop.moved().at
  area = Area.around(drop.at, to, widest)
  swept = beads.release_in(area, bead => bead.is_pierced(drop.at, to.y))
  prove every bead in beads.drops {
    if bead.is_on_path(drop.at, to.y) { area.has(bead.center) }
  }

  prove every bead in beads.drops { not bead.is_on_path(drop.at, to.y) }
  prove every bead in swept { bead.is_on_path(drop.at, to.y) }
  swept.sum(bead => bead.size)
}

spec fn are_tipped_jars_unchanged(before: [Jar], after: [Jar]) -> Bool {
  after.size == before.size and every k, jar in before { jar.tilt == 0 or after[k] == jar }
}

// Each of these drops, from the last to the first, arrives on the net or else goes by. If it goes
// by, it takes just those that it sweeps, and the rest stay as they were.
pub spec fn are_landings(net: Net, before: [Drop], falling: [Falling], after: [Drop]) -> Bool {
  drop = falling.first() else return after == before
  any middle: List<Drop> {
    are_landings(net, before, falling[1..], middle) and is_landing(net, middle, drop, after)
  }
}

spec fn is_landing(net: Net, before: [Drop], drop: Falling, after: [Drop]) -> Bool {
  opaque

  match landing(net, drop) {
    some(landed) => is_arrival(before, landed, after)
    none if drop.size <= heaviest => after == before
    none => every bead: Drop {
      after.has(bead) == (before.has(bead) and not sweeps(drop, bead))
    }
  }
}

// The drop is too heavy for the net, and in its next step its center goes through the bead.
spec fn sweeps(drop: Falling, bead: Drop) -> Bool {
  opaque

  drop.size > heaviest and bead.is_on_path(drop.at, drop.at.y + drop.speed + jars.gravity)
}

pub spec fn lands_at(net: Net, drop: Falling, place: Drop) -> Bool {
  landing(net, drop) is some(landed) and is_same_place(landed, place)
}

// In its next step, the drop falls onto this place on the thread, or past it.
spec fn comes_down_on(drop: Falling, thread: Thread, along: Int) -> Bool {
  thread.is_highest_at(along, drop.at.x) and drop.at.y < thread.y_at(along) <= drop.moved().at.y
}

// The drop lands where it comes down on a thread, and falls through none on the way.
spec fn is_first_stop(net: Net, drop: Falling, stop: Drop?) -> Bool {
  opaque

  (if stop is some(landed) { comes_down_on(drop, landed.thread, landed.along) })
    and every thread in net.threads {
      every along in 0..=thread.length {
        if comes_down_on(drop, thread, along) {
          stop is some(landed) and landed.center.y <= thread.y_at(along)
        }
      }
    }
}

// The first thread in its way catches a falling drop, unless the drop is too heavy for any.
fn landing(net: Net, drop: Falling) -> Drop? {
  claim if result is some(landed) { landed.size == drop.size and net.threads.has(landed.thread) }
  claim if drop.size > heaviest { result is none } else { is_first_stop(net, drop, result) }

  if drop.size > heaviest { return none }
  (thread, along) = try net.place_below(drop.at)
  if thread.point_at(along).y <= drop.moved().at.y { Drop(thread, along, drop.size) } else { none }
}
