// All the drops that hang on the net. They move one at a time, and merge whenever they meet.
import ./drop { Drop, Slide, are_touching, drip_size, grip, heaviest, widest }
import ./forks { is_steepest_way }
import ./grid { Area, Grid }
import ./merges {
  are_carried, are_rehung, is_arrival, is_drawn_together, is_hung, is_moved, is_rehung, is_restrung,
  is_same_place, total_size,
}
import ./moves { Move }
import ./net { Net }
import ./rounding
import ./thread { Thread }
import ./turns {
  are_turns, has_stayed, is_clear_of, is_halt, is_run, is_step, is_turn, may_let_go, was_not_passed,
}

// A drop whose piece has been replaced looks this far for another, which is 6 mm. A knot can bend a
// thread by more than that, and a drop that it leaves farther off falls.
pub const slack = 300

pub type Beads { pub readonly drops: List<Drop>, grid: Grid }
  // No two drops ever touch, whether they're on the same thread or not.
  claim every i, a in @drops {
    every j, b in @drops { i == j or not are_touching(a, b) }
  }
  claim every drop in @drops { drop.size <= heaviest }
  claim every index, drop in @drops { @grid.lists(index, drop.center) }

pub fn Beads.new() -> Beads { Beads { drops: [], grid: Grid() } }

pub spec fn Beads.water(self) -> Int { total_size(@drops) }

// Hangs a drop on the net. It joins all those that it touches, where the heaviest of them is, and
// may then touch more. Here and below, whatever falls off is added to `fallen`.
pub fn Beads.attach(edit self, drop: Drop, edit fallen: List<Drop>) {
  claim is_arrival(old @drops, drop, @drops)
  claim @water() + total_size(fallen) == old (@water() + total_size(fallen)) + drop.size

  // No drop turns up anywhere new but where this one landed, and nothing light is knocked off.
  claim every now in @drops {
    is_same_place(now, drop) or any was in old @drops { is_same_place(now, was) }
  }

  claim every lost in fallen { (old fallen).has(lost) or lost.size > heaviest }

  match @draw_together(drop) {
    some(grown) => @attach(grown, edit fallen)
    none => @hang(drop, edit fallen)
  }
}

// Takes all the drops that this one touches, and returns what they make with it. If it took them
// one at a time, a heavy one could draw it through a light one.
fn Beads.draw_together(edit self, drop: Drop) -> Drop? {
  claim (result is none) == every other in old @drops { not are_touching(other, drop) }
  claim if result is none { @drops == old @drops } else { @drops.size < old @drops.size }
  claim if result is some(grown) { is_drawn_together(old @drops, drop, grown, @drops) }

  area = Area.around(drop.center, drop.center, drop.radius + widest)
  touched = @release_in(area, other => other.touches(drop))
  prove every other in @drops { not are_touching(other, drop) }
  prove every other in touched { are_touching(other, drop) }
  largest = try touched.max_by(other => other.size)
  host = if largest.size >= drop.size { largest } else { drop }
  Drop(host.thread, host.along, drop.size + touched.sum(other => other.size), speed: host.speed)
}

// Moves one drop, and returns what it has become.
fn Beads.slide(edit self, index: Int, slide: Slide, edit fallen: List<Drop>) -> Drop {
  require 0 <= index < @drops.size
  claim is_run(old @drops, old @drops[index], Run { drop: result, slide }, @drops)
  claim fallen == if result.size > heaviest { old fallen + [result] } else { old fallen }
  claim result.thread == slide.thread and result.along == slide.to
  claim @drops.has(result) == not result.is_too_heavy()

  // Every other drop is where it was, and none is left on the stretch that was covered.
  claim every other in @drops {
    other == result or ((old @drops).has(other) and is_clear_of(slide, other))
  }

  // All that has gone from the others is in this drop.
  claim total_size(fallen)
    == old total_size(fallen) + (if result.is_too_heavy() { result.size } else { 0 })
  claim @water() + total_size(fallen) == old (@water() + total_size(fallen))

  var runner = Drop(slide.thread, slide.to, @lift(index).size, speed: slide.speed)
  while @find_met(runner, slide) is some(met) {
    invariant @water() + runner.size == old @water()
    invariant every other in @drops { (old @drops).has(other) and other != old @drops[index] }
    invariant runner.thread == slide.thread and runner.along == slide.to
    invariant every other in old @drops {
      @drops.has(other)
        or other == old @drops[index]
        or not is_clear_of(slide, other)
        or are_touching(other, runner)
    }

    runner = runner.plus(@lift(met).size)
  }

  // The prover finds these steps by itself only after a long search.
  spec rest = @drops
  prove are_touching(runner, runner) and not rest.has(runner)
  prove every other in old @drops {
    rest.has(other)
      == (other != old @drops[index]
        and is_clear_of(slide, other)
        and not are_touching(other, runner))
  }

  @hang(runner, edit fallen)
  prove every other: Drop {
    @drops.has(other) == (rest.has(other) or (other == runner and runner.size <= heaviest))
  }

  runner
}

// A drop that the runner touches, or has passed on its slide.
fn Beads.find_met(self, runner: Drop, slide: Slide) -> Int? {
  proved require runner.thread == slide.thread and runner.along == slide.to
  claim match result {
    some(index) => 0 <= index < @drops.size
      and (are_touching(@drops[index], runner) or not is_clear_of(slide, @drops[index]))
    none => every other in @drops {
      not are_touching(other, runner) and is_clear_of(slide, other)
    }
  }

  area = Area.around(slide.thread.point_at(slide.from), runner.center, runner.radius + widest)
  prove every other in @drops {
    if not is_clear_of(slide, other) { area.has(other.center) }
  } by {
    rounding.places_go_in_order(slide.thread, slide.from, other.along, slide.to)
  }

  @find_in(area, other => other.touches(runner) or slide.passes(other))
}

// A drop that has just slid, and the stretch that it covered.
pub data Run { drop: Drop, slide: Slide }

// A run that begins at the top of a thread is leaving a knot.
pub spec fn Run.turned_rightly(self, threads: [Thread]) -> Bool {
  if @slide.from == 0 { is_steepest_way(threads, @slide.thread.top, @slide.thread) } else { true }
}

// Gives each drop a turn to slide or to drip.
pub fn Beads.step(edit self, threads: [Thread], edit fallen: List<Drop>) -> List<Run> {
  claim is_step(threads, old @drops, result, @drops)
  claim every run in result { run.turned_rightly(threads) }
  claim @water() + total_size(fallen) == old (@water() + total_size(fallen))

  // No drop is passed, knocked off or sent along a thread that isn't there.
  claim every now in @drops { was_not_passed(now, result) }
  claim every lost in fallen { (old fallen).has(lost) or may_let_go(lost, threads) }
  claim every now in @drops {
    threads.has(now.thread) or any was in old @drops { was.thread == now.thread }
  }

  // A drop that no run accounts for is just as it was, and was too light to slide.
  claim every now in @drops {
    (any run in result { run.drop == now })
      or any was in old @drops { has_stayed(was, now) and not was.can_slide(threads) }
  }

  var runs = List<Run>()
  queue = @drops.filter(drop => drop.size >= grip)
  for turn, drop in queue {
    // These are the claims above, for the turns so far. A drop may also be waiting for its own.
    invariant are_turns(threads, old @drops, queue[..turn], runs, @drops)
    invariant every now in @drops { was_not_passed(now, runs) }
    invariant every now in @drops {
      (any run in runs { run.drop == now })
        or queue[turn..].has(now)
        or any was in old @drops { has_stayed(was, now) and not was.can_slide(threads) }
    }

    if @take_turn(drop, threads, edit fallen) is some(run) { runs.push(run) }
  }

  runs
}

fn Beads.take_turn(edit self, drop: Drop, threads: [Thread], edit fallen: List<Drop>) -> Run? {
  claim is_turn(threads, old @drops, drop, result, @drops)
  claim every lost in fallen { (old fallen).has(lost) or may_let_go(lost, threads) }
  claim if result is some(run) { run.turned_rightly(threads) }
  claim if (old @drops).has(drop) { result?.slide == drop.next_slide(threads) }
  claim if result is some(run) {
    run.drop.thread == run.slide.thread and run.drop.along == run.slide.to
  }

  claim if result is some(run) {
    every other in @drops { other == run.drop or is_clear_of(run.slide, other) }
  }

  claim @water() + total_size(fallen) == old (@water() + total_size(fallen))

  next = drop.next_slide(threads)
  if next is none and drop.speed == 0 and drop.size < drip_size { return none }

  // Another drop may have swallowed this one earlier in the step.
  index = try @find_in(Area.around(drop.center, drop.center, 0), other => other == drop)
  if next is some(slide) {
    return Run { drop: @slide(index, slide, edit fallen), slide }
  }

  @halt(index, edit fallen)
  none
}

// A drop that can go no farther comes to rest, or drips if it's large.
fn Beads.halt(edit self, index: Int, edit fallen: List<Drop>) {
  require 0 <= index < @drops.size
  claim is_halt(old @drops, old @drops[index], @drops)
  claim every lost in fallen {
    (old fallen).has(lost)
      or (lost.size >= drip_size and lost.speed == 0 and has_stayed(old @drops[index], lost))
  }

  claim @water() + total_size(fallen) == old (@water() + total_size(fallen))

  drop = @lift(index)
  still = Drop(drop.thread, drop.along, drop.size)

  // The prover finds these two steps by itself only after a long search.
  prove has_stayed(drop, still) and still.speed == 0
  if still.size >= drip_size { fallen.push(still) } else { @hang(still, edit fallen) }
  prove if still.size < drip_size { @drops.has(still) }
}

// Each drop whose thread isn't in this net is hung on one that's in the same place, or else falls.
pub fn Beads.restring(edit self, net: Net, edit fallen: List<Drop>) {
  claim is_restrung(net, old @drops, @drops)
  claim every drop in @drops { net.threads.has(drop.thread) }
  claim every lost in fallen {
    (old fallen).has(lost)
      or lost.size > heaviest
      or ((old @drops).has(lost) and net.nearest_thread(lost.center, slack) is none)
  }

  claim @water() + total_size(fallen) == old (@water() + total_size(fallen))

  threads = Set.of(net.threads)
  loose = @release(drop => not threads.has(drop.thread))
  spec kept = @drops
  for index, drop in loose {
    invariant are_rehung(net, kept, loose[..index], @drops)
    invariant @water() + total_size(fallen) + total_size(loose[index..])
      == old (@water() + total_size(fallen))

    @rehang(drop, net, edit fallen)
  }
}

fn Beads.rehang(edit self, drop: Drop, net: Net, edit fallen: List<Drop>) {
  claim is_rehung(net, old @drops, drop, @drops)
  claim every now in @drops {
    net.threads.has(now.thread) or any was in old @drops { is_same_place(now, was) }
  }

  claim every lost in fallen {
    (old fallen).has(lost)
      or lost.size > heaviest
      or (lost == drop and net.nearest_thread(lost.center, slack) is none)
  }

  claim @water() + total_size(fallen) == old (@water() + total_size(fallen)) + drop.size

  match net.nearest_thread(drop.center, slack) {
    some(thread) => @attach(Drop(thread, thread.nearest_along(drop.center), drop.size), edit fallen)
    none => fallen.push(drop)
  }
}

// The drops on the pieces that a move takes go with them. `net` is the one that it has made.
pub fn Beads.move_knot(edit self, move: Move, net: Net, edit fallen: List<Drop>) {
  claim is_moved(move, net, old @drops, @drops)
  claim every drop in @drops { net.threads.has(drop.thread) }
  claim @water() + total_size(fallen) == old (@water() + total_size(fallen))

  // No water is knocked off a moved piece, unless it has merged into a drop that's too heavy.
  claim every lost in fallen {
    (old fallen).has(lost)
      or lost.size > heaviest
      or ((old @drops).has(lost) and not move.carries(lost.thread))
  }

  // They're all lifted first, so that none joins another that has yet to move.
  riders = @release(drop => move.carries(drop.thread))
  @restring(net, edit fallen)
  spec middle = @drops
  for index, drop in riders {
    invariant are_carried(move, net, middle, riders[..index], @drops)
    invariant @water() + total_size(fallen) + total_size(riders[index..])
      == old (@water() + total_size(fallen))

    @attach(move.carry(drop, net), edit fallen)
  }
}

// Takes some of the drops off the net, and returns them.
pub fn Beads.release(edit self, is_released: pure fn(Drop) -> Bool) -> List<Drop> {
  claim @water() + total_size(result) == old @water()
  claim every drop in old @drops {
    if is_released(drop) { result.has(drop) } else { @drops.has(drop) }
  }

  claim every drop in result { (old @drops).has(drop) and is_released(drop) }
  claim every drop in @drops { (old @drops).has(drop) and not is_released(drop) }
  claim @drops.size + result.size == old @drops.size
  claim if result.is_empty() { @drops == old @drops }

  var released = List<Drop>()
  for index in reverse 0..@drops.size {
    invariant every k in index..@drops.size { not is_released(@drops[k]) }
    invariant every drop in old @drops { released.has(drop) or @drops.has(drop) }
    invariant every drop in released { (old @drops).has(drop) and is_released(drop) }
    invariant every drop in @drops { (old @drops).has(drop) }

    if is_released(@drops[index]) { released.push(@lift(index)) }
  }

  released
}

// The same, but quicker, for drops that are all known to have their centers in one area.
pub fn Beads.release_in(edit self, area: Area, is_released: pure fn(Drop) -> Bool) -> List<Drop> {
  claim @water() + total_size(result) == old @water()
  claim every drop in old @drops { result.has(drop) or @drops.has(drop) }
  claim every drop in result { (old @drops).has(drop) and is_released(drop) }
  claim every drop in @drops {
    (old @drops).has(drop) and if area.has(drop.center) { not is_released(drop) }
  }

  claim @drops.size + result.size == old @drops.size
  claim if result.is_empty() { @drops == old @drops }

  var released = List<Drop>()
  while @find_in(area, is_released) is some(index) {
    invariant every drop in old @drops { released.has(drop) or @drops.has(drop) }
    invariant every drop in released { (old @drops).has(drop) and is_released(drop) }
    invariant every drop in @drops { (old @drops).has(drop) }

    released.push(@lift(index))
  }

  released
}

fn Beads.find_in(self, area: Area, is_wanted: pure fn(Drop) -> Bool) -> Int? {
  claim match result {
    some(index) => 0 <= index < @drops.size and is_wanted(@drops[index])
    none => every drop in @drops {
      if area.has(drop.center) { not is_wanted(drop) }
    }
  }

  @grid.find(area, index => is_wanted(@drops[index]))
}

fn Beads.lift(edit self, index: Int) -> Drop {
  require 0 <= index < @drops.size
  claim result == old @drops[index] and @water() + result.size == old @water()
  claim every other in @drops { (old @drops).has(other) and other != result }
  claim every other in old @drops { @drops.has(other) or other == result }

  // The last drop takes this one's number.
  last = @drops.size - 1
  @grid.remove(index, @drops[index].center)
  if index < last {
    @grid.remove(last, @drops[last].center)
    @grid.add(index, @drops[last].center)
  }

  @drops.swap_remove(index)
}

fn Beads.hang(edit self, drop: Drop, edit fallen: List<Drop>) {
  proved require every other in @drops { not are_touching(other, drop) }
  claim is_hung(old @drops, drop, @drops)
  claim fallen == if drop.size > heaviest { old fallen + [drop] } else { old fallen }

  if drop.is_too_heavy() {
    fallen.push(drop)
  } else {
    @grid.add(@drops.size, drop.center)
    @drops.push(drop)
  }
}
