import ./helpers { aim, Spot, line, move_if_room, net_of, point, soak }
import ./thread { Thread }

fn Collector.run(edit self, steps: Int) {
  for _ in 0..steps { _ = @step() }
}

test "water goes from the thread through the air to the jar below" {
  var collector = Collector(net_of([line(36, 10, 40, 10)]))
  soak(edit collector, 0, 2000, 60)
  expect collector.ledger() == Ledger { caught: 60, on_threads: 60 }
  collector.run(10)
  expect collector.ledger() == Ledger { caught: 60, falling: 60 }
  collector.run(100)
  expect collector.ledger() == Ledger { caught: 60, in_jars: 60 }
  expect collector.jars.map(jar => jar.water) == [0, 60, 0, 0, 0]
}

test "a thread that ends between two jars spills its water" {
  var collector = Collector(net_of([line(36, 0, 43, 30), line(70, 0, 79, 30)]))
  soak(edit collector, 0, 2000, 60)
  soak(edit collector, 1, 2000, 70)
  collector.run(600)
  expect collector.ledger() == Ledger { caught: 130, in_jars: 70, spilled: 60 }
  expect collector.jars[3].water == 70
}

test "a drop stays put when its thread is knotted, and falls when it's cut" {
  var collector = Collector(net_of([line(36, 0, 36, 40)]))
  soak(edit collector, 0, 10_000, 3)
  soak(edit collector, 0, 30_000, 5)
  collector.restring(net_of([line(36, 0, 36, 40), line(30, 20, 50, 20)]))
  expect Set.of(collector.beads.drops.map(drop => drop.center))
    == Set.of([point(36, 10), point(36, 30)])

  collector.restring(net_of([line(36, 0, 36, 20)]))
  expect collector.ledger() == Ledger { caught: 8, on_threads: 3, falling: 5 }
}

test "a running drop takes a steeper thread that was strung after it set off" {
  var collector = Collector(net_of([line(0, 0, 60, 60)]))
  soak(edit collector, 0, 2000, 60)
  collector.run(30)
  collector.restring(net_of([line(0, 0, 60, 60), line(36, 20, 36, 60)]))
  collector.run(900)
  expect collector.jars.map(jar => jar.water) == [0, 60, 0, 0, 0]
}

test "a shake frees only the drops within reach" {
  var collector = Collector(net_of([line(0, 10, 100, 10)]))
  soak(edit collector, 0, 10_000, 3)
  soak(edit collector, 0, 30_000, 5)
  collector.shake(point(12, 12), 5000)
  expect collector.ledger() == Ledger { caught: 8, on_threads: 5, falling: 3 }
}

// Nothing slides uphill, so with no more fog there comes a step that changes nothing.
fn Collector.settle(edit self) {
  loop {
    before = copy self
    _ = @step()
    if self == before { return }
  }
}

test "a drip that lands where it can't slide drips again" {
  var collector = Collector(net_of([line(30, 10, 40, 10), line(30, 30, 40, 30)]))
  soak(edit collector, 0, 6000, 60)
  collector.settle()
  expect collector.ledger() == Ledger { caught: 60, in_jars: 60 }
}

type Action =
  | string(Spot, Spot)
  | cut(Spot, Spot)
  | move(Spot, Spot)
  | soak(Spot, u8)
  | shake(Spot)
  | wait(u8)

type Visit = List<Action> where it.size <= 12

fn Collector.perform(edit self, action: Action) {
  var woven = copy @net
  match action {
    :string(from, to) => _ = woven.string(from.point(), to.point())
    :cut(from, to) => woven.cut(from.point(), to.point(), 500)
    :move(near, to) => {
      thread = woven.nearest_thread(near.point(), 200_000) else return
      move_if_room(edit self, aim(woven, thread.bottom, to.point()))
      return
    }
    :soak(spot, droplets) => for index, thread in woven.threads {
      soak(edit self, index, thread.nearest_along(spot.point()), droplets)
    }
    :shake(spot) => @shake(spot.point(), 9000)
    :wait(steps) => @run(steps)
  }

  @restring(woven)
}

test "whatever a visitor does, drops hang on real threads and all come to rest" (actions: Visit) {
  set_time_limit(2m)
  var collector = Collector(net_of([line(0, 0, 60, 60), line(120, 0, 40, 40)]))
  for action in actions {
    collector.perform(action)
    expect collector.beads.drops.all(drop => collector.net.threads.has(drop.thread))
  }

  collector.settle()
  expect collector.beads.drops.all(
    drop => collector.net.threads.has(drop.thread) and drop.size < 56
  )
}

fn Collector.drip(edit self, times: Int) {
  for _ in 0..times {
    soak(edit self, 0, 2000, 100)
    @run(1)
  }
}

test "a full jar pours all of its water out, misses what falls meanwhile, and then fills again" {
  var collector = Collector(net_of([line(36, 60, 40, 60)]))
  collector.drip(59)
  collector.run(300)
  expect collector.ledger() == Ledger { caught: 5900, in_jars: 5900 }
  collector.drip(3)
  collector.run(300)
  expect collector.ledger() == Ledger { caught: 6200, spilled: 6200 }
  collector.drip(1)
  collector.run(60)
  expect collector.ledger().in_jars == 100
}

test "a lower thread or knot catches a drip and leads it on, but lets a heavy drop go by" {
  var collector =
    Collector(net_of([line(46, 5, 50, 5), line(54, 20, 48, 30), line(48, 30, 36, 50)]))
  along = each(2000, 3000)
  soak(edit collector, 0, along, 60)
  collector.run(900)
  soak(edit collector, 0, along, 131)
  collector.run(900)
  expect collector.ledger() == Ledger { caught: 191, in_jars: 60, spilled: 131 }
}

// The drip starts over the second jar, and the thread below it leads to the third.
test "a thread catches a drip that has only just let go" {
  tip = Point { x: 36_000, y: 40_000 - each(300, 1000, 1500, 5000) }
  upright = Thread.between(point(36, 10), tip) else panic("no length")
  var collector = Collector(net_of([upright, line(30, 37, 60, 52)]))
  soak(edit collector, 0, 2000, 60)
  collector.settle()
  expect collector.jars.map(jar => jar.water) == [0, 0, 60, 0, 0]
}

test "an upright thread catches a drip on its top, which then sweeps up the drops on it" {
  var collector = Collector(net_of([line(36, 0, 36, 20), line(36, 25, 36, 60)]))
  soak(edit collector, 1, 9000, 5)
  soak(edit collector, 0, 2000, 60)
  collector.settle()
  expect collector.ledger() == Ledger { caught: 65, in_jars: 65 }
}

fn Collector.levels(self) -> List<Int> { @jars.map(jar => jar.water) }

// The drop of 125 slides into the 8, which makes it too heavy for the thread.
fn overload_an_upright(x: Int) -> Collector {
  var collector = Collector(net_of([line(x, 0, x, 62)]))
  for (centimeters, droplets) in [(10, 125), (20, 8), (50, 3), (80, 5), (120, 9)] {
    soak(edit collector, 0, centimeters * 500, droplets)
  }

  collector.settle()
  collector
}

test "a drop that gets too heavy for an upright thread sweeps it dry, into the jar below" {
  collector = overload_an_upright(60)
  expect collector.ledger() == Ledger { caught: 150, in_jars: 150 }
  expect collector.levels() == [0, 0, 150, 0, 0]
}

test "what a heavy drop sweeps up between two jars is spilled" {
  expect overload_an_upright(48).ledger() == Ledger { caught: 150, spilled: 150 }
}

// One drop falls from the top of the frame, over the center of the middle jar. The other hangs on a
// level thread a meter below, `aside` units from its line. A millimeter is 50 units.
fn fall_toward(falling: Int, hanging: Int, aside: Int) -> Collector {
  var collector = Collector(net_of([line(58, 0, 62, 0), line(50, 50, 70, 50)]))
  soak(edit collector, 1, 10_000 + aside, hanging)
  soak(edit collector, 0, 2000, falling)
  collector.shake(point(60, 0), 0)
  collector.settle()
  collector
}

fn Collector.hanging(self) -> List<(Int, Int, Int)> {
  @beads.drops.map(drop => (drop.center.x, drop.center.y, Int(drop.size)))
}

test "a heavy drop swallows one that's narrower than a step of its fall" {
  collector = fall_toward(131, 1, 0)
  expect collector.ledger() == Ledger { caught: 132, in_jars: 132 }
  expect collector.levels() == [0, 0, 132, 0, 0]
}

// The radius of 4 droplets is 309 units.
test "a heavy drop swallows one that its center goes through, even at the very edge" {
  collector = fall_toward(131, 4, each(300, -300, 309, -309))
  expect collector.levels() == [0, 0, 135, 0, 0] and collector.hanging().is_empty()
}

test "a heavy drop leaves one that it only brushes" {
  aside = each(350, -350, 310, -310)
  collector = fall_toward(131, 4, aside)
  expect collector.levels() == [0, 0, 131, 0, 0]
  expect collector.hanging() == [(60_000 + aside, 50_000, 4)]
}

test "a light drop joins the one that it lands on, which stays in its place" {
  collector = fall_toward(10, 40, 200)
  expect collector.ledger() == Ledger { caught: 50, on_threads: 50 }
  expect collector.hanging() == [(60_200, 50_000, 50)]
}

test "a falling drop of 130 swallows none that it passes beside a thread" {
  var collector = Collector(net_of([line(58, 0, 62, 0), line(50, 50, 60, 50)]))
  soak(edit collector, 1, 10_000, 4)
  soak(edit collector, 0, 2100, 130)
  collector.settle()
  expect collector.levels() == [0, 0, 130, 0, 0] and collector.hanging() == [(60_000, 50_000, 4)]
}

test "a heavy drop and a light one that fall together don't merge in the air" {
  var collector = Collector(net_of([line(58, 0, 62, 0)]))
  soak(edit collector, 0, 2000, 131)
  soak(edit collector, 0, 2000, 10)
  collector.shake(point(60, 0), 0)
  collector.run(60)
  expect collector.falling.map(drop => Int(drop.size)).sorted() == [10, 131]
  expect collector.falling[0].at == collector.falling[1].at
}

// The two fall side by side, so the light one lands in the step in which the heavy one goes by.
test "a heavy drop sweeps up a drip that has only just landed, whichever let go first" {
  var collector = Collector(net_of([line(58, 0, 62, 0), line(50, 50, 70, 50)]))
  for droplets in each([1, 131], [131, 1]) {
    soak(edit collector, 0, 2000, droplets)
    collector.shake(point(60, 0), 0)
  }

  collector.settle()
  expect collector.ledger() == Ledger { caught: 132, in_jars: 132 }
}

test "a drop that passes the bottom of a jar which is swinging back is spilled" {
  var collector = Collector(net_of([line(56, 60, 64, 60)]))
  soak(edit collector, 0, 6000, 20)
  collector.drip(60)
  while collector.jars[2].tilt < jars.full_tilt { collector.run(1) }
  expect collector.ledger() == Ledger { caught: 6020, on_threads: 20, spilled: 6000 }

  collector.shake(point(60, 60), 9000)
  while collector.falling.any(drop => drop.at.y <= jars.base_y) { collector.run(1) }
  expect collector.jars[2].tilt > 0 and not collector.jars[2].is_pouring
  collector.settle()
  expect collector.ledger() == Ledger { caught: 6020, spilled: 6020 }
}
