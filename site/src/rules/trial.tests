import ./helpers { line, net_of, point, soak }
import ./thread { Thread }

// A trial with no fog, so that the only water is what a test puts on the threads.
type Bench { collector: Collector, trial: Trial = Trial() }

fn Bench.new(threads: [Thread]) -> Bench { Bench { collector: Collector(net_of(threads)) } }

fn Bench.run(edit self, count: Int) {
  for _ in 0..count { @trial.record(@collector.step().splashes) }
}

// Lets one drop fall from the first thread, and waits for it to come down.
fn Bench.drip(edit self, droplets: Int) {
  soak(edit @collector, 0, 4000, droplets)
  @collector.shake(point(60, 60), 9000)
  while not @collector.falling.is_empty() { @run(1) }
}

fn Bench.parts(self) -> (Int, Int, Int) { (@trial.harvest, @trial.turned_away, @trial.missed) }

fn bench_with_5990() -> Bench {
  var bench = Bench([line(56, 60, 64, 60)])
  for _ in 0..59 { bench.drip(100) }
  bench.drip(90)
  expect bench.collector.jars[2].water == 5990 and bench.parts() == (5990, 0, 0)
  bench
}

test "a jar with 5,990 keeps 10 of a drop of 25 and turns 15 away, and pouring changes neither" {
  var bench = bench_with_5990()
  bench.drip(25)
  expect bench.parts() == (6000, 15, 0)
  bench.run(400)
  expect bench.parts() == (6000, 15, 0) and bench.trial.leaks.is_empty()
  expect bench.collector.ledger().in_jars == 0 and bench.collector.spilled == 6015
}

test "what falls past a tipped jar is turned away, and the jar harvests again once it's upright" {
  var bench = bench_with_5990()
  bench.drip(10)
  bench.drip(40)
  expect bench.parts() == (6000, 40, 0) and bench.trial.leaks.is_empty()
  bench.run(400)
  bench.drip(7)
  expect bench.parts() == (6007, 40, 0)
}

test "a drip that's caught and led astray leaks at the loose end, and not where it first let go" {
  var bench = Bench([line(34, 10, 38, 10), line(28, 20, 48, 40)])
  soak(edit bench.collector, 0, 2000, 56)
  bench.run(900)
  expect bench.parts() == (0, 0, 56)
  expect bench.trial.leaks == Map.of([point(48, 40)], place => (place, 56))

  soak(edit bench.collector, 0, 2000, 60)
  bench.run(900)
  expect bench.trial.leaks == Map.of([point(48, 40)], place => (place, 116))
}

test "what a heavy drop sweeps up leaks where that drop let go" {
  var bench = Bench([line(46, 5, 50, 5), line(40, 30, 56, 30)])
  soak(edit bench.collector, 1, 8000, 9)
  soak(edit bench.collector, 0, 2000, 131)
  bench.run(200)
  expect bench.parts() == (0, 0, 140)
  expect bench.trial.leaks == Map.of([point(48, 5)], place => (place, 140))
}

test "a drop at the very edge of a jar's mouth is harvested, and one just past it is missed" {
  var bench = Bench([line(60, 50, 70, 50)])
  for (along, droplets) in [(6000, 60), (6001, 70)] {
    soak(edit bench.collector, 0, along, droplets)
    bench.run(100)
  }

  expect bench.parts() == (60, 0, 70)
}

test "an outcome has the water that's still on threads or falling" {
  var bench = Bench([line(30, 10, 50, 10)])
  for (along, droplets) in [(6000, 60), (18_000, 70), (12_000, 5)] {
    soak(edit bench.collector, 0, along, droplets)
  }

  bench.run(200)
  soak(edit bench.collector, 0, 6000, 80)
  bench.run(5)
  outcome = bench.trial.outcome(bench.collector)
  expect (outcome.caught, outcome.on_threads, outcome.falling) == (215, 5, 80)
  expect (outcome.harvest, outcome.turned_away, outcome.missed) == (60, 0, 70)
}

test "leaks within 1.5 cm of a larger one are marked with it" {
  var bench = Bench([line(44, 10, 52, 10)])
  for (along, droplets) in [(3250, 60), (4000, 100), (4751, 70)] {
    soak(edit bench.collector, 0, along, droplets)
    bench.run(200)
  }

  expect bench.trial.outcome(bench.collector).places() == [
    Leak { at: point(48, 10), droplets: 160 },
    Leak { at: Point { x: 48_751, y: 10_000 }, droplets: 70 },
  ]
}
