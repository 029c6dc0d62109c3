import ./helpers { line, point }

type Bench { threads: List<Thread>, beads: Beads = Beads(), fallen: List<Drop> = [] }

fn Bench.put(edit self, thread: Int, along: Int, size: Int) {
  @beads.attach(Drop(@threads[thread], along, size), edit @fallen)
}

fn Bench.run(edit self) {
  for _ in 0..2000 { _ = @beads.step(@threads, edit @fallen) }
}

fn Bench.sizes(self) -> List<Int> { @beads.drops.map(drop => Int(drop.size)).sorted() }

test "a droplet joins the drop that it touches, which stays in its place" {
  var bench = Bench { threads: [line(0, 0, 0, 30)] }
  bench.put(0, 5000, 8)
  bench.put(0, 5400, 1)
  bench.put(0, 9000, 1)
  bench.run()
  expect bench.beads.drops.map(drop => (drop.center, drop.size))
    == [(point(0, 5), 9), (point(0, 9), 1)]
}

test "a drop that lands on a light one isn't drawn through it by a heavy one" {
  var bench = Bench { threads: [line(0, 0, 30, 0)] }
  heavy = (7200, 55)
  light = (5200, 1)
  for (along, size) in each([heavy, light], [light, heavy]) { bench.put(0, along, size) }
  bench.put(0, 5000, 50)
  expect bench.beads.drops.map(drop => (drop.along, drop.size)) == [(7200, 106)]
}

test "a drop that has grown takes in those that it then touches" {
  var bench = Bench { threads: [line(0, 0, 30, 0)] }
  for (along, size) in [(5000, 55), (6600, 1), (7000, 1), (3000, 50)] { bench.put(0, along, size) }
  expect bench.sizes() == [1, 106]
}

test "a running drop swallows those ahead, and leaves those behind" {
  var bench = Bench { threads: [line(0, 0, 0, 30)] }
  for (along, size) in [(1000, 4), (5000, 10), (9000, 1), (20_000, 7)] { bench.put(0, along, size) }
  bench.run()
  expect bench.sizes() == [4, 18]
  expect bench.beads.drops.any(drop => drop.center == point(0, 30) and drop.speed == 0)
}

test "at a knot it swallows what it touches on other threads, and goes the steepest way" {
  var bench = Bench { threads: [line(10, 0, 10, 10), line(10, 10, 40, 20), line(10, 10, 0, 30)] }
  for (thread, along, size) in [(0, 1000, 20), (1, 300, 2), (1, 9000, 3), (2, 9000, 5)] {
    bench.put(thread, along, size)
  }

  bench.run()
  expect bench.sizes() == [3, 27]
  expect bench.beads.drops.any(drop => drop.center == point(0, 30))
}

test "a quick drop merges with a slow one instead of overtaking it" {
  var bench = Bench { threads: [line(0, 0, 0, 60)] }
  bench.put(0, 1000, 100)
  bench.put(0, 6000, 10)
  bench.run()
  expect bench.fallen.map(drop => drop.size) == [110]
}

test "a drop that grows too heavy falls where it is" {
  var bench = Bench { threads: [line(0, 0, 0, 60)] }
  for (along, size) in [(1000, 125), (10_000, 5), (20_000, 1), (30_000, 2)] {
    bench.put(0, along, size)
  }

  bench.run()
  expect bench.sizes() == [2]
  expect bench.fallen is [drop] and drop.size == 131 and 17_000 < drop.along < 20_000
}

test "a drop that can't slide drips at 56 droplets" {
  var bench = Bench { threads: [line(0, 0, 30, 0)] }
  bench.put(0, 5000, 55)
  bench.put(0, 20_000, 56)
  bench.run()
  expect bench.sizes() == [55]
  expect bench.fallen.map(drop => drop.center) == [point(20, 0)]
}
