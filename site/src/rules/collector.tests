import ./helpers { line, net_of }

fn Collector.soak(edit self, thread: Int, along: Int, droplets: Int) {
  for _ in 0..droplets { @catch_droplet(thread, along) }
}

fn Collector.run(edit self, steps: Int) {
  for _ in 0..steps { _ = @step() }
}

test "water goes from the thread through the air to the jar below" {
  var collector = Collector(net_of([line(36, 10, 40, 10)]))
  collector.soak(0, 2000, 60)
  expect collector.ledger() == Ledger { caught: 60, on_threads: 60 }
  collector.run(10)
  expect collector.ledger() == Ledger { caught: 60, falling: 60 }
  collector.run(100)
  expect collector.ledger() == Ledger { caught: 60, in_jars: 60 }
  expect collector.jars.map(jar => jar.water) == [0, 60, 0, 0, 0]
}

test "a thread that ends between two jars spills its water" {
  var collector = Collector(net_of([line(36, 0, 43, 30), line(70, 0, 79, 30)]))
  collector.soak(0, 2000, 60)
  collector.soak(1, 2000, 70)
  collector.run(600)
  expect collector.ledger() == Ledger { caught: 130, in_jars: 70, spilled: 60 }
  expect collector.jars[3].water == 70
}
