import ./patterns { Pattern }
import ./rules/helpers { line, net_of }

fn catch_in_a_minute(woven: Net, thickness: F32) -> Int {
  var world = World(woven)
  world.thickness = thickness
  world.run_for(60)
  world.collector.caught
}

test "nothing is caught without both fog and thread" {
  expect catch_in_a_minute(Pattern.harp.weave(), 0) == 0
  expect catch_in_a_minute(Net(), 1) == 0
}

test "twice the fog or twice the thread catches twice the water" {
  one = net_of([line(0, 10, 120, 20)])
  two = net_of([line(0, 10, 120, 20), line(0, 11, 120, 21)])
  usual = catch_in_a_minute(one, 1)
  expect usual > 1000
  expect usual * 18 < catch_in_a_minute(one, 2) * 10 < usual * 22
  expect usual * 18 < catch_in_a_minute(two, 1) * 10 < usual * 22
}

test "the web fills every jar, at different rates" {
  var world = World(Pattern.web.weave())
  world.run_for(50)
  levels = world.collector.jars.map(jar => jar.water).sorted()
  expect levels[0] > 0 and levels[4] > levels[0] * 3 / 2
}
