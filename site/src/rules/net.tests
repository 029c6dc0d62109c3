import random
import ./helpers { Spot, line, net_of, point }

fn is_fully_knotted(woven: Net) -> Bool {
  woven.threads.all(a => woven.threads.all(b => a.crossing(b) is none))
    and Set.of(woven.threads).size == woven.threads.size
}

test "crossing threads are knotted together" {
  woven = net_of([line(0, 0, 20, 20), line(20, 0, 0, 20)])
  expect woven.threads.size == 4
  expect woven.threads.all(thread => thread.ends_at(point(10, 10)))
}

test "a thread that ends on another is knotted to it, whichever came first" {
  (long, short) = (line(0, 0, 20, 20), line(10, 10, 10, 30))
  expect net_of([long, short]).threads.count(thread => thread.ends_at(point(10, 10))) == 3
  expect net_of([short, long]).threads.count(thread => thread.ends_at(point(10, 10))) == 3
}

test "stringing along a thread doesn't double it" {
  expect net_of([line(5, 0, 5, 30), line(5, 10, 5, 50), line(5, 0, 5, 30)]).length() == 50_000
}

test "a thread stays inside the frame" {
  expect net_of([line(5, -40, 5, 90)]).threads == [line(5, 0, 5, 62)]
}

test "no two threads cross without a knot" (strokes: List<(Spot, Spot)>) {
  var woven = Net()
  for (from, to) in strokes { _ = woven.string(from.point(), to.point()) }
  expect is_fully_knotted(woven)
}

test "scribbling leaves a sound net, in a small patch or a large one" {
  patch = each(400, 3000, 60_000)
  var woven = Net(), rng = random.new(1)
  for _ in 0..120 {
    from = Point { x: rng.below(patch), y: rng.below(patch) }
    _ = woven.string(from, Point { x: rng.below(patch), y: rng.below(patch) })
  }

  expect is_fully_knotted(woven)
  expect 0 < woven.threads.size <= 1500
}

test "the spool runs out after 80 meters" {
  var woven = net_of(List.filled_by(80, x => line(x, 0, x, 50)))
  expect not woven.string(point(100, 0), point(100, 1))
}

test "a cut removes only the pieces that it crosses" {
  var woven = net_of([line(0, 0, 20, 20), line(20, 0, 0, 20)])
  woven.cut(point(0, 15), point(40, 15), 500)
  expect Set.of(woven.threads) == Set.of([line(0, 0, 10, 10), line(20, 0, 10, 10)])
  woven.cut(point(5, 5), point(5, 5), 500)
  expect woven.threads == [line(20, 0, 10, 10)]
}

test "an end snaps to a knot, the frame or a thread" {
  woven = net_of([line(30, 10, 30, 50)])
  expect woven.snap(point(31, 11), 2000) == point(30, 10)
  expect woven.snap(point(31, 30), 2000) == point(30, 30)
  expect woven.snap(point(119, 30), 2000) == point(120, 30)
  expect woven.snap(point(70, 1), 2000) == point(70, 0)
  expect woven.snap(point(70, 61), 2000) == point(70, 62)
  expect woven.snap(point(70, 30), 2000) == point(70, 30)
}
