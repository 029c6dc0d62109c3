import math
import random
import ./frame { height, width }
import ./helpers {
  Sketch, Spot, aim, are_well_apart, expect_to_follow, full_net, journey, line, missing_knot,
  near_knots, net_from, net_of, point, string_faithfully,
}

test "crossing threads are knotted together" {
  woven = net_of([line(0, 0, 20, 20), line(20, 0, 0, 20)])
  expect woven.threads.size == 4
  expect woven.threads.all(thread => thread.ends_at(point(10, 10)))
}

test "a thread that ends on another is knotted to it, whichever came first" {
  (long, short) = (line(0, 0, 20, 20), line(10, 10, 10, 30))
  expect net_of([long, short]).threads.count(thread => thread.ends_at(point(10, 10))) == 3
  expect net_of([short, long]).threads.count(thread => thread.ends_at(point(10, 10))) == 3
}

test "two ends become one knot if they're within 6 mm, and no farther" {
  (miss, is_moved) = (each(1, 300, 301), each(false, true))
  end = Point { x: 10_000 + miss, y: 20_000 }
  var woven = net_of([line(10, 0, 10, 20)])
  expect woven.string(if is_moved { point(50, 20) } else { end }, point(30, 40))
  if is_moved {
    woven = woven.after(aim(woven, point(50, 20), end)) else panic("that has room")
  }

  expect woven.threads.size == 2
  expect woven.threads.count(thread => thread.ends_at(point(10, 20)))
    == if miss <= 300 { 2 } else { 1 }
}

test "a stroke of 6 mm or less adds nothing" {
  length = each(1, 300, 301)
  stroke = Thread.between(point(0, 0), Point { x: 0, y: length }) else panic("no length")
  expect net_of([stroke]).threads.size == if length <= 300 { 0 } else { 1 }
}

test "a thread that's been bent still takes in an end that misses it by 3 mm" {
  // The first spur overshoots, and so draws the upright 280 units aside.
  var woven = net_of([line(10, 0, 10, 40)])
  (first, second) = (Point { x: 10_280, y: 20_000 }, Point { x: 10_400, y: 22_000 })
  expect woven.string(point(0, 20), first) and woven.string(point(30, 22), second)
  for end in [first, second] {
    expect woven.threads.count(thread => thread.ends_at(end)) == 3
  }
}

test "stringing along a thread doesn't double it" {
  expect net_of([line(5, 0, 5, 30), line(5, 10, 5, 50), line(5, 0, 5, 30)]).length() == 50_000
}

test "either end of a thread is knotted to another that's within 150 units, and no farther" {
  (miss, far_end) = (each(0, 150, 151), each(point(30, 0), point(30, 10), point(30, 20)))
  end = Point { x: 10_000 + miss, y: 10_000 }
  (upright, spur) = (line(10, 0, 10, 20), Thread.between(end, far_end) else panic("no length"))
  woven = net_of(each([upright, spur], [spur, upright]))
  expect woven.threads.count(thread => thread.ends_at(end)) == if miss <= 150 { 3 } else { 1 }
}

test "threads that partly overlap share one piece, at any slope" {
  (x, y) = each((0, 1), (1, 0), (3, 2), (-1, 1))
  marks = [0, 7, 11, 20].map(k => point(30 + k * x, k * y))
  var woven = Net()
  for (from, to) in each([(0, 2), (1, 3)], [(3, 1), (2, 0)], [(0, 3), (1, 2)], [(1, 2), (0, 3)]) {
    expect woven.string(marks[from], marks[to])
  }

  expect woven.threads.size == 3
  for k in 0..3 {
    expect woven.threads.any(piece => piece.top == marks[k] and piece.bottom == marks[k + 1])
  }
}

test "a thread stays inside the frame" {
  expect net_of([line(5, -40, 5, 90)]).threads == [line(5, 0, 5, 62)]
}

test "no two threads meet without a knot, and no two knots nearly meet" (
  strokes: List<(Spot, Spot)>,
) {
  var woven = Net()
  for (from, to) in strokes { _ = woven.string(from.point(), to.point()) }
  expect missing_knot(woven) is none
  expect near_knots(woven) is none
}

// With no nudges, threads often lie exactly along each other, or end exactly on each other. On the
// smallest grids, rounding moves a crossing as far as the next peg.
test "threads between pegs are knotted, on a grid of any size" (strokes: List<(Spot, Spot)>) {
  for spacing in [1, 7, 100, 10_000] {
    var woven = Net()
    for (from, to) in strokes { _ = woven.string(from.peg(spacing), to.peg(spacing)) }

    expect missing_knot(woven) is none
  }
}

test "scribbling leaves a sound net, in a small patch or a large one" {
  patch = each(400, 3000, 60_000)
  var woven = Net(), rng = random.new(1)
  for _ in 0..120 {
    from = Point { x: rng.below(patch), y: rng.below(patch) }
    _ = woven.string(from, Point { x: rng.below(patch), y: rng.below(patch) })
  }

  expect missing_knot(woven) is none and near_knots(woven) is none
  expect 0 < woven.threads.size <= 1500
}

test "stringing keeps all of the stroke and the old net" (strokes: List<(Spot, Spot)>) {
  var woven = Net()
  for (from, to) in strokes {
    if woven.length() > 75 * meter or woven.threads.size > 1200 { woven = Net() }
    string_faithfully(edit woven, inside_frame(from.point()), inside_frame(to.point()))
  }
}

test "a stroke that leaves a row of knots at a slight angle isn't drawn along it" {
  var woven = net_of([line(0, 10, 60, 10)] + List.filled_by(60, x => line(x, 0, x, 10)))
  string_faithfully(edit woven, point(0, 10), point(120, each(11..=30)), bend: 300)
  expect missing_knot(woven) is none
}

test "threads that are strung almost side by side don't lead each other astray" {
  var woven = Net(), rng = random.new(each(0..6))
  for _ in 0..60 {
    from = Point { x: rng.below(100_000), y: rng.below(1000) }
    string_faithfully(edit woven, from, Point { x: rng.below(100_000), y: rng.below(1000) })
  }

  expect missing_knot(woven) is none
}

// A stroke that's aimed at the middle of the frame, and misses it by `aside` units.
fn aimed(degrees: Int, aside: Int) -> Thread {
  angle = F64(degrees) * math.tau / 360
  ends = [-25_000.0, 25_000].map(out => Point {
    x: (60_000 + out * angle.sin() + F64(aside) * angle.cos()).to_int_clamped(0, width),
    y: (30_000 + out * angle.cos() - F64(aside) * angle.sin()).to_int_clamped(0, height),
  })

  Thread.between(ends[0], ends[1]) else panic("no length")
}

test "three strokes that cross within 6 mm make one knot, where water keeps to the upright" (
  seed: u16,
) {
  var rng = random.new(seed)
  upright = aimed(0, 0)
  left = aimed(10 + rng.below(70), rng.below(201) - 100)
  right = aimed(-10 - rng.below(70), rng.below(201) - 100)
  crossings = [upright.crossing(left), upright.crossing(right), left.crossing(right)].map(
    place => place else panic("they all cross")
  )
  if not crossings.all(a => crossings.all(b => a.is_within(295, b))) { return }

  var strokes = [upright, left, right]
  rng.shuffle(edit strokes)
  woven = net_of(strokes)
  top = woven.nearest_thread(upright.top, 0) else panic("the upright is there")
  expect woven.threads.size == 6
    and journey(woven, top, 0, 56).threads.any(thread => thread.bottom == upright.bottom)
}

test "drawing again over a stroke that a knot has bent adds nothing" (seed: u16) {
  var rng = random.new(seed)
  strokes = List.filled_by(3, k => aimed(60 * k + rng.below(40), rng.below(601) - 300))
  woven = net_of(strokes)
  for stroke in strokes { expect net_of(strokes + [stroke]).is_same_as(woven) }
}

// Each stroke is judged as it was drawn, so bends that add up would show.
test "a star bends no stroke by over 1 cm, nor a tangle of them by over 1.6" (seed: u16) {
  set_time_limit(2m)
  var rng = random.new(seed)
  for (arms, bend) in [(3, 500.0), (4, 500), (9, 800), (20, 800)] {
    strokes = List.filled_by(arms, _ => aimed(rng.below(180), rng.below(801) - 400))
    woven = net_of(strokes)
    expect missing_knot(woven) is none and near_knots(woven) is none
    expect_to_follow(woven, strokes, bend: bend)
  }
}

test "the spool runs out after 80 meters" {
  var woven = net_of(List.filled_by(80, x => line(x, 0, x, 50)))
  expect not woven.string(point(100, 0), point(100, 1))
}

test "a net takes neither one unit nor one piece over its limits" {
  var woven = full_net()
  woven.cut(point(2, 0), point(2, 0), 10)
  (before, room) = (copy woven, 4_000_000 - woven.length())
  expect not woven.string(point(2, 0), Point { x: 2000, y: room + 1 })

  // This is short enough, but would split the row that it ends on.
  expect not woven.string(Point { x: 13_500, y: 7000 }, Point { x: 13_500, y: 7350 })
  expect woven == before
  expect woven.string(point(2, 0), Point { x: 2000, y: room })
}

test "a cut removes only the pieces that it crosses" {
  var woven = net_of([line(0, 0, 20, 20), line(20, 0, 0, 20)])
  woven.cut(point(0, 15), point(40, 15), 500)
  expect Set.of(woven.threads) == Set.of([line(0, 0, 10, 10), line(20, 0, 10, 10)])
  woven.cut(point(5, 5), point(5, 5), 500)
  expect woven.threads == [line(20, 0, 10, 10)]
}

test "a slash that goes exactly through a knot cuts the threads there" {
  var woven = net_of([line(10, 0, 30, 20), line(30, 0, 10, 20), line(50, 0, 50, 20)])
  woven.cut(point(0, 10), point(40, 10), 500)
  expect woven.threads == [line(50, 0, 50, 20)]
}

test "the nearest knot, bend or loose end is found if it's within reach" {
  woven =
    net_of([line(10, 0, 10, 20), line(10, 20, 13, 20), line(40, 5, 50, 15), line(50, 5, 40, 15)])
  expect woven.nearest_knot(point(44, 10), 2000) == point(45, 10)
  expect woven.nearest_knot(point(11, 20), 2000) == point(10, 20)
  expect woven.nearest_knot(point(12, 20), 2000) == point(13, 20)
  expect woven.nearest_knot(point(10, -2), 2000) == point(10, 0)
  expect woven.nearest_knot(point(10, -2), 1999) is none
  expect woven.nearest_knot(point(10, 10), 2000) is none
  expect Net().nearest_knot(point(10, 10), 2000) is none
}

test "of knots that are equally near, the highest is found, and then the leftmost" {
  (left, right, high) = (line(0, 20, 19, 20), line(21, 20, 40, 20), line(20, 0, 20, 19))
  expect net_of(each([left, right], [right, left])).nearest_knot(point(20, 20), 2000)
    == point(19, 20)
  expect net_of(each([left, high], [high, left])).nearest_knot(point(20, 20), 2000) == point(20, 19)
}

test "nets are the same if they have the same pieces, in whatever order they were strung" {
  (left, right, across) = (line(10, 0, 10, 60), line(30, 0, 30, 60), line(0, 20, 40, 20))
  (woven, backward) = (net_of([left, right, across]), net_of([across, right, left]))
  expect woven != backward and woven.in_order() == backward.in_order()
  expect woven.is_same_as(backward) and not woven.is_same_as(net_of([left, right]))

  // These look alike, but one has a knot in the middle.
  expect not net_of([left]).is_same_as(net_of([line(10, 0, 10, 30), line(10, 30, 10, 60)]))
}

// In the low band, strokes cross at slight angles, where rounding moves a crossing the farthest.
test "strokes that are 2 cm apart make the same net in any order, from either end" (seed: u16) {
  set_time_limit(2m)
  var rng = random.new(seed)
  for (across, down) in [(width, height), (width, 6000), (20_000, 20_000)] {
    var strokes = List<Thread>()
    for _ in 0..40 {
      ends = List.filled_by(2, _ => Point { x: rng.below(across), y: rng.below(down) })
      stroke = Thread.between(ends[0], ends[1]) else continue
      if are_well_apart(strokes + [stroke]) { strokes.push(stroke) }
    }

    woven = net_of(strokes)
    rng.shuffle(edit strokes)
    var again = Net()
    for stroke in strokes { expect again.string(stroke.bottom, stroke.top) }
    expect again.is_same_as(woven)
  }
}

test "any shuffle of a net's pieces is put in the same order" (strokes: Sketch, seed: u8) {
  woven = net_from(strokes)
  var shuffled = copy woven, rng = random.new(seed)
  rng.shuffle(edit shuffled.threads)
  expect shuffled.in_order() == woven.in_order()
  expect Set.of(woven.in_order().threads) == Set.of(woven.threads)
}
