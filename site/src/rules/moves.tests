import random
import ./collector { Collector, Ledger }
import ./helpers {
  Sketch, Spot, aim, expect_to_follow, full_net, line, missing_knot, move_if_room, near_knots,
  net_from, net_of, point, soak,
}

fn move(x1: Int, y1: Int, x2: Int, y2: Int) -> Move {
  Move { from: point(x1, y1), to: point(x2, y2) }
}

fn pieces_after(threads: [Thread], made: Move) -> Set<Thread> {
  Set.of(net_of(threads).after(made)?.threads else panic("the net is full"))
}

test "each piece at a knot runs from its other end to the new place, and the rest stay" {
  fork = [line(45, 10, 60, 30), line(75, 10, 60, 30), line(60, 30, 60, 62), line(5, 0, 5, 20)]
  expect pieces_after(fork, move(60, 30, 60, 18))
    == Set.of([line(45, 10, 60, 18), line(75, 10, 60, 18), line(60, 18, 60, 62), line(5, 0, 5, 20)])
}

test "a moved piece is knotted to one that it crosses or ends on" {
  (short, upright) = (line(10, 20, 20, 20), line(30, 0, 30, 40))
  halves = [line(10, 20, 30, 20), line(30, 0, 30, 20), line(30, 20, 30, 40)]
  expect pieces_after([short, upright], move(20, 20, 30, 20)) == Set.of(halves)
  expect pieces_after([short, upright], move(20, 20, 50, 20))
    == Set.of(halves[..] + [line(30, 20, 50, 20)])
}

test "pieces that are moved onto each other aren't doubled" {
  expect pieces_after([line(10, 20, 30, 40), line(20, 20, 30, 40)], move(30, 40, 50, 20))
    == Set.of([line(10, 20, 20, 20), line(20, 20, 50, 20)])
}

test "a piece that's left with no length is gone" {
  bend = [line(10, 10, 20, 30), line(20, 30, 40, 30)]
  expect pieces_after(bend, move(20, 30, 10, 10)) == Set.of([line(10, 10, 40, 30)])
  expect pieces_after(bend[..1], move(20, 30, 10, 10)).is_empty()
}

fn tip_of_stub(woven: Net, x: Int) -> Point {
  woven.nearest_thread(point(x, 0), 0)?.bottom else panic("there's a stub there")
}

test "a move may use the last unit and the last piece, and no more" {
  var woven = full_net()
  from = tip_of_stub(woven, 2)
  expect woven.after(Move { from, to: Point { x: 2000 + from.y, y: 0 } })?.length() == 4_000_000
  expect woven.after(Move { from, to: Point { ..from, y: from.y + 1 } }) is none

  // With some stubs shortened, both of these are short enough, but the second would split the one
  // that's made longer.
  for (x, y) in List.filled_by(10, k => (20 + 2 * k, 301)) + [(4, 1000)] {
    resized = Move { from: tip_of_stub(woven, x), to: Point { x: x * 1000, y } }
    woven = woven.after(resized) else panic("there's room for that")
  }

  expect woven.after(Move { from, to: Point { x: 3700, y: 500 } }) is not none
  expect woven.after(Move { from, to: Point { x: 4000, y: 500 } }) is none
}

// The pieces with their ends put in the new place, and no knots tied.
fn wanted_after(woven: Net, made: Move) -> List<Thread> {
  woven.threads.filter_map(thread => {
    ends = [thread.top, thread.bottom].map(end => if end == made.from { made.to } else { end })
    Thread.between(ends[0], ends[1])
  })
}

fn pick_knot(woven: Net, edit rng: random.Rng) -> Point? {
  if woven.threads.is_empty() { return none }
  thread = woven.threads[rng.below(woven.threads.size)]
  if rng.below(2) == 0 { thread.top } else { thread.bottom }
}

type Spots = List<Spot> where it.size <= 6

test "moves leave a sound net, of just the pieces that were wanted" (
  strokes: Sketch,
  places: Spots,
  seed: u8,
) {
  var woven = net_from(strokes), rng = random.new(seed)
  for place in places {
    made = aim(woven, pick_knot(woven, edit rng) else return, place.point())
    wanted = wanted_after(woven, made)
    woven = woven.after(made) else panic("a small net has room")
    expect missing_knot(woven) is none and near_knots(woven) is none
    expect_to_follow(woven, wanted)
  }
}

// ## The water

fn hanging(collector: Collector) -> List<(Point, Int)> {
  collector.beads.drops.map(drop => (drop.center, Int(drop.size))).sorted_by(drop => drop.1)
}

test "drops keep their shares of a stretched thread, and the account is as it was" {
  var collector = Collector(net_of([line(20, 20, 40, 20)]))
  soak(edit collector, 0, 5000, 5)
  soak(edit collector, 0, 15_000, 8)
  move_if_room(edit collector, move(40, 20, 60, 20))
  expect hanging(collector) == [(point(30, 20), 5), (point(50, 20), 8)]
  expect collector.ledger() == Ledger { caught: 13, on_threads: 13 }
}

test "a drop on a thread that's tipped over keeps its share, and then slides to the low end" {
  var collector = Collector(net_of([line(20, 20, 40, 20)]))
  soak(edit collector, 0, 5000, 20)
  move_if_room(edit collector, move(20, 20, 20, 40))
  expect hanging(collector) is [(at, 20)] and at.is_within(2, point(25, 35))
  for _ in 0..600 { _ = collector.step() }
  expect hanging(collector) == [(point(20, 40), 20)]
}

test "a drop isn't joined by one that arrives where it was" {
  drops = [(5000, 5), (10_000, 8)]
  var collector = Collector(net_of([line(20, 20, 40, 20)]))
  for (along, droplets) in each(drops[..], drops.reversed()) {
    soak(edit collector, 0, along, droplets)
  }

  move_if_room(edit collector, move(40, 20, 60, 20))
  expect hanging(collector) == [(point(30, 20), 5), (point(40, 20), 8)]
}

test "a running drop starts again from rest if it's moved, and runs on if it isn't" {
  var collector = Collector(net_of([line(20, 0, 20, 40), line(50, 0, 50, 40)]))
  soak(edit collector, 0, 5000, 30)
  soak(edit collector, 1, 5000, 40)
  for _ in 0..20 { _ = collector.step() }
  running = collector.beads.drops.filter(drop => drop.speed > 0)
  move_if_room(edit collector, move(20, 40, 30, 40))
  expect running.size == 2
  expect collector.beads.drops.filter(drop => drop.speed > 0)
    == running.filter(drop => drop.size == 40)
}

test "drops that a move brings together merge, and fall only if that makes them too heavy" {
  last = each(30, 31)
  var collector = Collector(net_of([line(20, 20, 60, 20)]))
  soak(edit collector, 0, 10_000, 50)
  soak(edit collector, 0, 20_000, 50)
  soak(edit collector, 0, 30_000, last)
  move_if_room(edit collector, move(60, 20, 21, 20))
  expect collector.ledger()
    == if last == 30 {
      Ledger { caught: 130, on_threads: 130 }
    } else {
      Ledger { caught: 131, falling: 131 }
    }
}

test "the water on a piece that's left with no length falls, as if that were cut" {
  var lone = Collector(net_of([line(10, 20, 30, 20)]))
  soak(edit lone, 0, 10_000, 3)
  move_if_room(edit lone, move(30, 20, 10, 20))
  expect lone.ledger() == Ledger { caught: 3, falling: 3 }

  // Here the other piece takes its place, and catches its drop.
  var collector = Collector(net_of([line(10, 20, 30, 20), line(30, 20, 50, 20)]))
  soak(edit collector, 0, 10_000, 3)
  soak(edit collector, 1, 10_000, 5)
  move_if_room(edit collector, move(30, 20, 10, 20))
  expect hanging(collector) == [(point(20, 20), 3), (point(30, 20), 5)]
}

test "where a moved piece crosses another, the drops on both are kept" {
  var collector = Collector(net_of([line(20, 20, 40, 20), line(45, 0, 45, 40)]))
  soak(edit collector, 0, 5000, 5)
  soak(edit collector, 0, 15_000, 8)
  soak(edit collector, 1, 30_000, 9)
  move_if_room(edit collector, move(40, 20, 60, 20))
  expect collector.net.threads.size == 4
  expect hanging(collector) == [(point(30, 20), 5), (point(50, 20), 8), (point(45, 30), 9)]
}

// The piece bends 140 units to take in the upright's tip. The drop's place is 70 from the upright.
test "a drop stays with its own piece when a knot bends that away from it" {
  tip = Point { x: 50_070, y: 20_140 }
  upright = Thread.between(Point { ..tip, y: 0 }, tip) else panic("no length")
  var collector = Collector(net_of([line(20, 20, 40, 20), upright]))
  soak(edit collector, 0, 15_000, 8)
  move_if_room(edit collector, move(40, 20, 60, 20))
  expect collector.beads.drops is [drop] and drop.thread.top == point(20, 20)
  expect (collector.beads.drops[0].center.x - 50_000).abs() <= 2
}

test "a move that has no room leaves the water as it was" {
  var collector = Collector(full_net())
  for index in 0..1500 { collector.catch_droplet(index, 0) }
  before = copy collector
  move_if_room(edit collector, Move { from: tip_of_stub(collector.net, 2), to: point(2, 40) })
  expect collector == before
}

// How far along the way between two points a place is, as a share, and how far it is to one side.
fn share_and_offset(from: Point, to: Point, place: Point) -> (F64, F64) {
  (across, down) = (F64(to.x - from.x), F64(to.y - from.y))
  (x, y, length) = (F64(place.x - from.x), F64(place.y - from.y), across.hypot(down))
  ((x * across + y * down) / length / length, (x * down - y * across).abs() / length)
}

// A millimeter is 50 units. Knots bend a thread by up to 1 cm.
fn expect_shares_kept(woven: Net, made: Move, moved: Net) {
  for piece in woven.threads.filter(thread => thread.ends_at(made.from)) {
    other_end = if piece.top == made.from { piece.bottom } else { piece.top }
    if other_end == made.to { continue }
    length = F64(other_end.distance_squared(made.to)).sqrt()
    for k in 0..=16 {
      along = piece.length * k / 16
      carried = made.carry(Drop(piece, along, 7, speed: 9), moved)
      from_top = F64(along) / F64(piece.length)
      wanted = if piece.top == other_end { from_top } else { 1 - from_top }
      (share, offset) = share_and_offset(other_end, made.to, carried.center)
      expect (share - wanted).abs() * length <= 50 and offset <= 500
      expect moved.threads.has(carried.thread) and carried.size == 7 and carried.speed == 0
    }
  }
}

test "every drop keeps its share to within a millimeter" (strokes: Sketch, to: Spot, seed: u8) {
  var woven = net_from(strokes), rng = random.new(seed)
  made = aim(woven, pick_knot(woven, edit rng) else return, to.point())
  expect_shares_kept(woven, made, woven.after(made) else panic("a small net has room"))
}

test "every drop keeps its share to within a millimeter in a tangle of any size" (seed: u8) {
  set_time_limit(5m)
  for patch in [40, 400, 3000, 10_000, 60_000] {
    var woven = Net(), rng = random.new(seed)
    for _ in 0..30 {
      from = Point { x: rng.below(patch), y: rng.below(patch) }
      expect woven.string(from, Point { x: rng.below(patch), y: rng.below(patch) })
    }

    for _ in 0..10 {
      from = pick_knot(woven, edit rng) else break
      made = aim(woven, from, Point { x: rng.below(patch), y: rng.below(patch) })
      moved = woven.after(made) else panic("this has room")
      expect_shares_kept(woven, made, moved)
      woven = moved
    }
  }
}
