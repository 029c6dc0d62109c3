import random
import ./helpers {
  Sketch, Spot, expect_to_follow, full_net, line, missing_knot, net_from, net_of, point,
}
import ./net { Net }

fn move(x1: Int, y1: Int, x2: Int, y2: Int) -> Move {
  Move { from: point(x1, y1), to: point(x2, y2) }
}

fn pieces_after(threads: [Thread], made: Move) -> Set<Thread> {
  Set.of(net_of(threads).after(made)?.threads else panic("the net is full"))
}

test "each piece at a knot runs from its other end to the new place, and the rest stay" {
  fork = [line(45, 10, 60, 30), line(75, 10, 60, 30), line(60, 30, 60, 62), line(5, 0, 5, 20)]
  expect pieces_after(fork, move(60, 30, 60, 18))
    == Set.of([line(45, 10, 60, 18), line(75, 10, 60, 18), line(60, 18, 60, 62), line(5, 0, 5, 20)])
}

test "a moved piece is knotted to one that it crosses or ends on" {
  (short, upright) = (line(10, 20, 20, 20), line(30, 0, 30, 40))
  halves = [line(10, 20, 30, 20), line(30, 0, 30, 20), line(30, 20, 30, 40)]
  expect pieces_after([short, upright], move(20, 20, 30, 20)) == Set.of(halves)
  expect pieces_after([short, upright], move(20, 20, 50, 20))
    == Set.of(halves[..] + [line(30, 20, 50, 20)])
}

test "pieces that are moved onto each other aren't doubled" {
  expect pieces_after([line(10, 20, 30, 40), line(20, 20, 30, 40)], move(30, 40, 50, 20))
    == Set.of([line(10, 20, 20, 20), line(20, 20, 50, 20)])
}

test "a piece that's left with no length is gone" {
  bend = [line(10, 10, 20, 30), line(20, 30, 40, 30)]
  expect pieces_after(bend, move(20, 30, 10, 10)) == Set.of([line(10, 10, 40, 30)])
  expect pieces_after(bend[..1], move(20, 30, 10, 10)).is_empty()
}

fn tip_of_stub(woven: Net, x: Int) -> Point {
  woven.nearest_thread(point(x, 0), 0)?.bottom else panic("there's a stub there")
}

test "a move may use the last unit and the last piece, and no more" {
  var woven = full_net()
  from = tip_of_stub(woven, 2)
  expect woven.after(Move { from, to: Point { x: 2000 + from.y, y: 0 } })?.length() == 4_000_000
  expect woven.after(Move { from, to: Point { ..from, y: from.y + 1 } }) is none

  // With some stubs shortened, both of these are short enough, but the second would split a stub.
  for x in 20..40 by 2 {
    shorter = Move { from: tip_of_stub(woven, x), to: Point { x: x * 1000, y: 10 } }
    woven = woven.after(shorter) else panic("that takes no more room")
  }

  expect woven.after(Move { from, to: Point { x: 3700, y: 250 } }) is not none
  expect woven.after(Move { from, to: Point { x: 4000, y: 250 } }) is none
}

// The pieces with their ends put in the new place, and no knots tied.
fn wanted_after(woven: Net, made: Move) -> List<Thread> {
  woven.threads.filter_map(thread => {
    ends = [thread.top, thread.bottom].map(end => if end == made.from { made.to } else { end })
    Thread.between(ends[0], ends[1])
  })
}

fn pick_knot(woven: Net, edit rng: random.Rng) -> Point? {
  if woven.threads.is_empty() { return none }
  thread = woven.threads[rng.below(woven.threads.size)]
  if rng.below(2) == 0 { thread.top } else { thread.bottom }
}

type Spots = List<Spot> where it.size <= 6

test "moves leave a sound net, of just the pieces that were wanted" (
  strokes: Sketch,
  places: Spots,
  seed: u8,
) {
  var woven = net_from(strokes), rng = random.new(seed)
  for place in places {
    made = Move { from: pick_knot(woven, edit rng) else return, to: place.point() }
    wanted = wanted_after(woven, made)
    woven = woven.after(made) else panic("a small net has room")
    expect missing_knot(woven) is none
    expect_to_follow(woven, wanted)
  }
}
