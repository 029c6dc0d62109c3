// Tests give places in spans, which are 1,000 of the rules' units.
import random
import ./collector { Collector }
import ./moves { Move }
import ./net { Net }
import ./snapping { snap_held }
import ./thread { Point, Thread }

pub fn point(x: Int, y: Int) -> Point { Point { x: x * 1000, y: y * 1000 } }

pub fn line(x1: Int, y1: Int, x2: Int, y2: Int) -> Thread {
  Thread.between(point(x1, y1), point(x2, y2)) else panic("a thread needs two different ends")
}

pub fn net_of(threads: [Thread]) -> Net {
  var woven = Net()
  for thread in threads {
    if not woven.string(thread.top, thread.bottom) { panic("the net is full") }
  }

  woven
}

// A slanted grid, with stubs above it that bring it to exactly 80 meters in 1,500 pieces.
pub fn full_net() -> Net {
  rows = List.filled_by(21, k => line(11, 7 + 2 * k, 111, 21 + 2 * k))
  columns = List.filled_by(33, k => line(12 + 3 * k, 6, 14 + 3 * k, 62))
  var woven = net_of(rows + columns)
  for left in reverse 1..=60 {
    length = (4_000_000 - woven.length()) / left
    expect woven.string(point(2 * left, 0), Point { x: 2000 * left, y: length })
  }

  expect woven.length() == 4_000_000 and woven.threads.size == 1500
  woven
}

// Sixty-four threads, each the full height of the frame, which come to 79 meters.
pub fn uprights() -> Net {
  var woven = Net()
  for x in 900..120_000 by 1875 {
    expect woven.string(Point { x, y: 0 }, Point { x, y: 62_000 })
  }

  expect woven.threads.size == 64
  woven
}

// One line that wanders over this much of the frame, until the net has refused ten strokes.
pub fn scribble(seed: u8, width: Int, height: Int) -> Net {
  var woven = Net(), rng = random.new(seed), at = point(0, 0), refusals = 0
  while refusals < 10 {
    to = Point { x: rng.below(width * 1000), y: rng.below(height * 1000) }
    if woven.string(at, to) { at = to } else { refusals += 1 }
  }

  woven
}

// Generated threads lie on a coarse grid, a little out of true, so that they often share a knot,
// overlap or just miss each other.
type Peg = Int where 0 <= it <= 6
pub data Spot { column: Peg, row: Peg, nudge_x: u8, nudge_y: u8 }

pub fn Spot.point(self) -> Point {
  Point { x: @column * 20_000 + @nudge_x, y: @row * 10_000 + @nudge_y }
}

pub fn Spot.peg(self, spacing: Int) -> Point { Point { x: @column * spacing, y: @row * spacing } }

pub type Sketch = List<(Spot, Spot)> where it.size <= 6

pub fn net_from(strokes: Sketch) -> Net {
  var woven = Net()
  for (from, to) in strokes { _ = woven.string(from.point(), to.point()) }
  woven
}

// The move that takes a knot to this place, or else to a knot that's within 6 mm of it.
pub fn aim(woven: Net, from: Point, to: Point) -> Move {
  Move { from, to: snap_held(woven, from, to, 0) }
}

// Moves a knot of the collector's own net, as the loom would: only if there's room.
pub fn move_if_room(edit collector: Collector, move: Move) {
  if move.make_on(collector.net) is some(made) { collector.move_knot(made) }
}

// Wets the net's thread that has this index, at a distance from its top.
pub fn soak(edit collector: Collector, index: Int, along: Int, droplets: Int) {
  for _ in 0..droplets { collector.catch_droplet(index, along) }
}

// The threads that a drop slid on, and where it came down in the end.
pub data Journey { threads: Set<Thread>, x: Int }

// Puts one drop on a dry net, and watches it.
pub fn journey(woven: Net, thread: Thread, along: Int, droplets: Int) -> Journey {
  index = woven.threads.find(thread) else panic("the thread isn't in the net")
  var alone = Collector(woven), threads = Set<Thread>()
  soak(edit alone, index, along, droplets)
  loop {
    events = alone.step()
    for run in events.runs { threads.add(run.slide.thread) }
    if events.splashes is [splash] { return Journey { threads, x: splash.x } }
  }
}

// ## A second opinion on geometry
// This is in floats, and shares nothing with the code that ties the knots.

fn offset(from: Point, to: Point) -> (F64, F64) { (F64(to.x - from.x), F64(to.y - from.y)) }

fn distance(from: Point, to: Point) -> F64 {
  (x, y) = offset(from, to)
  (x * x + y * y).sqrt()
}

fn gap(thread: Thread, place: Point) -> F64 {
  (across, down) = offset(thread.top, thread.bottom)
  (x, y) = offset(thread.top, place)
  share = ((x * across + y * down) / (across * across + down * down)).clamp(0, 1)
  (x - across * share).hypot(y - down * share)
}

// How far along `a`, from 0 to 1, the line of `b` cuts it.
fn share_at_crossing(a: Thread, b: Thread) -> F64? {
  (ax, ay) = offset(a.top, a.bottom)
  (bx, by) = offset(b.top, b.bottom)
  (x, y) = offset(a.top, b.top)
  if ax * by == ay * bx { none } else { (x * by - y * bx) / (ax * by - ay * bx) }
}

fn cuts(a: Thread, b: Thread) -> Bool { share_at_crossing(a, b) is some(share) and 0 < share < 1 }

// A knot's reach is 150 units, of which rounding can lose 2.
fn lies_on(thread: Thread, end: Point) -> Bool {
  gap(thread, end) <= 148
    and max(distance(thread.top, end), distance(thread.bottom, end))
      < distance(thread.top, thread.bottom)
}

// Two threads that meet and have no knot there. If they overlap, then either they have the same
// ends, or an end of one lies on the other.
pub fn missing_knot(woven: Net) -> (Thread, Thread)? {
  for i, a in woven.threads {
    for j, b in woven.threads {
      is_double = i != j and a.ends_at(b.top) and a.ends_at(b.bottom)
      if is_double or lies_on(a, b.top) or lies_on(a, b.bottom) or (cuts(a, b) and cuts(b, a)) {
        return (a, b)
      }
    }
  }

  none
}

// Two knots, bends or loose ends that are within 300 units, or 6 mm, of each other.
pub fn near_knots(woven: Net) -> (Point, Point)? {
  knots = Set.of(woven.threads.flat_map(thread => [thread.top, thread.bottom]))
  for a in knots {
    for b in knots {
      if a != b and distance(a, b) <= 300 { return (a, b) }
    }
  }

  none
}

// Whether each end and each crossing is at least 1,000 units, or 2 cm, from every other stroke.
pub fn are_well_apart(strokes: [Thread]) -> Bool {
  for a in strokes {
    others = strokes.filter(other => other != a)
    for b in others {
      if gap(b, a.top) < 1000 or gap(b, a.bottom) < 1000 { return false }
      if not (cuts(a, b) and cuts(b, a)) { continue }
      share = share_at_crossing(a, b) else panic("they cross")
      crossing = a.point_at((share * F64(a.length)).to_int_clamped(0, a.length))
      if others.any(c => c != b and gap(c, crossing) < 1000) { return false }
    }
  }

  true
}

// A place on one of these threads that's farther than `bend` from all of the others.
fn stray_place(threads: [Thread], others: [Thread], bend: F64) -> Point? {
  unchanged = Set.of(others)
  threads
    .filter(thread => not unchanged.has(thread))
    .flat_map(thread => List.filled_by(33, k => thread.point_at(thread.length * k / 32)))
    .first_where(place => others.all(other => gap(other, place) > bend))
}

// Strings a thread that has room, and expects the net to be what it was plus that thread. One
// that's so short that its ends become one knot adds nothing.
pub fn string_faithfully(edit woven: Net, from: Point, to: Point, bend: F64 = 500) {
  var wanted = copy woven.threads
  if distance(from, to) > 300 and Thread.between(from, to) is some(stroke) { wanted.push(stroke) }
  expect woven.string(from, to)
  expect_to_follow(woven, wanted, bend: bend)
}

// The net has each of these threads, unbroken and within `bend`, and nothing else. A centimeter is
// 500 units.
pub fn expect_to_follow(woven: Net, wanted: [Thread], bend: F64 = 500) {
  expect stray_place(wanted, woven.threads, bend) is none
  expect stray_place(woven.threads, wanted, bend) is none

  unchanged = Set.of(woven.threads)
  for thread in wanted {
    expect unchanged.has(thread) or is_unbroken(thread, woven, bend)
  }
}

// Whether pieces that lie along this thread lead from one of its ends to the other, knot by knot.
// Each end may have become one with a knot that's within 6 mm.
fn is_unbroken(thread: Thread, woven: Net, bend: F64) -> Bool {
  var pieces = woven.threads.filter(
    piece => gap(thread, piece.top) <= bend and gap(thread, piece.bottom) <= bend
  )

  ends = woven.threads.flat_map(piece => [piece.top, piece.bottom])
  var reached = Set.of(ends.filter(end => distance(end, thread.top) <= 300))
  while pieces.find_where(piece => reached.has(piece.top) or reached.has(piece.bottom)) is some(k) {
    piece = pieces.swap_remove(k)
    for end in [piece.top, piece.bottom] { reached.add(end) }
  }

  reached.any(end => distance(end, thread.bottom) <= 300)
}
