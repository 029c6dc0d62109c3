// The weave itself, with no water on it. Wherever two threads meet, both end in a knot.
import ./thread { Point, Thread }

// The frame's top left corner is at (0, 0), and it's 2.4 meters wide.
pub const width = 120_000
pub const height = 62_000
pub const meter = 50_000

// These keep the world quick, however long someone scribbles.
pub const spool = 80 * meter
const most_threads = 1500

// A thread that passes this near to a knot is tied into it.
const knot_reach = 150

pub type Net { pub readonly threads: List<Thread> }

pub fn Net.new() -> Net { Net { threads: [] } }

pub fn Net.length(self) -> Int { @threads.sum(thread => thread.length) }

// Strings a thread, and knots it to all that it meets. If the net has no room for that, this
// returns false and changes nothing.
pub fn Net.string(edit self, from: Point, to: Point) -> Bool {
  claim if result { @length() <= spool } else { identical(self, old self) }

  var tied = copy @threads, loose = List<Thread>()
  add_piece(edit loose, inside_frame(from), inside_frame(to))
  while loose.pop() is some(thread) {
    tie(edit tied, edit loose, thread)
    if tied.size > most_threads { return false }
  }

  if tied.sum(thread => thread.length) > spool { return false }
  @threads = tied
  true
}

// Adds a thread that meets no other. If it does meet one, both are split there, and their pieces
// wait their turn. Pieces only get shorter, so that comes to an end.
fn tie(edit tied: List<Thread>, edit loose: List<Thread>, thread: Thread) {
  if tied.has(thread) { return }
  (index, knot) = first_meeting(tied, thread) else {
    tied.push(thread)
    return
  }

  for whole in [tied.swap_remove(index), thread] {
    add_piece(edit loose, whole.top, knot)
    add_piece(edit loose, knot, whole.bottom)
  }
}

fn add_piece(edit pieces: List<Thread>, from: Point, to: Point) {
  if Thread.between(from, to) is some(piece) { pieces.push(piece) }
}

fn first_meeting(tied: [Thread], thread: Thread) -> (Int, Point)? {
  for index, other in tied {
    if meeting(thread, other) is some(knot) { return (index, knot) }
  }

  none
}

// Where two threads need a knot that they don't share yet.
fn meeting(a: Thread, b: Thread) -> Point? {
  if a.bottom.y + knot_reach < b.top.y or b.bottom.y + knot_reach < a.top.y { return none }
  if passes(a, b.top) { return b.top }
  if passes(a, b.bottom) { return b.bottom }
  if passes(b, a.top) { return a.top }
  if passes(b, a.bottom) { return a.bottom }
  a.crossing(b)
}

fn passes(thread: Thread, knot: Point) -> Bool {
  whole = thread.top.distance_squared(thread.bottom)
  knot.distance_squared(thread.top) < whole
    and knot.distance_squared(thread.bottom) < whole
    and thread.nearest_point(knot).is_within(knot_reach, knot)
}

// Removes each thread that a blade crosses on its way between two points, or ends up beside.
pub fn Net.cut(edit self, from: Point, to: Point, reach: Int) {
  stroke = Thread.between(from, to)
  @threads.retain(thread => {
    is_crossed = stroke is some(blade) and blade.crossing(thread) is not none
    not is_crossed and not thread.nearest_point(to).is_within(reach, to)
  })
}

pub fn Net.nearest_thread(self, point: Point, reach: Int) -> Thread? {
  claim if result is some(thread) { @threads.has(thread) }

  nearest = try @threads.min_by(thread => thread.nearest_point(point).distance_squared(point))
  if nearest.nearest_point(point).is_within(reach, point) { nearest } else { none }
}

// Where a thread that's held at this point gets tied: to a knot if one is within reach, or else to
// the frame, or else to another thread.
pub fn Net.snap(self, point: Point, reach: Int) -> Point {
  held = inside_frame(point)
  knots = @threads.flat_map(thread => [thread.top, thread.bottom])
  if knots.min_by(knot => knot.distance_squared(held)) is some(knot)
      and knot.is_within(reach, held) {
    return knot
  }

  if held.y <= reach { return Point { ..held, y: 0 } }
  if held.y >= height - reach { return Point { ..held, y: height } }
  if held.x <= reach { return Point { ..held, x: 0 } }
  if held.x >= width - reach { return Point { ..held, x: width } }
  @nearest_thread(held, reach)?.nearest_point(held) else held
}

fn inside_frame(point: Point) -> Point {
  Point { x: point.x.clamp(0, width), y: point.y.clamp(0, height) }
}
