// The weave itself, with no water on it. Wherever two threads meet, both end in a knot.
import ./contacts { are_spaced, lies_on, meet_only_at_a_knot }
import ./moves { Move }
import ./rounding
import ./thread { Point, Thread, squared_gap }

// The frame's top left corner is at (0, 0), and it's 2.4 meters wide.
pub const width = 120_000
pub const height = 62_000
pub const meter = 50_000

// These keep the world quick, however long someone scribbles.
pub const spool = 80 * meter
const most_threads = 1500

// A thread that passes this near to a knot is tied into it.
const knot_reach = 150

// One knot can bend a thread toward the next, but they don't lead it farther off course than this.
const most_bend = 200

pub type Net { pub readonly threads: List<Thread> }
  claim every i, a in @threads {
    every j, b in @threads { i == j or meet_only_at_a_knot(a, b) }
  }
  claim are_spaced(@threads)
  claim @threads.size <= most_threads and @threads.sum(thread => thread.length) <= spool

pub fn Net.new() -> Net { Net { threads: [] } }

pub fn Net.length(self) -> Int { @threads.sum(thread => thread.length) }

// The order of the pieces decides where each droplet of fog lands, and the way at an even fork.
// This puts them in an order that doesn't depend on how they were strung.
pub fn Net.in_order(self) -> Net {
  claim is_permutation(result.threads, @threads)
  claim result.threads.strictly_sorted((a, b) => ends_of(a) < ends_of(b))

  Net { threads: @threads.sorted_by(ends_of) }
}

fn ends_of(thread: Thread) -> (Int, Int, Int, Int) {
  (thread.top.y, thread.top.x, thread.bottom.y, thread.bottom.x)
}

pub spec fn have_same_pieces(a: Net, b: Net) -> Bool {
  every thread: Thread { a.threads.has(thread) == b.threads.has(thread) }
}

pub fn Net.is_same_as(self, other: Net) -> Bool {
  claim result == have_same_pieces(self, other)

  (mine, theirs) = (@in_order(), other.in_order())
  prove if have_same_pieces(self, other) { mine == theirs } by {
    if have_same_pieces(self, other) {
      same_members_sorted(mine.threads, theirs.threads, (a, b) => ends_of(a) < ends_of(b))
    }
  }

  mine == theirs
}

// Strings a thread, and knots it to all that it meets. If the net has no room for that, this
// returns false and changes nothing.
pub fn Net.string(edit self, from: Point, to: Point) -> Bool {
  claim if result { @length() <= spool } else { identical(self, old self) }

  var strokes = List<Thread>()
  if Thread.between(inside_frame(from), inside_frame(to)) is some(stroke) { strokes.push(stroke) }
  self = @knotted_to(strokes) else return false
  true
}

// The net that a move makes of this one, if there's room for it. The pieces that are moved are
// knotted to all that they then meet, as strokes are.
pub fn Net.after(self, move: Move) -> Net? {
  unmoved = Net { threads: @threads.filter(thread => not thread.ends_at(move.from)) }
  unmoved.knotted_to(@threads.filter_map(thread => move.stretch(thread)))
}

fn Net.knotted_to(self, strokes: [Thread]) -> Net? {
  var tied = @threads.map(Piece.whole), loose = strokes.map(Piece.whole)
  while loose.pop() is some(piece) {
    invariant is_knotted(tied) and tied.size <= most_threads

    tie(edit tied, edit loose, piece)
    if tied.size > most_threads { return none }
  }

  threads = tied.map(piece => piece.thread)
  if threads.sum(thread => thread.length) > spool { return none }
  Net { threads }
}

// `course` is the stroke or the old thread that this is a piece of.
type Piece { thread: Thread, course: Thread }

fn Piece.whole(thread: Thread) -> Piece { Piece { thread, course: thread } }

spec fn is_knotted(pieces: [Piece]) -> Bool {
  every i, a in pieces {
    every j, b in pieces { i == j or meet_only_at_a_knot(a.thread, b.thread) }
  }
}

// Adds a piece that meets no other. If it does meet one, both are split there, and their pieces
// wait their turn. Pieces only get shorter, so that comes to an end.
fn tie(edit tied: List<Piece>, edit loose: List<Piece>, piece: Piece) {
  proved require is_knotted(tied)
  claim is_knotted(tied)

  if tied.any(other => other.thread == piece.thread) { return }
  (index, knot) = first_meeting(tied, piece.thread) else {
    tied.push(piece)
    return
  }

  for whole in [tied.swap_remove(index), piece] { whole.split(knot, edit loose) }
}

// A piece that the knot would lead astray is brought back to its course instead. If it still passes
// the knot after that, it's tied there on its next turn.
fn Piece.split(self, knot: Point, edit loose: List<Piece>) {
  on_course = @course.nearest_point(knot)
  is_astray = not @thread.ends_at(knot) and not knot.is_within(most_bend, on_course)
  joint = if is_astray and is_between_ends(@thread, on_course) { on_course } else { knot }
  for end in [@thread.top, @thread.bottom] {
    if Thread.between(end, joint) is some(thread) { loose.push(Piece { ..self, thread }) }
  }
}

fn first_meeting(tied: [Piece], thread: Thread) -> (Int, Point)? {
  claim if result is none {
    every other in tied {
      other.thread == thread or meet_only_at_a_knot(thread, other.thread)
    }
  }

  for index, other in tied {
    if meeting(thread, other.thread) is some(knot) { return (index, knot) }
  }

  none
}

// Where two threads need a knot that they don't share yet.
fn meeting(a: Thread, b: Thread) -> Point? {
  claim if result is none { a == b or meet_only_at_a_knot(a, b) }

  proof rounding.crossing_threads_share_a_height(a, b)
  proof rounding.crossing_threads_share_a_height(b, a)
  if a.bottom.y + knot_reach < b.top.y or b.bottom.y + knot_reach < a.top.y { return none }
  if passes(a, b.top) { return b.top }
  if passes(a, b.bottom) { return b.bottom }
  if passes(b, a.top) { return a.top }
  if passes(b, a.bottom) { return a.bottom }
  a.crossing(b)
}

fn passes(thread: Thread, knot: Point) -> Bool {
  claim if lies_on(thread, knot) { result }

  if not is_between_ends(thread, knot) { return false }
  along = thread.nearest_along(knot)
  nearest = thread.point_at(along)
  proof rounding.nearest_point_is_near(thread, knot, along, nearest)
  nearest.is_within(knot_reach, knot)
}

// Whether splitting the thread at this point would make two pieces that are both shorter.
fn is_between_ends(thread: Thread, point: Point) -> Bool {
  whole = thread.top.distance_squared(thread.bottom)
  point.distance_squared(thread.top) < whole and point.distance_squared(thread.bottom) < whole
}

// Removes each thread that a blade meets on its way between two points, or ends up beside.
pub fn Net.cut(edit self, from: Point, to: Point, reach: Int) {
  claim every thread in @threads { (old @threads).has(thread) }

  // No thread is left where the blade stopped, or anywhere on its way there.
  claim every thread in @threads { not thread.nearest_point(to).is_within(reach, to) }
  claim every thread in @threads {
    if Thread.between(from, to) is some(blade) {
      thread == blade or meet_only_at_a_knot(blade, thread)
    }
  }

  stroke = Thread.between(from, to)
  for index in reverse 0..@threads.size {
    invariant index <= @threads.size and every left in @threads[index..] {
      not left.nearest_point(to).is_within(reach, to)
        and if stroke is some(blade) { left == blade or meet_only_at_a_knot(blade, left) }
    }

    thread = @threads[index]
    is_met = stroke is some(blade) and meeting(blade, thread) is not none
    if is_met or thread.nearest_point(to).is_within(reach, to) { @threads.remove(index) }
  }
}

pub fn Net.nearest_thread(self, point: Point, reach: Int) -> Thread? {
  claim if result is some(thread) {
    @threads.has(thread) and thread.nearest_point(point).is_within(reach, point)
  }

  claim if result is none {
    every thread in @threads { not thread.nearest_point(point).is_within(reach, point) }
  }

  nearest = try @threads.min_by(thread => thread.nearest_point(point).distance_squared(point))
  if nearest.nearest_point(point).is_within(reach, point) { nearest } else { none }
}

// The first thread that's in the way of a drop which falls from this point, and how far along it
// the drop comes down. One that the point is on, or alongside, isn't in the way.
pub fn Net.place_below(self, point: Point) -> (Thread, Int)? {
  claim if result is some((thread, along)) {
    @threads.has(thread) and thread.is_highest_at(along, point.x) and thread.y_at(along) > point.y
  }

  claim every thread in @threads {
    every along in 0..=thread.length {
      if thread.is_highest_at(along, point.x) and thread.y_at(along) > point.y {
        result is some((first, at)) and first.y_at(at) <= thread.y_at(along)
      }
    }
  }

  places = @threads.filter_map(thread => {
    along = try thread.along_at(point.x)
    if thread.point_at(along).y > point.y { (thread, along) } else { none }
  })

  places.min_by(((thread, along)) => thread.point_at(along).y)
}

// Bends and loose ends count as knots, and each is listed once for every piece that ends there.
fn Net.knots(self) -> List<Point> { @threads.flat_map(thread => [thread.top, thread.bottom]) }

spec fn Net.has_knot_at(self, point: Point) -> Bool {
  any thread in @threads { thread.ends_at(point) }
}

// A tie goes to the highest, and then the leftmost.
pub fn Net.nearest_knot(self, point: Point, reach: Int) -> Point? {
  claim if result is some(knot) {
    @has_knot_at(knot) and squared_gap(knot, point) <= reach * reach
  }

  claim every other: Point {
    if @has_knot_at(other) and squared_gap(other, point) <= reach * reach {
      result is some(knot)
        and (squared_gap(knot, point), knot.y, knot.x)
          <= (squared_gap(other, point), other.y, other.x)
    }
  }

  nearest = try @knots().min_by(knot => (knot.distance_squared(point), knot.y, knot.x))
  if nearest.is_within(reach, point) { nearest } else { none }
}

// Where a thread that's held at this point gets tied: to a knot if one is within reach, or else to
// the frame, or else to another thread.
pub fn Net.snap(self, point: Point, reach: Int) -> Point {
  held = inside_frame(point)
  if @knots().min_by(knot => knot.distance_squared(held)) is some(knot)
      and knot.is_within(reach, held) {
    return knot
  }

  edge_near(held, reach) else @nearest_thread(held, reach)?.nearest_point(held) else held
}

// Where a knot that's held at this point is put. It doesn't snap to the net, so that it can be
// nudged among other threads.
pub fn snap_to_frame(point: Point, reach: Int) -> Point {
  claim 0 <= result.x <= width and 0 <= result.y <= height

  held = inside_frame(point)
  edge_near(held, reach) else held
}

fn edge_near(held: Point, reach: Int) -> Point? {
  if held.y <= reach { return Point { ..held, y: 0 } }
  if held.y >= height - reach { return Point { ..held, y: height } }
  if held.x <= reach { return Point { ..held, x: 0 } }
  if held.x >= width - reach { return Point { ..held, x: width } }
  none
}

fn inside_frame(point: Point) -> Point {
  Point { x: point.x.clamp(0, width), y: point.y.clamp(0, height) }
}
