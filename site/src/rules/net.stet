// The weave itself, with no water on it. Wherever two threads meet, both end in a knot.
import ./contacts { lies_on, meet_only_at_a_knot }
import ./frame { inside_frame, meter }
import ./knots { Knots, knot_gap }
import ./moves { Move }
import ./rounding
import ./spacing { are_spaced, fits_frame, has_end_at, is_in_frame }
import ./thread { Point, Thread, squared_gap }

// These keep the world quick, however long someone scribbles.
pub const spool = 80 * meter
const most_threads = 1500

// A thread that passes this near to a knot is tied into it.
const knot_reach = 150

// Rounding moves a place by less than this, which is a fifth of a millimeter.
const hair = 10

// `courses` has the straight line that each piece is part of, as that was strung or moved.
pub type Net { pub readonly threads: List<Thread>, courses: Map<Thread, Thread> = Map() }
  claim every i, a in @threads {
    every j, b in @threads { i == j or meet_only_at_a_knot(a, b) }
  }
  claim are_spaced(@threads) and every _, course in @courses { fits_frame(course) }
  claim @threads.size <= most_threads and @threads.sum(thread => thread.length) <= spool

pub fn Net.new() -> Net { Net { threads: [] } }

pub fn Net.length(self) -> Int { @threads.sum(thread => thread.length) }

// The order of the pieces decides where each droplet of fog lands, and the way at an even fork.
// This puts them in an order that doesn't depend on how they were strung.
pub fn Net.in_order(self) -> Net {
  claim is_permutation(result.threads, @threads)
  claim result.threads.strictly_sorted((a, b) => ends_of(a) < ends_of(b))

  Net { ..self, threads: @threads.sorted_by(ends_of) }
}

fn ends_of(thread: Thread) -> (Int, Int, Int, Int) {
  (thread.top.y, thread.top.x, thread.bottom.y, thread.bottom.x)
}

pub spec fn have_same_pieces(a: Net, b: Net) -> Bool {
  every thread: Thread { a.threads.has(thread) == b.threads.has(thread) }
}

pub fn Net.is_same_as(self, other: Net) -> Bool {
  claim result == have_same_pieces(self, other)

  (mine, theirs) = (@in_order().threads, other.in_order().threads)
  prove if have_same_pieces(self, other) { mine == theirs } by {
    if have_same_pieces(self, other) {
      same_members_sorted(mine, theirs, (a, b) => ends_of(a) < ends_of(b))
    }
  }

  mine == theirs
}

// Strings a thread, and knots it to all that it meets. If the net has no room for that, this
// returns false and changes nothing.
pub fn Net.string(edit self, from: Point, to: Point) -> Bool {
  claim if result { @length() <= spool } else { identical(self, old self) }

  course = Thread.between(inside_frame(from), inside_frame(to)) else return true
  var knots = Knots(@knots())
  top = knots.take_in(course.top)
  thread = Thread.between(top, knots.take_in(course.bottom)) else return true
  if @joins_along(thread, course) { return true }
  self =
    knot_together(@pieces(), [Piece { ..Piece.whole(course), thread }], knots) else return false
  true
}

// Whether pieces that keep close to the course already join the thread's ends. A knot may have bent
// them too far for the thread to be tied there, and it would double them.
fn Net.joins_along(self, thread: Thread, course: Thread) -> Bool {
  var close = @threads.filter(
    piece => [piece.top, piece.bottom].all(
      end => course.nearest_point(end).is_within(knot_gap, end)
    )
  )
  var reached = Set.of([thread.top])
  while close.find_where(piece => reached.has(piece.top) or reached.has(piece.bottom))
      is some(index) {
    piece = close.swap_remove(index)
    for end in [piece.top, piece.bottom] { reached.add(end) }
  }

  reached.has(thread.bottom)
}

// The net that a move makes of this one, if there's room for it. The pieces that are moved are
// knotted to all that they then meet, as strokes are.
pub fn Net.after(self, move: Move) -> Net? {
  require @allows(move)

  knots = Knots(@knots_besides(move.from) + [move.to])
  var moved = List<Piece>()
  for thread in @threads {
    invariant are_placed(moved, knots)

    if move.stretch(thread) is some(course) { moved.push(Piece.whole(course)) }
  }

  knot_together(@pieces().filter(piece => not piece.thread.ends_at(move.from)), moved, knots)
}

// The new place is in the frame, and is either at another knot or clear of them all.
// snapping.snap_held finds such a place.
pub fn Net.allows(self, move: Move) -> Bool {
  move.to == inside_frame(move.to)
    and (knots.nearest(@knots_besides(move.from), move.to, knot_gap) else move.to) == move.to
}

fn Net.pieces(self) -> List<Piece> {
  @threads.map(thread => Piece { ..Piece.whole(thread), course: @courses.get(thread) else thread })
}

fn knot_together(take tied: List<Piece>, take loose: List<Piece>, take knots: Knots) -> Net? {
  proved require is_knotted(tied) and tied.size <= most_threads
  proved require are_placed(tied, knots) and are_placed(loose, knots)

  while loose.pop() is some(piece) {
    invariant is_knotted(tied) and tied.size <= most_threads
    invariant are_placed(tied, knots) and are_placed(loose, knots)

    tie(edit tied, edit loose, edit knots, piece)
    if tied.size > most_threads { return none }
  }

  threads = tied.map(piece => piece.thread)
  if threads.sum(thread => thread.length) > spool { return none }
  Net { threads, courses: Map.of(tied, piece => (piece.thread, piece.course)) }
}

// `source` is the stroke or the old piece that this has been split from.
type Piece { thread: Thread, source: Thread, course: Thread }

fn Piece.whole(thread: Thread) -> Piece { Piece { thread, source: thread, course: thread } }

spec fn is_knotted(pieces: [Piece]) -> Bool {
  every i, a in pieces {
    every j, b in pieces { i == j or meet_only_at_a_knot(a.thread, b.thread) }
  }
}

spec fn ends_on(thread: Thread, knots: Knots) -> Bool {
  knots.places.has(thread.top) and knots.places.has(thread.bottom)
}

spec fn is_placed(piece: Piece, knots: Knots) -> Bool {
  ends_on(piece.thread, knots) and fits_frame(piece.course)
}

spec fn are_placed(pieces: [Piece], knots: Knots) -> Bool {
  every piece in pieces { is_placed(piece, knots) }
}

// Adds a piece that meets no other. If it does meet one, both are split at the knot there, and
// their pieces wait their turn. That knot is no farther from the place than their own ends are, so
// pieces only get shorter, and this comes to an end.
fn tie(edit tied: List<Piece>, edit loose: List<Piece>, edit knots: Knots, piece: Piece) {
  proved require is_knotted(tied) and is_placed(piece, knots)
  proved require are_placed(tied, knots) and are_placed(loose, knots)
  claim is_knotted(tied) and are_placed(tied, knots) and are_placed(loose, knots)

  if tied.any(other => other.thread == piece.thread) { return }
  (index, place) = first_meeting(tied, piece.thread) else {
    tied.push(piece)
    return
  }

  other = tied.swap_remove(index)
  crossing = if knots.places.has(place) { none } else { crossing_as_drawn(piece, other) }
  knot = knots.take_in(crossing else place)
  for whole in [other, piece] { whole.split(knot, edit loose, edit knots) }
}

// Rounding leaves a piece a hair off its course, in a way that depends on what crossed it before.
// So a new knot goes where the courses cross, unless a piece has been bent away from there.
fn crossing_as_drawn(a: Piece, b: Piece) -> Point? {
  crossing = try a.course.crossing(b.course)
  is_on_both = [a, b].all(piece => piece.thread.nearest_point(crossing).is_within(hair, crossing))
  if is_on_both { crossing } else { none }
}

// One knot can bend a thread toward the next. A piece that this one would lead astray is brought
// back to its course instead, and if it still passes the knot, it's tied there on its next turn.
fn Piece.split(self, knot: Point, edit loose: List<Piece>, edit knots: Knots) {
  proved require is_placed(self, knots) and knots.places.has(knot) and are_placed(loose, knots)
  claim are_placed(loose, knots) and every place in old knots.places { knots.places.has(place) }

  on_course = @course.nearest_point(knot)
  is_astray =
    not (@thread.ends_at(knot) or passes(@source, knot) or knot.is_within(knot_gap, on_course))
  wanted = if is_astray { knots.take_in(on_course) } else { knot }
  joint = if is_between_ends(@thread, wanted) { wanted } else { knot }
  for end in [@thread.top, @thread.bottom] {
    if Thread.between(end, joint) is some(thread) { loose.push(Piece { ..self, thread }) }
  }
}

fn first_meeting(tied: [Piece], thread: Thread) -> (Int, Point)? {
  claim if result is some((index, place)) {
    0 <= index < tied.size and meeting(thread, tied[index].thread) == place
  }

  claim if result is none {
    every other in tied {
      other.thread == thread or meet_only_at_a_knot(thread, other.thread)
    }
  }

  for index, other in tied {
    if meeting(thread, other.thread) is some(knot) { return (index, knot) }
  }

  none
}

// Where two threads need a knot that they don't share yet.
fn meeting(a: Thread, b: Thread) -> Point? {
  claim if result is none { a == b or meet_only_at_a_knot(a, b) }
  claim if result is some(place) and fits_frame(a) and fits_frame(b) { is_in_frame(place) }

  proof rounding.crossing_threads_share_a_height(a, b)
  proof rounding.crossing_threads_share_a_height(b, a)
  if a.bottom.y + knot_reach < b.top.y or b.bottom.y + knot_reach < a.top.y { return none }
  if passes(a, b.top) { return b.top }
  if passes(a, b.bottom) { return b.bottom }
  if passes(b, a.top) { return a.top }
  if passes(b, a.bottom) { return a.bottom }
  a.crossing(b)
}

fn passes(thread: Thread, knot: Point) -> Bool {
  claim if lies_on(thread, knot) { result }

  if not is_between_ends(thread, knot) { return false }
  along = thread.nearest_along(knot)
  nearest = thread.point_at(along)
  proof rounding.nearest_point_is_near(thread, knot, along, nearest)
  nearest.is_within(knot_reach, knot)
}

// Whether splitting the thread at this point would make two pieces that are both shorter.
fn is_between_ends(thread: Thread, point: Point) -> Bool {
  whole = thread.top.distance_squared(thread.bottom)
  point.distance_squared(thread.top) < whole and point.distance_squared(thread.bottom) < whole
}

// Removes each thread that a blade meets on its way between two points, or ends up beside.
pub fn Net.cut(edit self, from: Point, to: Point, reach: Int) {
  claim every thread in @threads { (old @threads).has(thread) }

  // No thread is left where the blade stopped, or anywhere on its way there.
  claim every thread in @threads { not thread.nearest_point(to).is_within(reach, to) }
  claim every thread in @threads {
    if Thread.between(from, to) is some(blade) {
      thread == blade or meet_only_at_a_knot(blade, thread)
    }
  }

  stroke = Thread.between(from, to)
  for index in reverse 0..@threads.size {
    invariant index <= @threads.size and every left in @threads[index..] {
      not left.nearest_point(to).is_within(reach, to)
        and if stroke is some(blade) { left == blade or meet_only_at_a_knot(blade, left) }
    }

    thread = @threads[index]
    is_met = stroke is some(blade) and meeting(blade, thread) is not none
    if is_met or thread.nearest_point(to).is_within(reach, to) {
      @threads.remove(index)
      _ = @courses.swap_remove(thread)
    }
  }
}

pub fn Net.nearest_thread(self, point: Point, reach: Int) -> Thread? {
  claim if result is some(thread) {
    @threads.has(thread) and thread.nearest_point(point).is_within(reach, point)
  }

  claim if result is none {
    every thread in @threads { not thread.nearest_point(point).is_within(reach, point) }
  }

  nearest = try @threads.min_by(thread => thread.nearest_point(point).distance_squared(point))
  if nearest.nearest_point(point).is_within(reach, point) { nearest } else { none }
}

// The first thread that's in the way of a drop which falls from this point, and how far along it
// the drop comes down. One that the point is on, or alongside, isn't in the way.
pub fn Net.place_below(self, point: Point) -> (Thread, Int)? {
  claim if result is some((thread, along)) {
    @threads.has(thread) and thread.is_highest_at(along, point.x) and thread.y_at(along) > point.y
  }

  claim every thread in @threads {
    every along in 0..=thread.length {
      if thread.is_highest_at(along, point.x) and thread.y_at(along) > point.y {
        result is some((first, at)) and first.y_at(at) <= thread.y_at(along)
      }
    }
  }

  places = @threads.filter_map(thread => {
    along = try thread.along_at(point.x)
    if thread.point_at(along).y > point.y { (thread, along) } else { none }
  })

  places.min_by(((thread, along)) => thread.point_at(along).y)
}

// Bends and loose ends count as knots, and each is listed once for every piece that ends there.
pub fn Net.knots(self) -> List<Point> { @threads.flat_map(thread => [thread.top, thread.bottom]) }

pub fn Net.knots_besides(self, knot: Point) -> List<Point> {
  claim every point: Point { result.has(point) == (@has_knot_at(point) and point != knot) }

  @knots().filter(other => other != knot)
}

pub spec fn Net.has_knot_at(self, point: Point) -> Bool { has_end_at(@threads, point) }

// A tie goes to the highest, and then the leftmost.
pub fn Net.nearest_knot(self, point: Point, reach: Int) -> Point? {
  claim if result is some(knot) {
    @has_knot_at(knot) and squared_gap(knot, point) <= reach * reach
  }

  claim every other: Point {
    if @has_knot_at(other) and squared_gap(other, point) <= reach * reach {
      result is some(knot)
        and (squared_gap(knot, point), knot.y, knot.x)
          <= (squared_gap(other, point), other.y, other.x)
    }
  }

  knots.nearest(@knots(), point, reach)
}
