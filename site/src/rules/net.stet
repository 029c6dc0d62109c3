// The weave itself, with no water on it. Wherever two threads meet, both end in a knot.
import ./contacts { meet_only_at_a_knot }
import ./frame { inside_frame, meter }
import ./knots { Knots, knot_gap }
import ./moves { Move }
import ./spacing { are_spaced, fits_frame, has_end_at }
import ./thread { Point, Thread, squared_gap }
import ./tying { Piece, are_placed, is_knotted, joins_along, knot_together, meeting }

// These keep the world quick, however long someone scribbles.
pub const spool = 80 * meter
const most_threads = 1500

// A net is its `threads`. `courses` is only a note from one tying to the next, of the straight line
// that each piece was part of. A cut leaves it alone, as a piece that's gone is never looked up.
//
// Ask `is_same_as` whether two nets are the same. `==` also compares the order and that note, so
// it's only for claims and tests that a net is exactly as it was.
pub type Net { pub readonly threads: List<Thread>, courses: Map<Thread, Thread> = Map() }
  claim every i, a in @threads {
    every j, b in @threads { i == j or meet_only_at_a_knot(a, b) }
  }
  claim are_spaced(@threads) and every _, course in @courses { fits_frame(course) }
  claim @threads.size <= most_threads and @threads.sum(thread => thread.length) <= spool

pub fn Net.new() -> Net { Net { threads: [] } }

pub fn Net.length(self) -> Int { @threads.sum(thread => thread.length) }

// The order of the pieces decides where each droplet of fog lands, and the way at an even fork.
// This puts them in an order that doesn't depend on how they were strung.
pub fn Net.in_order(self) -> Net {
  claim is_permutation(result.threads, @threads)
  claim result.threads.strictly_sorted((a, b) => ends_of(a) < ends_of(b))

  Net { ..self, threads: @threads.sorted_by(ends_of) }
}

fn ends_of(thread: Thread) -> (Int, Int, Int, Int) {
  (thread.top.y, thread.top.x, thread.bottom.y, thread.bottom.x)
}

pub spec fn have_same_pieces(a: Net, b: Net) -> Bool {
  every thread: Thread { a.threads.has(thread) == b.threads.has(thread) }
}

// Whether they have the same pieces, in any order.
pub fn Net.is_same_as(self, other: Net) -> Bool {
  claim result == have_same_pieces(self, other)

  spec (mine, theirs) = (@in_order().threads, other.in_order().threads)
  prove if have_same_pieces(self, other) { mine == theirs } by {
    if have_same_pieces(self, other) {
      same_members_sorted(mine, theirs, (a, b) => ends_of(a) < ends_of(b))
    }
  }

  // Most calls are settled without sorting.
  if @threads.size != other.threads.size { return false }
  @threads == other.threads or @in_order().threads == other.in_order().threads
}

// Strings a thread, and knots it to all that it meets. If the net has no room for that, this
// returns false and changes nothing.
pub fn Net.string(edit self, from: Point, to: Point) -> Bool {
  claim if result { @length() <= spool } else { identical(self, old self) }

  course = Thread.between(inside_frame(from), inside_frame(to)) else return true
  var knots = Knots(@knots())
  top = knots.take_in(course.top)
  thread = Thread.between(top, knots.take_in(course.bottom)) else return true
  if joins_along(@threads, thread, course) { return true }
  self = tied_net(@pieces(), [Piece { thread, source: course, course }], knots) else return false
  true
}

// The net that a move makes of this one, if there's room for it. The pieces that are moved are
// knotted to all that they then meet, as strokes are. This panics at a place that `allows` refuses.
pub fn Net.after(self, move: Move) -> Net? {
  require @allows(move)

  knots = Knots(@knots_besides(move.from) + [move.to])

  // This loop is for the prover. With `filter_map`, it fails to prove `Thread.between`'s claims.
  var moved = List<Piece>()
  for thread in @threads {
    invariant are_placed(moved, knots)

    if move.stretch(thread) is some(course) {
      moved.push(Piece { thread: course, source: course, course })
    }
  }

  tied_net(@pieces().filter(piece => not piece.thread.ends_at(move.from)), moved, knots)
}

// The new place is in the frame, and is either at another knot or clear of them all.
// snapping.snap_held finds such a place.
pub fn Net.allows(self, move: Move) -> Bool {
  move.to == inside_frame(move.to)
    and (knots.nearest(@knots_besides(move.from), move.to, knot_gap) else move.to) == move.to
}

fn Net.pieces(self) -> List<Piece> {
  @threads.map(thread => Piece { thread, source: thread, course: @courses.get(thread) else thread })
}

// The net that these pieces make once they're knotted together, if that's within the limits.
fn tied_net(take tied: List<Piece>, take loose: List<Piece>, take knots: Knots) -> Net? {
  proved require is_knotted(tied) and tied.size <= most_threads
  proved require are_placed(tied, knots) and are_placed(loose, knots)

  pieces = try knot_together(tied, loose, edit knots, most_threads)
  threads = pieces.map(piece => piece.thread)
  if threads.sum(thread => thread.length) > spool { return none }
  Net { threads, courses: Map.of(pieces, piece => (piece.thread, piece.course)) }
}

// Removes each thread that a blade meets on its way between two points, or ends up beside.
pub fn Net.cut(edit self, from: Point, to: Point, reach: Int) {
  claim every thread in @threads { (old @threads).has(thread) }

  // No thread is left where the blade stopped, or anywhere on its way there.
  claim every thread in @threads { not thread.nearest_point(to).is_within(reach, to) }
  claim every thread in @threads {
    if Thread.between(from, to) is some(blade) {
      thread == blade or meet_only_at_a_knot(blade, thread)
    }
  }

  stroke = Thread.between(from, to)
  for index in reverse 0..@threads.size {
    invariant index <= @threads.size and every left in @threads[index..] {
      not left.nearest_point(to).is_within(reach, to)
        and if stroke is some(blade) { left == blade or meet_only_at_a_knot(blade, left) }
    }

    thread = @threads[index]
    is_met = stroke is some(blade) and meeting(blade, thread) is not none
    if is_met or thread.nearest_point(to).is_within(reach, to) { @threads.remove(index) }
  }
}

pub fn Net.nearest_thread(self, point: Point, reach: Int) -> Thread? {
  claim if result is some(thread) {
    @threads.has(thread) and thread.nearest_point(point).is_within(reach, point)
  }

  claim if result is none {
    every thread in @threads { not thread.nearest_point(point).is_within(reach, point) }
  }

  nearest = try @threads.min_by(thread => thread.nearest_point(point).distance_squared(point))
  if nearest.nearest_point(point).is_within(reach, point) { nearest } else { none }
}

// The first thread that's in the way of a drop which falls from this point, and how far along it
// the drop comes down. One that the point is on, or alongside, isn't in the way.
pub fn Net.place_below(self, point: Point) -> (Thread, Int)? {
  claim if result is some((thread, along)) {
    @threads.has(thread) and thread.is_highest_at(along, point.x) and thread.y_at(along) > point.y
  }

  claim every thread in @threads {
    every along in 0..=thread.length {
      if thread.is_highest_at(along, point.x) and thread.y_at(along) > point.y {
        result is some((first, at)) and first.y_at(at) <= thread.y_at(along)
      }
    }
  }

  places = @threads.filter_map(thread => {
    along = try thread.along_at(point.x)
    if thread.point_at(along).y > point.y { (thread, along) } else { none }
  })

  places.min_by(((thread, along)) => thread.point_at(along).y)
}

// Bends and loose ends count as knots, and each is listed once for every piece that ends there.
pub fn Net.knots(self) -> List<Point> { @threads.flat_map(thread => [thread.top, thread.bottom]) }

pub fn Net.knots_besides(self, knot: Point) -> List<Point> {
  claim every point: Point { result.has(point) == (@has_knot_at(point) and point != knot) }

  @knots().filter(other => other != knot)
}

pub spec fn Net.has_knot_at(self, point: Point) -> Bool { has_end_at(@threads, point) }

// A tie goes to the highest, and then the leftmost.
pub fn Net.nearest_knot(self, point: Point, reach: Int) -> Point? {
  claim if result is some(knot) {
    @has_knot_at(knot) and squared_gap(knot, point) <= reach * reach
  }

  claim every other: Point {
    if @has_knot_at(other) and squared_gap(other, point) <= reach * reach {
      result is some(knot)
        and (squared_gap(knot, point), knot.y, knot.x)
          <= (squared_gap(other, point), other.y, other.x)
    }
  }

  knots.nearest(@knots(), point, reach)
}
