// Moving a knot, a bend or a loose end, with the pieces that end there. The loom makes a move, and
// on the next frame the world, its collector and their beads each follow it, in their `move_knot`.
import ./drop { Drop }
import ./net { Net }
import ./rounding
import ./thread { Point, Thread }

pub data Move { from: Point, to: Point }

// A move that had room, with the nets from before and after it, so that it's only tied once.
pub type MadeMove { pub readonly move: Move, pub readonly before: Net, pub readonly after: Net }
  claim @before.allows(@move) and @before.after(@move) == @after

// This is none if the net has no room. Like `Net.after`, it panics at a place that isn't allowed.
pub fn Move.make_on(self, net: Net) -> MadeMove? {
  require net.allows(self)
  claim result?.after == net.after(self)
  claim if result is some(made) { made.move == self and made.before == net }

  MadeMove { move: self, before: net, after: try net.after(self) }
}

// The piece ends at the knot, and is left with some length.
pub fn Move.carries(self, piece: Thread) -> Bool {
  (piece.top == @from and piece.bottom != @to) or (piece.bottom == @from and piece.top != @to)
}

// The course runs from the piece's other end to the new place.
spec fn Move.stretches(self, piece: Thread, course: Thread) -> Bool {
  @carries(piece)
    and course.ends_at(@to)
    and every end in [piece.top, piece.bottom] { end == @from or course.ends_at(end) }
}

// `now` is at rest, and the same share of the way along the moved piece as `was` had been. If no
// knot has split the piece, it's on that very thread.
pub spec fn Move.has_carried(self, net: Net, was: Drop, now: Drop) -> Bool {
  opaque

  from_knot = if was.thread.top == @from { was.along } else { was.thread.length - was.along }
  now.size == was.size and now.speed == 0 and net.threads.has(now.thread) and any course: Thread {
    stretched = from_knot * course.length / was.thread.length
    @stretches(was.thread, course)
      and course.is_abreast(
        now.center,
        if course.top == @to { stretched } else { course.length - stretched },
      )
      and (now.thread == course or not net.threads.has(course))
  }
}

// What a piece that ends at the knot becomes, before it's knotted to any that it meets. This is
// none for any other piece, and for one that's left with no length.
pub fn Move.stretch(self, piece: Thread) -> Thread? {
  claim if result is some(course) { @stretches(piece, course) } else { not @carries(piece) }

  if not piece.ends_at(@from) { return none }
  Thread.between(if piece.top == @from { piece.bottom } else { piece.top }, @to)
}

// Where a drop on a moved piece comes to rest, in the net that the move has made.
pub fn Move.carry(self, drop: Drop, net: Net) -> Drop {
  proved require @carries(drop.thread)
  claim @has_carried(net, drop, result)
  claim net.threads.has(result.thread) and result.size == drop.size

  course = @stretch(drop.thread) else panic("only a moved piece carries its water")

  // The piece may have been turned upside down, so this measures from the knot.
  was = if drop.thread.top == @from { drop.along } else { drop.thread.length - drop.along }
  now = was * course.length / drop.thread.length
  along = if course.top == @to { now } else { course.length - now }
  if net.threads.has(course) {
    proof rounding.own_place_is_abreast(course, along, course.point_at(along))
    return Drop(course, along, drop.size)
  }

  // Knots have split it, and may have bent it so that some other thread is nearer to the drop.
  piece = net.threads
      .filter(thread => goes_by(thread, course, along))
      .min_by(thread => stray(thread, course))
    else panic("a moved piece is unbroken")
  (first, last) = (course.abreast_of(piece.top), course.abreast_of(piece.bottom))
  carried = Drop(piece, piece.length * (along - first) / (last - first), drop.size)
  proof rounding.matching_place_is_abreast(
    course, along, piece, first, last, carried.along, carried.center,
  )
  carried
}

// Whether the thread has an end on each side of this place on the course, or abreast of it.
fn goes_by(thread: Thread, course: Thread, along: Int) -> Bool {
  (first, last) = (course.abreast_of(thread.top), course.abreast_of(thread.bottom))
  first != last and min(first, last) <= along <= max(first, last)
}

// The square of how far the thread gets from the course.
fn stray(thread: Thread, course: Thread) -> Int {
  max(
    course.nearest_point(thread.top).distance_squared(thread.top),
    course.nearest_point(thread.bottom).distance_squared(thread.bottom),
  )
}
