// Moving a knot, a bend or a loose end, with the pieces that end there.
import ./drop { Drop }
import ./net { Net }
import ./thread { Point, Thread }

pub data Move { from: Point, to: Point }

// What a piece that ends at the knot becomes, before it's knotted to any that it meets. This is
// none for any other piece, and for one that's left with no length.
pub fn Move.stretch(self, piece: Thread) -> Thread? {
  if not piece.ends_at(@from) { return none }
  Thread.between(if piece.top == @from { piece.bottom } else { piece.top }, @to)
}

pub fn Move.carries(self, drop: Drop) -> Bool { @stretch(drop.thread) is not none }

// Where a drop on a moved piece comes to rest, in the net that the move has made.
pub fn Move.carry(self, drop: Drop, net: Net) -> Drop {
  course = @stretch(drop.thread) else panic("only a moved piece carries its water")

  // The piece may have been turned upside down, so this measures from the knot.
  was = if drop.thread.top == @from { drop.along } else { drop.thread.length - drop.along }
  now = was * course.length / drop.thread.length
  along = if course.top == @to { now } else { course.length - now }
  if net.threads.has(course) { return Drop(course, along, drop.size) }

  // Knots have split it, and may have bent it so that some other thread is nearer to the drop.
  piece = net.threads
      .filter(thread => goes_by(thread, course, along))
      .min_by(thread => stray(thread, course))
    else panic("a moved piece is unbroken")
  (first, last) = (course.abreast_of(piece.top), course.abreast_of(piece.bottom))
  Drop(piece, piece.length * (along - first) / (last - first), drop.size)
}

// Whether the thread has an end on each side of this place on the course, or abreast of it.
fn goes_by(thread: Thread, course: Thread, along: Int) -> Bool {
  (first, last) = (course.abreast_of(thread.top), course.abreast_of(thread.bottom))
  first != last and min(first, last) <= along <= max(first, last)
}

// The square of how far the thread gets from the course.
fn stray(thread: Thread, course: Thread) -> Int {
  max(
    course.nearest_point(thread.top).distance_squared(thread.top),
    course.nearest_point(thread.bottom).distance_squared(thread.bottom),
  )
}
