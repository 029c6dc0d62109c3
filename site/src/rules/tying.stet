// Ties new pieces in among a net's own, by splitting them at a knot wherever they meet.
import ./contacts { lies_on, meet_only_at_a_knot }
import ./knots { Knots, knot_gap }
import ./rounding
import ./spacing { fits_frame, is_in_frame }
import ./thread { Point, Thread }

// A thread that passes this near to a knot is tied into it.
const knot_reach = 150

// Rounding moves a place by less than this, which is a fifth of a millimeter.
const hair = 10

// A thread that's being tied in, and the two lines that it has come from.
// - `course` is the straight line that the visitor strung or moved, perhaps long ago. Crossings are
//   worked out from it, and a piece that strays is brought back to it, so that bends don't add up.
// - `source` is the new stroke, or else the old piece as it lay when this tying began. Knots may
//   have bent that off its course, but it's what the visitor sees, so a knot just beside it is
//   taken in.
pub data Piece { thread: Thread, source: Thread, course: Thread }

pub spec fn is_knotted(pieces: [Piece]) -> Bool {
  every i, a in pieces {
    every j, b in pieces { i == j or meet_only_at_a_knot(a.thread, b.thread) }
  }
}

spec fn ends_on(thread: Thread, knots: Knots) -> Bool {
  knots.places.has(thread.top) and knots.places.has(thread.bottom)
}

spec fn is_placed(piece: Piece, knots: Knots) -> Bool {
  ends_on(piece.thread, knots) and fits_frame(piece.course)
}

pub spec fn are_placed(pieces: [Piece], knots: Knots) -> Bool {
  every piece in pieces { is_placed(piece, knots) }
}

// Ties each loose piece in among the rest. This gives up if they come to more than `most` pieces.
pub fn knot_together(
  take tied: List<Piece>,
  take loose: List<Piece>,
  edit knots: Knots,
  most: Int,
) -> List<Piece>? {
  proved require is_knotted(tied) and tied.size <= most
  proved require are_placed(tied, knots) and are_placed(loose, knots)
  claim if result is some(pieces) {
    is_knotted(pieces) and pieces.size <= most and are_placed(pieces, knots)
  }

  while loose.pop() is some(piece) {
    invariant is_knotted(tied) and tied.size <= most
    invariant are_placed(tied, knots) and are_placed(loose, knots)

    tie(edit tied, edit loose, edit knots, piece)
    if tied.size > most { return none }
  }

  tied
}

// Adds a piece that meets no other. If it does meet one, both are split at the knot there, and
// their pieces wait their turn. That knot is no farther from the place than their own ends are, so
// pieces only get shorter, and this comes to an end.
fn tie(edit tied: List<Piece>, edit loose: List<Piece>, edit knots: Knots, piece: Piece) {
  proved require is_knotted(tied) and is_placed(piece, knots)
  proved require are_placed(tied, knots) and are_placed(loose, knots)
  claim is_knotted(tied) and are_placed(tied, knots) and are_placed(loose, knots)

  if tied.any(other => other.thread == piece.thread) { return }
  (index, place) = first_meeting(tied, piece.thread) else {
    tied.push(piece)
    return
  }

  other = tied.swap_remove(index)
  crossing = if knots.places.has(place) { none } else { crossing_as_drawn(piece, other) }
  knot = knots.take_in(crossing else place)
  for whole in [other, piece] { whole.split(knot, edit loose, edit knots) }
}

// Rounding leaves a piece a hair off its course, in a way that depends on what crossed it before.
// So a new knot goes where the courses cross, unless a piece has been bent away from there.
fn crossing_as_drawn(a: Piece, b: Piece) -> Point? {
  crossing = try a.course.crossing(b.course)
  is_on_both = [a, b].all(piece => piece.thread.nearest_point(crossing).is_within(hair, crossing))
  if is_on_both { crossing } else { none }
}

// One knot can bend a thread toward the next. A piece that this one would lead astray is brought
// back to its course instead, and if it still passes the knot, it's tied there on its next turn.
fn Piece.split(self, knot: Point, edit loose: List<Piece>, edit knots: Knots) {
  proved require is_placed(self, knots) and knots.places.has(knot) and are_placed(loose, knots)
  claim are_placed(loose, knots) and every place in old knots.places { knots.places.has(place) }

  on_course = @course.nearest_point(knot)
  is_astray =
    not (@thread.ends_at(knot) or passes(@source, knot) or knot.is_within(knot_gap, on_course))
  wanted = if is_astray { knots.take_in(on_course) } else { knot }
  joint = if is_between_ends(@thread, wanted) { wanted } else { knot }
  for end in [@thread.top, @thread.bottom] {
    if Thread.between(end, joint) is some(thread) { loose.push(Piece { ..self, thread }) }
  }
}

fn first_meeting(tied: [Piece], thread: Thread) -> (Int, Point)? {
  claim if result is some((index, place)) {
    0 <= index < tied.size and meeting(thread, tied[index].thread) == place
  }

  claim if result is none {
    every other in tied {
      other.thread == thread or meet_only_at_a_knot(thread, other.thread)
    }
  }

  for index, other in tied {
    if meeting(thread, other.thread) is some(knot) { return (index, knot) }
  }

  none
}

// Where two threads need a knot that they don't share yet.
pub fn meeting(a: Thread, b: Thread) -> Point? {
  claim if result is none { a == b or meet_only_at_a_knot(a, b) }
  claim if result is some(place) and fits_frame(a) and fits_frame(b) { is_in_frame(place) }

  proof rounding.crossing_threads_share_a_height(a, b)
  proof rounding.crossing_threads_share_a_height(b, a)
  if a.bottom.y + knot_reach < b.top.y or b.bottom.y + knot_reach < a.top.y { return none }
  if passes(a, b.top) { return b.top }
  if passes(a, b.bottom) { return b.bottom }
  if passes(b, a.top) { return a.top }
  if passes(b, a.bottom) { return a.bottom }
  a.crossing(b)
}

fn passes(thread: Thread, knot: Point) -> Bool {
  claim if lies_on(thread, knot) { result }

  if not is_between_ends(thread, knot) { return false }
  along = thread.nearest_along(knot)
  nearest = thread.point_at(along)
  proof rounding.nearest_point_is_near(thread, knot, along, nearest)
  nearest.is_within(knot_reach, knot)
}

// Whether splitting the thread at this point would make two pieces that are both shorter.
fn is_between_ends(thread: Thread, point: Point) -> Bool {
  whole = thread.top.distance_squared(thread.bottom)
  point.distance_squared(thread.top) < whole and point.distance_squared(thread.bottom) < whole
}

// Whether pieces that keep close to the course already join the thread's ends. A knot may have bent
// them too far for the thread to be tied there, and it would double them.
pub fn joins_along(pieces: [Thread], thread: Thread, course: Thread) -> Bool {
  var close = pieces.filter(
    piece => [piece.top, piece.bottom].all(
      end => course.nearest_point(end).is_within(knot_gap, end)
    )
  )
  var reached = Set.of([thread.top])
  while close.find_where(piece => reached.has(piece.top) or reached.has(piece.bottom))
      is some(index) {
    piece = close.swap_remove(index)
    for end in [piece.top, piece.bottom] { reached.add(end) }
  }

  reached.has(thread.bottom)
}
