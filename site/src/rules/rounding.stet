// Lemmas which show that rounding to whole units doesn't upset the geometry.
import ./contacts { lies_on, side, straddles }
import ./thread { Point, Thread, squared_gap }

// Two places on a thread are as far apart as their distances from its top say, give or take 3.
pub proof fn gap_goes_by_along(thread: Thread, from: Int, to: Int, a: Point, b: Point, reach: Int) {
  require 0 <= from <= to <= thread.length and reach >= 0
  require thread.has_point_at(from, a) and thread.has_point_at(to, b)
  claim if squared_gap(a, b) <= reach * reach {
    to - from <= reach + 2
  } else {
    to - from > reach - 3
  }

  (length, apart) = (thread.length, to - from)
  (run, fall) = ((thread.bottom.x - thread.top.x).abs(), thread.bottom.y - thread.top.y)
  (x, y) = ((b.x - a.x).abs(), (b.y - a.y).abs())
  step_is_near(thread.bottom.x - thread.top.x, from, to, length, x)
  step_is_near(fall, from, to, length, y)
  prove squared_gap(thread.top, thread.bottom) == run * run + fall * fall
  if x * x + y * y <= reach * reach {
    is_not_much_shorter(x, y, run, fall, length, apart, reach)
  } else {
    is_not_much_longer(x, y, run, fall, length, apart)
  }
}

proof fn step_is_near(whole: Int, from: Int, to: Int, length: Int, step: Int) {
  require 0 <= from <= to and length >= 1
  require step == (whole * to / length - whole * from / length).abs()
  claim (step - 1) * length <= whole.abs() * (to - from) <= (step + 1) * length
}

proof fn is_not_much_shorter(
  x: Int,
  y: Int,
  run: Int,
  fall: Int,
  length: Int,
  apart: Int,
  reach: Int,
) {
  require x >= 0 and y >= 0 and run >= 0 and fall >= 0 and length >= 1 and apart >= 0 and reach >= 0
  require run * apart <= (x + 1) * length and fall * apart <= (y + 1) * length
  require length * length <= run * run + fall * fall and x * x + y * y <= reach * reach
  claim apart <= reach + 2

  nudge(x, y, reach)
  squares_are_ordered(run * apart, (x + 1) * length)
  squares_are_ordered(fall * apart, (y + 1) * length)
  scale((x + 1) * (x + 1) + (y + 1) * (y + 1), (reach + 2) * (reach + 2), length)
}

proof fn is_not_much_longer(x: Int, y: Int, run: Int, fall: Int, length: Int, apart: Int) {
  require x >= 0 and y >= 0 and run >= 0 and fall >= 0 and length >= 1 and 0 <= apart <= length
  require (x - 1) * length <= run * apart and (y - 1) * length <= fall * apart
  require run * run + fall * fall <= (length + 1) * (length + 1)
  claim x * x + y * y <= (apart + 3) * (apart + 3)

  (across, down) = (max(x - 1, 0), max(y - 1, 0))
  squares_are_ordered(across * length, run * apart)
  squares_are_ordered(down * length, fall * apart)
  scale(run * run + fall * fall, (length + 1) * (length + 1), apart)
  nudge(across, down, apart + 1)
}

// If a point is on a thread, the place that the code finds for it is only a few units off.
pub proof fn nearest_point_is_near(thread: Thread, point: Point, along: Int, nearest: Point) {
  require thread.is_nearest_at(along, point) and thread.has_point_at(along, nearest)
  claim if lies_on(thread, point) { squared_gap(nearest, point) <= 18 }

  (top, bottom, length) = (thread.top, thread.bottom, thread.length)
  (run, fall) = ((bottom.x - top.x).abs(), bottom.y - top.y)
  (x, y) = ((point.x - top.x).abs(), point.y - top.y)
  if lies_on(thread, point) {
    projection_is_near(x, y, run, fall, length, along)
    projection_is_near(y, x, fall, run, length, along)
    rounds_toward_zero(bottom.x - top.x, along, length)

    // This is where the 18 comes from.
    prove (nearest.x - point.x).abs() <= 3 and (nearest.y - point.y).abs() <= 3
    squares_are_ordered((nearest.x - point.x).abs(), 3)
    squares_are_ordered((nearest.y - point.y).abs(), 3)
  }
}

proof fn projection_is_near(x: Int, y: Int, run: Int, fall: Int, length: Int, along: Int) {
  require 0 <= x <= run and 0 <= y <= fall and run * y == fall * x and length >= 1
  require length * length <= run * run + fall * fall < (length + 1) * (length + 1)
  require along == min((x * run + y * fall) / length, length)
  claim x - 3 <= run * along / length <= x + 3

  (dot, whole) = (x * run + y * fall, run * run + fall * fall)
  squares_are_ordered(length + 1, run)
  prove along * length <= dot <= (along + 2) * length
  prove x * whole == run * dot
  prove run * along * length <= x * (length + 2) * length
}

// A thread's places go toward its bottom's x, and reach each x on the way just when they should.
pub proof fn x_goes_by_along(thread: Thread, along: Int, x: Int) {
  require 0 <= along <= thread.length

  spec (top, bottom) = (thread.top, thread.bottom)
  spec (run, aside) = ((bottom.x - top.x).abs(), (x - top.x).abs())
  claim min(top.x, bottom.x) <= thread.x_at(along) <= max(top.x, bottom.x)
  claim if min(top.x, bottom.x) <= x <= max(top.x, bottom.x) {
    (thread.x_at(along) == x)
      == (aside * thread.length <= run * along < (aside + 1) * thread.length)
  }

  claim run <= thread.length
}

// A place between two others on a thread is between them across the frame, and down it too.
pub proof fn places_go_in_order(thread: Thread, from: Int, along: Int, to: Int) {
  require 0 <= from <= along <= to
  claim thread.y_at(from) <= thread.y_at(along) <= thread.y_at(to)
  claim min(thread.x_at(from), thread.x_at(to))
    <= thread.x_at(along)
    <= max(thread.x_at(from), thread.x_at(to))
}

proof fn rounds_toward_zero(whole: Int, along: Int, length: Int) {
  require along >= 0 and length >= 1
  claim whole * along / length
    == if whole < 0 { -(whole.abs() * along / length) } else { whole.abs() * along / length }
}

pub proof fn crossing_threads_share_a_height(a: Thread, b: Thread) {
  claim if straddles(a, b) and straddles(b, a) { b.top.y <= a.bottom.y }

  (p, q, r, s) = (side(b, a.top), side(b, a.bottom), side(a, b.top), side(a, b.bottom))
  (above, near, far) = (a.bottom.y - a.top.y, b.top.y - a.bottom.y, b.bottom.y - a.bottom.y)

  // Each side of the second equation is the crossing's height from `a.bottom`, times `p - q`.
  prove p - q == s - r and q * above == s * near - r * far
}

// Which of two threads was strung first makes no difference to where they cross.
pub proof fn crossing_is_mutual(a: Thread, b: Thread) {
  claim a.crossing(b) == b.crossing(a)

  (p, q, r, s) = (side(b, a.top), side(b, a.bottom), side(a, b.top), side(a, b.bottom))
  if straddles(a, b) and straddles(b, a) {
    // Before rounding, each side of the last two equations is the crossing, times `p - q`.
    prove p - q == s - r
      and a.bottom.x * p - a.top.x * q == b.top.x * s - b.bottom.x * r
      and a.bottom.y * p - a.top.y * q == b.top.y * s - b.bottom.y * r
    shares_round_alike(a.top.x, a.bottom.x, b.top.x, b.bottom.x, p, q, r, s)
    shares_round_alike(a.top.y, a.bottom.y, b.top.y, b.bottom.y, p, q, r, s)
  }
}

proof fn shares_round_alike(
  a: Int,
  a_end: Int,
  b: Int,
  b_end: Int,
  p: Int,
  q: Int,
  r: Int,
  s: Int,
) {
  require (p < 0 < q and s < 0 < r) or (q < 0 < p and r < 0 < s)
  require p - q == s - r and a_end * p - a * q == b * s - b_end * r
  claim a + ((a_end - a) * p.abs()).floor_div(p.abs() + q.abs())
    == b + ((b_end - b) * r.abs()).floor_div(r.abs() + s.abs())

  whole = p.abs() + q.abs()
  prove (a_end - a) * p.abs() == (b_end - b) * r.abs() + (b - a) * whole
}

// Rounding leaves a place on a thread about as far along it as was meant.
pub proof fn own_place_is_abreast(course: Thread, along: Int, place: Point) {
  require 0 <= along <= course.length and course.has_point_at(along, place)
  claim course.is_abreast(place, along)

  dot_goes_by_along(course, course, along, place)
  (length, whole) = (course.length, course.dot(course.bottom))
  prove course.dot(course.top) == 0 and length * length <= whole <= length * length + 2 * length
}

// The ends of the piece are abreast of `first` and `last` on the course, and `at` divides the piece
// as `along` divides those.
pub proof fn matching_place_is_abreast(
  course: Thread,
  along: Int,
  piece: Thread,
  first: Int,
  last: Int,
  at: Int,
  place: Point,
) {
  require first == course.dot(piece.top) / course.length
  require last == course.dot(piece.bottom) / course.length
  require first != last and min(first, last) <= along <= max(first, last)
  require at == piece.length * (along - first) / (last - first)
  require 0 <= at <= piece.length and piece.has_point_at(at, place)
  claim course.is_abreast(place, along)

  dot_goes_by_along(course, piece, at, place)
  (start, gain) = (course.dot(piece.top), course.dot(piece.bottom) - course.dot(piece.top))
  (length, way) = (course.length, if first < last { 1 } else { -1 })
  prove (start - first * length).abs() <= length and (start + gain - last * length).abs() <= length
  shares_agree(length, piece.length, way * gain, way * (last - first), way * (along - first), at)
  prove (gain * at - (along - first) * length * piece.length).abs() <= 6 * length * piece.length
  prove (course.dot(place) - along * length).abs() * piece.length <= 9 * length * piece.length
}

proof fn shares_agree(length: Int, size: Int, gain: Int, span: Int, part: Int, at: Int) {
  require length >= 1 and size >= 1 and span >= 1 and 0 <= part <= span
  require at == size * part / span and 0 <= at <= size
  require (gain - span * length).abs() <= 2 * length and gain.abs() <= 2 * length * size
  claim (gain * at - part * length * size).abs() <= 6 * length * size

  prove span <= 2 * size + 2
  prove 0 <= size * part - span * at <= 4 * size
}

// As a place goes along a piece, it goes evenly along the course too, give or take 2 units.
proof fn dot_goes_by_along(course: Thread, piece: Thread, at: Int, place: Point) {
  require 0 <= at <= piece.length and piece.has_point_at(at, place)

  spec gain = course.dot(piece.bottom) - course.dot(piece.top)
  claim gain.abs() <= 2 * course.length * piece.length
  claim ((course.dot(place) - course.dot(piece.top)) * piece.length - gain * at).abs()
    <= 2 * course.length * piece.length

  (across, down) = (course.bottom.x - course.top.x, course.bottom.y - course.top.y)
  (x, y) = (piece.bottom.x - piece.top.x, piece.bottom.y - piece.top.y)
  prove across.abs() <= course.length and down.abs() <= course.length
  prove x.abs() <= piece.length and y.abs() <= piece.length

  // Rounding the place loses less than a unit each way.
  lost_x = (place.x - piece.top.x) * piece.length - x * at
  lost_y = (place.y - piece.top.y) * piece.length - y * at
  bound_product(across, course.length, x, piece.length)
  bound_product(down, course.length, y, piece.length)
  bound_product(across, course.length, lost_x, piece.length)
  bound_product(down, course.length, lost_y, piece.length)
}

proof fn bound_product(a: Int, most_a: Int, b: Int, most_b: Int) {
  require a.abs() <= most_a and b.abs() <= most_b
  claim (a * b).abs() <= most_a * most_b
}

proof fn nudge(x: Int, y: Int, reach: Int) {
  require x >= 0 and y >= 0 and reach >= 0 and x * x + y * y <= reach * reach
  claim (x + 1) * (x + 1) + (y + 1) * (y + 1) <= (reach + 2) * (reach + 2)

  squares_are_ordered(x, reach)
}

proof fn squares_are_ordered(a: Int, b: Int) {
  require a >= 0 and b >= 0
  claim (a <= b) == (a * a <= b * b)
}

proof fn scale(a: Int, b: Int, factor: Int) {
  claim (a * factor * factor <= b * factor * factor) == (a <= b or factor == 0)
}
