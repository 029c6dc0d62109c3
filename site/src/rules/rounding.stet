// Lemmas which show that rounding to whole units doesn't upset the geometry.
import ./thread { Point, Thread, squared_gap }

// Two places on a thread are as far apart as their distances from its top say, give or take 3.
pub proof fn gap_goes_by_along(thread: Thread, from: Int, to: Int, a: Point, b: Point, reach: Int) {
  require 0 <= from <= to <= thread.length and reach >= 0
  require thread.has_point_at(from, a) and thread.has_point_at(to, b)
  claim if squared_gap(a, b) <= reach * reach {
    to - from <= reach + 2
  } else {
    to - from > reach - 3
  }

  (length, apart) = (thread.length, to - from)
  (run, fall) = ((thread.bottom.x - thread.top.x).abs(), thread.bottom.y - thread.top.y)
  (x, y) = ((b.x - a.x).abs(), (b.y - a.y).abs())
  step_is_near(thread.bottom.x - thread.top.x, from, to, length, x)
  step_is_near(fall, from, to, length, y)
  prove squared_gap(a, b) == x * x + y * y
  prove squared_gap(thread.top, thread.bottom) == run * run + fall * fall
  if x * x + y * y <= reach * reach {
    is_not_much_shorter(x, y, run, fall, length, apart, reach)
  } else {
    is_not_much_longer(x, y, run, fall, length, apart)
    squares_are_ordered(apart + 3, reach)
  }
}

proof fn step_is_near(whole: Int, from: Int, to: Int, length: Int, step: Int) {
  require 0 <= from <= to and length >= 1
  require step == (whole * to / length - whole * from / length).abs()
  claim (step - 1) * length <= whole.abs() * (to - from) <= (step + 1) * length
}

proof fn is_not_much_shorter(
  x: Int,
  y: Int,
  run: Int,
  fall: Int,
  length: Int,
  apart: Int,
  reach: Int,
) {
  require x >= 0 and y >= 0 and run >= 0 and fall >= 0 and length >= 1 and apart >= 0 and reach >= 0
  require run * apart <= (x + 1) * length and fall * apart <= (y + 1) * length
  require length * length <= run * run + fall * fall and x * x + y * y <= reach * reach
  claim apart <= reach + 2

  nudge(x, y, reach)
  squares_are_ordered(run * apart, (x + 1) * length)
  squares_are_ordered(fall * apart, (y + 1) * length)
  scale(length * length, run * run + fall * fall, apart)
  scale((x + 1) * (x + 1) + (y + 1) * (y + 1), (reach + 2) * (reach + 2), length)
  scale(apart * apart, (reach + 2) * (reach + 2), length)
  squares_are_ordered(apart, reach + 2)
}

proof fn is_not_much_longer(x: Int, y: Int, run: Int, fall: Int, length: Int, apart: Int) {
  require x >= 0 and y >= 0 and run >= 0 and fall >= 0 and length >= 1 and 0 <= apart <= length
  require (x - 1) * length <= run * apart and (y - 1) * length <= fall * apart
  require run * run + fall * fall <= (length + 1) * (length + 1)
  claim x * x + y * y <= (apart + 3) * (apart + 3)

  (across, down) = (max(x - 1, 0), max(y - 1, 0))
  squares_are_ordered(across * length, run * apart)
  squares_are_ordered(down * length, fall * apart)
  scale(run * run + fall * fall, (length + 1) * (length + 1), apart)
  squares_are_ordered((length + 1) * apart, (apart + 1) * length)
  scale(across * across + down * down, (apart + 1) * (apart + 1), length)
  nudge(across, down, apart + 1)
  squares_are_ordered(x, across + 1)
  squares_are_ordered(y, down + 1)
}

proof fn nudge(x: Int, y: Int, reach: Int) {
  require x >= 0 and y >= 0 and reach >= 0 and x * x + y * y <= reach * reach
  claim (x + 1) * (x + 1) + (y + 1) * (y + 1) <= (reach + 2) * (reach + 2)

  squares_are_ordered(x, reach)
  squares_are_ordered(y, reach)
}

proof fn squares_are_ordered(a: Int, b: Int) {
  require a >= 0 and b >= 0
  claim (a <= b) == (a * a <= b * b)
}

proof fn scale(a: Int, b: Int, factor: Int) {
  claim (a * factor * factor <= b * factor * factor) == (a <= b or factor == 0)
}
