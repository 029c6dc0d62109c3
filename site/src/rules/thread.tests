import ./helpers { line, point }

test "a thread is the same whichever end it's strung from" {
  expect line(30, 40, 0, 0) == line(0, 0, 30, 40)
  expect line(30, 40, 0, 0).top == point(0, 0)
  expect line(9, 5, 2, 5).top == point(2, 5)
  expect line(30, 40, 0, 0).length == 50_000
}

test "steepness doesn't depend on length, or on the side that a thread leans to" {
  expect line(0, 0, -1, 2).is_steeper_than(line(0, 0, 30, 40))
  expect line(0, 0, 0, 1).is_steeper_than(line(0, 0, 1, 60))
  expect not line(0, 0, -3, 4).is_steeper_than(line(0, 0, 30, 40))
  expect not line(0, 0, 30, 40).is_steeper_than(line(0, 0, -3, 4))
}

test "the nearest point is never past an end" {
  expect line(0, 0, 30, 40).nearest_point(point(19, 17)) == point(15, 20)
  expect line(0, 0, 30, 40).nearest_point(point(60, 60)) == point(30, 40)
}

test "threads cross only where each passes over the other" {
  expect line(0, 0, 40, 40).crossing(line(20, 0, 0, 20)) == point(10, 10)
  expect line(0, 0, 5, 5).crossing(line(20, 0, 0, 20)) is none
  expect line(0, 0, 10, 10).crossing(line(20, 0, 0, 20)) is none
  expect line(0, 0, 10, 10).crossing(line(5, 5, 20, 20)) is none
}
