import ./helpers { line, point }

test "the steepest way wins, even if another ends lower" {
  threads = [line(10, 10, 50, 50), line(10, 10, 9, 13), line(10, 0, 10, 10), line(0, 0, 0, 50)]
  expect way_down(threads, point(10, 10), each(20..24)) == line(10, 10, 9, 13)
}

test "a level thread or a rising one is no way down" {
  expect way_down([line(10, 10, 20, 10), line(10, 10, 0, 0)], point(10, 10), 20) is none
  expect way_down([], point(10, 10), 20) is none
}

test "an even fork is used on both sides" {
  threads = [line(10, 10, 5, 15), line(10, 10, 30, 11), line(10, 10, 30, 30)]
  expect way_down(threads, point(10, 10), 20) == threads[0]
  expect way_down(threads, point(10, 10), 21) == threads[2]
}
