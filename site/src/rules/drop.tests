import ./helpers { line }

fn lightest_that_slides(thread: Thread) -> Int? {
  for size in 1..=1000 {
    if Drop(thread, 500, size).next_slide([thread]) is not none { return size }
  }

  none
}

test "the gentler the slope, the heavier a drop has to be" {
  expect lightest_that_slides(line(0, 0, 0, 10)) == 10
  expect lightest_that_slides(line(10, 0, 0, 10)) == 17
  expect lightest_that_slides(line(0, 0, 40, 10)) == 38
  expect lightest_that_slides(line(0, 0, 40, 0)) is none
}

test "a fast drop stops at the knot, and then takes the steepest way" {
  (upper, straight_on, steep) = (line(0, 0, 3, 4), line(3, 4, 6, 8), line(3, 4, 2, 20))
  threads = [upper, straight_on, steep]
  expect Drop(upper, 4990, 40, speed: 300).next_slide(threads)?.to == 5000
  expect Drop(upper, 5000, 40, speed: 300).next_slide(threads)?.thread == steep
  expect Drop(straight_on, 0, 40).next_slide(threads)?.thread == steep
}

test "a drop waits at a knot until it's heavy enough for the next thread" {
  threads = [line(0, 0, 0, 10), line(0, 10, 40, 20)]
  expect Drop(threads[0], 10_000, 37).next_slide(threads) is none
  expect Drop(threads[0], 10_000, 38).next_slide(threads)?.thread == threads[1]
}
