import ./helpers { Spot, line, net_of, point }

test "an end snaps to a knot, the frame or a thread" {
  woven = net_of([line(30, 10, 30, 50)])
  expect snap_end(woven, point(31, 11), 2000) == point(30, 10)
  expect snap_end(woven, point(31, 30), 2000) == point(30, 30)
  expect snap_end(woven, point(119, 30), 2000) == point(120, 30)
  expect snap_end(woven, point(70, 1), 2000) == point(70, 0)
  expect snap_end(woven, point(70, 61), 2000) == point(70, 62)
  expect snap_end(woven, point(70, 30), 2000) == point(70, 30)
}

test "a moved knot snaps to the frame as a new thread's end does" (spot: Spot, aside: i16) {
  held = Point { x: spot.point().x + aside / 8, y: spot.point().y + aside / 16 }
  expect snap_held(Net(), point(0, 0), held, 2000) == snap_end(Net(), held, 2000)
}

test "a held knot snaps to another within half the reach, and to neither itself nor a thread" {
  (woven, from) = (net_of([line(30, 10, 30, 50), line(70, 10, 70, 50)]), point(70, 50))
  expect snap_held(woven, from, point(31, 10), 2000) == point(30, 10)
  for held in [Point { x: 31_001, y: 10_000 }, Point { x: 30_200, y: 30_000 }, point(70, 51)] {
    expect snap_held(woven, from, held, 2000) == held
  }
}

test "a held knot snaps to the highest and then the leftmost, and before the frame" {
  (woven, from) =
    (net_of([line(19, 1, 0, 30), line(21, 1, 40, 30), line(20, 2, 20, 30)]), point(40, 30))
  expect snap_held(woven, from, point(20, 1), 2000) == point(19, 1)
  expect snap_held(woven, from, point(23, 1), 2000) == point(23, 0)
}

test "a held knot that snaps to the frame joins one that's within 6 mm of there" {
  (woven, from) = (net_of([line(30, 10, 30, 62), line(70, 10, 70, 50)]), point(70, 50))
  expect snap_held(woven, from, Point { x: 30_300, y: 60_500 }, 2000) == point(30, 62)
  expect snap_held(woven, from, Point { x: 30_301, y: 60_500 }, 2000)
    == Point { x: 30_301, y: 62_000 }
}
