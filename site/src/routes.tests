import ./rules/helpers { Sketch, journey, line, net_from, net_of, point }

test "a thread takes the color of the jar that its steepest route ends over" {
  found = tints(net_of([line(0, 0, 50, 50), line(30, 30, 36, 60)]))
  expect found.get(line(0, 0, 30, 30)) == jar_tints[1]
  expect found.get(line(30, 30, 50, 50)) == spill_tint
}

test "an even fork mixes its jars' colors" {
  found = tints(net_of([line(24, 0, 24, 20), line(24, 20, 12, 40), line(24, 20, 36, 40)]))
  expect found.get(line(24, 0, 24, 20)) is some(tint) and (tint.b - 0.7).abs() < 0.001
}

test "a route turns at each knot, and ends where there's no way down" {
  woven = net_of([line(0, 0, 50, 50), line(30, 30, 36, 60), line(36, 60, 70, 60)])
  expect path_from(woven, line(0, 0, 30, 30), 0) == [point(0, 0), point(30, 30), point(36, 60)]
}

test "a route follows a drip onto a lower thread, and has the color of the jar that it gets to" {
  woven = net_of([line(36, 0, 36, 30), line(20, 40, 60, 60)])
  expect tints(woven).get(line(36, 0, 36, 30)) == jar_tints[2]
  expect path_from(woven, line(36, 0, 36, 30), 30_000)
    == [point(36, 30), point(36, 48), point(60, 60)]
}

test "a route doesn't go down a thread that's too gentle for any drop to slide on" {
  woven = net_of([line(36, 0, 36, 40), line(36, 40, 60, 41)])
  expect tints(woven).get(line(36, 0, 36, 40)) == jar_tints[1]
  expect path_from(woven, line(36, 0, 36, 40), 5000) == [point(36, 5), point(36, 40)]
}

test "a thread has the color of the jar that a real drop gets to from it" (strokes: Sketch) {
  set_time_limit(2m)
  woven = net_from(strokes)
  for thread, tint in tints(woven) {
    even = journey(woven, thread, thread.length, 56)

    // At an even fork these part ways, and the colors are mixed.
    if even == journey(woven, thread, thread.length, 57) {
      expect tint == tint_below(Point { x: even.x, y: 0 })
    }
  }
}
