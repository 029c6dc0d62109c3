import ./rules/helpers { line, net_of, point }

fn hand_at(x: Int, y: Int) -> Hand { Hand { at: point(x, y), reach: 2000 } }

fn Loom.stroke(edit self, from: Hand, to: Hand) -> ignorable Bool {
  @press(from)
  @move(to)
  @release()
}

test "a drag strings a thread, with its ends snapped to what's near" {
  var loom = Loom(net_of([line(50, 30, 50, 60)]))
  loom.stroke(hand_at(20, 1), hand_at(49, 29))
  expect loom.net.threads.has(line(20, 0, 50, 30))
}

test "a click, a hover or a canceled drag changes nothing" {
  var loom = Loom(net_of([line(50, 30, 50, 60)]))
  loom.stroke(hand_at(20, 20), hand_at(21, 20))
  loom.press(hand_at(20, 20))
  loom.move(hand_at(80, 40))
  loom.let_go()
  expect loom.release()
  loom.choose(:cut)
  loom.move(hand_at(20, 40))
  expect loom.net.threads == [line(50, 30, 50, 60)] and not loom.history.can_undo()
}

test "one slash through several threads is one step to undo" {
  woven = net_of([line(10, 0, 10, 60), line(20, 0, 20, 60), line(30, 0, 30, 60)])
  var loom = Loom(woven)
  loom.choose(:cut)
  loom.press(hand_at(5, 30))
  for x in [15, 25] { loom.move(hand_at(x, 30)) }
  expect loom.release()
  loom.undo()
  expect loom.net == woven
  loom.redo()
  expect loom.net.threads == [line(30, 0, 30, 60)]
}

test "a thread that doesn't fit is refused" {
  var loom = Loom(net_of(List.filled_by(80, x => line(x, 0, x, 50))))
  expect not loom.stroke(hand_at(100, 10), hand_at(100, 40))
  expect not loom.history.can_undo()
}

test "a tap counts once, and a held press counts every time" {
  var loom = Loom(Net())
  loom.stroke(hand_at(20, 20), hand_at(20, 20))
  loom.leave()
  expect loom.take_touch() == point(20, 20)
  expect loom.take_touch() is none
  loom.press(hand_at(30, 30))
  for _ in 0..2 { expect loom.take_touch() == point(30, 30) }
}

test "starting from the net that's up is no step to undo, even if it was strung in another order" {
  (left, right) = (line(10, 0, 10, 60), line(20, 0, 20, 60))
  var loom = Loom(net_of([left, right]))
  loom.start_from(net_of([right, left]))
  expect not loom.history.can_undo()
}
