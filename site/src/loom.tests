import random
import ./routes
import ./rules/helpers { Sketch, Spot, line, net_from, net_of, point }
import ./rules/jars
import ./rules/thread { Thread }
import ./stage
import ./world { World, tried }

fn hand_at(x: Int, y: Int) -> Hand { Hand { at: point(x, y), reach: 2000 } }

fn Loom.stroke(edit self, from: Hand, to: Hand) -> ignorable Bool {
  @press(from)
  @track(to)
  @release()
}

test "a drag strings a thread, with its ends snapped to what's near" {
  var loom = Loom(net_of([line(50, 30, 50, 60)]))
  loom.stroke(hand_at(20, 1), hand_at(49, 29))
  expect loom.net.threads.has(line(20, 0, 50, 30))
}

test "a click, a hover or a canceled drag changes nothing" {
  var loom = Loom(net_of([line(50, 30, 50, 60)]))
  loom.stroke(hand_at(20, 20), hand_at(21, 20))
  loom.press(hand_at(20, 20))
  loom.track(hand_at(80, 40))
  loom.let_go()
  expect loom.release()
  loom.choose(:cut)
  loom.track(hand_at(20, 40))
  expect loom.net.threads == [line(50, 30, 50, 60)] and not loom.history.can_undo()
}

test "one slash through several threads is one step to undo" {
  woven = net_of([line(10, 0, 10, 60), line(20, 0, 20, 60), line(30, 0, 30, 60)])
  var loom = Loom(woven)
  loom.choose(:cut)
  loom.press(hand_at(5, 30))
  for x in [15, 25] { loom.track(hand_at(x, 30)) }
  expect loom.release()
  loom.undo()
  expect loom.net == woven
  loom.redo()
  expect loom.net.threads == [line(30, 0, 30, 60)]
}

test "a thread that doesn't fit is refused" {
  var loom = Loom(net_of(List.filled_by(80, x => line(x, 0, x, 50))))
  expect not loom.stroke(hand_at(100, 10), hand_at(100, 40))
  expect not loom.history.can_undo()
}

test "a tap counts once, and a held press counts every time" {
  var loom = Loom(Net())
  loom.stroke(hand_at(20, 20), hand_at(20, 20))
  loom.leave()
  expect loom.take_touch() == point(20, 20)
  expect loom.take_touch() is none
  loom.press(hand_at(30, 30))
  for _ in 0..2 { expect loom.take_touch() == point(30, 30) }
}

test "starting from the net that's up is no step to undo, even if it was strung in another order" {
  (left, right) = (line(10, 0, 10, 60), line(20, 0, 20, 60))
  var loom = Loom(net_of([left, right]))
  loom.start_from(net_of([right, left]))
  expect not loom.history.can_undo()
}

// With only nine pegs, strokes often repeat each other, and moves and slashes often do nothing.
test "Undo and Redo go through just the nets that differed, whatever is done" (seed: u16) {
  var loom = Loom(Net()), rng = random.new(seed), nets: List<Net> = [Net()], now = 0
  for _ in 0..60 {
    pegs = List.filled_by(2, _ => hand_at(20 + 20 * rng.below(3), 10 + 20 * rng.below(3)))
    match rng.below(10) {
      0 | 1 => {
        loom.undo()
        now = max(now - 1, 0)
      }
      2 => {
        loom.redo()
        now = min(now + 1, nets.size - 1)
      }
      choice => {
        loom.choose([Tool.string, :string, :string, :cut, :move, :mist][rng.below(6)])
        if choice == 3 {
          loom.start_from(nets[rng.below(nets.size)].in_order())
        } else {
          loom.stroke(pegs[0], pegs[1])
        }

        if Set.of(loom.net.threads) != Set.of(nets[now].threads) {
          now += 1
          nets.truncate(now)
          nets.push(loom.net)
        }
      }
    }

    expect loom.history.can_undo() == (now > 0) and loom.history.can_redo() == (now < nets.size - 1)
    expect Set.of(loom.net.threads) == Set.of(nets[now].threads)
  }
}

// ## Moving a knot

fn mover(threads: [Thread]) -> Loom {
  var loom = Loom(net_of(threads))
  loom.choose(:move)
  loom
}

test "an end that's moved near the dashed line snaps to it, and leads to the jar there" {
  var loom = mover([line(48, 0, 48, 62)])
  expect loom.stroke(hand_at(48, 62), Hand { at: Point { x: 60_000, y: 61_500 }, reach: 2000 })
  slanted = line(48, 0, 60, 62)
  expect loom.net.threads == [slanted] and loom.net.length() / 500 == 126
  expect routes.path_from(loom.net, slanted, 100).last() is some(end) and jars.under(end.x) == 2
  loom.undo()
  expect loom.net.threads == [line(48, 0, 48, 62)] and not loom.history.can_undo()
  loom.redo()
  expect loom.net.threads == [slanted]
}

test "a knot takes its three pieces along, and only on release" {
  var loom = mover([line(45, 10, 60, 30), line(75, 10, 60, 30), line(60, 30, 60, 62)])
  before = copy loom.net
  loom.press(hand_at(61, 31))
  loom.track(hand_at(60, 18))
  expect loom.net == before and before.length() == 82_000 and loom.take_moves().is_empty()
  expect loom.release()
  expect loom.net.in_order().threads
    == [line(45, 10, 60, 18), line(75, 10, 60, 18), line(60, 18, 60, 62)]
  expect loom.net.in_order().threads.map(thread => thread.length) == [17_000, 17_000, 44_000]
}

test "a press on no knot, a canceled move, or one that ends where it began changes nothing" {
  threads = [line(100, 10, 100, 50), line(20, 30, 20, 62)]
  var loom = mover(threads)
  expect loom.stroke(hand_at(100, 30), hand_at(90, 50))

  // This is straight below an end that's on the dashed line, but out of reach.
  expect loom.stroke(hand_at(20, 66), hand_at(40, 50))
  expect loom.stroke(hand_at(20, 62), hand_at(20, 80))

  loom.press(hand_at(100, 50))
  loom.track(hand_at(90, 50))
  if each(true, false) { loom.let_go() } else { loom.leave() }
  loom.track(hand_at(80, 50))
  expect loom.release()

  // The reach is measured from the press, and not from the knot.
  loom.press(hand_at(102, 50))
  for x in [80, 104] { loom.track(hand_at(x, 50)) }
  expect loom.release()
  expect loom.net.threads == threads and not loom.history.can_undo()
  expect loom.take_moves().is_empty()
}

test "a moved end stays inside the frame, and doesn't snap to the middle of a thread" {
  var loom = mover([line(100, 10, 100, 50), line(90, 10, 90, 50)])
  loom.stroke(hand_at(100, 50), hand_at(122, 65))
  loom.stroke(hand_at(100, 10), hand_at(91, 12))
  expect Set.of(loom.net.threads) == Set.of([line(91, 12, 120, 62), line(90, 10, 90, 50)])
}

test "a move that doesn't fit is refused" {
  var loom = mover(List.filled_by(80, x => line(x, 0, x, 50)))
  before = copy loom.net
  expect not loom.stroke(hand_at(79, 50), hand_at(100, 50))
  expect loom.net == before and not loom.history.can_undo() and loom.take_moves().is_empty()
}

test "Undo goes back 200 steps, so the first of 201 moves stays" {
  var loom = mover([line(34, 6, 34, 26)]), undone = 0
  ends = [hand_at(34, 26), hand_at(34, 56)]
  for k in 0..201 { loom.stroke(ends[k % 2], ends[1 - k % 2]) }
  while loom.history.can_undo() {
    loom.undo()
    undone += 1
  }

  expect undone == 200 and loom.net.threads == [line(34, 6, 34, 56)]
}

type Drags = List<(Spot, Spot)> where it.size <= 6

test "each move is one step to undo, back to exactly the net before it" (
  strokes: Sketch,
  drags: Drags,
) {
  var loom = Loom(net_from(strokes)), nets = List<Net>()
  loom.choose(:move)
  for (from, to) in drags {
    before = copy loom.net
    loom.stroke(Hand { at: from.point(), reach: 200_000 }, Hand { at: to.point(), reach: 2000 })
    if loom.net != before { nets.push(before) }
  }

  expect loom.take_moves().map(made => made.before) == nets
  while nets.pop() is some(before) {
    loom.undo()
    expect loom.net == before
  }

  expect not loom.history.can_undo()
}

// ## With a mouse, in a window of 1920 by 1080

fn mouse_at(x: Int, y: Int) -> Hand {
  viewport = stage.Viewport(1920, 1080)
  Hand {
    at: stage.to_point(viewport.place_at(F64(x), F64(y))),
    reach: stage.units(viewport.in_spans(10)),
  }
}

type Pixels = (Int, Int, Int, Int)

fn Loom.drag_mouse(edit self, pixels: Pixels) {
  (x1, y1, x2, y2) = pixels
  expect @stroke(mouse_at(x1, y1), mouse_at(x2, y2))
}

fn strung(strokes: [Pixels]) -> Loom {
  var loom = Loom(Net())
  for pixels in strokes { loom.drag_mouse(pixels) }
  loom
}

const orders = [[0, 1, 2], [0, 2, 1], [1, 0, 2], [1, 2, 0], [2, 0, 1], [2, 1, 0]]

fn expect_one_hub(woven: Net, near: Hand, arms: Int) {
  hub = woven.nearest_knot(near.at, near.reach) else panic("there's a knot there")
  expect woven.threads.size == arms and woven.threads.all(thread => thread.ends_at(hub))
}

// With no fog, mist is tapped here once a second for a minute.
fn expect_mist_to_reach_only_the_middle_jar(woven: Net, hand: Hand) {
  var world = World(woven)
  world.thickness = 0
  for _ in 0..60 {
    world.breathe_on(hand.at)
    world.run_for(1)
  }

  expect world.collector.jars.map(jar => jar.water > 0) == [false, false, true, false, false]
  expect world.collector.spilled == 0
}

const star: List<Pixels> = [(1150, 170, 768, 648), (960, 130, 960, 708), (820, 260, 1100, 560)]

test "a star has one hub, which sends water down the upright and moves with all six arms" {
  var loom = strung(each(orders).map(k => star[k]))
  expect_mist_to_reach_only_the_middle_jar(loom.net, mouse_at(960, 150))
  expect_one_hub(loom.net, mouse_at(960, 409), 6)
  loom.choose(:move)
  loom.drag_mouse((960, 409, 1100, 409))
  expect_one_hub(loom.net, mouse_at(1100, 409), 6)
}

test "an upright whose top is moved to a crossing takes the water from there" {
  var loom = strung([(758, 201, 1081, 423), (1160, 203, 840, 423), (960, 500, 960, 708)])
  before = copy loom.net
  loom.choose(:move)
  loom.drag_mouse((960, 500, 960, 340))
  expect_mist_to_reach_only_the_middle_jar(loom.net, mouse_at(730, 180))
  expect_one_hub(loom.net, mouse_at(960, 340), 5)
  loom.undo()
  expect loom.net == before
}

test "three strokes that cross make the same nine pieces in every order" {
  strokes: List<Pixels> = [(600, 200, 1200, 650), (1100, 150, 740, 680), (560, 330, 1350, 250)]
  woven = strung(each(orders).map(k => strokes[k])).net
  expect woven.is_same_as(strung(strokes).net)
  expect woven.threads.size == 9 and (woven.length() + 250) / 500 == 469
}

// The first thread's lower end is held at this pixel, near the top of the second.
fn holding_an_end_at(x: Int, y: Int) -> Loom {
  var loom = strung([(950, 500, 1050, 620), (1100, 650, 1160, 708)])
  loom.choose(:move)
  loom.press(mouse_at(1050, 620))
  loom.track(mouse_at(x, y))
  loom
}

test "an end that's moved to within 5 pixels of another joins it, as its preview shows" {
  (x, y) = each((1100, 650), (1099, 649), (1097, 648))
  var loom = holding_an_end_at(x, y)
  bend = mouse_at(1100, 650).at
  expect loom.held_move()?.to == bend
  expect loom.release()
  expect loom.net.threads.count(thread => thread.ends_at(bend)) == 2
  expect tried(loom.net).1.harvest == 406
}

test "an end that's released 1.8 cm from another stays there" {
  var loom = holding_an_end_at(1094, 644)
  expect loom.release()
  for end in [mouse_at(1094, 644).at, mouse_at(1100, 650).at] {
    expect loom.net.threads.count(thread => thread.ends_at(end)) == 1
  }
}
