import shading { vec2 }
import ../gust { Gust }
import ../loom { Tool }
import ../rules/helpers { Sketch, journey, line, net_from, net_of, point }
import ../stage

test "the route under the pointer ends where a real drop comes down" (strokes: Sketch) {
  set_time_limit(2m)
  woven = net_from(strokes)
  for piece in woven.threads {
    hand = Hand { at: piece.point_at(piece.length / 3), reach: 1000 }
    thread = woven.nearest_thread(hand.at, hand.reach) else panic("the hand is on a thread")
    real = journey(woven, thread, thread.nearest_along(hand.at), 56)

    // The breeze moves nothing that's below the frame.
    marks = route_marks(woven, hand, Breeze { time: 0, tremor: Gust {} })
    expect marks.last() is some(mark) and (mark.to.x - spans(real.x)).abs() < 0.001
  }
}

test "in a trial, pointing shows a route and nothing else, whichever tool was chosen" {
  var loom = Loom(net_of([line(20, 10, 36, 50)])), world = World(Net())
  loom.choose(each(Tool.all))
  world.begin_trial(loom.net)
  sky = Sky(0, 0, 1, stage.camera_for(vec2(660, 580)), 0.2)
  marks = marks_for(Hand { at: point(28, 30), reach: 2000 }, loom, world, sky)
  expect marks.size == 2 and marks.all(mark => mark.is_dashed)
  expect (marks[1].to - vec2(36, 68)).length() < 0.001
  expect marks_for(Hand { at: point(90, 30), reach: 2000 }, loom, world, sky).is_empty()
}
