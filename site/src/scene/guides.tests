import shading { vec2 }
import ../gust { Gust }
import ../loom { Tool }
import ../rules/helpers { Sketch, journey, line, net_from, net_of, point }
import ../stage

test "the route under the pointer ends where a real drop comes down" (strokes: Sketch) {
  set_time_limit(2m)
  woven = net_from(strokes)
  for piece in woven.threads {
    hand = Hand { at: piece.point_at(piece.length / 3), reach: 1000 }
    thread = woven.nearest_thread(hand.at, hand.reach) else panic("the hand is on a thread")
    real = journey(woven, thread, thread.nearest_along(hand.at), 56)

    // The breeze moves nothing that's below the frame.
    marks = route_marks(woven, hand, Breeze { time: 0, tremor: Gust {} })
    expect marks.last() is some(mark) and (mark.to.x - spans(real.x)).abs() < 0.001
  }
}

test "in a trial, pointing shows a route and nothing else, whichever tool was chosen" {
  var loom = Loom(net_of([line(20, 10, 36, 50)])), world = World(Net())
  loom.choose(each(Tool.all))
  world.begin_trial(loom.net)
  sky = Sky(0, 0, 1, stage.camera_for(vec2(660, 580)), 0.2)
  marks = marks_for(Hand { at: point(28, 30), reach: 2000 }, loom, world, sky)
  expect marks.size == 2 and marks.all(mark => mark.is_dashed)
  expect (marks[1].to - vec2(36, 68)).length() < 0.001
  expect marks_for(Hand { at: point(90, 30), reach: 2000 }, loom, world, sky).is_empty()
}

fn rounded(place: Vec2) -> Point { stage.to_point(place.map(part => part.round())) }

// The ends of each mark, to the nearest span, which takes out the breeze.
fn marks_at(x: Int, y: Int, edit loom: Loom) -> List<(Point, Point)> {
  hand = Hand { at: point(x, y), reach: 2000 }
  loom.track(hand)
  sky = Sky(0, 0, 1, stage.camera_for(vec2(660, 580)), 0.2)
  marks_for(hand, loom, World(loom.net), sky).map(mark => (rounded(mark.from), rounded(mark.to)))
}

test "Move rings the knot that a press would take, and previews its pieces as they'd be left" {
  var loom = Loom(net_of([line(10, 0, 20, 5), line(20, 5, 30, 0), line(50, 0, 50, 5)]))
  loom.choose(:move)
  expect marks_at(21, 6, edit loom) == [(point(20, 5), point(20, 5))]
  expect marks_at(15, 2, edit loom).is_empty()

  loom.press(Hand { at: point(21, 6), reach: 2000 })
  for (x, y, to) in [
    (22, 6, point(20, 5)), (50, 6, point(50, 5)), (51, 6, point(51, 6)), (40, 70, point(40, 62)),
  ] {
    expect Set.of(marks_at(x, y, edit loom))
      == Set.of([(point(10, 0), to), (point(30, 0), to), (to, to)])
  }

  // A drag that began on no knot takes none on its way.
  loom.press(Hand { at: point(15, 2), reach: 2000 })
  expect marks_at(20, 5, edit loom).is_empty()
}
