import ../gust { Gust }
import ../rules/helpers { Sketch, journey, net_from }

test "the route under the pointer ends where a real drop comes down" (strokes: Sketch) {
  set_time_limit(2m)
  woven = net_from(strokes)
  for piece in woven.threads {
    hand = Hand { at: piece.point_at(piece.length / 3), reach: 1000 }
    thread = woven.nearest_thread(hand.at, hand.reach) else panic("the hand is on a thread")
    real = journey(woven, thread, thread.nearest_along(hand.at), 56)

    // The breeze moves nothing that's below the frame.
    marks = route_marks(woven, hand, Breeze { time: 0, tremor: Gust {} })
    expect marks.last() is some(mark) and (mark.to.x - spans(real.x)).abs() < 0.001
  }
}
