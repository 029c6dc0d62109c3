import random
import ./rules/frame
import ./rules/helpers { missing_knot, string_faithfully }
import ./rules/snapping { snap_end }
import ./rules/thread { Point }

test "each pattern leaves plenty of the spool for the visitor" {
  pattern = each(Pattern.all)
  woven = pattern.weave()
  expect woven.threads.is_empty() == (pattern == :bare)
  expect woven.length() <= net.spool * 6 / 10
}

test "every thread of the mesh is as steep as every other" {
  threads = Pattern.mesh.weave().threads
  expect threads.all(a => threads.all(b => not a.is_steeper_than(b)))
}

test "the feathers, the harp and the river drain only over jars" {
  threads = each(Pattern.feathers, Pattern.harp, Pattern.river).weave().threads
  outlets = threads.filter(upper => not threads.any(lower => lower.top == upper.bottom))
  expect outlets.all(outlet => outlet.bottom.y == 62_000 and outlet.bottom.x % 24_000 == 12_000)
}

test "each pattern is knotted wherever its threads meet" {
  expect missing_knot(each(Pattern.all).weave()) is none
}

test "strokes lie where they were drawn, and leave a pattern whole" (pattern: Pattern, seed: u16) {
  var woven = pattern.weave(), rng = random.new(seed)
  for _ in 0..6 {
    from = snap_end(woven, Point { x: rng.below(frame.width), y: rng.below(frame.height) }, 1500)
    to = snap_end(woven, Point { x: rng.below(frame.width), y: rng.below(frame.height) }, 1500)
    string_faithfully(edit woven, from, to)
  }
}

test "a pattern is known in any order, but not once a piece is cut" {
  pattern = each(Pattern.web, Pattern.feathers, Pattern.harp, Pattern.mesh, Pattern.river)
  var woven = pattern.weave().in_order()
  expect Pattern.matching(woven) == pattern
  middle = woven.threads[0].point_at(woven.threads[0].length / 2)
  woven.cut(middle, middle, 5)
  expect Pattern.matching(woven) is none
}
