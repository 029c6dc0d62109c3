// Which way a drop goes at a knot.
import ./thread { Point, Thread }

pub spec fn leads_down_from(thread: Thread, knot: Point) -> Bool {
  thread.ends_at(knot) and (thread.top.y > knot.y or thread.bottom.y > knot.y)
}

// No other thread from the knot goes farther down for each step that it goes sideways.
pub spec fn is_steepest_way(threads: [Thread], knot: Point, way: Thread) -> Bool {
  threads.has(way) and leads_down_from(way, knot) and every other in threads {
    if leads_down_from(other, knot) {
      (other.bottom.y - knot.y) * (way.bottom.x - knot.x).abs()
        <= (way.bottom.y - knot.y) * (other.bottom.x - knot.x).abs()
    }
  }
}

// The steepest thread that leads down from a knot. Among equals, the drop's size decides, so an
// even fork shares out its water.
pub fn way_down(threads: [Thread], knot: Point, size: Int) -> Thread? {
  claim (result is none) == not any thread in threads { leads_down_from(thread, knot) }
  claim if result is some(way) { is_steepest_way(threads, knot, way) and way.top == knot }

  ways = threads.filter(thread => thread.top == knot and thread.fall() > 0)
  best = try steepest(ways)
  equals = ways.filter(way => not best.is_steeper_than(way))
  chosen = equals[size.floor_mod(equals.size)]

  // The prover finds this by itself, but slowly.
  prove best.fall() > 0 and ways.has(chosen) and not best.is_steeper_than(chosen)
  prove every way in ways { not way.is_steeper_than(chosen) } by {
    steepness_is_ordered(way, best, chosen)
  }

  chosen
}

fn steepest(ways: [Thread]) -> Thread? {
  proved require every way in ways { way.fall() > 0 }
  claim (result is none) == ways.is_empty()
  claim if result is some(best) {
    ways.has(best) and every way in ways { not way.is_steeper_than(best) }
  }

  var best = try ways.first()
  for index, way in ways {
    invariant ways.has(best) and every seen in ways[..index] { not seen.is_steeper_than(best) }

    if way.is_steeper_than(best) {
      prove every seen in ways[..index] { not seen.is_steeper_than(way) } by {
        steepness_is_ordered(seen, best, way)
      }

      best = way
    }
  }

  best
}

proof fn steepness_is_ordered(gentle: Thread, middle: Thread, steep: Thread) {
  require middle.fall() > 0
    and not gentle.is_steeper_than(middle)
    and not middle.is_steeper_than(steep)
  claim not gentle.is_steeper_than(steep)
}
