// What has to happen when a drop arrives on the net. Only claims use these, and they're never run.
// Here and in turns.stet, `before` and `after` are all the drops on the net, in any order.
import ./beads { Beads }
import ./drop { Drop, are_touching, heaviest }
import ./moves { Move }
import ./net { Net }
import ./rounding
import ./thread { squared_gap }

pub spec fn total_size(drops: [Drop]) -> Int { drops.sum(drop => drop.size) }

pub spec fn is_same_place(a: Drop, b: Drop) -> Bool { a.thread == b.thread and a.along == b.along }

// The drop is added to the others, unless it's too heavy to hang.
pub spec fn is_hung(before: [Drop], drop: Drop, after: [Drop]) -> Bool {
  if drop.size > heaviest { after == before } else { after == before + [drop] }
}

// Just those that the drop touches are gone. All of their water and its own is in `grown`, which is
// where the heaviest of them was.
pub spec fn is_drawn_together(before: [Drop], drop: Drop, grown: Drop, after: [Drop]) -> Bool {
  opaque

  (every other in before { after.has(other) == not are_touching(other, drop) })
    and (every other in after { before.has(other) })
    and total_size(after) + grown.size == total_size(before) + drop.size
    and any host in before + [drop] {
      is_same_place(host, grown)
        and not after.has(host)
        and host.size >= drop.size
        and every other in before { after.has(other) or other.size <= host.size }
    }
}

// A drop that's drawn along its thread to one that it touches goes past no other on the way. Any
// that was between them touched it too, and so has been taken in.
pub proof fn nothing_is_drawn_past(
  before: Beads,
  drop: Drop,
  grown: Drop,
  after: Beads,
  met: Drop,
  other: Drop,
) {
  require is_drawn_together(before.drops, drop, grown, after.drops)
  require before.drops.has(met) and not after.drops.has(met) and after.drops.has(other)
  require met.thread == drop.thread and other.thread == drop.thread
  claim other.along < min(drop.along, met.along) or other.along > max(drop.along, met.along)

  touching_goes_by_along(met, drop)
  touching_goes_by_along(other, drop)
  touching_goes_by_along(other, met)
}

proof fn touching_goes_by_along(a: Drop, b: Drop) {
  require a.thread == b.thread
  claim if are_touching(a, b) {
    (a.along - b.along).abs() <= a.radius + b.radius + 2
  } else {
    (a.along - b.along).abs() > a.radius + b.radius - 3
  }

  if a.along <= b.along {
    rounding.gap_goes_by_along(a.thread, a.along, b.along, a.center, b.center, a.radius + b.radius)
  } else {
    rounding.gap_goes_by_along(a.thread, b.along, a.along, b.center, a.center, a.radius + b.radius)
  }
}

// The drop grows until it touches no other, and is then hung.
pub spec fn is_arrival(before: [Drop], drop: Drop, after: [Drop]) -> Bool {
  decreases before.size

  if every other in before { not are_touching(other, drop) } { return is_hung(before, drop, after) }
  any rest: List<Drop> {
    rest.size < before.size and any grown: Drop {
      is_drawn_together(before, drop, grown, rest) and is_arrival(rest, grown, after)
    }
  }
}

// Each of these loose drops in turn arrives on the net, within 300 units of where it was. That's
// less than the width of a droplet. One that has no thread so near changes nothing.
pub spec fn are_rehung(net: Net, before: [Drop], loose: [Drop], after: [Drop]) -> Bool {
  drop = loose.last() else return after == before
  any middle: List<Drop> {
    are_rehung(net, before, loose[..loose.size - 1], middle) and is_rehung(net, middle, drop, after)
  }
}

pub spec fn is_rehung(net: Net, before: [Drop], drop: Drop, after: [Drop]) -> Bool {
  opaque

  if net.nearest_thread(drop.center, 300) is none { return after == before }
  any moved: Drop {
    net.threads.has(moved.thread)
      and moved.size == drop.size
      and squared_gap(moved.center, drop.center) <= 300 * 300
      and is_arrival(before, moved, after)
  }
}

// Just the drops whose threads have gone come loose.
pub spec fn is_restrung(net: Net, before: [Drop], after: [Drop]) -> Bool {
  any kept: List<Drop> {
    any loose: List<Drop> {
      (every drop: Drop {
        kept.has(drop) == (before.has(drop) and net.threads.has(drop.thread))
          and loose.has(drop) == (before.has(drop) and not net.threads.has(drop.thread))
      }) and are_rehung(net, kept, loose, after)
    }
  }
}

// The drops that a move doesn't carry stay, or come loose, as in any restringing. Then each that it
// does carry arrives at its new place.
pub spec fn is_moved(move: Move, net: Net, before: [Drop], after: [Drop]) -> Bool {
  any others: List<Drop> {
    any riders: List<Drop> {
      (every drop: Drop {
        others.has(drop) == (before.has(drop) and not move.carries(drop.thread))
          and riders.has(drop) == (before.has(drop) and move.carries(drop.thread))
      })
        and any middle: List<Drop> {
          is_restrung(net, others, middle) and are_carried(move, net, middle, riders, after)
        }
    }
  }
}

pub spec fn are_carried(
  move: Move,
  net: Net,
  before: [Drop],
  riders: [Drop],
  after: [Drop],
) -> Bool {
  drop = riders.last() else return after == before
  any middle: List<Drop> {
    are_carried(move, net, before, riders[..riders.size - 1], middle) and any carried: Drop {
      move.has_carried(net, drop, carried) and is_arrival(middle, carried, after)
    }
  }
}
