// What has to happen to the drops on the net in a step. Only claims use these.
import ./beads { Run }
import ./drop { Drop, Slide, are_touching, drip_size, grip, heaviest }
import ./merges { is_same_place, total_size }
import ./thread { Thread }

// Each drop that could slide on any slope has one turn, and nothing else changes.
pub spec fn is_step(threads: [Thread], before: [Drop], runs: [Run], after: [Drop]) -> Bool {
  are_turns(threads, before, before.filter(drop => drop.size >= grip), runs, after)
}

// Each turn starts from what the last one left, and `runs` are just those that were made, in order.
pub spec fn are_turns(
  threads: [Thread],
  before: [Drop],
  queue: [Drop],
  runs: [Run],
  after: [Drop],
) -> Bool {
  drop = queue.last() else return runs.is_empty() and after == before
  any middle: List<Drop> {
    any run: Run? {
      is_turn(threads, middle, drop, run, after)
        and if run is none {
          are_turns(threads, before, queue[..queue.size - 1], runs, middle)
        } else {
          run == runs.last()
            and are_turns(threads, before, queue[..queue.size - 1], runs[..runs.size - 1], middle)
        }
    }
  }
}

pub spec fn is_turn(
  threads: [Thread],
  before: [Drop],
  drop: Drop,
  run: Run?,
  after: [Drop],
) -> Bool {
  opaque

  // An earlier run may have swallowed it.
  if not before.has(drop) { return run is none and after == before }
  match run {
    some(made) => drop.can_slide(threads)
      and drop.may_take(made.slide, threads)
      and is_run(before, drop, made, after)
    none => not drop.can_slide(threads) and is_halt(before, drop, after)
  }
}

pub spec fn is_clear_of(slide: Slide, drop: Drop) -> Bool {
  drop.thread != slide.thread or drop.along < slide.from or drop.along > slide.to
}

// The drop is on no stretch that a run covered, unless that run or a later one brought it there.
pub spec fn was_not_passed(drop: Drop, runs: [Run]) -> Bool {
  every k, run in runs {
    is_clear_of(run.slide, drop)
      or any later in k..runs.size { is_same_place(runs[later].drop, drop) }
  }
}

// The drop goes to the end of its slide, and swallows just those that are on that stretch, or that
// touch what it becomes. It has all of their water, and falls off if that's too much.
pub spec fn is_run(before: [Drop], drop: Drop, run: Run, after: [Drop]) -> Bool {
  run.drop.thread == run.slide.thread
    and run.drop.along == run.slide.to
    and (every other in before {
      (after.has(other) and other != run.drop)
        == (other != drop and is_clear_of(run.slide, other) and not are_touching(other, run.drop))
    })
    and (every other in after { before.has(other) or other == run.drop })
    and after.has(run.drop) == (run.drop.size <= heaviest)
    and total_size(before) - total_size(after)
      == if run.drop.size > heaviest { run.drop.size } else { 0 }
}

pub spec fn has_stayed(was: Drop, now: Drop) -> Bool {
  is_same_place(was, now) and now.size == was.size
}

// A drop lets go by itself only if it's too heavy, or is large and has nowhere to slide.
pub spec fn may_let_go(drop: Drop, threads: [Thread]) -> Bool {
  drop.size > heaviest
    or (drop.size >= drip_size and drop.speed == 0 and not drop.can_slide(threads))
}

// The drop comes to rest where it is, or is gone if it's large enough to drip. No other changes.
pub spec fn is_halt(before: [Drop], drop: Drop, after: [Drop]) -> Bool {
  (every other in before { other == drop or after.has(other) })
    and (every now in after {
      (before.has(now) and now != drop)
        or (has_stayed(drop, now) and now.speed == 0 and drop.size < drip_size)
    })
    and (drop.size >= drip_size or any now in after { has_stayed(drop, now) })
}
