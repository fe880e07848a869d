// Why counting steps finds every loop, and nothing else.
part of arrows

pub proof fn fewer_arrows_end_sooner(before: [Tent?], after: [Tent?], tent: Tent, steps: Int) {
  require after.size == before.size
    and every at, arrow in after { arrow is none or arrow == before[at] }
  require ends_within(before, tent, steps)
  claim ends_within(after, tent, steps)

  if after.get(tent) is some(some(target)) {
    fewer_arrows_end_sooner(before, after, target, steps - 1)
  }
}

proof fn more_steps_do_no_harm(arrows: [Tent?], tent: Tent, steps: Int, more: Int) {
  require ends_within(arrows, tent, steps) and steps <= more
  claim ends_within(arrows, tent, more)
  decreases max(steps, 0)

  if arrows.get(tent) is some(some(target)) {
    more_steps_do_no_harm(arrows, target, steps - 1, more - 1)
  }
}

// A chain that ends never comes to a tent twice, so it can't have more arrows than there are tents.
// `passed` has the tents that came before this one.
proof fn ends_soon(arrows: [Tent?], tent: Tent, steps: Int, passed: [Tent]) {
  require ends_within(arrows, tent, steps) and steps >= 0
  require passed.all_distinct(it => it)
  require every earlier in passed {
    0 <= earlier < arrows.size and not ends_within(arrows, earlier, steps)
  }

  claim ends_within(arrows, tent, arrows.size - passed.size)
  decreases steps

  if arrows.get(tent) is some(some(target)) {
    prove every earlier in passed { not ends_within(arrows, earlier, steps - 1) } by {
      if ends_within(arrows, earlier, steps - 1) {
        more_steps_do_no_harm(arrows, earlier, steps - 1, steps)
      }
    }

    if ends_within(arrows, tent, steps - 1) {
      ends_soon(arrows, tent, steps - 1, passed)
    } else {
      pigeonhole_in_range(passed + [tent], it => it, 0, arrows.size)
      ends_soon(arrows, target, steps - 1, passed + [tent])
    }
  }
}

// A chain that ends without coming to the watcher doesn't notice the watcher's new arrow.
proof fn chain_still_ends(arrows: [Tent?], after: [Tent?], watcher: Tent, tents: [Tent], at: Int) {
  require after.size == arrows.size
    and every tent, arrow in after { tent == watcher or arrow == arrows[tent] }
  require is_chain(arrows, tents) and 0 <= at < tents.size
  require every tent in tents { tent != watcher }
  require arrows[tents[tents.size - 1]] is none
  claim ends_within(after, tents[at], tents.size - at)
  decreases tents.size - at

  if at + 1 < tents.size { chain_still_ends(arrows, after, watcher, tents, at + 1) }
}

// Any other chain either ends as it did, or comes to the watcher and ends as the watcher's does.
proof fn others_still_end(arrows: [Tent?], after: [Tent?], watcher: Tent, tent: Tent, steps: Int) {
  require after.size == arrows.size
    and every at, arrow in after { at == watcher or arrow == arrows[at] }
  require ends_within(after, watcher, arrows.size)
  require ends_within(arrows, tent, steps) and 0 <= steps <= arrows.size
  claim ends_within(after, tent, steps + arrows.size)
  decreases steps

  if tent == watcher {
    more_steps_do_no_harm(after, watcher, arrows.size, steps + arrows.size)
  } else if arrows.get(tent) is some(some(target)) {
    others_still_end(arrows, after, watcher, target, steps - 1)
  }
}

// A new arrow closes no loop if the chain from its target ends without coming to the watcher.
pub proof fn dead_end_closes_no_loop(
  arrows: [Tent?],
  after: [Tent?],
  watcher: Tent,
  tents: [Tent],
) {
  require tents.size <= Size.max_items()
  require has_no_loop(arrows) and is_chain(arrows, tents) and 0 <= watcher < arrows.size
  require after == arrows.with_item_at(watcher, some(tents[0]))
  require every tent in tents { tent != watcher }
  require arrows[tents[tents.size - 1]] is none
  claim has_no_loop(after)

  chain_still_ends(arrows, after, watcher, tents, 0)
  ends_soon(after, watcher, tents.size + 1, [])
  prove every tent in 0..after.size { ends_within(after, tent, after.size) } by {
    others_still_end(arrows, after, watcher, tent, arrows.size)
    ends_soon(after, tent, 2 * arrows.size, [])
  }
}

proof fn loop_never_ends(arrows: [Tent?], tents: [Tent], at: Int, steps: Int) {
  require is_loop(arrows, tents) and 0 <= at < tents.size and steps >= 0
  claim not ends_within(arrows, tents[at], steps)
  decreases steps

  if steps > 0 {
    loop_never_ends(arrows, tents, if at + 1 < tents.size { at + 1 } else { 0 }, steps - 1)
  }
}
