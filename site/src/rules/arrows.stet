// Chains of arrows. There's an entry for each tent, which is the tent that it points at, or none.
import ./camp { Tent }

// Whether following the arrows from this tent comes to an end within so many steps.
pub fn ends_within(arrows: [Tent?], tent: Tent, steps: Size) -> Bool {
  some(some(target)) = arrows.get(tent) else return true
  steps > 0 and ends_within(arrows, target, steps - 1)
}

// A chain that has more arrows than there are tents must be going round.
pub fn has_no_loop(arrows: [Tent?]) -> Bool {
  every tent in 0..arrows.size { ends_within(arrows, tent, arrows.size) }
}

pub proof fn fewer_arrows_end_sooner(before: [Tent?], after: [Tent?], tent: Tent, steps: Size) {
  require after.size == before.size
    and every at, arrow in after { arrow is none or arrow == before[at] }
  require ends_within(before, tent, steps)
  claim ends_within(after, tent, steps)

  if after.get(tent) is some(some(target)) {
    fewer_arrows_end_sooner(before, after, target, steps - 1)
  }
}

// The tents along the chain from `first`, as far as `last` or the chain's end.
pub fn chain(arrows: [Tent?], first: Tent, last: Tent) -> List<Tent> {
  require has_no_loop(arrows)

  var tents: List<Tent> = [first], at = first
  while at != last {
    at = arrows[at] else break
    tents.push(at)
  }

  tents
}
