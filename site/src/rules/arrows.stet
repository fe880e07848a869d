// Chains of arrows. There's an entry for each tent, which is the tent that it points at, or none.
import ./camp { Tent }

part arrows_proofs

// Whether each of these tents points at the next.
pub spec fn is_chain(arrows: [Tent?], tents: [Tent]) -> Bool {
  tents.size > 0
    and every tent in tents { 0 <= tent < arrows.size }
    and every at in 1..tents.size { arrows[tents[at - 1]] == tents[at] }
}

pub spec fn is_loop(arrows: [Tent?], tents: [Tent]) -> Bool {
  is_chain(arrows, tents) and arrows[tents[tents.size - 1]] == tents[0]
}

pub spec fn stay_in_camp(arrows: [Tent?]) -> Bool {
  every arrow in arrows {
    if arrow is some(target) { 0 <= target < arrows.size }
  }
}

// Whether following the arrows from this tent comes to an end within so many steps.
pub fn ends_within(arrows: [Tent?], tent: Tent, steps: Int) -> Bool {
  some(some(target)) = arrows.get(tent) else return true
  steps > 0 and ends_within(arrows, target, steps - 1)
}

// A chain that has more arrows than there are tents must be going round.
pub fn has_no_loop(arrows: [Tent?]) -> Bool {
  every tent in 0..arrows.size { ends_within(arrows, tent, arrows.size) }
}

pub proof fn no_loop_is_missed(arrows: [Tent?], tents: [Tent]) {
  require has_no_loop(arrows)
  claim not is_loop(arrows, tents)

  if is_loop(arrows, tents) { loop_never_ends(arrows, tents, 0, arrows.size) }
}

// The tents along the chain from `first`, as far as `last` or the chain's end.
pub fn chain(arrows: [Tent?], first: Tent, last: Tent) -> List<Tent> {
  require has_no_loop(arrows)
  proved require stay_in_camp(arrows) and 0 <= first < arrows.size
  claim is_chain(arrows, result) and result[0] == first
  claim every at in 0..result.size - 1 { result[at] != last }
  claim result[result.size - 1] == last or arrows[result[result.size - 1]] is none

  var tents: List<Tent> = [first], at = first
  while at != last {
    invariant is_chain(arrows, tents) and tents[0] == first and tents[tents.size - 1] == at

    at = arrows[at] else break
    tents.push(at)
  }

  tents
}
