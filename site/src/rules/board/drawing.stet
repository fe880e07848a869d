// Drawing an arrow, and why one may be rejected.
part of board

// Why an arrow was rejected. A loop lists its tents from the target round to the watcher.
pub type Rejection = is_sender | out_of_sight | ruled_out(Evidence) | makes_loop(List<Tent>)

// What a rejection rests on. The player's own notes may be wrong, and the puzzle can't be.
pub type Grounds = puzzle | own_arrows | own_blinks

// An arrow is judged by what the player can see, and never by the answer. So a wrong one stays if
// nothing rules it out yet, and trying every arrow in turn gives nothing away.
pub fn Board.draw_arrow(edit self, watcher: Tent, target: Tent) -> Rejection? {
  require @puzzle.camp.has(watcher) and @puzzle.camp.has(target)
  spec camp = old @puzzle.camp
  spec chart = old @notes.chart
  spec is_right = (old @puzzle).answer.campers[watcher].watch?.target == target
  claim identical(@puzzle, old @puzzle)
  claim identical(@notes, Notes { ..old @notes, arrows: @notes.arrows, crosses: @notes.crosses })
  claim if result is none {
    @notes.arrows == (old @notes.arrows).with_item_at(watcher, some(target))
      and every cross: (Tent, Tent) {
        @notes.crosses.has(cross)
          == (cross != (watcher, target) and (old @notes.crosses).has(cross))
      }
  } else {
    identical(self, old self)
  }

  // Each reason is true.
  claim (result is :is_sender) == (watcher == sender)
  claim if result is :out_of_sight {
    any tree in camp.trees { tree.blocks(camp.tents[watcher], camp.tents[target]) }
  }

  claim if result is :makes_loop(tents) {
    is_chain(@notes.arrows, tents) and tents.first() == target and tents.last() == watcher
  }

  claim if result is :ruled_out(evidence) { evidence.rules_out(chart[watcher], chart[target]) }
  claim if result is none {
    every evidence: Evidence { not evidence.rules_out(chart[watcher], chart[target]) }
  }

  // While the player's blinks are right, only a loop can stand in the way of a right arrow.
  claim if is_right and @puzzle.answer.matches(chart) { result is none or result is :makes_loop(_) }

  // While their arrows are right, a right one closes no loop, whatever marks are missing.
  claim if is_right and (old self).has_right_arrows() { result is not :makes_loop(_) }

  // The puzzle itself is never said to rule out a right arrow.
  claim if is_right and result is some(rejection) {
    @grounds_for(watcher, target, rejection) != :puzzle
  }

  // A player who has made no mistake is never refused a right arrow.
  claim if is_right and (old self).has_right_watches_and_blinks() { result is none }

  if watcher == sender { return :is_sender }
  if watcher == target { return :makes_loop([watcher]) }
  if not @puzzle.camp.can_see(watcher, target) { return :out_of_sight }
  if @evidence_against(watcher, target) is some(evidence) { return :ruled_out(evidence) }

  var arrows = copy @notes.arrows
  arrows[watcher] = target
  if not has_no_loop(arrows) {
    tents = chain(@notes.arrows, target, watcher)
    prove tents.last() == watcher by {
      if tents.last() != watcher {
        dead_end_closes_no_loop(@notes.arrows, arrows, watcher, tents)
      }
    }

    proof if @has_right_arrows() { right_chain_nears_the_sender(self, tents, tents.size - 1) }
    return :makes_loop(tents)
  }

  @lift_cross(watcher, target)
  @notes.arrows = arrows
  none
}

// Clues are preferred to the player's own blinks, which may be wrong.
pub fn Board.evidence_against(self, watcher: Tent, target: Tent) -> Evidence? {
  spec own = @puzzle.clues[watcher]
  spec seen = @puzzle.clues[target]
  claim every other: Evidence {
    if other.rules_out(own, seen) { result is some(evidence) and evidence.rules_out(own, seen) }
  }

  (clues, chart) = (@puzzle.clues, @notes.chart)
  if find_evidence(clues[watcher], clues[target]) is some(evidence) { return evidence }
  find_evidence(chart[watcher], chart[target])
}

pub fn Board.grounds_for(self, watcher: Tent, target: Tent, rejection: Rejection) -> Grounds {
  // This covers an arrow that has turned red. `draw_arrow` has the claim for one that's rejected.
  claim if rejection is :ruled_out(_) and result == :puzzle {
    @puzzle.answer.campers[watcher].watch?.target != target
  }

  clues = @puzzle.clues
  match rejection {
    :is_sender | :out_of_sight => :puzzle
    :ruled_out(evidence) if evidence.rules_out(clues[watcher], clues[target]) => :puzzle
    :ruled_out(_) => :own_blinks
    :makes_loop(_) => :own_arrows
  }
}
