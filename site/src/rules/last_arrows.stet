// Last arrows, which the player's crosses have already settled. They never go by the answer.
import ./arrows { is_chain }
import ./board { Board, Notes, Rejection }
import ./camp { Tent, sender }
import ./chart { Evidence }

// Whether the watcher has no arrow, and this is the one neighbor that isn't crossed off.
spec fn is_last_arrow(board: Board, watcher: Tent, target: Tent) -> Bool {
  (camp, notes) = (board.puzzle.camp, board.notes)
  watcher != sender
    and camp.can_see(watcher, target)
    and notes.arrows[watcher] is none
    and every other in camp.views[watcher] {
      notes.crosses.has((watcher, other)) == (other != target)
    }
}

fn last_target(board: Board, watcher: Tent) -> Tent? {
  require board.puzzle.camp.has(watcher)
  claim every target: Tent { (result == target) == is_last_arrow(board, watcher, target) }

  if watcher == sender or board.notes.arrows[watcher] is not none { return none }
  if board.neighbors_left(watcher) is [only] { only } else { none }
}

pub fn has_last_arrows(board: Board) -> Bool {
  claim result == any watcher: Tent {
    any target: Tent { is_last_arrow(board, watcher, target) }
  }

  any watcher in 0..board.notes.arrows.size { last_target(board, watcher) is not none }
}

// A last arrow, which was drawn unless it has a rejection.
pub data Attempt { watcher: Tent, target: Tent, rejection: Rejection? }

// Whether the board has the arrow and no beats against it, or else lacks it for a true reason.
spec fn Attempt.is_true_of(self, board: Board) -> Bool {
  (arrows, chart) = (board.notes.arrows, board.notes.chart)
  board.puzzle.camp.can_see(@watcher, @target) and match @rejection {
    none => arrows[@watcher] == @target
      and every evidence: Evidence { not evidence.rules_out(chart[@watcher], chart[@target]) }
    some(:ruled_out(evidence)) =>
      arrows[@watcher] is none and evidence.rules_out(chart[@watcher], chart[@target])
    some(:makes_loop(tents)) => arrows[@watcher] is none
      and is_chain(arrows, tents)
      and tents.first() == @target
      and tents.last() == @watcher
    else => false
  }
}

// Tries each in the chart's order. A cross may be wrong, so each is judged like any other arrow.
pub fn draw_last_arrows(edit board: Board) -> List<Attempt> {
  spec before = old board
  spec is_faultless =
    before.has_right_arrows_and_crosses() and before.puzzle.answer.matches(before.notes.chart)

  // It tries just the last arrows, in order, and truly reports what became of each.
  claim every it in result {
    is_last_arrow(before, it.watcher, it.target) and it.is_true_of(board)
  }

  claim every watcher: Tent {
    every target: Tent {
      if is_last_arrow(before, watcher, target) {
        any it in result { it.watcher == watcher }
      }
    }
  }

  claim every at in 1..result.size { result[at - 1].watcher < result[at].watcher }

  // No cross, mark or blink changes, and nor does an arrow that was already drawn.
  claim identical(board.puzzle, before.puzzle)
  claim board.notes == Notes { ..before.notes, arrows: board.notes.arrows }
  claim every tent, arrow in board.notes.arrows {
    arrow == before.notes.arrows[tent]
      or (arrow is some(target) and is_last_arrow(before, tent, target))
  }

  // Right arrows and crosses give only right arrows. With right blinks too, none is rejected.
  claim if before.has_right_arrows_and_crosses() { board.has_right_arrows() }
  claim if is_faultless {
    every it in result { it.rejection is none }
  }

  var attempts = List<Attempt>()
  for watcher in 0..board.notes.arrows.size {
    invariant every cross: (Tent, Tent) {
      board.notes.crosses.has(cross) == before.notes.crosses.has(cross)
    }

    invariant every tent, arrow in board.notes.arrows {
      arrow == before.notes.arrows[tent]
        or (tent < watcher and arrow is some(target) and is_last_arrow(before, tent, target))
    }

    invariant every it in attempts {
      it.watcher < watcher and is_last_arrow(before, it.watcher, it.target) and it.is_true_of(board)
    }

    invariant every tent in 0..watcher {
      every target: Tent {
        if is_last_arrow(before, tent, target) {
          any it in attempts { it.watcher == tent }
        }
      }
    }

    invariant if before.has_right_arrows_and_crosses() { board.has_right_arrows() }
    invariant if is_faultless {
      every it in attempts { it.rejection is none }
    }

    target = last_target(board, watcher) else continue
    prove is_last_arrow(before, watcher, target)
    prove if before.has_right_arrows_and_crosses() {
      board.puzzle.answer.campers[watcher].watch?.target == target
    }

    attempts.push(Attempt { watcher, target, rejection: board.draw_arrow(watcher, target) })
  }

  attempts
}
