// Why a right arrow closes no loop, and why carrying turns no arrow red.
part of board

proof fn right_chain_nears_the_sender(board: Board, tents: [Tent], at: Int) {
  require board.has_right_arrows() and is_chain(board.notes.arrows, tents) and 0 <= at < tents.size

  spec campers = board.puzzle.answer.campers
  claim campers[tents[at]].hops == campers[tents[0]].hops - at

  if at > 0 { right_chain_nears_the_sender(board, tents, at - 1) }
}

// A night that the old notes left open bears out each arrow that fitted, and each new blink too.
proof fn possible_blinks_clash_with_nothing(before: Board, after: Board, tent: Tent) {
  require after.notes.arrows == before.notes.arrows and after.notes.habits == before.notes.habits
  require keeps_all(after.notes.chart, before.notes.chart) and before.puzzle.camp.has(tent)
  require any night: Night {
    before.leaves_open(night) and night.matches(after.notes.chart)
  }

  claim after.has_fitting_arrow(tent) == before.has_fitting_arrow(tent)
}
