// Last arrows, which the player's crosses have already settled. They never go by the answer.
import ./board { Board, Rejection }
import ./camp { Tent, sender }

// The only neighbor that isn't crossed off, for a watcher who has no arrow yet.
pub fn last_target(board: Board, watcher: Tent) -> Tent? {
  if watcher == sender or board.notes.arrows[watcher] is not none { return none }
  if board.neighbors_left(watcher) is [only] { only } else { none }
}

pub fn has_last_arrows(board: Board) -> Bool {
  any watcher in 0..board.notes.arrows.size { last_target(board, watcher) is not none }
}

// A last arrow, which was drawn unless it has a rejection.
pub data Attempt { watcher: Tent, target: Tent, rejection: Rejection? }

// Tries each in the chart's order. A cross may be wrong, so each is judged like any other arrow.
pub fn draw_last_arrows(edit board: Board) -> List<Attempt> {
  var attempts = List<Attempt>()
  for watcher in 0..board.notes.arrows.size {
    target = last_target(board, watcher) else continue
    attempts.push(Attempt { watcher, target, rejection: board.draw_arrow(watcher, target) })
  }

  attempts
}
