// What the player has written, which is saved, and its check when it's loaded again.
part of board

// Each list has an entry for each tent. The chart has the clues too. A cross is a watcher, and a
// neighbor that the player has ruled out for them.
pub data Notes {
  arrows: List<Tent?>,
  habits: List<Habit>,
  chart: List<Row>,
  crosses: Set<(Tent, Tent)> = Set(),
}

pub Notes is Json

// Saved notes may have been made by another version of the page, or by hand.
pub fn Board.restore(puzzle: Puzzle, notes: Notes) -> Board? {
  claim if result is some(board) {
    identical(board.puzzle, puzzle) and identical(board.notes, notes)
  }

  // Notes that came from a board for this puzzle are never thrown away.
  claim every board: Board {
    if identical(board.puzzle, puzzle) and identical(board.notes, notes) { result is not none }
  }

  if notes.are_allowed(puzzle) { Board { puzzle, notes } } else { none }
}

// No arrow passes through a tree, goes round in a loop or is crossed off, and no clue is written
// over.
fn Notes.are_allowed(self, puzzle: Puzzle) -> Bool {
  size = puzzle.camp.tents.size
  @arrows.size == size
    and @habits.size == size
    and @chart.size == size
    and has_no_loop(@arrows)
    and @crosses.all(((watcher, target)) => {
      watcher != sender and puzzle.camp.can_see(watcher, target) and @arrows[watcher] != target
    })
    and every tent in 0..size {
      keeps(@chart[tent], puzzle.clues[tent])
        and (tent != sender or (@arrows[tent] is none and @habits[tent] == :copies))
        and (if @arrows[tent] is some(target) { puzzle.camp.can_see(tent, target) } else { true })
    }
}
