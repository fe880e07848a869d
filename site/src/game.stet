// The game that's being played, and the moves that change it.
import extra/undo
import ./rules/board { Board }
import ./rules/camp { Tent }
import ./rules/chart { Beat, Blink }
import ./rules/puzzle { generate }

pub var board = Board(generate(:cub, 1))
pub var history = undo.History<Board>.new(max_steps: 300)
pub var selected: Tent? = none

pub live camp = @board.puzzle.camp

pub fn select(tent: Tent?) { @selected = tent }

// Every move goes through here, and is one step to undo unless it changes nothing.
fn make_move(move: fn(edit Board)) {
  var next = copy @board
  move(edit next)
  if next == @board { return }
  @history.record(replace(edit @board, next))
}

pub fn set_blink(tent: Tent, beat: Beat, blink: Blink?) {
  make_move((edit board) => board.set_blink(tent, beat, blink))
}

pub fn cycle_blink(tent: Tent, beat: Beat) {
  set_blink(tent, beat, match @board.notes.chart[tent][beat] {
    none => Blink.lit
    some(:lit) => Blink.dark
    some(:dark) => none
  })
}

pub fn start_over() { make_move((edit board) => board = Board(board.puzzle)) }

pub fn undo_move() { @history.undo(edit @board) }
pub fn redo_move() { @history.redo(edit @board) }
