import ./chart { Blink }
import ./level { Level }
import ./puzzle { generate }
import ./sketches { cross_off_any, square_board }

type SomeTent = Int where 0 <= it < 10

type Scribble =
  | arrow(SomeTent, SomeTent)
  | cross(SomeTent, u8)
  | mark(SomeTent)
  | blink(SomeTent, Beat, Blink)
  | carry

fn scribble_on(edit board: Board, scribble: Scribble) {
  size = board.notes.arrows.size
  match scribble {
    :arrow(watcher, target) => _ = board.draw_arrow(watcher % size, target % size)
    :cross(tent, pick) => cross_off_any(edit board, tent, pick)
    :mark(tent) => board.set_habit(tent % size, :swaps)
    :blink(tent, beat, blink) => board.set_blink(tent % size, beat, blink)
    :carry => _ = board.carry_blinks()
  }
}

fn follow(edit board: Board, hint: Hint) {
  match hint {
    :wrong_arrow(tent) => board.erase_arrow(tent)
    :wrong_habit(tent) => board.set_habit(tent, board.notes.habits[tent].other())
    :wrong_cross(tent, target) => board.lift_cross(tent, target)
    :wrong_blinks(squares) => for (tent, beat) in squares { board.set_blink(tent, beat, none) }
    :carry => expect board.carry_blinks() is none
    :ruled_out(watcher, target, _) => {
      expect board.puzzle.answer.campers[watcher].watch?.target != target
      expect not board.is_crossed_off(watcher, target)
      board.cross_off(watcher, target)
    }
    :only_choice(tent, watch) => {
      expect board.puzzle.answer.campers[tent].watch == watch
      expect board.draw_arrow(tent, watch.target) is none
      board.set_habit(tent, watch.habit)
    }
  }
}

test "hints lead to the answer from any mess" (level: Level, seed: u32, scribbles: List<Scribble>) {
  var board = Board(generate(level, seed))
  for scribble in scribbles { scribble_on(edit board, scribble) }

  // Each view may take one more hint, to cross it off or to lift its cross.
  views = board.puzzle.camp.views.sum(view => view.size)
  for _ in 0..50 + views { follow(edit board, next_hint(board) else break) }

  expect board.is_solved() and next_hint(board) is none
}

test "a wrong arrow is pointed out before a wrong mark, cross or blink" {
  var board = square_board()
  expect next_hint(board) == :ruled_out(3, 0, Evidence { same: 2, opposite: 3 })
  board.cross_off(3, 0)
  expect next_hint(board) == :only_choice(1, Watch { target: 0, habit: :copies })
  board.set_blink(2, 7, :dark)
  board.set_blink(2, 6, :lit)
  expect next_hint(board) == :wrong_blinks([(2, 7)])
  board.cross_off(1, 2)
  board.cross_off(2, 1)
  expect next_hint(board) == :wrong_cross(2, 1)
  board.set_habit(3, :swaps)
  expect next_hint(board) == :wrong_habit(3)
  _ = board.draw_arrow(1, 2)
  expect next_hint(board) == :wrong_arrow(1)
}
