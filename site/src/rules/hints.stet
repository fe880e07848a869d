// The next thing for a stuck player to do. Mistakes come first, since nothing follows from them.
import ./board { Board }
import ./camp { Tent }
import ./chart { Beat }
import ./deduction { open_choices }
import ./night { Watch }

pub type Hint =
  | wrong_arrow(Tent)
  | wrong_habit(Tent)
  | wrong_blinks(List<(Tent, Beat)>)
  | carry
  | only_choice(Tent, Watch)

// It's none once the board is solved.
pub fn next_hint(board: Board) -> Hint? {
  if find_wrong_watch(board) is some(hint) { return hint }
  wrong = wrong_blinks(board)
  if not wrong.is_empty() { return :wrong_blinks(wrong) }
  if board.can_carry() { return :carry }
  (tent, watch) = try find_only_choice(board)
  :only_choice(tent, watch)
}

fn find_wrong_watch(board: Board) -> Hint? {
  for tent, camper in board.puzzle.answer.campers {
    right = camper.watch else continue
    (arrow, habit) = (board.notes.arrows[tent], board.notes.habits[tent])
    if arrow is some(target) and target != right.target { return :wrong_arrow(tent) }

    // A tent that has no arrow and no mark hasn't been decided yet.
    if habit != right.habit and (arrow is not none or habit == :swaps) { return :wrong_habit(tent) }
  }

  none
}

fn wrong_blinks(board: Board) -> List<(Tent, Beat)> {
  var wrong = List<(Tent, Beat)>()
  for tent, camper in board.puzzle.answer.campers {
    for beat, blink in board.notes.chart[tent] {
      if blink is not none and blink != camper.blinks[beat] { wrong.push((tent, beat)) }
    }
  }

  wrong
}

// This goes by the chart alone, so the player can follow the reasoning.
fn find_only_choice(board: Board) -> (Tent, Watch)? {
  for tent, watches in open_choices(board.puzzle.camp, board.notes.chart) {
    if board.notes.arrows[tent] is none and watches is [only] { return (tent, only) }
  }

  none
}
