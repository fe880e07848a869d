// The game that's being played, and the moves that change it.
import extra/undo
import ./places { Place }
import ./progress
import ./rules/board { Board, Rejection }
import ./rules/camp { Tent }
import ./rules/chart { Beat, Blink, Habit }
import ./rules/hints { next_hint }
import ./rules/last_arrows { Attempt }
import ./rules/night { Watch }
import ./rules/trails { Disagreement }
import ./speech/advice
import ./speech/remark { Remark }
import ./speech/replies
import ./speech/standing
import ./travel

pub var place = travel.wanted_place()
pub var board = progress.load_board(@place)
pub var history = undo.History<Board>.new(max_steps: 300)
pub var selected: Tent? = none

// The answer to the player's latest action, which lasts until their next.
var reply: Remark? = none

pub live camp = @board.puzzle.camp
pub live is_solved = @board.is_solved()
pub live has_moved = @history.can_undo() or @history.can_redo()
pub live remark = @reply else standing.on_board(@board, @selected)

pub fn open(place: Place) {
  @place = place
  @board = progress.load_board(place)
  @history.clear()
  (@selected, @reply) = (none, none)
}

// Takes up the moves that another tab has made in this camp. Undo mustn't erase those.
pub fn catch_up() {
  if progress.saved_notes(@place) is some(notes) and notes != @board.notes { open(@place) }
}

pub fn select(tent: Tent?) {
  if tent == @selected { return }
  @selected = tent
  @reply = none
}

// Every move goes through here, and is one step to undo unless it changes nothing.
fn make_move(move: fn(edit Board)) {
  var next = copy @board
  move(edit next)
  if next == @board { return }
  @history.record(replace(edit @board, next))
  after_change()
}

fn after_change() {
  progress.save_notes(@place, @board.notes)
  @reply = none
  if @is_solved { @selected = none }
}

pub fn draw_arrow(watcher: Tent, target: Tent) {
  @selected = watcher
  var rejection: Rejection? = none
  make_move((edit board) => rejection = board.draw_arrow(watcher, target))
  @reply = rejection.map(reason => replies.on_rejection(@board, watcher, target, reason))
}

pub fn draw_last_arrows() {
  if not last_arrows.has_last_arrows(@board) { return }
  var attempts = List<Attempt>()
  make_move((edit board) => attempts = last_arrows.draw_last_arrows(edit board))
  if not @is_solved { @reply = replies.on_last_arrows(@board, attempts, @selected) }
}

pub fn erase_arrow(watcher: Tent) { make_move((edit board) => board.erase_arrow(watcher)) }

pub fn cross_off(watcher: Tent, targets: [Tent]) {
  make_move((edit board) => for target in targets { board.cross_off(watcher, target) })
}

pub fn lift_cross(watcher: Tent, target: Tent) {
  make_move((edit board) => board.lift_cross(watcher, target))
}

pub fn set_habit(tent: Tent, habit: Habit) {
  make_move((edit board) => board.set_habit(tent, habit))
}

pub fn carry_blinks() {
  var refusal: Disagreement? = none
  make_move((edit board) => refusal = board.carry_blinks())
  if refusal is some(disagreement) { @reply = replies.on_disagreement(@board, disagreement) }
}

pub fn set_blink(tent: Tent, beat: Beat, blink: Blink?) {
  make_move((edit board) => board.set_blink(tent, beat, blink))
}

pub fn cycle_blink(tent: Tent, beat: Beat) {
  set_blink(tent, beat, match @board.notes.chart[tent][beat] {
    none => Blink.lit
    some(:lit) => Blink.dark
    some(:dark) => none
  })
}

pub fn rub_out(squares: [(Tent, Beat)]) {
  make_move((edit board) => for (tent, beat) in squares { board.set_blink(tent, beat, none) })
}

pub fn trace_back(picked: Tent) { @reply = replies.on_trace(@board, picked) }

pub fn ask_for_hint() {
  hint = next_hint(@board) else return
  if hint is :wrong_arrow(tent)
      | :wrong_habit(tent)
      | :wrong_cross(tent, _)
      | :ruled_out(tent, _, _)
      | :only_choice(tent, _) {
    @selected = tent
  }

  @reply = advice.on_hint(@board, hint)
}

pub fn explain(watcher: Tent, watch: Watch) {
  @reply = advice.on_only_choice(@board, watcher, watch)
}

pub fn draw_watch(watcher: Tent, watch: Watch) {
  make_move((edit board) => {
    if board.draw_arrow(watcher, watch.target) is none { board.set_habit(watcher, watch.habit) }
  })
}

pub fn start_over() { make_move((edit board) => board = Board(board.puzzle)) }

pub fn undo_move() {
  if @history.undo(edit @board) { after_change() }
}

pub fn redo_move() {
  if @history.redo(edit @board) { after_change() }
}
