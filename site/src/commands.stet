// The keyboard's shortcuts.
import widgets/shortcuts { Command }
import ./game
import ./playback
import ./views/dragging

pub type Action = last_arrows | carry | mischief | hint | play | undo | redo | let_go

pub const all: List<Command<Action>> = [
  Command { id: Action.last_arrows, label: "Draw last arrows", keys: "d" },
  Command { id: Action.carry, label: "Carry blinks", keys: "c" },
  Command { id: Action.mischief, label: "Mark or unmark the picked tent", keys: "m" },
  Command { id: Action.hint, label: "Hint", keys: "h" },
  Command { id: Action.play, label: "Play or pause", keys: "p" },
  Command { id: Action.undo, label: "Undo", keys: "mod+z" },
  Command { id: Action.redo, label: "Redo", keys: "mod+shift+z" },
  Command { id: Action.let_go, label: "Let go of the picked tent", keys: "escape" },
]

var listener = shortcuts.Listener()

pub fn press(event: KeyEvent) {
  wanted = @listener.press(event, all) else return
  match wanted {
    :last_arrows => game.draw_last_arrows()
    :carry => game.carry_blinks()
    :mischief => if game.selected is some(tent) {
      game.set_habit(tent, game.board.notes.habits[tent].other())
    }
    :hint => game.ask_for_hint()
    :play => playback.toggle()
    :undo => game.undo_move()
    :redo => game.redo_move()
    :let_go => {
      dragging.cancel()
      game.select(none)
    }
  }
}
