// Phrases that several of the counselor's speeches share.
import ../names { listed, name_of }
import ../rules/board { Board }
import ../rules/camp { Tent }
import ../rules/chart { Beat, beat_after }
import ./remark { Pair }

pub fn describe(board: Board, pair: Pair) -> Text {
  seen = blink_in_words(board, pair.target, pair.beat)
  shown = blink_in_words(board, pair.watcher, beat_after(pair.beat))
  "{seen}, then {shown}: the {pair.likeness.name}."
}

pub fn blink_in_words(board: Board, tent: Tent, beat: Beat) -> Text {
  blink = board.notes.chart[tent][beat] else panic("a blank is no evidence")
  whose = if board.is_clue(tent, beat) { "" } else { " (your blink)" }
  "{name_of(tent)} is {blink.name} on beat {beat + 1}{whose}"
}

// How many of these filled squares are the player's own.
pub fn count_own(board: Board, squares: [(Tent, Beat)]) -> Int {
  squares.count(((tent, beat)) => not board.is_clue(tent, beat))
}

pub fn arrows_in_words(board: Board, watchers: [Tent]) -> Text {
  arrows = watchers.map(watcher => {
    target = board.notes.arrows[watcher] else panic("a watcher has an arrow")
    Text("{name_of(watcher)} → {name_of(target)}")
  })

  listed(arrows, "and")
}
