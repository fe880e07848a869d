// Phrases that several of the counselor's speeches share.
import ../names { listed, name_of }
import ../rules/board { Board, Rejection }
import ../rules/camp { Tent }
import ../rules/chart { Beat, beat_after }
import ./remark { Pair }

// It says "can't" only if the puzzle rules the arrow out, and otherwise names the player's notes.
pub fn heading_against(board: Board, watcher: Tent, target: Tent, rejection: Rejection) -> Text {
  (who, whom) = (name_of(watcher), name_of(target))
  match board.grounds_for(watcher, target, rejection) {
    :puzzle => "{who} can't be watching {whom}"
    :own_arrows => "{who} → {whom} would make a loop with your arrows"
    :own_blinks => "{who} → {whom} clashes with your blinks"
  }
}

// This follows a pair that's copied and a pair that's swapped, to say why they rule a view out.
pub const one_habit: Text = "Nobody both copies and swaps."

pub fn describe_each(board: Board, pairs: [Pair]) -> List<Text> {
  pairs.map(pair => describe(board, pair))
}

pub fn describe(board: Board, pair: Pair) -> Text {
  seen = blink_in_words(board, pair.target, pair.beat)
  shown = blink_in_words(board, pair.watcher, beat_after(pair.beat))
  "{seen}, then {shown}: the {pair.likeness.name}."
}

pub fn blink_in_words(board: Board, tent: Tent, beat: Beat) -> Text {
  blink = board.notes.chart[tent][beat] else panic("a blank is no evidence")
  whose = if board.is_clue(tent, beat) { "" } else { " (your blink)" }
  "{name_of(tent)} is {blink.name} on beat {beat + 1}{whose}"
}

// How many of these filled squares are the player's own.
pub fn count_own(board: Board, squares: [(Tent, Beat)]) -> Int {
  squares.count(((tent, beat)) => not board.is_clue(tent, beat))
}

pub fn arrow_in_words(watcher: Tent, target: Tent) -> Text {
  "{name_of(watcher)} → {name_of(target)}"
}

pub fn arrows_in_words(board: Board, watchers: [Tent]) -> Text {
  arrows = watchers.map(watcher => {
    target = board.notes.arrows[watcher] else panic("a watcher has an arrow")
    arrow_in_words(watcher, target)
  })

  listed(arrows, "and")
}
