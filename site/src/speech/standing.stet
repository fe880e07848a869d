// What the counselor says unasked, about how the game stands.
import ../names { name_of, names_of }
import ../rules/board { Board }
import ../rules/camp { Tent, sender }
import ../rules/chart { beat_after }
import ../rules/ways { cut_off_tents }
import ./code_book { blinks_the_opposite, meaning_of }
import ./remark { Likeness, Pair, Remark, pairs_in }
import ./wording { count_own, describe, describe_each, heading_against, one_habit }

// What's said when there's no news: a clash, or else who's cut off, or else how the game stands.
pub fn on_board(board: Board, selected: Tent?) -> Remark {
  if board.is_solved() { return on_solving(board) }
  everyone = board.puzzle.camp.tents_where(_ => true)
  if on_red_arrow(board, everyone, selected) is some(remark) { return remark }
  if on_cut_off(board) is some(remark) { return remark }
  if board.notes.arrows.all(arrow => arrow is none) { on_start() } else { on_progress(board) }
}

// It's none if none of these tents has a red arrow. The picked tent comes first.
pub fn on_red_arrow(board: Board, tents: [Tent], selected: Tent?) -> Remark? {
  clashing = tents.filter(tent => board.clash_of(tent) is not none)
  on_clash(board, try clashing.min_by(tent => tent != selected))
}

// An arrow that was fine when it was drawn may be ruled out later, or may need the other habit.
fn on_clash(board: Board, watcher: Tent) -> Remark {
  watch = board.watch_of(watcher) else panic("only an arrow can clash")
  if board.evidence_against(watcher, watch.target) is some(evidence) {
    pairs = pairs_in(evidence, watcher, watch.target)
    return Remark {
      tone: :trouble,
      title: heading_against(board, watcher, watch.target, :ruled_out(evidence)),
      lines: describe_each(board, pairs) + [Text("{one_habit} Change the arrow, or your blinks.")],
      pairs,
    }
  }

  beat = board.clash_of(watcher) else panic("this arrow doesn't clash")
  (likeness, verdict) = match watch.habit {
    :copies => (Likeness.opposite, "is a mischief maker")
    :swaps => (Likeness.same, "isn't a mischief maker")
  }

  pair = Pair { watcher, target: watch.target, beat, likeness }
  premise = match count_own(board, [(watch.target, beat), (watcher, beat_after(beat))]) {
    0 => "that arrow is"
    1 => "that arrow and your blink are"
    else => "that arrow and your blinks are"
  }

  Remark {
    tone: :trouble,
    title: "If {premise} right, {name_of(watcher)} {verdict}",
    lines: [describe(board, pair)],
    pairs: [pair],
    offer: :set_habit(watcher, watch.habit.other()),
  }
}

// It's none if everyone has a way back.
pub fn on_cut_off(board: Board) -> Remark? {
  tents = cut_off_tents(board)
  if tents.is_empty() { return none }
  who = names_of(tents)
  (verb, whom, whose) = if tents.size == 1 {
    ("is", who, "{who}'s")
  } else {
    ("are", Text("them"), Text("one of them"))
  }

  Remark {
    tone: :trouble,
    title: "{who} {verb} cut off",
    lines: [
      "Your arrows and crosses leave {whom} no way back to {name_of(sender)}.",
      "An arrow or cross of {whose} must be wrong.",
    ],
    shaded_tents: tents,
  }
}

fn on_start() -> Remark {
  Remark {
    title: "{name_of(sender)} is blinking a message",
    lines: [
      "Everyone else watches one tent, and repeats it one beat later. Mischief makers swap light for dark.",
      "Pick a tent to study it, then drag from it to the one that it watches.",
    ],
  }
}

fn on_progress(board: Board) -> Remark {
  title = "Nothing clashes so far"
  if board.can_carry() {
    return Remark {
      title,
      lines: [
        "Your arrows tell you more blinks. Fill them in on the chart, or have them carried for you.",
      ],
      offer: :carry,
    }
  }

  Remark {
    title,
    lines: ["Look for a tent that has only one neighbor left that it could be watching."],
  }
}

fn on_solving(board: Board) -> Remark {
  (camp, night) = (board.puzzle.camp, board.puzzle.answer)
  meaning = meaning_of(night.campers[sender].blinks)
  culprits = camp.tents_where(tent => board.notes.habits[tent] == :swaps)
  muddled = camp.tents_where(tent => blinks_the_opposite(night, tent))
  Remark {
    tone: :triumph,
    title: "Solved! {name_of(sender)} said, “{meaning.said}”",
    lines: [
      "{names_of(culprits)} swapped light for dark.",
      "So what {names_of(muddled)} passed on was, “{meaning.opposite}”",
    ],
    offer: :replay,
  }
}
