// What the counselor says about the board, and what she points at while she says it.
import ./names { name_of }
import ./rules/board { Board, Rejection }
import ./rules/camp { Tent, sender }
import ./rules/chart { Beat, Evidence, beat_after }
import ./rules/geometry { Circle }

pub type Tone = calm | trouble

// How a watcher's blink compares with the target's blink of the beat before.
pub type Likeness = same | opposite

// A target's blink on this beat, together with the watcher's on the next.
pub data Pair { watcher: Tent, target: Tent, beat: Beat, likeness: Likeness }

pub data Remark {
  tone: Tone = :calm,
  title: Text,
  lines: List<Text>,
  pairs: List<Pair> = [],
  trees: List<Circle> = [],
  rejected: (Tent, Tent)? = none,
}

// How to mark a square of the chart, if the remark is about it.
pub fn Remark.likeness_at(self, tent: Tent, beat: Beat) -> Likeness? {
  @pairs.first_where(pair => {
    (tent, beat) == (pair.target, pair.beat)
      or (tent, beat) == (pair.watcher, beat_after(pair.beat))
  })?.likeness
}

pub fn pairs_in(evidence: Evidence, watcher: Tent, target: Tent) -> List<Pair> {
  [
    Pair { watcher, target, beat: evidence.same, likeness: :same },
    Pair { watcher, target, beat: evidence.opposite, likeness: :opposite },
  ]
}

pub fn describe(board: Board, pair: Pair) -> Text {
  seen = blink_in_words(board, pair.target, pair.beat)
  shown = blink_in_words(board, pair.watcher, beat_after(pair.beat))
  "{seen}, then {shown}: the {pair.likeness.name}."
}

fn blink_in_words(board: Board, tent: Tent, beat: Beat) -> Text {
  blink = board.notes.chart[tent][beat] else panic("a blank is no evidence")
  whose = if board.is_clue(tent, beat) { "" } else { " (your blink)" }
  "{name_of(tent)} is {blink.name} on beat {beat + 1}{whose}"
}

pub fn on_rejection(board: Board, watcher: Tent, target: Tent, rejection: Rejection) -> Remark {
  (who, whom) = (name_of(watcher), name_of(target))
  var remark = Remark {
    tone: :trouble,
    title: "{who} can't be watching {whom}",
    lines: [],
    rejected: (watcher, target),
  }

  match rejection {
    :is_sender => remark.lines = [
      "{who} sends the message, and watches nobody. Draw each arrow from the watcher to the tent that they watch.",
    ]
    :out_of_sight => {
      remark.trees = board.puzzle.camp.trees_between(watcher, target)
      remark.lines = [
        if remark.trees.size == 1 {
          "A tree is in the way."
        } else {
          "{remark.trees.size} trees are in the way."
        },
      ]
    }
    :ruled_out(evidence) => {
      remark.pairs = pairs_in(evidence, watcher, target)
      remark.lines =
        remark.pairs.map(pair => describe(board, pair)) + ["Nobody both copies and swaps."]
    }
    :makes_loop(tents) => remark.lines = [
      "Your arrows already run {tents.map(name_of).join(" → ")}.",
      "This one would close a loop, and the chain would never get back to {name_of(sender)}.",
    ]
  }

  remark
}

// What's said when there's no news.
pub fn on_board() -> Remark {
  Remark {
    title: "{name_of(sender)} is blinking a message",
    lines: [
      "Everyone else watches one tent, and repeats it one beat later. Mischief makers swap light for dark.",
      "Drag from a tent to the one that you think it watches.",
    ],
  }
}
