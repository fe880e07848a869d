// What the counselor says in reply to a move, or to Trace back.
import ../names { listed, name_of, names_of }
import ../rules/board { Board, Rejection }
import ../rules/camp { Tent, sender }
import ../rules/last_arrows { Attempt }
import ../rules/trails { Disagreement }
import ../rules/ways { trace_back }
import ./remark { Remark, pairs_in }
import ./standing { on_cut_off, on_red_arrow }
import ./wording {
  arrow_in_words, arrows_in_words, blink_in_words, count_own, describe_each, heading_against,
  one_habit,
}

pub fn on_rejection(board: Board, watcher: Tent, target: Tent, rejection: Rejection) -> Remark {
  var remark = Remark {
    tone: :trouble,
    title: heading_against(board, watcher, target, rejection),
    lines: [],
    refusal: :arrow(watcher, target, rejection),
    dashed_arrow: (watcher, target),
  }

  match rejection {
    :is_sender => remark.lines = [
      "{name_of(watcher)} sends the message, and watches nobody. Draw each arrow from the watcher to the tent that they watch.",
    ]
    :out_of_sight => {
      remark.trees = board.puzzle.camp.trees_between(watcher, target)
      remark.lines = [
        if remark.trees.size == 1 {
          "A tree is in the way."
        } else {
          "{remark.trees.size} trees are in the way."
        },
      ]
    }
    :ruled_out(evidence) => {
      remark.pairs = pairs_in(evidence, watcher, target)
      remark.lines = describe_each(board, remark.pairs) + [one_habit]
      if not board.is_crossed_off(watcher, target) { remark.offer = :cross_off(watcher, [target]) }
    }
    :makes_loop(tents) => remark.lines = [
      "Your arrows already run {tents.map(name_of).join(" → ")}.",
      "This one would close a loop, and the chain would never get back to {name_of(sender)}.",
    ]
  }

  remark
}

// Nothing on the page tells which of the things that she lists is wrong, so she treats them alike.
pub fn on_disagreement(board: Board, disagreement: Disagreement) -> Remark {
  squares = [disagreement.first, disagreement.second].map(square => (square.tent, square.beat))
  blinks = squares.map(((tent, beat)) => blink_in_words(board, tent, beat))
  watchers = disagreement.watchers
  marks = "a mischief mark (or a missing one) on {listed(watchers.map(name_of), "or")}"
  suspects = match count_own(board, squares) {
    0 => "One of those arrows or {marks}"
    1 => "One of those arrows, {marks}, or your blink"
    else => "One of those arrows, {marks}, or one of your two blinks"
  }

  Remark {
    tone: :trouble,
    title: "Your notes disagree",
    lines: [
      "{blinks.join(", but ")}.",
      "They can't both be so, given {arrows_in_words(board, watchers)}.",
      "{suspects} must be wrong.",
    ],
    refusal: :carry,
    disputed_squares: squares,
    disputed_watchers: watchers,
  }
}

pub fn on_last_arrows(board: Board, attempts: [Attempt], selected: Tent?) -> Remark {
  drawn = attempts.filter(it => it.rejection is none).map(it => it.watcher)
  red = on_red_arrow(board, drawn, selected)
  var troubles =
    attempts.filter_map(it => on_rejection(board, it.watcher, it.target, try it.rejection))
  if troubles.is_empty() {
    return red else Remark {
      title: "Drew {drawn.size.with_noun("arrow", "arrows")}",
      lines: ["Your crosses left only {arrows_in_words(board, drawn)}."],
    }
  }

  // A new arrow that's red leads, or else the first that was rejected. Only that one has its
  // heading, its offer and its dashed arrow, and each of the others gets a line.
  if red is some(clash) { troubles.insert(0, clash) }
  lead = troubles[0]
  others = troubles[1..].map(it => Text("{it.title}. {it.lines.join(" ")}"))
  Remark {
    tone: :trouble,
    title: lead.title,
    lines: lead.lines + [outcome_in_words(board, drawn, attempts)] + others,
    offer: lead.offer,
    refusal: :last_arrows(attempts.size - drawn.size),
    pairs: troubles.flat_map(it => it.pairs),
    dashed_arrow: lead.dashed_arrow,
  }
}

fn outcome_in_words(board: Board, drawn: [Tent], attempts: [Attempt]) -> Text {
  rejected = attempts.filter(it => it.rejection is not none)
  left_out = listed(rejected.map(it => arrow_in_words(it.watcher, it.target)), "or")
  if drawn.is_empty() { return "Didn't draw {left_out}." }
  "Drew {arrows_in_words(board, drawn)}, but not {left_out}."
}

pub fn on_trace(board: Board, picked: Tent) -> Remark {
  traced = trace_back(board, picked) else {
    return on_cut_off(board) else panic("only a tent that's cut off stops a trace")
  }

  (who, named) = (name_of(picked), traced.neighbors)
  no_way = "no way back to {name_of(sender)} except through {who}"
  var remark = Remark {
    tone: :hint,
    title: "Nothing to cross off for {who}",
    lines: ["No neighbor that {who} has left needs {who} for a way back to {name_of(sender)}."],
    shaded_tents: traced.dependents,
  }

  if not named.is_empty() {
    whom = listed(named.map(name_of), "or")
    remark.title = if traced.rests_on_notes {
      "If your notes are right, {who} isn't watching {whom}"
    } else {
      "{who} can't be watching {whom}"
    }

    remark.lines = ["{names_of(named)} {if named.size == 1 { "has" } else { "have" }} {no_way}."]
    remark.offer = :cross_off(picked, named)
  }

  // The heading speaks only for the neighbors that she names.
  if traced.dependents.size > named.size {
    remark.lines.push("As your notes stand, each shaded tent has {no_way}.")
  }

  remark
}
