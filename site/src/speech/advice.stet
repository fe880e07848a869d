// Hints, put into words.
import ../names { name_of }
import ../rules/board { Board }
import ../rules/camp { Tent, sender }
import ../rules/chart { Habit, beat_after, find_clash }
import ../rules/hints { Hint }
import ../rules/night { Watch }
import ./remark { Likeness, Pair, Remark, pairs_in }
import ./wording { arrow_in_words, describe, describe_each, one_habit }

pub fn on_hint(board: Board, hint: Hint) -> Remark {
  remark = match hint {
    :wrong_arrow(tent) => Remark {
      title: "{name_of(tent)}'s arrow is wrong",
      lines: ["Any blinks that you carried along it may be wrong too."],
      offer: :erase_arrow(tent),
    }
    :wrong_habit(tent) => on_wrong_habit(tent, board.notes.habits[tent].other())
    :wrong_cross(tent, target) => Remark {
      title: "The cross on {arrow_in_words(tent, target)} is wrong",
      lines: ["Anything that you traced back from it may be wrong too."],
      offer: :lift_cross(tent, target),
    }
    :wrong_blinks(squares) => Remark {
      title: "{squares.size.with_noun("blink is", "blinks are")} wrong",
      lines: ["Look for the red rings on the chart."],
      wrong_squares: squares,
      offer: :rub_out(squares),
    }
    :carry => Remark {
      title: "Your arrows have more to tell",
      lines: ["A watcher's row and the watched row fill each other in, one beat apart."],
      offer: :carry,
    }
    :ruled_out(watcher, target, evidence) => {
      pairs = pairs_in(evidence, watcher, target)
      Remark {
        title: "The chart rules out {arrow_in_words(watcher, target)}",
        lines: describe_each(board, pairs) + [one_habit],
        pairs,
        offer: :cross_off(watcher, [target]),
      }
    }
    :only_choice(tent, watch) => Remark {
      title: "Take a look at {name_of(tent)}",
      lines: ["The chart leaves only one tent that {name_of(tent)} could be watching."],
      offer: :explain(tent, watch),
    }
  }

  Remark { ..remark, tone: :hint }
}

fn on_wrong_habit(tent: Tent, right: Habit) -> Remark {
  Remark {
    title: "{name_of(tent)} {if right == :swaps { "is" } else { "isn't" }} a mischief maker",
    lines: ["Any blinks that you carried through that tent may be wrong."],
    offer: :set_habit(tent, right),
  }
}

// Gives the reason against each of the other tents in view, and then the reason for the habit.
pub fn on_only_choice(board: Board, watcher: Tent, watch: Watch) -> Remark {
  var lines = List<Text>(), pairs = List<Pair>()
  for other in board.puzzle.camp.views[watcher] {
    if other == watch.target { continue }
    lines.push("Not {name_of(other)}: {reason_against(board, watcher, other)}")
    if board.evidence_against(watcher, other) is some(evidence) {
      pairs.append(pairs_in(evidence, watcher, other))
    }
  }

  telling = telling_pair(board, watcher, watch)
  lines.push("{describe(board, telling)} So {name_of(watcher)} {watch.habit.name}.")
  pairs.push(telling)
  Remark {
    tone: :hint,
    title: "{name_of(watcher)} is watching {name_of(watch.target)}",
    lines,
    pairs,
    offer: :draw(watcher, watch),
  }
}

fn reason_against(board: Board, watcher: Tent, other: Tent) -> Text {
  evidence = board.evidence_against(watcher, other)
    else return "{name_of(other)} has no way back to {name_of(sender)} except through {name_of(watcher)}."

  (same, opposite) = (beat_after(evidence.same) + 1, beat_after(evidence.opposite) + 1)
  "{name_of(watcher)} would be copying on beat {same}, but swapping on beat {opposite}."
}

fn telling_pair(board: Board, watcher: Tent, watch: Watch) -> Pair {
  chart = board.notes.chart
  beat = find_clash(chart[watcher], chart[watch.target], watch.habit.other())
    else panic("the other habit is still open")
  likeness = if watch.habit == :copies { Likeness.same } else { Likeness.opposite }
  Pair { watcher, target: watch.target, beat, likeness }
}
