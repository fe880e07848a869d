// What the counselor says about the board, and what she points at while she says it.
import ./code_book { blinks_the_opposite, meaning_of }
import ./names { listed, name_of, names_of }
import ./rules/board { Board, Rejection }
import ./rules/camp { Tent, sender }
import ./rules/chart { Beat, Evidence, Habit, beat_after }
import ./rules/geometry { Circle }
import ./rules/last_arrows { Attempt }
import ./rules/night { Watch }
import ./rules/trails { Disagreement }
import ./rules/ways { cut_off_tents, trace_through }

pub type Tone = calm | hint | trouble | triumph

// How a watcher's blink compares with the target's blink of the beat before.
pub type Likeness = same | opposite

// A target's blink on this beat, together with the watcher's on the next.
pub data Pair { watcher: Tent, target: Tent, beat: Beat, likeness: Likeness }

// A move that the counselor offers to make.
pub type Offer =
  | set_habit(Tent, Habit)
  | erase_arrow(Tent)
  | cross_off(Tent, List<Tent>)
  | lift_cross(Tent, Tent)
  | rub_out(List<(Tent, Beat)>)
  | explain(Tent, Watch)
  | draw(Tent, Watch)
  | carry
  | replay

pub data Remark {
  tone: Tone = :calm,
  title: Text,
  lines: List<Text>,
  pairs: List<Pair> = [],
  wrong_squares: List<(Tent, Beat)> = [],
  disputed_squares: List<(Tent, Beat)> = [],
  disputed_watchers: List<Tent> = [],
  shaded_tents: List<Tent> = [],
  trees: List<Circle> = [],
  rejected: (Tent, Tent)? = none,
  undrawn_arrows: Size = 0,
  offer: Offer? = none,
}

pub type Mark = same | opposite | both | wrong | disputed

// How to mark a square, if the remark is about it. A lookout lines up only its own watcher's pairs,
// so it leaves out the rest.
pub fn Remark.mark_at(self, tent: Tent, beat: Beat, lookout_of: Tent? = none) -> Mark? {
  if @wrong_squares.has((tent, beat)) { return :wrong }
  if @disputed_squares.has((tent, beat)) { return :disputed }
  shown = @pairs.filter(pair => lookout_of is none or lookout_of == pair.watcher)
  likenesses = shown.filter(pair => pair.has(tent, beat)).map(pair => pair.likeness)
  if likenesses.is_empty() { return none }
  if likenesses.all(it => it == :same) { return :same }

  // A watcher's blink can be the same as one neighbor's and the opposite of another's.
  if likenesses.all(it => it == :opposite) { :opposite } else { :both }
}

// A few words for a remark that's only about this arrow's rejection. It has to be to a neighbor,
// so that what beats didn't reject, a loop did.
pub fn Remark.notice_for(self, watcher: Tent, target: Tent) -> Text? {
  if @rejected != (watcher, target) or @undrawn_arrows > 0 { return none }
  if @pairs.is_empty() { "Arrow rejected for a loop" } else { "Arrow rejected for its beats" }
}

fn Pair.has(self, tent: Tent, beat: Beat) -> Bool {
  (tent, beat) == (@target, @beat) or (tent, beat) == (@watcher, beat_after(@beat))
}

pub fn pairs_in(evidence: Evidence, watcher: Tent, target: Tent) -> List<Pair> {
  [
    Pair { watcher, target, beat: evidence.same, likeness: :same },
    Pair { watcher, target, beat: evidence.opposite, likeness: :opposite },
  ]
}

pub fn describe(board: Board, pair: Pair) -> Text {
  seen = blink_in_words(board, pair.target, pair.beat)
  shown = blink_in_words(board, pair.watcher, beat_after(pair.beat))
  "{seen}, then {shown}: the {pair.likeness.name}."
}

fn blink_in_words(board: Board, tent: Tent, beat: Beat) -> Text {
  blink = board.notes.chart[tent][beat] else panic("a blank is no evidence")
  whose = if board.is_clue(tent, beat) { "" } else { " (your blink)" }
  "{name_of(tent)} is {blink.name} on beat {beat + 1}{whose}"
}

// How many of these filled squares are the player's own.
fn count_own(board: Board, squares: [(Tent, Beat)]) -> Int {
  squares.count(((tent, beat)) => not board.is_clue(tent, beat))
}

pub fn on_rejection(board: Board, watcher: Tent, target: Tent, rejection: Rejection) -> Remark {
  (who, whom) = (name_of(watcher), name_of(target))
  title = match board.grounds_for(watcher, target, rejection) {
    :puzzle => "{who} can't be watching {whom}"
    :own_arrows => "{who} → {whom} would make a loop with your arrows"
    :own_blinks => "{who} → {whom} clashes with your blinks"
  }

  var remark = Remark { tone: :trouble, title, lines: [], rejected: (watcher, target) }
  match rejection {
    :is_sender => remark.lines = [
      "{who} sends the message, and watches nobody. Draw each arrow from the watcher to the tent that they watch.",
    ]
    :out_of_sight => {
      remark.trees = board.puzzle.camp.trees_between(watcher, target)
      remark.lines = [
        if remark.trees.size == 1 {
          "A tree is in the way."
        } else {
          "{remark.trees.size} trees are in the way."
        },
      ]
    }
    :ruled_out(evidence) => {
      remark.pairs = pairs_in(evidence, watcher, target)
      remark.lines =
        remark.pairs.map(pair => describe(board, pair)) + ["Nobody both copies and swaps."]
      if not board.is_crossed_off(watcher, target) { remark.offer = :cross_off(watcher, [target]) }
    }
    :makes_loop(tents) => remark.lines = [
      "Your arrows already run {tents.map(name_of).join(" → ")}.",
      "This one would close a loop, and the chain would never get back to {name_of(sender)}.",
    ]
  }

  remark
}

// Nothing on the page tells which of the things that she lists is wrong, so she treats them alike.
pub fn on_disagreement(board: Board, disagreement: Disagreement) -> Remark {
  squares = [disagreement.first, disagreement.second].map(square => (square.tent, square.beat))
  blinks = squares.map(((tent, beat)) => blink_in_words(board, tent, beat))
  watchers = disagreement.watchers
  marks = "a mischief mark (or a missing one) on {listed(watchers.map(name_of), "or")}"
  suspects = match count_own(board, squares) {
    0 => "One of those arrows or {marks}"
    1 => "One of those arrows, {marks}, or your blink"
    else => "One of those arrows, {marks}, or one of your two blinks"
  }

  Remark {
    tone: :trouble,
    title: "Your notes disagree",
    lines: [
      "{blinks.join(", but ")}.",
      "They can't both be so, given {arrows_in_words(board, watchers)}.",
      "{suspects} must be wrong.",
    ],
    disputed_squares: squares,
    disputed_watchers: watchers,
  }
}

fn arrows_in_words(board: Board, watchers: [Tent]) -> Text {
  arrows = watchers.map(watcher => {
    target = board.notes.arrows[watcher] else panic("a watcher has an arrow")
    Text("{name_of(watcher)} → {name_of(target)}")
  })

  listed(arrows, "and")
}

// A new arrow that's red has the heading, or else the first that was rejected. Each rejected arrow
// comes with its reason.
pub fn on_last_arrows(board: Board, attempts: [Attempt], selected: Tent?) -> Remark {
  drawn = attempts.filter(it => it.rejection is none).map(it => it.watcher)
  red = on_red_arrow(board, drawn, selected)
  var reasons =
    attempts.filter_map(it => on_rejection(board, it.watcher, it.target, try it.rejection))
  if reasons.is_empty() {
    return red else Remark {
      title: "Drew {drawn.size.with_noun("arrow", "arrows")}",
      lines: ["Your crosses left only {arrows_in_words(board, drawn)}."],
    }
  }

  undrawn = reasons.filter_map(reason => reason.rejected)
  left_out = listed(undrawn.map(((from, to)) => Text("{name_of(from)} → {name_of(to)}")), "or")
  outcome: Text = if drawn.is_empty() {
    "Didn't draw {left_out}."
  } else {
    "Drew {arrows_in_words(board, drawn)}, but not {left_out}."
  }

  var remark = red else reasons.remove(0)
  remark.undrawn_arrows = undrawn.size
  remark.lines.push(outcome)
  for reason in reasons {
    remark.lines.push("{reason.title}. {reason.lines.join(" ")}")
    remark.pairs.extend(reason.pairs)
  }

  remark
}

pub fn on_trace(board: Board, picked: Tent) -> Remark {
  traced = trace_through(board, picked) else {
    return on_cut_off(board) else panic("only a tent that's cut off stops a trace")
  }

  (who, named) = (name_of(picked), traced.neighbors)
  no_way = "no way back to {name_of(sender)} except through {who}"
  var remark = Remark {
    tone: :hint,
    title: "Nothing to cross off for {who}",
    lines: ["No neighbor that {who} has left needs {who} for a way back to {name_of(sender)}."],
    shaded_tents: traced.dependents,
  }

  if not named.is_empty() {
    whom = listed(named.map(name_of), "or")
    remark.title = if traced.rests_on_notes {
      "If your notes are right, {who} isn't watching {whom}"
    } else {
      "{who} can't be watching {whom}"
    }

    remark.lines = ["{names_of(named)} {if named.size == 1 { "has" } else { "have" }} {no_way}."]
    remark.offer = :cross_off(picked, named)
  }

  // The heading speaks only for the neighbors that she names.
  if traced.dependents.size > named.size {
    remark.lines.push("As your notes stand, each shaded tent has {no_way}.")
  }

  remark
}

// What's said when there's no news: a clash, or else who's cut off, or else how the game stands.
pub fn on_board(board: Board, selected: Tent?) -> Remark {
  if board.is_solved() { return on_solving(board) }
  everyone = board.puzzle.camp.tents_where(_ => true)
  if on_red_arrow(board, everyone, selected) is some(remark) { return remark }
  if on_cut_off(board) is some(remark) { return remark }
  if board.notes.arrows.all(arrow => arrow is none) { on_start() } else { on_progress(board) }
}

// It's none if none of these tents has a red arrow. The picked tent comes first.
fn on_red_arrow(board: Board, tents: [Tent], selected: Tent?) -> Remark? {
  clashing = tents.filter(tent => board.clash_of(tent) is not none)
  on_clash(board, try clashing.min_by(tent => tent != selected))
}

// It's none if everyone has a way back.
fn on_cut_off(board: Board) -> Remark? {
  tents = cut_off_tents(board)
  if tents.is_empty() { return none }
  who = names_of(tents)
  (verb, whom, whose) = if tents.size == 1 {
    ("is", who, "{who}'s")
  } else {
    ("are", Text("them"), Text("one of them"))
  }

  Remark {
    tone: :trouble,
    title: "{who} {verb} cut off",
    lines: [
      "Your arrows and crosses leave {whom} no way back to {name_of(sender)}.",
      "An arrow or cross of {whose} must be wrong.",
    ],
    shaded_tents: tents,
  }
}

fn on_start() -> Remark {
  Remark {
    title: "{name_of(sender)} is blinking a message",
    lines: [
      "Everyone else watches one tent, and repeats it one beat later. Mischief makers swap light for dark.",
      "Pick a tent to study it, then drag from it to the one that it watches.",
    ],
  }
}

fn on_progress(board: Board) -> Remark {
  title = "Nothing clashes so far"
  if board.can_carry() {
    return Remark {
      title,
      lines: [
        "Your arrows tell you more blinks. Fill them in on the chart, or have them carried for you.",
      ],
      offer: :carry,
    }
  }

  Remark {
    title,
    lines: ["Look for a tent that has only one neighbor left that it could be watching."],
  }
}

fn on_solving(board: Board) -> Remark {
  (camp, night) = (board.puzzle.camp, board.puzzle.answer)
  meaning = meaning_of(night.campers[sender].blinks)
  culprits = camp.tents_where(tent => board.notes.habits[tent] == :swaps)
  muddled = camp.tents_where(tent => blinks_the_opposite(night, tent))
  Remark {
    tone: :triumph,
    title: "Solved! {name_of(sender)} said, “{meaning.said}”",
    lines: [
      "{names_of(culprits)} swapped light for dark.",
      "So what {names_of(muddled)} passed on was, “{meaning.opposite}”",
    ],
    offer: :replay,
  }
}

// An arrow that was fine when it was drawn may be ruled out later, or may need the other habit.
fn on_clash(board: Board, watcher: Tent) -> Remark {
  watch = board.watch_of(watcher) else panic("only an arrow can clash")
  if board.evidence_against(watcher, watch.target) is some(evidence) {
    var remark = on_rejection(board, watcher, watch.target, :ruled_out(evidence))
    remark.lines[2] += " Change the arrow, or your blinks."
    return Remark { ..remark, rejected: none, offer: none }
  }

  beat = board.clash_of(watcher) else panic("this arrow doesn't clash")
  (likeness, verdict) = match watch.habit {
    :copies => (Likeness.opposite, "is a mischief maker")
    :swaps => (Likeness.same, "isn't a mischief maker")
  }

  pair = Pair { watcher, target: watch.target, beat, likeness }
  premise = match count_own(board, [(watch.target, beat), (watcher, beat_after(beat))]) {
    0 => "that arrow is"
    1 => "that arrow and your blink are"
    else => "that arrow and your blinks are"
  }

  Remark {
    tone: :trouble,
    title: "If {premise} right, {name_of(watcher)} {verdict}",
    lines: [describe(board, pair)],
    pairs: [pair],
    offer: :set_habit(watcher, watch.habit.other()),
  }
}
