// The next thing for a stuck player to do. Mistakes come first, since nothing follows from them.
import ./board { Board }
import ./camp { Tent, sender }
import ./chart { Beat, Evidence }
import ./deduction { open_choices }
import ./night { Night, Watch }
import ./ways { has_way_back, is_open, ways_back }

pub type Hint =
  | wrong_arrow(Tent)
  | wrong_habit(Tent)
  | wrong_cross(watcher: Tent, target: Tent)
  | wrong_blinks(List<(Tent, Beat)>)
  | carry
  | ruled_out(watcher: Tent, target: Tent, evidence: Evidence)
  | only_choice(Tent, Watch)

spec fn is_wrong_blink(board: Board, tent: Tent, beat: Beat) -> Bool {
  board.puzzle.camp.has(tent)
    and board.notes.chart[tent][beat] is some(blink)
    and blink != board.puzzle.answer.campers[tent].blinks[beat]
}

// Whether beats on the chart rule a neighbor out, or the player's own arrows and crosses leave it
// no way back that avoids the tent.
spec fn is_seen_to_be_out(board: Board, tent: Tent, other: Tent) -> Bool {
  not has_way_back(board, other, tent) or any evidence: Evidence {
    evidence.rules_out(board.notes.chart[tent], board.notes.chart[other])
  }
}

// It's none once the board is solved.
pub fn next_hint(board: Board) -> Hint? {
  spec notes = board.notes
  spec campers = board.puzzle.answer.campers

  // Nothing that's right is called wrong.
  claim if result is :wrong_arrow(tent) {
    notes.arrows[tent] is some(target) and campers[tent].watch?.target != target
  }

  claim if result is :wrong_habit(tent) {
    campers[tent].watch is some(right) and notes.habits[tent] != right.habit
  }

  claim if result is :wrong_cross(tent, target) {
    notes.crosses.has((tent, target)) and campers[tent].watch?.target == target
  }

  // A mischief maker isn't given away before the player has drawn their arrow.
  claim if result is :wrong_habit(tent) {
    notes.arrows[tent] is not none or notes.habits[tent] == :swaps
  }

  claim if result is :wrong_blinks(squares) {
    squares.size > 0 and every tent: Tent {
      every beat: Beat {
        squares.has((tent, beat)) == is_wrong_blink(board, tent, beat)
      }
    }
  }

  // The player is never sent on from a mistake.
  claim board.has_right_watches_and_blinks()
    or result is :wrong_arrow(_) | :wrong_habit(_) | :wrong_cross(_, _) | :wrong_blinks(_)
  claim every tent, camper in campers {
    if notes.arrows[tent] is not none and board.watch_of(tent) != camper.watch {
      result is :wrong_arrow(_) | :wrong_habit(_)
    }
  }

  claim every (tent, target) in notes.crosses {
    if campers[tent].watch?.target == target {
      result is :wrong_arrow(_) | :wrong_habit(_) | :wrong_cross(_, _)
    }
  }

  claim every tent, camper in campers {
    if notes.habits[tent] == :swaps and camper.watch?.habit != :swaps {
      result is :wrong_arrow(_) | :wrong_habit(_)
    }
  }

  claim if result is :carry {
    any tent in 0..campers.size { board.has_blinks_to_carry(tent) }
  }

  // A cross that it offers is new and right, and its beats do rule that view out.
  claim if result is :ruled_out(tent, target, evidence) {
    tent != sender
      and is_open(board, tent, target)
      and not notes.crosses.has((tent, target))
      and campers[tent].watch?.target != target
      and evidence.rules_out(notes.chart[tent], notes.chart[target])
  }

  // When it names a tent, the player can see what's wrong with each of its other neighbors.
  claim if result is :only_choice(tent, watch) {
    every other in board.puzzle.camp.views[tent] {
      other == watch.target or is_seen_to_be_out(board, tent, other)
    }
  }

  // An arrow that it suggests is new and right, and the chart leaves no other.
  claim if result is :only_choice(tent, watch) {
    notes.arrows[tent] is none and campers[tent].watch == watch and every night: Night {
      if night.explains(board.puzzle.camp, notes.chart) { night.campers[tent].watch == watch }
    }
  }

  if find_wrong_watch(board) is some(hint) { return hint }
  if find_wrong_cross(board) is some((tent, target)) { return :wrong_cross(tent, target) }
  wrong = wrong_blinks(board)
  if not wrong.is_empty() { return :wrong_blinks(wrong) }
  prove board.has_right_watches_and_blinks()
  if board.can_carry() { return :carry }
  (tent, watch) = try find_only_choice(board)
  find_missing_cross(board, tent, watch) else :only_choice(tent, watch)
}

fn find_wrong_watch(board: Board) -> Hint? {
  spec notes = board.notes
  spec campers = board.puzzle.answer.campers
  claim match result {
    none => every tent, camper in campers {
      (notes.arrows[tent] is none and notes.habits[tent] == :copies)
        or (notes.arrows[tent] is none and camper.watch?.habit == :swaps)
        or board.watch_of(tent) == camper.watch
    }
    some(:wrong_arrow(tent)) =>
      notes.arrows[tent] is some(target) and campers[tent].watch?.target != target
    some(:wrong_habit(tent)) => campers[tent].watch is some(right)
      and notes.habits[tent] != right.habit
      and (notes.arrows[tent] is not none or notes.habits[tent] == :swaps)
    else => false
  }

  for tent, camper in board.puzzle.answer.campers {
    right = camper.watch else continue
    (arrow, habit) = (board.notes.arrows[tent], board.notes.habits[tent])
    if arrow is some(target) and target != right.target { return :wrong_arrow(tent) }

    // A tent that has no arrow and no mark hasn't been decided yet.
    if habit != right.habit and (arrow is not none or habit == :swaps) { return :wrong_habit(tent) }
  }

  none
}

fn find_wrong_cross(board: Board) -> (Tent, Tent)? {
  spec campers = board.puzzle.answer.campers
  claim if result is some((tent, target)) {
    board.notes.crosses.has((tent, target)) and campers[tent].watch?.target == target
  } else {
    every (tent, target) in board.notes.crosses { campers[tent].watch?.target != target }
  }

  for tent, camper in board.puzzle.answer.campers {
    right = camper.watch else continue
    if board.is_crossed_off(tent, right.target) { return (tent, right.target) }
  }

  none
}

fn wrong_blinks(board: Board) -> List<(Tent, Beat)> {
  claim every tent: Tent {
    every beat: Beat {
      result.has((tent, beat)) == is_wrong_blink(board, tent, beat)
    }
  }

  var wrong = List<(Tent, Beat)>()
  for tent, camper in board.puzzle.answer.campers {
    // It has the wrong blinks of the rows above this one.
    invariant every at: Tent {
      every column: Beat {
        wrong.has((at, column)) == (at < tent and is_wrong_blink(board, at, column))
      }
    }

    for beat, blink in board.notes.chart[tent] {
      invariant every at: Tent {
        every column: Beat {
          is_done = at < tent or (at == tent and column < beat)
          wrong.has((at, column)) == (is_done and is_wrong_blink(board, at, column))
        }
      }

      if blink is not none and blink != camper.blinks[beat] { wrong.push((tent, beat)) }
    }
  }

  wrong
}

// This goes by the chart alone, so the player can follow the reasoning.
fn find_only_choice(board: Board) -> (Tent, Watch)? {
  for tent, watches in open_choices(board.puzzle.camp, board.notes.chart) {
    if board.notes.arrows[tent] is none and watches is [only] { return (tent, only) }
  }

  none
}

// A neighbor that no beats rule out is said to have no way back except through the tent. If the
// player's notes still leave it one, then the chart rules out some view along that way.
fn find_missing_cross(board: Board, tent: Tent, watch: Watch) -> Hint? {
  spec chart = board.notes.chart
  claim if result is some(hint) {
    hint is :ruled_out(watcher, target, evidence)
      and is_open(board, watcher, target)
      and evidence.rules_out(chart[watcher], chart[target])
  }

  claim if result is none {
    every other in board.puzzle.camp.views[tent] {
      other == watch.target or is_seen_to_be_out(board, tent, other)
    }
  }

  ways = ways_back(board, tent)
  view = board.puzzle.camp.views[tent]
  for done, other in view {
    invariant every earlier in view[..done] {
      earlier == watch.target or is_seen_to_be_out(board, tent, earlier)
    }

    if other == watch.target or board.evidence_against(tent, other) is not none { continue }
    way = ways.get(other) else continue
    for at in 1..way.size {
      (watcher, target) = (way[at - 1], way[at])
      evidence = board.evidence_against(watcher, target) else continue
      return :ruled_out(watcher, target, evidence)
    }

    panic("deduction ruled out a neighbor that has a way back")
  }

  none
}
