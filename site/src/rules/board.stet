// A puzzle and what the player has written on it. This file has what's true of every board, and
// ways to read one. The moves are in its parts.
import json { Json }
import ./arrows {
  chain, dead_end_closes_no_loop, ends_within, fewer_arrows_end_sooner, has_no_loop, is_chain,
}
import ./camp { Tent, sender }
import ./chart {
  Beat, Blink, Evidence, Habit, Row, beats, clashes_at, count_known, count_tells_a_change,
  find_clash, find_evidence, has_more_to_tell, keeps, keeps_all,
}
import ./deduction { carry }
import ./night { Night, Watch }
import ./puzzle { Puzzle }
import ./trails { Disagreement, disagreement_lists_a_mistake, find_disagreement }

part board/notes, board/drawing, board/moves, board/carrying, board/solving
part board/specs, board/proofs

pub type Board { pub readonly puzzle: Puzzle, pub readonly notes: Notes }
  // These don't call `are_allowed`, so that a slip in that check can't weaken them.
  claim @notes.arrows.size == @puzzle.camp.tents.size
    and @notes.habits.size == @puzzle.camp.tents.size
    and @notes.chart.size == @puzzle.camp.tents.size
  claim every tent, arrow in @notes.arrows {
    if arrow is some(target) { tent != sender and @puzzle.camp.can_see(tent, target) }
  }
  claim every tent, habit in @notes.habits { tent != sender or habit == :copies }
  claim has_no_loop(@notes.arrows)
  claim every (watcher, target) in @notes.crosses {
    watcher != sender and @puzzle.camp.can_see(watcher, target)
  }
  claim every tent, arrow in @notes.arrows {
    if arrow is some(target) { not @notes.crosses.has((tent, target)) }
  }
  claim every tent, row in @puzzle.clues {
    every beat in 0..beats { row[beat] is none or @notes.chart[tent][beat] == row[beat] }
  }

pub fn Board.new(take puzzle: Puzzle) -> Board {
  claim identical(result.puzzle, old puzzle) and result.notes.chart == result.puzzle.clues
  claim every arrow in result.notes.arrows { arrow is none }
  claim every habit in result.notes.habits { habit == :copies }
  claim result.notes.crosses.is_empty()

  size = puzzle.clues.size
  notes = Notes {
    arrows: List.filled(size, none),
    habits: List.filled(size, Habit.copies),
    chart: puzzle.clues,
  }

  Board { puzzle, notes }
}

pub fn Board.watch_of(self, tent: Tent) -> Watch? {
  Watch { target: try @notes.arrows[tent], habit: @notes.habits[tent] }
}

pub fn Board.is_clue(self, tent: Tent, beat: Beat) -> Bool { @puzzle.clues[tent][beat] is not none }

pub fn Board.is_crossed_off(self, watcher: Tent, target: Tent) -> Bool {
  @notes.crosses.has((watcher, target))
}

// The neighbors that aren't crossed off.
pub fn Board.neighbors_left(self, watcher: Tent) -> List<Tent> {
  claim result.all_distinct(it => it)
  claim every target: Tent {
    result.has(target)
      == (@puzzle.camp.can_see(watcher, target) and not @notes.crosses.has((watcher, target)))
  }

  @puzzle.camp.views[watcher].filter(target => not @is_crossed_off(watcher, target))
}

// The target's first beat that this tent's arrow and habit don't account for.
pub fn Board.clash_of(self, tent: Tent) -> Beat? {
  claim (result is none) == (@notes.arrows[tent] is none or @has_fitting_arrow(tent))
  claim if result is some(beat) and @notes.arrows[tent] is some(target) {
    clashes_at(@notes.chart[tent], @notes.chart[target], @notes.habits[tent], beat)
  }

  watch = try @watch_of(tent)
  find_clash(@notes.chart[tent], @notes.chart[watch.target], watch.habit)
}
