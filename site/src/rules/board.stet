// A puzzle and what the player has written on it.
import json { Json }
import ./arrows {
  chain, dead_end_closes_no_loop, ends_within, fewer_arrows_end_sooner, has_no_loop, is_chain,
}
import ./camp { Tent, sender }
import ./chart {
  Beat, Blink, Evidence, Habit, Row, beats, clashes_at, count_known, count_tells_a_change,
  find_clash, find_evidence, has_more_to_tell, keeps, keeps_all,
}
import ./deduction { carry }
import ./night { Night, Watch }
import ./puzzle { Puzzle }
import ./trails { Disagreement, disagreement_lists_a_mistake, find_disagreement }

// Each list has an entry for each tent. The chart has the clues too. A cross is a watcher, and a
// neighbor that the player has ruled out for them.
pub data Notes {
  arrows: List<Tent?>,
  habits: List<Habit>,
  chart: List<Row>,
  crosses: Set<(Tent, Tent)> = Set(),
}

pub Notes is Json

// No arrow passes through a tree, goes round in a loop or is crossed off, and no clue is written
// over.
fn Notes.are_allowed(self, puzzle: Puzzle) -> Bool {
  size = puzzle.camp.tents.size
  @arrows.size == size
    and @habits.size == size
    and @chart.size == size
    and has_no_loop(@arrows)
    and @crosses.all(((watcher, target)) => {
      watcher != sender and puzzle.camp.can_see(watcher, target) and @arrows[watcher] != target
    })
    and every tent in 0..size {
      keeps(@chart[tent], puzzle.clues[tent])
        and (tent != sender or (@arrows[tent] is none and @habits[tent] == :copies))
        and (if @arrows[tent] is some(target) { puzzle.camp.can_see(tent, target) } else { true })
    }
}

pub type Board { pub readonly puzzle: Puzzle, pub readonly notes: Notes }
  // These don't call `are_allowed`, so that a slip in that check can't weaken them.
  claim @notes.arrows.size == @puzzle.camp.tents.size
    and @notes.habits.size == @puzzle.camp.tents.size
    and @notes.chart.size == @puzzle.camp.tents.size
  claim every tent, arrow in @notes.arrows {
    if arrow is some(target) { tent != sender and @puzzle.camp.can_see(tent, target) }
  }
  claim every tent, habit in @notes.habits { tent != sender or habit == :copies }
  claim has_no_loop(@notes.arrows)
  claim every (watcher, target) in @notes.crosses {
    watcher != sender and @puzzle.camp.can_see(watcher, target)
  }
  claim every tent, arrow in @notes.arrows {
    if arrow is some(target) { not @notes.crosses.has((tent, target)) }
  }
  claim every tent, row in @puzzle.clues {
    every beat in 0..beats { row[beat] is none or @notes.chart[tent][beat] == row[beat] }
  }

// Why an arrow was rejected. A loop lists its tents from the target round to the watcher.
pub type Rejection = is_sender | out_of_sight | ruled_out(Evidence) | makes_loop(List<Tent>)

// What a rejection rests on. The player's own notes may be wrong, and the puzzle can't be.
pub type Grounds = puzzle | own_arrows | own_blinks

pub fn Board.new(take puzzle: Puzzle) -> Board {
  claim identical(result.puzzle, old puzzle) and result.notes.chart == result.puzzle.clues
  claim every arrow in result.notes.arrows { arrow is none }
  claim every habit in result.notes.habits { habit == :copies }
  claim result.notes.crosses.is_empty()

  size = puzzle.clues.size
  notes = Notes {
    arrows: List.filled(size, none),
    habits: List.filled(size, Habit.copies),
    chart: puzzle.clues,
  }

  Board { puzzle, notes }
}

// Saved notes may have been made by another version of the page, or by hand.
pub fn Board.restore(puzzle: Puzzle, notes: Notes) -> Board? {
  claim if result is some(board) {
    identical(board.puzzle, puzzle) and identical(board.notes, notes)
  }

  // Notes that came from a board for this puzzle are never thrown away.
  claim every board: Board {
    if identical(board.puzzle, puzzle) and identical(board.notes, notes) { result is not none }
  }

  if notes.are_allowed(puzzle) { Board { puzzle, notes } } else { none }
}

pub fn Board.watch_of(self, tent: Tent) -> Watch? {
  Watch { target: try @notes.arrows[tent], habit: @notes.habits[tent] }
}

pub fn Board.is_clue(self, tent: Tent, beat: Beat) -> Bool { @puzzle.clues[tent][beat] is not none }

pub fn Board.is_crossed_off(self, watcher: Tent, target: Tent) -> Bool {
  @notes.crosses.has((watcher, target))
}

// The neighbors that aren't crossed off.
pub fn Board.neighbors_left(self, watcher: Tent) -> List<Tent> {
  claim result.all_distinct(it => it)
  claim every target: Tent {
    result.has(target)
      == (@puzzle.camp.can_see(watcher, target) and not @notes.crosses.has((watcher, target)))
  }

  @puzzle.camp.views[watcher].filter(target => not @is_crossed_off(watcher, target))
}

// Clues are preferred to the player's own blinks, which may be wrong.
pub fn Board.evidence_against(self, watcher: Tent, target: Tent) -> Evidence? {
  spec own = @puzzle.clues[watcher]
  spec seen = @puzzle.clues[target]
  claim every other: Evidence {
    if other.rules_out(own, seen) { result is some(evidence) and evidence.rules_out(own, seen) }
  }

  (clues, chart) = (@puzzle.clues, @notes.chart)
  if find_evidence(clues[watcher], clues[target]) is some(evidence) { return evidence }
  find_evidence(chart[watcher], chart[target])
}

pub fn Board.grounds_for(self, watcher: Tent, target: Tent, rejection: Rejection) -> Grounds {
  // This covers an arrow that has turned red. `draw_arrow` has the claim for one that's rejected.
  claim if rejection is :ruled_out(_) and result == :puzzle {
    @puzzle.answer.campers[watcher].watch?.target != target
  }

  clues = @puzzle.clues
  match rejection {
    :is_sender | :out_of_sight => :puzzle
    :ruled_out(evidence) if evidence.rules_out(clues[watcher], clues[target]) => :puzzle
    :ruled_out(_) => :own_blinks
    :makes_loop(_) => :own_arrows
  }
}

// The target's first beat that this tent's arrow and habit don't account for.
pub fn Board.clash_of(self, tent: Tent) -> Beat? {
  claim (result is none) == (@notes.arrows[tent] is none or @has_fitting_arrow(tent))
  claim if result is some(beat) and @notes.arrows[tent] is some(target) {
    clashes_at(@notes.chart[tent], @notes.chart[target], @notes.habits[tent], beat)
  }

  watch = try @watch_of(tent)
  find_clash(@notes.chart[tent], @notes.chart[watch.target], watch.habit)
}

// An arrow is judged by what the player can see, and never by the answer. So a wrong one stays if
// nothing rules it out yet, and trying every arrow in turn gives nothing away.
pub fn Board.draw_arrow(edit self, watcher: Tent, target: Tent) -> Rejection? {
  require @puzzle.camp.has(watcher) and @puzzle.camp.has(target)
  spec camp = old @puzzle.camp
  spec chart = old @notes.chart
  spec is_right = (old @puzzle).answer.campers[watcher].watch?.target == target
  claim identical(@puzzle, old @puzzle)
  claim identical(@notes, Notes { ..old @notes, arrows: @notes.arrows, crosses: @notes.crosses })
  claim if result is none {
    @notes.arrows == (old @notes.arrows).with_item_at(watcher, some(target))
      and every cross: (Tent, Tent) {
        @notes.crosses.has(cross)
          == (cross != (watcher, target) and (old @notes.crosses).has(cross))
      }
  } else {
    identical(self, old self)
  }

  // Each reason is true.
  claim (result is :is_sender) == (watcher == sender)
  claim if result is :out_of_sight {
    any tree in camp.trees { tree.blocks(camp.tents[watcher], camp.tents[target]) }
  }

  claim if result is :makes_loop(tents) {
    is_chain(@notes.arrows, tents) and tents.first() == target and tents.last() == watcher
  }

  claim if result is :ruled_out(evidence) { evidence.rules_out(chart[watcher], chart[target]) }
  claim if result is none {
    every evidence: Evidence { not evidence.rules_out(chart[watcher], chart[target]) }
  }

  // While the player's blinks are right, only a loop can stand in the way of a right arrow.
  claim if is_right and @puzzle.answer.matches(chart) { result is none or result is :makes_loop(_) }

  // While their arrows are right, a right one closes no loop, whatever marks are missing.
  claim if is_right and (old self).has_right_arrows() { result is not :makes_loop(_) }

  // The puzzle itself is never said to rule out a right arrow.
  claim if is_right and result is some(rejection) {
    @grounds_for(watcher, target, rejection) != :puzzle
  }

  // A player who has made no mistake is never refused a right arrow.
  claim if is_right and (old self).has_right_watches_and_blinks() { result is none }

  if watcher == sender { return :is_sender }
  if watcher == target { return :makes_loop([watcher]) }
  if not @puzzle.camp.can_see(watcher, target) { return :out_of_sight }
  if @evidence_against(watcher, target) is some(evidence) { return :ruled_out(evidence) }

  var arrows = copy @notes.arrows
  arrows[watcher] = target
  if not has_no_loop(arrows) {
    tents = chain(@notes.arrows, target, watcher)
    prove tents.last() == watcher by {
      if tents.last() != watcher {
        dead_end_closes_no_loop(@notes.arrows, arrows, watcher, tents)
      }
    }

    proof if @has_right_arrows() { right_chain_nears_the_sender(self, tents, tents.size - 1) }
    return :makes_loop(tents)
  }

  @lift_cross(watcher, target)
  @notes.arrows = arrows
  none
}

proof fn right_chain_nears_the_sender(board: Board, tents: [Tent], at: Int) {
  require board.has_right_arrows() and is_chain(board.notes.arrows, tents) and 0 <= at < tents.size

  spec campers = board.puzzle.answer.campers
  claim campers[tents[at]].hops == campers[tents[0]].hops - at

  if at > 0 { right_chain_nears_the_sender(board, tents, at - 1) }
}

pub fn Board.erase_arrow(edit self, watcher: Tent) {
  claim identical(@puzzle, old @puzzle)
  claim @notes.arrows == (old @notes.arrows).with_item_at(watcher, none)
  claim identical(@notes, Notes { ..old @notes, arrows: @notes.arrows })

  spec before = @notes.arrows
  @notes.arrows[watcher] = none
  prove every tent in 0..before.size { ends_within(@notes.arrows, tent, before.size) } by {
    fewer_arrows_end_sooner(before, @notes.arrows, tent, before.size)
  }
}

// A cross isn't judged, so it's accepted whether it's right or wrong.
pub fn Board.cross_off(edit self, watcher: Tent, target: Tent) {
  require watcher != sender and @puzzle.camp.can_see(watcher, target)
  claim identical(@puzzle, old @puzzle)
  claim identical(@notes, Notes { ..old @notes, arrows: @notes.arrows, crosses: @notes.crosses })
  claim every cross: (Tent, Tent) {
    @notes.crosses.has(cross) == (cross == (watcher, target) or (old @notes.crosses).has(cross))
  }

  claim every tent, arrow in old @notes.arrows {
    @notes.arrows[tent] == if tent == watcher and arrow == target { none } else { arrow }
  }

  if @notes.arrows[watcher] == target { @erase_arrow(watcher) }
  @notes.crosses.add((watcher, target))
}

pub fn Board.lift_cross(edit self, watcher: Tent, target: Tent) {
  claim identical(@puzzle, old @puzzle)
  claim identical(@notes, Notes { ..old @notes, crosses: @notes.crosses })
  claim every cross: (Tent, Tent) {
    @notes.crosses.has(cross) == (cross != (watcher, target) and (old @notes.crosses).has(cross))
  }

  _ = @notes.crosses.swap_remove((watcher, target))
}

pub fn Board.set_habit(edit self, tent: Tent, habit: Habit) {
  claim identical(@puzzle, old @puzzle)
  claim identical(@notes, Notes { ..old @notes, habits: @notes.habits })
  claim every at, now in @notes.habits {
    now == if at == tent and tent != sender { habit } else { (old @notes.habits)[at] }
  }

  if tent != sender { @notes.habits[tent] = habit }
}

pub fn Board.set_blink(edit self, tent: Tent, beat: Beat, blink: Blink?) {
  claim identical(@puzzle, old @puzzle)
  claim identical(@notes, Notes { ..old @notes, chart: @notes.chart })
  claim every at, row in @notes.chart {
    every column in 0..beats {
      is_written = at == tent and column == beat and @puzzle.clues[tent][beat] is none
      row[column] == if is_written { blink } else { (old @notes.chart)[at][column] }
    }
  }

  if not @is_clue(tent, beat) { @notes.chart[tent][beat] = blink }
}

// Whether this tent has an arrow that no beat clashes with.
pub spec fn Board.has_fitting_arrow(self, tent: Tent) -> Bool {
  target = @notes.arrows[tent] else return false
  every beat in 0..beats {
    not clashes_at(@notes.chart[tent], @notes.chart[target], @notes.habits[tent], beat)
  }
}

pub spec fn Board.has_blinks_to_carry(self, tent: Tent) -> Bool {
  target = @notes.arrows[tent] else return false
  @has_fitting_arrow(tent) and has_more_to_tell(@notes.chart[tent], @notes.chart[target])
}

// Whether a night's blinks agree with the chart, and with each arrow that doesn't clash.
pub spec fn Board.leaves_open(self, night: Night) -> Bool {
  night.matches(@notes.chart) and every tent, arrow in @notes.arrows {
    if arrow is some(target) and @has_fitting_arrow(tent) {
      night.blinks_as_if(tent, Watch { target, habit: @notes.habits[tent] })
    }
  }
}

pub spec fn Board.has_right_arrows(self) -> Bool {
  every tent, arrow in @notes.arrows {
    arrow is none or arrow == @puzzle.answer.campers[tent].watch?.target
  }
}

// Whether this tent's arrow isn't the true one, or the true one is crossed off.
pub spec fn Board.has_wrong_arrow_or_cross(self, tent: Tent) -> Bool {
  if not @puzzle.camp.has(tent) { return false }
  right = @puzzle.answer.campers[tent].watch else return false
  (@notes.arrows[tent] is some(target) and target != right.target)
    or @notes.crosses.has((tent, right.target))
}

pub spec fn Board.has_right_arrows_and_crosses(self) -> Bool {
  every tent in 0..@notes.arrows.size { not @has_wrong_arrow_or_cross(tent) }
}

// A watch is an arrow along with its tent's mark, so the mark of a tent with no arrow is left out.
pub spec fn Board.has_right_watches_and_blinks(self) -> Bool {
  @puzzle.answer.matches(@notes.chart) and every tent, arrow in @notes.arrows {
    if arrow is some(target) {
      @puzzle.answer.campers[tent].watch == Watch { target, habit: @notes.habits[tent] }
    }
  }
}

// Fills in every blank that follows from the player's arrows, apart from those that clash. If the
// notes disagree it writes nothing, since it would have to guess which of them to believe.
pub fn Board.carry_blinks(edit self) -> Disagreement? {
  claim terminates
  claim identical(@puzzle, old @puzzle)
  claim identical(@notes, Notes { ..old @notes, chart: @notes.chart })

  // It's refused just when no night fits the notes, and then changes nothing.
  claim (result is none) == any night: Night { (old self).leaves_open(night) }
  claim if result is some(found) { identical(self, old self) and found.is_real(self) }

  // The player really has made a mistake, in one of the squares, arrows or marks that it lists.
  claim if result is some(found) {
    not found.first.is_so_in(@puzzle.answer)
      or not found.second.is_so_in(@puzzle.answer)
      or any tent in found.watchers { @watch_of(tent) != @puzzle.answer.campers[tent].watch }
  }

  // No blink is written over, and right notes stay right.
  claim keeps_all(@notes.chart, old @notes.chart)
  claim if (old self).has_right_watches_and_blinks() {
    result is none and @has_right_watches_and_blinks()
  }

  // No arrow turns red, and none stops being red.
  claim every tent in 0..@notes.chart.size {
    @has_fitting_arrow(tent) == (old self).has_fitting_arrow(tent)
  }

  // Even if the arrows are wrong, each new blink follows from those that don't clash.
  claim every night: Night {
    if (old self).leaves_open(night) { night.matches(@notes.chart) }
  }

  // Nothing is left to carry, and if there was nothing then nothing changes.
  claim if result is none {
    every tent in 0..@notes.chart.size { not @has_blinks_to_carry(tent) }
  }

  claim if every tent in 0..@notes.chart.size { not (old self).has_blinks_to_carry(tent) } {
    @notes.chart == old @notes.chart
  }

  if find_disagreement(self) is some(disagreement) {
    proof disagreement_lists_a_mistake(self, disagreement)
    return disagreement
  }

  spec before = self
  @fill_blanks()
  prove every tent in 0..@notes.chart.size {
    @has_fitting_arrow(tent) == before.has_fitting_arrow(tent)
  } by {
    possible_blinks_clash_with_nothing(before, self, tent)
  }

  none
}

// A night that the old notes left open bears out each arrow that fitted, and each new blink too.
proof fn possible_blinks_clash_with_nothing(before: Board, after: Board, tent: Tent) {
  require after.notes.arrows == before.notes.arrows and after.notes.habits == before.notes.habits
  require keeps_all(after.notes.chart, before.notes.chart) and before.puzzle.camp.has(tent)
  require any night: Night {
    before.leaves_open(night) and night.matches(after.notes.chart)
  }

  claim after.has_fitting_arrow(tent) == before.has_fitting_arrow(tent)
}

fn Board.fill_blanks(edit self) {
  claim terminates
  claim identical(@puzzle, old @puzzle)
  claim identical(@notes, Notes { ..old @notes, chart: @notes.chart })
  claim keeps_all(@notes.chart, old @notes.chart)
  claim if (old self).has_right_watches_and_blinks() { @has_right_watches_and_blinks() }
  claim every night: Night {
    if (old self).leaves_open(night) { night.matches(@notes.chart) }
  }

  claim every tent in 0..@notes.chart.size { not @has_blinks_to_carry(tent) }
  claim if every tent in 0..@notes.chart.size { not (old self).has_blinks_to_carry(tent) } {
    @notes.chart == old @notes.chart
  }

  loop {
    decreases @notes.chart.size * beats - count_known(@notes.chart)

    known = count_known(@notes.chart)
    spec before = self
    for tent in 0..@notes.chart.size {
      invariant keeps_all(@notes.chart, before.notes.chart)
      invariant if @notes.chart == before.notes.chart {
        every done in 0..tent { not before.has_blinks_to_carry(done) }
      }

      watch = @watch_of(tent) else continue
      if @clash_of(tent) is none { carry(edit @notes.chart, tent, watch) }
    }

    proof count_tells_a_change(@notes.chart, before.notes.chart)
    if count_known(@notes.chart) == known { return }
  }
}

// This doesn't ask whether the notes disagree, which the player only learns by trying to carry.
pub fn Board.can_carry(self) -> Bool {
  claim result == any tent in 0..@notes.chart.size { @has_blinks_to_carry(tent) }

  var carried = copy self
  carried.fill_blanks()
  carried.notes != @notes
}

// Whether the notes have each of this night's arrows, mischief makers and blinks, and no others.
pub spec fn Notes.spell_out(self, night: Night) -> Bool {
  size = night.campers.size
  @arrows.size == size
    and @habits.size == size
    and @chart.size == size
    and every tent, camper in night.campers {
      @arrows[tent] == camper.watch?.target
        and (@habits[tent] == :swaps) == (camper.watch?.habit == :swaps)
        and every beat in 0..beats { @chart[tent][beat] == camper.blinks[beat] }
    }
}

pub fn Board.is_solved(self) -> Bool {
  claim result == @notes.spell_out(@puzzle.answer)

  // A player who accounts for the clues within the rules is never refused for having another
  // answer.
  claim every night: Night {
    if night.explains(@puzzle.camp, @puzzle.clues) and @notes.spell_out(night) { result }
  }

  every tent, camper in @puzzle.answer.campers {
    @watch_of(tent) == camper.watch
      and every beat in 0..beats { @notes.chart[tent][beat] == camper.blinks[beat] }
  }
}
