// Ways back to the sender. They go by the player's arrows and crosses, and never by a blink or the
// answer.
import ./board { Board }
import ./camp { Tent, sender }

part ways_proofs

// A tent's open views are its arrow, red or not, or else its neighbors that aren't crossed off.
// The sender has none.
pub fn is_open(board: Board, watcher: Tent, target: Tent) -> Bool {
  spec notes = board.notes
  claim result
    == (watcher != sender
      and board.puzzle.camp.has(watcher)
      and if notes.arrows[watcher] is none {
        board.puzzle.camp.views[watcher].has(target) and not notes.crosses.has((watcher, target))
      } else {
        notes.arrows[watcher] == target
      })

  if watcher == sender or not board.puzzle.camp.can_see(watcher, target) { return false }
  arrow = board.notes.arrows[watcher] else return not board.is_crossed_off(watcher, target)
  arrow == target
}

// Whether these tents follow open views from `start` to the sender, and leave out the avoided one.
pub spec fn is_way_back(board: Board, way: [Tent], start: Tent, avoided: Tent?) -> Bool {
  way.first() == start
    and way.last() == sender
    and every tent in way { tent != avoided }
    and every at in 1..way.size { is_open(board, way[at - 1], way[at]) }
}

pub spec fn has_way_back(board: Board, start: Tent, avoided: Tent?) -> Bool {
  any way: List<Tent> { is_way_back(board, way, start, avoided) }
}

// A shortest way back, for each tent that has one.
pub fn ways_back(board: Board, avoided: Tent?) -> Map<Tent, List<Tent>> {
  require avoided != sender
  claim every tent, way in result { is_way_back(board, way, tent, avoided) }
  claim every tent: Tent { result.has(tent) == has_way_back(board, tent, avoided) }
  claim has_every_way(board, result, avoided)

  var ways = Map<Tent, List<Tent>>()
  ways[sender] = [sender]
  while next_step(board, ways, avoided) is some((watcher, target)) {
    invariant ways.has(sender)
      and every tent, way in ways { is_way_back(board, way, tent, avoided) }

    ways[watcher] = [watcher] + ways[target]
  }

  prove every tent: Tent {
    every way: List<Tent> {
      if is_way_back(board, way, tent, avoided) { ways.has(tent) }
    }
  } by {
    if is_way_back(board, way, tent, avoided) { no_way_is_missed(board, ways, avoided, way, 0) }
  }

  ways
}

// An open view from a tent that has no way yet, to the earliest one found that has.
fn next_step(board: Board, ways: Map<Tent, List<Tent>>, avoided: Tent?) -> (Tent, Tent)? {
  claim if result is some((watcher, target)) {
    watcher != avoided
      and not ways.has(watcher)
      and ways.has(target)
      and is_open(board, watcher, target)
  }

  claim if result is none and ways.has(sender) { has_every_way(board, ways, avoided) }

  for target, _ in ways {
    for watcher in 0..board.notes.arrows.size {
      if watcher != avoided and not ways.has(watcher) and is_open(board, watcher, target) {
        return (watcher, target)
      }
    }
  }

  none
}

pub fn cut_off_tents(board: Board) -> List<Tent> {
  claim every tent: Tent {
    result.has(tent) == (board.puzzle.camp.has(tent) and not has_way_back(board, tent, none))
  }

  // One of them really has a wrong arrow or cross, so right ones cut nobody off.
  claim result.is_empty() or any tent in result { board.has_wrong_arrow_or_cross(tent) }
  claim if board.has_right_arrows_and_crosses() { result.is_empty() }

  ways = ways_back(board, none)
  spec size = board.notes.arrows.size
  spec is_blameless = every tent in 0..size {
    ways.has(tent) or not board.has_wrong_arrow_or_cross(tent)
  }

  prove every tent in 0..size { ways.has(tent) or not is_blameless } by {
    if is_blameless { true_chain_is_a_way_back(board, ways, none, tent) }
  }

  board.puzzle.camp.tents_where(tent => not ways.has(tent))
}

// The other tents that have no way back except through one. `neighbors` has those that it can see
// and hasn't crossed off.
pub data Trace { dependents: List<Tent>, neighbors: List<Tent>, rests_on_notes: Bool }

// It's none while anyone is cut off, since they would seem to depend on every tent.
pub fn trace_back(board: Board, picked: Tent) -> Trace? {
  require picked != sender and board.puzzle.camp.has(picked)
  spec camp = board.puzzle.camp
  claim (result is none) == any tent in 0..camp.tents.size { not has_way_back(board, tent, none) }
  claim if result is some(traced) {
    every tent: Tent {
      is_dependent = camp.has(tent) and tent != picked and not has_way_back(board, tent, picked)
      is_left = camp.can_see(picked, tent) and not board.notes.crosses.has((picked, tent))
      traced.dependents.has(tent) == is_dependent
        and traced.neighbors.has(tent) == (is_dependent and is_left)
    }
  }

  // The true arrow is never named while the arrows and crosses are right, or if it's said not to
  // rest on them.
  claim if result is some(traced)
      and (board.has_right_arrows_and_crosses() or not traced.rests_on_notes) {
    every tent in traced.neighbors { board.puzzle.answer.campers[picked].watch?.target != tent }
  }

  if not cut_off_tents(board).is_empty() { return none }
  ways = ways_back(board, picked)
  neighbors = board.neighbors_left(picked).filter(tent => not ways.has(tent))
  bare = Board(board.puzzle)
  ways_without_notes = ways_back(bare, picked)
  proof if board.puzzle.answer.campers[picked].watch is some(right) {
    true_chain_is_a_way_back(bare, ways_without_notes, picked, right.target)
    if board.has_right_arrows_and_crosses() {
      true_chain_is_a_way_back(board, ways, picked, right.target)
    }
  }

  Trace {
    dependents: board.puzzle.camp.tents_where(tent => tent != picked and not ways.has(tent)),
    neighbors,
    rests_on_notes: neighbors.any(tent => ways_without_notes.has(tent)),
  }
}
