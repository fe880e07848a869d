// Ways back to the sender. They go by the player's arrows and crosses, and never by a blink or the
// answer.
import ./board { Board }
import ./camp { Tent, sender }

// A tent's open views are its arrow, red or not, or else its neighbors that aren't crossed off.
pub fn is_open(board: Board, watcher: Tent, target: Tent) -> Bool {
  if not board.puzzle.camp.can_see(watcher, target) { return false }
  arrow = board.notes.arrows[watcher] else return not board.is_crossed_off(watcher, target)
  arrow == target
}

// Whether these tents follow open views from `start` to the sender, and leave out the avoided one.
pub spec fn is_way_back(board: Board, way: [Tent], start: Tent, avoided: Tent?) -> Bool {
  way.first() == start
    and way.last() == sender
    and every tent in way { tent != avoided }
    and every at in 1..way.size { is_open(board, way[at - 1], way[at]) }
}

pub spec fn has_way_back(board: Board, start: Tent, avoided: Tent?) -> Bool {
  any way: List<Tent> { is_way_back(board, way, start, avoided) }
}

// A shortest way back, for each tent that has one.
pub fn ways_back(board: Board, avoided: Tent?) -> Map<Tent, List<Tent>> {
  require avoided != sender

  var ways = Map<Tent, List<Tent>>()
  ways[sender] = [sender]
  while next_step(board, ways, avoided) is some((watcher, target)) {
    ways[watcher] = [watcher] + ways[target]
  }

  ways
}

// An open view from a tent that has no way yet, to the earliest one found that has.
fn next_step(board: Board, ways: Map<Tent, List<Tent>>, avoided: Tent?) -> (Tent, Tent)? {
  for target, _ in ways {
    for watcher in 0..board.notes.arrows.size {
      if watcher != avoided and not ways.has(watcher) and is_open(board, watcher, target) {
        return (watcher, target)
      }
    }
  }

  none
}

pub fn cut_off_tents(board: Board) -> List<Tent> {
  ways = ways_back(board, none)
  board.puzzle.camp.tents_where(tent => not ways.has(tent))
}

// The other tents that have no way back except through one. `neighbors` has those that it can see
// and hasn't crossed off.
pub data Trace { dependents: List<Tent>, neighbors: List<Tent>, rests_on_notes: Bool }

// It's none while anyone is cut off, since they would seem to depend on every tent.
pub fn trace_through(board: Board, picked: Tent) -> Trace? {
  require picked != sender and board.puzzle.camp.has(picked)

  if not cut_off_tents(board).is_empty() { return none }
  ways = ways_back(board, picked)
  neighbors = board.neighbors_left(picked).filter(tent => not ways.has(tent))
  ways_without_notes = ways_back(Board(board.puzzle), picked)
  Trace {
    dependents: board.puzzle.camp.tents_where(tent => tent != picked and not ways.has(tent)),
    neighbors,
    rests_on_notes: neighbors.any(tent => ways_without_notes.has(tent)),
  }
}
