// Why no way back is missed, and why right arrows and crosses leave the true chains open.
part of ways

// Whether the sender has a way, and so has every tent with an open view of one that has.
spec fn has_every_way(board: Board, ways: Map<Tent, List<Tent>>, avoided: Tent?) -> Bool {
  ways.has(sender) and every target, _ in ways {
    every watcher in 0..board.notes.arrows.size {
      if watcher != avoided and is_open(board, watcher, target) { ways.has(watcher) }
    }
  }
}

proof fn no_way_is_missed(
  board: Board,
  ways: Map<Tent, List<Tent>>,
  avoided: Tent?,
  way: [Tent],
  at: Int,
) {
  require has_every_way(board, ways, avoided)
  require 0 <= at < way.size and is_way_back(board, way, way[0], avoided)
  claim ways.has(way[at])
  decreases way.size - at

  if at + 1 < way.size { no_way_is_missed(board, ways, avoided, way, at + 1) }
}

// A true chain gets nearer to the sender with each arrow, so it never comes to a tent that's
// further away than where it began. Only a wrong note can close it.
proof fn true_chain_is_a_way_back(
  board: Board,
  ways: Map<Tent, List<Tent>>,
  avoided: Tent?,
  tent: Tent,
) {
  require has_every_way(board, ways, avoided) and board.puzzle.camp.has(tent)
  require every other in 0..board.notes.arrows.size {
    ways.has(other) or not board.has_wrong_arrow_or_cross(other)
  }

  require if avoided is some(far) {
    board.puzzle.camp.has(far)
      and board.puzzle.answer.campers[tent].hops < board.puzzle.answer.campers[far].hops
  }

  claim ways.has(tent)
  decreases board.puzzle.answer.campers[tent].hops

  if board.puzzle.answer.campers[tent].watch is some(watch) {
    true_chain_is_a_way_back(board, ways, avoided, watch.target)
  }
}
