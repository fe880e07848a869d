// Tracing blinks back along the player's arrows, to find two that can't both be so.
//
// A tent has at most one arrow, so the trails from two joined tents run together. Two blinks
// disagree if one is traced to a square's being lit, and the other to its being dark.
import ./board { Board }
import ./camp { Tent }
import ./chart { Beat, Blink, beat_before, repeated }

// That a tent shows this blink on this beat.
pub data Sighting { tent: Tent, beat: Beat, blink: Blink }

fn Sighting.opposite(self) -> Sighting { Sighting { ..self, blink: repeated(:swaps, @blink) } }

// Two filled squares that can't both be so, given the arrows and marks of the watchers that join
// them. Those are in order from the second square to the first.
pub data Disagreement { first: Sighting, second: Sighting, watchers: List<Tent> }

// `end` follows from `start`, by the arrows and marks of these watchers.
data Trail { start: Sighting, watchers: List<Tent>, end: Sighting }

// What a tent must have seen, if it has an arrow that doesn't clash.
fn source_of(board: Board, shown: Sighting) -> Sighting? {
  watch = try board.watch_of(shown.tent)
  if board.clash_of(shown.tent) is not none { return none }
  blink = repeated(watch.habit, shown.blink)
  Sighting { tent: watch.target, beat: beat_before(shown.beat), blink }
}

// Goes back by so many arrows, or by as many as there are.
fn trace_back(board: Board, start: Sighting, arrows: Size) -> Trail {
  if arrows > 0 and source_of(board, start) is some(source) {
    rest = trace_back(board, source, arrows - 1)
    return Trail { start, watchers: [start.tent] + rest.watchers, end: rest.end }
  }

  Trail { start, watchers: [], end: start }
}

// For each sighting that a filled square can be traced back to, the shortest trail that ends there.
fn shortest_trails(board: Board) -> Map<Sighting, Trail> {
  var trails = Map<Sighting, Trail>()
  for tent, row in board.notes.chart {
    for beat, square in row {
      if square is some(blink) {
        add_trails(edit trails, board, Sighting { tent, beat, blink })
      }
    }
  }

  trails
}

fn add_trails(edit trails: Map<Sighting, Trail>, board: Board, start: Sighting) {
  for arrows in 0..=board.notes.arrows.size {
    trail = trace_back(board, start, arrows)
    if trails.get(trail.end) is some(known) and known.watchers.size <= trail.watchers.size {
      continue
    }

    trails[trail.end] = trail
  }
}

// Of the pairs of squares that disagree, it gives one with the fewest arrows between them.
pub fn find_disagreement(board: Board) -> Disagreement? {
  trails = shortest_trails(board)
  var closest: Disagreement? = none
  for end, near in trails {
    far = trails.get(end.opposite()) else continue

    // Each pair comes up twice, and is taken the way round that has the earlier blink first.
    if near.watchers.size > far.watchers.size { continue }
    watchers = far.watchers + near.watchers.reversed()
    if closest is some(known) and known.watchers.size <= watchers.size { continue }
    closest = Disagreement { first: near.start, second: far.start, watchers }
  }

  closest
}
