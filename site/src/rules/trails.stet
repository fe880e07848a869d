// Following blinks along the player's arrows, to find two that can't both be so.
//
// A tent has at most one arrow, so the trails from two joined tents run together. Two blinks
// disagree if one leads to a square's being lit, and the other to its being dark.
import ./arrows { ends_within }
import ./board { Board }
import ./camp { Tent }
import ./chart { Beat, Blink, beat_after, beat_before, beats, repeated }
import ./night { Camper, Night, Watch }

part trails_proofs

// That a tent shows this blink on this beat.
pub data Sighting { tent: Tent, beat: Beat, blink: Blink }

fn Sighting.opposite(self) -> Sighting { Sighting { ..self, blink: repeated(:swaps, @blink) } }

// Two filled squares that can't both be so, given the arrows and marks of the watchers that join
// them. Those are in order from the second square to the first.
pub data Disagreement { first: Sighting, second: Sighting, watchers: List<Tent> }

pub spec fn Sighting.is_on(self, board: Board) -> Bool {
  board.puzzle.camp.has(@tent) and board.notes.chart[@tent][@beat] == @blink
}

pub spec fn Sighting.is_so_in(self, night: Night) -> Bool {
  0 <= @tent < night.campers.size and night.campers[@tent].blinks[@beat] == @blink
}

spec fn have_fitting_arrows(board: Board, watchers: [Tent]) -> Bool {
  every tent in watchers {
    board.puzzle.camp.has(tent) and board.has_fitting_arrow(tent)
  }
}

// Whether these watchers blink in a night as their arrows and marks say.
spec fn blink_as_noted(board: Board, watchers: [Tent], night: Night) -> Bool {
  every tent in watchers {
    board.puzzle.camp.has(tent)
      and board.watch_of(tent) is some(watch)
      and night.blinks_as_if(tent, watch)
  }
}

// Both squares are on the chart, no listed arrow is red, and no night bears all of them out.
pub spec fn Disagreement.is_real(self, board: Board) -> Bool {
  @first.is_on(board)
    and @second.is_on(board)
    and have_fitting_arrows(board, @watchers)
    and every night: Night {
      not (@first.is_so_in(night)
        and @second.is_so_in(night)
        and blink_as_noted(board, @watchers, night))
    }
}

// `end` follows from `start`, by the arrows and marks of these watchers.
data Trail { start: Sighting, watchers: List<Tent>, end: Sighting }

spec fn Trail.holds(self, board: Board) -> Bool {
  have_fitting_arrows(board, @watchers) and every night: Night {
    if @start.is_so_in(night) and blink_as_noted(board, @watchers, night) { @end.is_so_in(night) }
  }
}

// What a tent must have seen, if it has an arrow that doesn't clash.
fn source_of(board: Board, shown: Sighting) -> Sighting? {
  watch = try board.watch_of(shown.tent)
  if board.clash_of(shown.tent) is not none { return none }
  blink = repeated(watch.habit, shown.blink)
  Sighting { tent: watch.target, beat: beat_before(shown.beat), blink }
}

// Goes back by so many arrows, or by as many as there are.
fn trail_from(board: Board, start: Sighting, arrows: Size) -> Trail {
  require board.puzzle.camp.has(start.tent)
  claim result.start == start and result.holds(board)
  claim result.end == cause_of(board, start, arrows)

  if arrows > 0 and source_of(board, start) is some(source) {
    rest = trail_from(board, source, arrows - 1)
    return Trail { start, watchers: [start.tent] + rest.watchers, end: rest.end }
  }

  Trail { start, watchers: [], end: start }
}

spec fn are_sound(trails: Map<Sighting, Trail>, board: Board) -> Bool {
  every end, trail in trails {
    trail.start.is_on(board) and trail.holds(board) and trail.end == end
  }
}

// For each sighting that a filled square leads to, the shortest trail that ends there.
fn shortest_trails(board: Board) -> Map<Sighting, Trail> {
  claim are_sound(result, board)
  claim every start: Sighting {
    if start.is_on(board) { result.has(origin_of(board, start)) }
  }

  var trails = Map<Sighting, Trail>()
  for tent, row in board.notes.chart {
    for beat, square in row {
      invariant every start: Sighting {
        is_done = start.tent < tent or (start.tent == tent and start.beat < beat)
        if start.is_on(board) and is_done { trails.has(origin_of(board, start)) }
      }

      if square is some(blink) {
        add_trails(edit trails, board, Sighting { tent, beat, blink })
      }
    }
  }

  trails
}

fn add_trails(edit trails: Map<Sighting, Trail>, board: Board, start: Sighting) {
  proved require start.is_on(board) and are_sound(trails, board)
  claim are_sound(trails, board) and trails.has(origin_of(board, start))
  claim every end, _ in old trails { trails.has(end) }

  for arrows in 0..=board.notes.arrows.size {
    trail = trail_from(board, start, arrows)
    if trails.get(trail.end) is some(known) and known.watchers.size <= trail.watchers.size {
      continue
    }

    trails[trail.end] = trail
  }
}

// Of the pairs of squares that disagree, it gives one with the fewest arrows between them.
pub fn find_disagreement(board: Board) -> Disagreement? {
  claim if result is some(found) { found.is_real(board) }
  claim if result is none {
    any night: Night { board.leaves_open(night) }
  }

  trails = shortest_trails(board)
  var closest: Disagreement? = none
  for end, near in trails {
    invariant if closest is some(found) { found.is_real(board) }
    invariant if closest is none {
      every done, trail in trails {
        if not _rest.has(done) and trails.get(done.opposite()) is some(other) {
          trail.watchers.size > other.watchers.size
        }
      }
    }

    far = trails.get(end.opposite()) else continue

    // Each pair comes up twice, and is taken the way round that has the earlier blink first.
    if near.watchers.size > far.watchers.size { continue }
    watchers = far.watchers + near.watchers.reversed()
    if closest is some(known) and known.watchers.size <= watchers.size { continue }
    closest = Disagreement { first: near.start, second: far.start, watchers }
  }

  proof if closest is none { agreeing_notes_leave_a_night_open(board) }
  closest
}
