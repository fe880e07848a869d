// Why no disagreement is missed: if no two trails end in opposite blinks, some night fits the
// notes.
part of trails

// Where a trail of at most so many arrows ends.
spec fn cause_of(board: Board, shown: Sighting, arrows: Int) -> Sighting {
  if arrows <= 0 or not board.puzzle.camp.has(shown.tent) { return shown }
  source = source_of(board, shown) else return shown
  cause_of(board, source, arrows - 1)
}

// Where the longest trail ends.
spec fn origin_of(board: Board, shown: Sighting) -> Sighting {
  cause_of(board, shown, board.notes.arrows.size)
}

proof fn trail_ends_with_its_chain(board: Board, shown: Sighting, arrows: Int) {
  require arrows >= 0 and ends_within(board.notes.arrows, shown.tent, arrows)
  claim cause_of(board, shown, arrows + 1) == cause_of(board, shown, arrows)
  decreases arrows

  if board.puzzle.camp.has(shown.tent) and source_of(board, shown) is some(source) {
    trail_ends_with_its_chain(board, source, arrows - 1)
  }
}

proof fn opposites_have_opposite_causes(board: Board, shown: Sighting, arrows: Size) {
  claim cause_of(board, shown.opposite(), arrows) == cause_of(board, shown, arrows).opposite()
  decreases arrows

  if arrows > 0 and board.puzzle.camp.has(shown.tent) and source_of(board, shown) is some(source) {
    opposites_have_opposite_causes(board, source, arrows - 1)
  }
}

// Where a chain ends, take a square to be lit if a filled one leads to that, and otherwise
// dark.
spec fn is_assumed(board: Board, origin: Sighting) -> Bool {
  lit = Sighting { ..origin, blink: :lit }
  (origin == lit) == any start: Sighting { start.is_on(board) and origin_of(board, start) == lit }
}

spec fn assumed_blink(board: Board, tent: Tent, beat: Beat) -> Blink {
  if is_assumed(board, origin_of(board, Sighting { tent, beat, blink: :lit })) {
    :lit
  } else {
    :dark
  }
}

spec fn assumed_night(board: Board) -> Night {
  claim result.campers.size == board.notes.chart.size
  claim every tent, camper in result.campers {
    every beat in 0..beats { camper.blinks[beat] == assumed_blink(board, tent, beat) }
  }

  campers = List.filled_by(board.notes.chart.size, tent => {
    Camper {
      watch: none,
      hops: 0,
      blinks: [
        assumed_blink(board, tent, 0),
        assumed_blink(board, tent, 1),
        assumed_blink(board, tent, 2),
        assumed_blink(board, tent, 3),
        assumed_blink(board, tent, 4),
        assumed_blink(board, tent, 5),
        assumed_blink(board, tent, 6),
        assumed_blink(board, tent, 7),
      ],
    }
  })

  Night { campers }
}

spec fn origins_agree(board: Board) -> Bool {
  every a: Sighting {
    every b: Sighting {
      if a.is_on(board) and b.is_on(board) { origin_of(board, a) != origin_of(board, b).opposite() }
    }
  }
}

proof fn filled_square_is_assumed(board: Board, shown: Sighting) {
  require origins_agree(board) and shown.is_on(board)
  claim assumed_blink(board, shown.tent, shown.beat) == shown.blink

  opposites_have_opposite_causes(board, shown, board.notes.arrows.size)
}

proof fn assumed_blink_is_repeated(board: Board, tent: Tent, watch: Watch, beat: Beat) {
  require board.puzzle.camp.has(tent)
    and board.has_fitting_arrow(tent)
    and board.watch_of(tent) == watch
  claim assumed_blink(board, tent, beat_after(beat))
    == repeated(watch.habit, assumed_blink(board, watch.target, beat))

  spec shown = Sighting { tent, beat: beat_after(beat), blink: :lit }
  spec seen = Sighting { tent: watch.target, beat, blink: repeated(watch.habit, :lit) }
  prove source_of(board, shown) == seen
  trail_ends_with_its_chain(board, seen, board.notes.arrows.size - 1)
  prove origin_of(board, shown) == origin_of(board, seen)
  opposites_have_opposite_causes(board, seen, board.notes.arrows.size)
}

proof fn agreeing_notes_leave_a_night_open(board: Board) {
  require origins_agree(board)
  claim any night: Night { board.leaves_open(night) }

  spec assumed = assumed_night(board)
  prove every tent, row in board.notes.chart {
    every beat in 0..beats {
      row[beat] is none or row[beat] == assumed.campers[tent].blinks[beat]
    }
  } by {
    if row[beat] is some(blink) {
      filled_square_is_assumed(board, Sighting { tent, beat, blink })
    }
  }

  prove every tent, camper in assumed.campers {
    every beat in 0..beats {
      if board.has_fitting_arrow(tent) and board.watch_of(tent) is some(watch) {
        camper.blinks[beat_after(beat)]
          == repeated(watch.habit, assumed.campers[watch.target].blinks[beat])
      }
    }
  } by {
    if board.has_fitting_arrow(tent) and board.watch_of(tent) is some(its) {
      assumed_blink_is_repeated(board, tent, its, beat)
    }
  }

  // So it has each blink on the chart, and bears out each arrow that isn't red.
  prove board.leaves_open(assumed)
}

// The answer is a night too, and bears out every arrow and mark that's right.
pub proof fn disagreement_lists_a_mistake(board: Board, found: Disagreement) {
  require found.is_real(board)

  spec answer = board.puzzle.answer
  claim not found.first.is_so_in(answer)
    or not found.second.is_so_in(answer)
    or any tent in found.watchers { board.watch_of(tent) != answer.campers[tent].watch }

  if every tent in found.watchers { board.watch_of(tent) == answer.campers[tent].watch } {
    prove every tent in found.watchers {
      answer.campers[tent].watch is some(watch) and answer.blinks_as_if(tent, watch)
    }
  }
}
