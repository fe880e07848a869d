import ./level { Level }
import ./puzzle { generate }
import ./sketches { Slip, board_with_slips, row, square_board }

test "each kind of bad arrow is rejected with its reason" {
  var board = square_board()
  expect board.draw_arrow(0, 1) == :is_sender
  expect board.draw_arrow(2, 0) == :out_of_sight
  expect board.draw_arrow(3, 0) == :ruled_out(Evidence { same: 2, opposite: 3 })
  expect board.draw_arrow(3, 2) is none and board.draw_arrow(2, 1) is none
  expect board.draw_arrow(1, 2) == :makes_loop([2, 1])
  expect board.notes.arrows == [none, none, some(1), some(2)]
}

test "an arrow from a tent to itself is a loop, and isn't blamed on a tree" {
  var board = square_board()
  expect board.draw_arrow(2, 2) == :makes_loop([2]) and board == square_board()
}

test "a loop is listed only as far as the watcher, whose own arrow is being replaced" {
  var board = square_board()
  for tent in 1..4 { _ = board.draw_arrow(tent, tent - 1) }

  expect board.draw_arrow(2, 3) == :makes_loop([3, 2])
}

test "a wrong arrow stays until something rules it out, and can be replaced or erased" {
  var board = square_board()
  expect board.draw_arrow(1, 2) is none
  expect board.draw_arrow(1, 0) is none and board.notes.arrows[1] == 0
  board.erase_arrow(1)
  expect board == square_board()
}

test "the player's own blinks count as evidence, but clues come first" {
  var board = square_board()
  board.set_blink(1, 2, :dark)
  expect board.draw_arrow(1, 0) == :ruled_out(Evidence { same: 0, opposite: 1 })
  board.set_blink(3, 1, :lit)
  expect board.draw_arrow(3, 0) == :ruled_out(Evidence { same: 2, opposite: 3 })
}

test "blinks aren't carried along an arrow that clashes" {
  var board = square_board()
  _ = board.draw_arrow(2, 1)
  _ = board.draw_arrow(1, 0)
  expect board.clash_of(2) == 1 and board.clash_of(1) is none
  expect board.carry_blinks() is none
  expect board.notes.chart[1..3] == [row("o**o*ooo"), row("..o")] and not board.can_carry()
  board.set_habit(2, :swaps)
  expect board.carry_blinks() is none
  expect board.notes.chart[2] == row("**oo*o**")
}

test "a wrong blink is carried, and isn't written over when a later arrow disagrees with it" {
  var board = square_board()
  board.set_blink(3, 7, :dark)
  _ = board.draw_arrow(3, 2)
  expect board.carry_blinks() is none
  expect board.notes.chart[2] == row("..oo..o.")
  _ = board.draw_arrow(2, 1)
  _ = board.draw_arrow(1, 0)
  board.set_habit(2, :swaps)
  expect board.carry_blinks()?.watchers == [2, 1]
  expect board.notes.chart[1..] == [row(".*"), row("..oo..o."), row("...oo..o")]
  expect red_arrows(board) == [] and board.can_carry()
}

// Every blink that can be reached from one on the chart, along arrows that don't clash. If the
// notes contradict each other, a square may be reached as both lit and dark.
fn blinks_that_follow(board: Board) -> Set<(Tent, Int, Bool)> {
  var found = Set<(Tent, Int, Bool)>()
  for tent, blinks in board.notes.chart {
    for beat, blink in blinks {
      if blink is not none { found.add((tent, beat, blink == Blink.lit)) }
    }
  }

  for _ in board.notes.arrows {
    for (tent, beat, is_lit) in copy found {
      for watcher, arrow in board.notes.arrows {
        target = arrow else continue
        if board.clash_of(watcher) is not none { continue }
        across = is_lit != (board.notes.habits[watcher] == :swaps)
        if tent == target { found.add((watcher, (beat + 1) % 8, across)) }
        if tent == watcher { found.add((target, (beat + 7) % 8, across)) }
      }
    }
  }

  found
}

test "carrying writes just the blinks that follow, or nothing if those contradict each other" (
  level: Level,
  seed: u16,
  guesses: [(u8, Habit); 10],
) {
  var board = Board(generate(level, seed))
  for tent, view in copy board.puzzle.camp.views {
    (pick, habit) = guesses[tent]
    _ = board.draw_arrow(tent, view[pick % view.size])
    board.set_habit(tent, habit)
  }

  (allowed, known) = (blinks_that_follow(board), count_known(board.notes.chart))
  is_refused = allowed.any(((tent, beat, is_lit)) => allowed.has((tent, beat, not is_lit)))
  expect (board.carry_blinks() is not none) == is_refused
  expect count_known(board.notes.chart) == if is_refused { known } else { allowed.size }
  for tent, blinks in board.notes.chart {
    for beat, blink in blinks {
      expect blink is none or allowed.has((tent, beat, blink == Blink.lit))
    }
  }
}

fn red_arrows(board: Board) -> List<Tent> {
  board.puzzle.camp.tents_where(tent => board.clash_of(tent) is not none)
}

test "whatever slips the player has made, carrying leaves the same arrows red" (
  level: Level,
  seed: u16,
  slips: List<Slip>,
) {
  var board = board_with_slips(level, seed, slips)
  red = red_arrows(board)
  _ = board.carry_blinks()
  expect red_arrows(board) == red
}

test "a board is solved by the right arrows in any order, and by nothing less" (
  level: Level,
  seed: u16,
  turn: u8,
) {
  var board = Board(generate(level, seed))
  for step in 0..level.tents {
    tent = (step + turn) % level.tents
    watch = board.puzzle.answer.campers[tent].watch else continue
    expect board.draw_arrow(tent, watch.target) is none
    board.set_habit(tent, watch.habit)
  }

  expect not board.is_solved()
  expect board.carry_blinks() is none
  expect board.is_solved()
  board.set_habit(1, if board.notes.habits[1] == :swaps { :copies } else { :swaps })
  expect not board.is_solved()
}

fn solved_square() -> Board {
  var board = square_board()
  for tent in 1..4 { _ = board.draw_arrow(tent, tent - 1) }

  board.set_habit(2, :swaps)
  expect board.carry_blinks() is none
  board
}

test "a full chart isn't solved if any one blink is wrong" {
  (tent, beat) = (each(1..4), each(0..8))
  var board = solved_square()
  expect board.is_solved()
  board.set_blink(tent, beat, if board.notes.chart[tent][beat] == :lit { :dark } else { :lit })
  expect board.is_solved() == board.is_clue(tent, beat)
}

test "a right chart isn't solved if an arrow is missing or wrong" {
  var board = solved_square()
  board.erase_arrow(3)
  expect not board.is_solved()
  misdrawn = Notes { ..board.notes, arrows: [none, some(0), some(1), some(0)] }
  expect Board.restore(board.puzzle, misdrawn)?.is_solved() == false
}

test "saved notes are refused if they break a rule or are for another camp" {
  board = square_board()
  (puzzle, notes) = (board.puzzle, board.notes)
  expect Board.restore(puzzle, notes) == board
  for arrows in [
    [none, some(2), some(1), none],
    [none, some(3), none, none],
    [none, some(9), none, none],
  ] {
    expect Board.restore(puzzle, Notes { ..notes, arrows }) is none
  }

  expect Board.restore(puzzle, Notes { ..notes, chart: List.filled(4, row("")) }) is none
  expect Board.restore(generate(:cub, 1), notes) is none
}

test "a cross goes one way, is accepted right or wrong, and can be lifted" {
  var board = square_board()
  board.cross_off(2, 1)
  expect board.neighbors_left(2) == [3] and board.neighbors_left(1) == [0, 2]
  board.cross_off(2, 3)
  expect board.neighbors_left(2) == [] and board.notes.arrows == [none, none, none, none]
  board.lift_cross(2, 1)
  board.lift_cross(2, 3)
  expect board == square_board()
}

test "a cross erases its own arrow alone, and only an accepted arrow lifts its cross" {
  var board = square_board()
  _ = board.draw_arrow(2, 1)
  board.set_habit(2, :swaps)
  for (watcher, target) in [(2, 3), (1, 2), (3, 0)] { board.cross_off(watcher, target) }

  crossed = copy board
  expect board.draw_arrow(1, 2) is :makes_loop(_) and board.draw_arrow(3, 0) is :ruled_out(_)
  expect board == crossed and board.notes.arrows[2] == 1
  board.cross_off(2, 1)
  expect board.notes.arrows[2] is none and board.notes.habits[2] == :swaps
  expect board.draw_arrow(2, 1) is none and board == crossed
}

test "crosses make no difference to rejections, red arrows, carrying or solving" (
  level: Level,
  seed: u16,
  slips: List<Slip>,
) {
  var plain = board_with_slips(level, seed, slips)
  var crossed = copy plain
  for watcher in 1..level.tents {
    for target in plain.puzzle.camp.views[watcher] {
      if plain.notes.arrows[watcher] != target { crossed.cross_off(watcher, target) }
    }
  }

  expect red_arrows(crossed) == red_arrows(plain)
  expect crossed.carry_blinks() == plain.carry_blinks() and crossed.is_solved() == plain.is_solved()
  for watcher, view in copy plain.puzzle.camp.views {
    for target in view {
      expect crossed.draw_arrow(watcher, target) == plain.draw_arrow(watcher, target)
    }
  }

  expect Notes { ..crossed.notes, crosses: plain.notes.crosses } == plain.notes
}

test "saved notes are refused if a cross is on an arrow, or isn't on a watcher's view" {
  var board = square_board()
  _ = board.draw_arrow(2, 1)
  board.cross_off(1, 2)
  expect Board.restore(board.puzzle, board.notes) == board
  var notes = copy board.notes
  notes.crosses.add(each((2, 1), (2, 0), (2, 2), (0, 1), (2, 9), (9, 2), (-1, 2)))
  expect Board.restore(board.puzzle, notes) is none
}
