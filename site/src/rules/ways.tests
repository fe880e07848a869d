import ./level { Level }
import ./sketches { Slip, board_with_slips, can_get_back, square_board }

test "a way back follows a tent's arrow, even a red one, or else any view that isn't crossed off" {
  var board = square_board()
  expect ways_back(board, none)[3] == [3, 0]
  board.cross_off(3, 0)
  expect ways_back(board, none)[3] == [3, 2, 1, 0] and cut_off_tents(board) == []
  _ = board.draw_arrow(2, 3)
  board.set_habit(2, :swaps)
  board.set_blink(3, 1, :dark)
  expect board.clash_of(2) is not none and cut_off_tents(board) == [2, 3]
}

test "the tents that are cut off are those from which a slow search can't get back" (
  level: Level,
  seed: u16,
  slips: List<Slip>,
) {
  board = board_with_slips(level, seed, slips)
  expect cut_off_tents(board)
    == board.puzzle.camp.tents_where(tent => not can_get_back(board, tent, []))
}

test "a trace finds what a slow search does, and rests on the notes if trees alone leave a way" (
  level: Level,
  seed: u16,
  slips: List<Slip>,
) {
  board = board_with_slips(level, seed, slips)
  (camp, bare) = (board.puzzle.camp, Board(board.puzzle))
  for picked in 1..level.tents {
    found = trace_back(board, picked)
    expect (found is none) == any tent in 0..level.tents { not can_get_back(board, tent, []) }
    traced = found else continue
    stuck = camp.tents_where(tent => tent != picked and not can_get_back(board, tent, [picked]))
    named =
      stuck.filter(tent => camp.can_see(picked, tent) and not board.is_crossed_off(picked, tent))
    expect traced.dependents == stuck and traced.neighbors == named
    expect traced.rests_on_notes == named.any(tent => can_get_back(bare, tent, [picked]))
  }
}
