import ./level { Level }
import ./sketches { Slip, board_with_slips, can_get_back, square_board }

test "a way back follows a tent's arrow, even a red one, or else any view that isn't crossed off" {
  var board = square_board()
  expect ways_back(board, none)[3] == [3, 0]
  board.cross_off(3, 0)
  expect ways_back(board, none)[3] == [3, 2, 1, 0] and cut_off_tents(board) == []
  _ = board.draw_arrow(2, 3)
  board.set_habit(2, :swaps)
  board.set_blink(3, 1, :dark)
  expect board.clash_of(2) is not none and cut_off_tents(board) == [2, 3]
}

test "the tents that are cut off are those from which a slow search can't get back" (
  level: Level,
  seed: u16,
  slips: List<Slip>,
) {
  board = board_with_slips(level, seed, slips)
  expect cut_off_tents(board)
    == board.puzzle.camp.tents_where(tent => not can_get_back(board, tent, []))
}
