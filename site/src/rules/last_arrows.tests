import ./board { Notes }
import ./chart { Evidence }
import ./level { Level }
import ./puzzle { generate }
import ./sketches { Slip, board_with_slips, leave_only, square_board }

test "a tent has a last arrow only with no arrow and just one neighbor left" {
  var board = square_board()
  expect not has_last_arrows(board)
  board.cross_off(2, 3)
  expect has_last_arrows(board) and last_target(board, 2) == 1
  if each(true, false) { board.cross_off(2, 1) } else { _ = board.draw_arrow(2, 1) }
  before = copy board
  expect not has_last_arrows(board) and draw_last_arrows(edit board) == [] and board == before
}

test "a last arrow that beats rule out is rejected, and doesn't stop the others" {
  var board = square_board()
  board.set_blink(1, 2, :dark)
  for (watcher, target) in [(3, 2), (2, 1), (1, 0)] { leave_only(edit board, watcher, target) }

  expect draw_last_arrows(edit board)[0]
    == Attempt { watcher: 1, target: 0, rejection: :ruled_out(Evidence { same: 0, opposite: 1 }) }
  expect board.notes.arrows == [none, none, some(1), some(2)] and has_last_arrows(board)
}

test "of last arrows that would make a loop, the last in the chart is rejected" {
  var board = square_board()
  for (watcher, target) in [(3, 2), (2, 1), (1, 2)] { leave_only(edit board, watcher, target) }

  expect draw_last_arrows(edit board) == [
    Attempt { watcher: 1, target: 2, rejection: none },
    Attempt { watcher: 2, target: 1, rejection: :makes_loop([1, 2]) },
    Attempt { watcher: 3, target: 2, rejection: none },
  ]
  expect board.notes.arrows == [none, some(2), none, some(2)]
}

test "with every wrong neighbor crossed off, it draws the answer's arrows and nothing else" (
  level: Level,
  seed: u16,
) {
  var board = Board(generate(level, seed))
  arrows = board.puzzle.answer.campers.map(camper => camper.watch?.target)
  for watcher, arrow in arrows {
    if arrow is some(target) { leave_only(edit board, watcher, target) }
  }

  expected = Notes { ..board.notes, arrows }
  expect draw_last_arrows(edit board).size == level.tents - 1 and board.notes == expected
}

test "from any mess, it's the same as pressing Watch for each tent that has 1 left" (
  level: Level,
  seed: u16,
  slips: List<Slip>,
  picks: List<(u8, u8)>,
) {
  var board = board_with_slips(level, seed, slips)
  views = copy board.puzzle.camp.views
  for (tent, pick) in picks {
    watcher = 1 + tent % (level.tents - 1)
    board.erase_arrow(watcher)
    leave_only(edit board, watcher, views[watcher][pick % views[watcher].size])
  }

  before = copy board.notes
  var by_hand = copy board, expected = List<Attempt>()
  for watcher in 1..level.tents {
    left = views[watcher].filter(target => not before.crosses.has((watcher, target)))
    if before.arrows[watcher] is none and left.size == 1 {
      rejection = by_hand.draw_arrow(watcher, left[0])
      expected.push(Attempt { watcher, target: left[0], rejection })
    }
  }

  expect has_last_arrows(board) == (expected.size > 0)
  expect draw_last_arrows(edit board) == expected and board == by_hand
  expect Notes { ..board.notes, arrows: before.arrows } == before
}
