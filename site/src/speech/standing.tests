import ../rules/sketches { square_board }

test "a mark that the blinks don't bear out is questioned" {
  var board = square_board()
  _ = board.draw_arrow(1, 0)
  board.set_habit(1, :swaps)
  remark = on_board(board, none)
  expect remark.title == "If that arrow is right, Ben isn't a mischief maker"
  expect remark.lines == ["Ada is lit on beat 1, then Ben is lit on beat 2: the same."]
  expect remark.offer == :set_habit(1, :copies)
}

test "a heading that rests on two of the player's blinks says so" {
  var board = square_board()
  _ = board.draw_arrow(1, 2)
  board.set_blink(2, 7, :lit)
  board.set_blink(1, 0, :dark)
  expect on_board(board, none).title
    == "If that arrow and your blinks are right, Ben is a mischief maker"
}

test "an arrow that blinks have since ruled out is explained, and isn't treated as refused" {
  var board = square_board()
  _ = board.draw_arrow(1, 0)
  board.set_blink(1, 2, :dark)
  remark = on_board(board, none)
  expect remark.title == "Ben → Ada clashes with your blinks"
  expect remark.lines == [
    "Ada is lit on beat 1, then Ben is lit on beat 2: the same.",
    "Ada is lit on beat 2, then Ben is dark on beat 3 (your blink): the opposite.",
    "Nobody both copies and swaps. Change the arrow, or your blinks.",
  ]
  expect remark.refusal is none and remark.dashed_arrow is none and remark.offer is none
}
