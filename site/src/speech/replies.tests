import ../rules/chart { Beat, Blink }
import ../rules/last_arrows { draw_last_arrows }
import ../rules/level { Level }
import ../rules/puzzle { generate }
import ../rules/sketches { Slip, board_with_slips, leave_only, square_board }
import ./standing { on_board }

type Scribbles = List<(u8, Beat, Blink)>

// The sentences that the chart bears out for a likeness, each with the two squares that it names.
fn true_sentences(
  board: Board,
  watcher: Tent,
  target: Tent,
  likeness: Str,
) -> Map<Text, List<(Tent, Int)>> {
  var sentences = Map<Text, List<(Tent, Int)>>()
  for (earlier, later) in [(1, 2), (2, 3), (3, 4), (4, 5), (5, 6), (6, 7), (7, 8), (8, 1)] {
    seen = board.notes.chart[target][earlier - 1] else continue
    shown = board.notes.chart[watcher][later - 1] else continue
    if (seen == shown) != (likeness == "same") { continue }
    first = "{name_of(target)} is {seen.name} on beat {earlier}{owner(board, target, earlier)}"
    second = "{name_of(watcher)} is {shown.name} on beat {later}{owner(board, watcher, later)}"
    sentences["{first}, then {second}: the {likeness}."] = [
      (target, earlier - 1),
      (watcher, later - 1),
    ]
  }

  sentences
}

fn owner(board: Board, tent: Tent, beat_number: Int) -> Text {
  if board.puzzle.clues[tent][beat_number - 1] is none { " (your blink)" } else { "" }
}

test "the beats that a rejection names are on the chart, and are just the squares that it rings" (
  level: Level,
  seed: u16,
  scribbles: Scribbles,
) {
  var board = Board(generate(level, seed))
  for (tent, beat, blink) in scribbles { board.set_blink(tent % level.tents, beat, blink) }

  for watcher, view in copy board.puzzle.camp.views {
    for target in view {
      :ruled_out(evidence) = (board.draw_arrow(watcher, target) else continue) else continue
      remark = on_rejection(board, watcher, target, :ruled_out(evidence))
      same = true_sentences(board, watcher, target, "same")
      opposite = true_sentences(board, watcher, target, "opposite")
      expect same.has(remark.lines[0]) and opposite.has(remark.lines[1])
      for tent in 0..level.tents {
        for beat in 0..8 {
          ring = remark.ring_at(tent, beat)
          expect (ring == :same) == same[remark.lines[0]].has((tent, beat))
          expect (ring == :opposite) == opposite[remark.lines[1]].has((tent, beat))
        }
      }
    }
  }
}

// Whether the arrow would be rejected on a board that has no notes.
fn is_impossible(board: Board, watcher: Tent, target: Tent) -> Bool {
  var fresh = Board(board.puzzle)
  fresh.draw_arrow(watcher, target) is not none
}

fn expect_true_heading(board: Board, watcher: Tent, target: Tent, remark: Remark) {
  expect remark.title.contains("can't be watching") == is_impossible(board, watcher, target)
  reason = remark.lines.join(" ")
  expect remark.title.contains("your arrows") == reason.contains("Your arrows")
  expect remark.title.contains("your blink") == reason.contains("(your blink)")

  // Of a right arrow, a heading that names none of the player's notes has to be the plain truth.
  right = board.puzzle.answer.campers[watcher].watch else return
  if right.target == target and not remark.title.contains("your") {
    verdict = if right.habit == :swaps { "is" } else { "isn't" }
    expect remark.title == "If that arrow is right, {name_of(watcher)} {verdict} a mischief maker"
  }
}

test "the heading for any red or rejected arrow is true, and says which notes it rests on" (
  level: Level,
  seed: u16,
  slips: List<Slip>,
) {
  board = board_with_slips(level, seed, slips)
  for watcher, arrow in board.notes.arrows {
    if arrow is some(target) and board.clash_of(watcher) is not none {
      expect_true_heading(board, watcher, target, on_board(board, watcher))
    }

    for target in board.puzzle.camp.tents_where(tent => tent != watcher) {
      var tried = copy board
      rejection = tried.draw_arrow(watcher, target) else continue
      expect_true_heading(board, watcher, target, on_rejection(board, watcher, target, rejection))
    }
  }
}

test "a rejection for a single tree points at it" {
  board = square_board()
  remark = on_rejection(board, 2, 0, :out_of_sight)
  expect remark.lines == ["A tree is in the way."] and remark.trees == board.puzzle.camp.trees
}

test "whichever neighbors are left, each last arrow is listed, red or rejected with its reason" (
  level: Level,
  seed: u16,
  picks: [u8; 10],
) {
  var board = Board(generate(level, seed))
  for watcher in 1..level.tents {
    view = copy board.puzzle.camp.views[watcher]
    leave_only(edit board, watcher, view[picks[watcher] % view.size])
  }

  attempts = draw_last_arrows(edit board)
  remark = on_last_arrows(board, attempts, none)
  speech = "{remark.title}. {remark.lines.join(" ")}"
  is_red = attempts.any(it => board.clash_of(it.watcher) is not none)
  expect remark.title.ends_with("a mischief maker") == is_red
  undrawn = board.notes.arrows[1..].count(arrow => arrow is none)
  expect remark.refusal == if undrawn > 0 { some(:last_arrows(undrawn)) } else { none }
  for it in attempts {
    if it.rejection is some(rejection) {
      alone = on_rejection(board, it.watcher, it.target, rejection)
      expect speech.contains("{alone.title}. {alone.lines.join(" ")}")
      expect alone.pairs.all(pair => remark.pairs.has(pair))
    } else {
      expect is_red or speech.contains("{name_of(it.watcher)} → {name_of(it.target)}")
    }
  }
}
