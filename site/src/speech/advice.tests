import ../rules/deduction { open_choices }
import ../rules/hints { next_hint }
import ../rules/level { Level }
import ../rules/puzzle { generate }
import ../rules/sketches { can_get_back, square_board }

// Whether the message can get from the sender to `tent` without going through `avoided`, along
// views that the chart hasn't ruled out.
fn can_get_round(board: Board, avoided: Tent, tent: Tent) -> Bool {
  var reached = Set.of([sender])
  for _ in board.notes.arrows {
    for watcher, view in board.puzzle.camp.views {
      is_fed =
        view.any(target => reached.has(target) and board.evidence_against(watcher, target) is none)
      if watcher != avoided and is_fed { reached.add(watcher) }
    }
  }

  reached.has(tent)
}

// Whether the chart shows the watcher copying `other` on this beat, as the page numbers them.
fn is_copying(board: Board, watcher: Tent, other: Tent, number: Int) -> Bool? {
  shown = try board.notes.chart[watcher][number - 1]
  seen = try board.notes.chart[other][if number == 1 { 7 } else { number - 2 }]
  shown == seen
}

fn expect_true_beats(board: Board, watcher: Tent, other: Tent, line: Str, remark: Remark) {
  numbers = line.bytes.filter_map(byte => byte.to_digit(10)).map(digit => Int(digit))
  [same, opposite] = numbers else panic("two beats aren't named")
  expect line.ends_with("would be copying on beat {same}, but swapping on beat {opposite}.")
  expect is_copying(board, watcher, other, same) == true
  expect is_copying(board, watcher, other, opposite) == false
  expect remark.ring_at(other, (same + 6) % 8) == :same
  expect remark.ring_at(other, (opposite + 6) % 8) == :opposite
}

// The first tent without an arrow that the chart leaves one choice, whatever is crossed off.
fn next_tent(board: Board) -> Tent? {
  choices = open_choices(board.puzzle.camp, board.notes.chart)
  board.puzzle.camp
    .tents_where(it => board.notes.arrows[it] is none and choices[it].size == 1)
    .first()
}

// Whether a path of open views gets from `from` to `to`, keeping clear of the avoided tents.
fn leads_to(board: Board, from: Tent, to: Tent, avoided: [Tent]) -> Bool {
  if avoided.has(from) { return false }
  if from == to or from == sender { return from == to }
  arrow = board.notes.arrows[from]
  board.neighbors_left(from).any(next => {
    (arrow is none or arrow == next) and leads_to(board, next, to, avoided + [from])
  })
}

// Takes each cross that's offered, and gives the hint that comes after them.
fn hint_after_crosses(edit board: Board) -> Hint? {
  tent = next_tent(board) else return next_hint(board)
  loop {
    hint = try next_hint(board)
    :ruled_out(watcher, target, _) = hint else {
      expect hint is :only_choice(named, _) and named == tent
      return hint
    }

    // It's on a way back, from a neighbor that the explanation will say has none.
    expect can_get_back(board, target, [tent]) and board.notes.arrows[watcher] is none
    expect board.puzzle.camp.views[tent].any(other => {
      board.evidence_against(tent, other) is none
        and not can_get_round(board, tent, other)
        and leads_to(board, other, watcher, [tent])
    })

    expect on_hint(board, hint).offer == :cross_off(watcher, [target])
    board.cross_off(watcher, target)
  }
}

test "every explanation accounts for each tent in view, truthfully" (level: Level, seed: u32) {
  var board = Board(generate(level, seed))
  while hint_after_crosses(edit board) is :only_choice(tent, watch) {
    others = board.puzzle.camp.views[tent].filter(other => other != watch.target)
    remark = on_only_choice(board, tent, watch)
    lines = remark.lines
    expect lines.size == others.size + 1
    for at, other in others {
      expect lines[at].starts_with("Not {name_of(other)}: ")
      if lines[at].contains("no way back") {
        expect not can_get_round(board, tent, other) and not can_get_back(board, other, [tent])
      } else {
        expect_true_beats(board, tent, other, lines[at], remark)
      }
    }

    _ = board.draw_arrow(tent, watch.target)
    board.set_habit(tent, watch.habit)
    expect board.carry_blinks() is none
  }

  expect board.is_solved()
}

test "a missing mark is pointed out, and offered" {
  var board = square_board()
  _ = board.draw_arrow(2, 1)
  remark = on_hint(board, next_hint(board) else panic("there's no hint"))
  expect remark.title == "Cleo is a mischief maker" and remark.offer == :set_habit(2, :swaps)
}
