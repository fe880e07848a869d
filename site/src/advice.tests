import ./rules/hints { next_hint }
import ./rules/level { Level }
import ./rules/puzzle { generate }

// Whether the message can get from the sender to `tent` without going through `avoided`, along
// views that the chart hasn't ruled out.
fn can_get_round(board: Board, avoided: Tent, tent: Tent) -> Bool {
  var reached = Set.of([sender])
  for _ in board.notes.arrows {
    for watcher, view in board.puzzle.camp.views {
      is_fed =
        view.any(target => reached.has(target) and board.evidence_against(watcher, target) is none)
      if watcher != avoided and is_fed { reached.add(watcher) }
    }
  }

  reached.has(tent)
}

test "every explanation accounts for each tent in view, truthfully" (level: Level, seed: u32) {
  var board = Board(generate(level, seed))
  while next_hint(board) is :only_choice(tent, watch) {
    others = board.puzzle.camp.views[tent].filter(other => other != watch.target)
    lines = on_only_choice(board, tent, watch).lines
    expect lines.size == others.size + 1
    for at, other in others {
      if lines[at].contains("no way back") { expect not can_get_round(board, tent, other) }
    }

    _ = board.draw_arrow(tent, watch.target)
    board.set_habit(tent, watch.habit)
    board.carry_blinks()
  }

  expect board.is_solved()
}
