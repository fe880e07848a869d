import ./level { Level }
import ./puzzle { generate }
import ./sketches { Slip, board_with_slips }

// A slow model, which walks out from each filled square along arrows in both directions. It gives
// every pair that disagrees, each way round.
fn all_disagreements(board: Board) -> List<Disagreement> {
  var found = List<Disagreement>()
  for tent, row in board.notes.chart {
    for beat, square in row {
      start = Sighting { tent, beat, blink: square else continue }
      found.append(walk(board, start, (tent, beat, start.blink == :lit), []))
    }
  }

  found
}

fn walk(
  board: Board,
  start: Sighting,
  at: (Tent, Beat, Bool),
  crossed: [Tent],
) -> List<Disagreement> {
  (tent, beat, is_lit) = at
  var found = List<Disagreement>()
  if board.notes.chart[tent][beat] is some(blink) and (blink == :lit) != is_lit {
    found.push(Disagreement {
      first: Sighting { tent, beat, blink },
      second: start,
      watchers: crossed,
    })
  }

  for watcher, arrow in board.notes.arrows {
    target = arrow else continue
    if crossed.has(watcher) or board.clash_of(watcher) is not none { continue }
    across = is_lit != (board.notes.habits[watcher] == :swaps)
    path = crossed + [watcher]
    if tent == target {
      found.append(walk(board, start, (watcher, (beat + 1) % 8, across), path))
    }

    if tent == watcher {
      found.append(walk(board, start, (target, (beat + 7) % 8, across), path))
    }
  }

  found
}

test "a disagreement is found just when there is one, and none has fewer arrows" (
  level: Level,
  seed: u16,
  slips: List<Slip>,
) {
  board = board_with_slips(level, seed, slips)
  (found, all) = (find_disagreement(board), all_disagreements(board))
  expect found?.watchers.size == all.map(other => other.watchers.size).min()
  if found is some(disagreement) { expect all.has(disagreement) }
}

test "two watchers of one tent can disagree about it, round the end of the chart" {
  var board = Board(generate(:cub, 1))
  expect board.draw_arrow(1, 3) is none and board.draw_arrow(2, 3) is none
  expect find_disagreement(board) is none
  board.set_blink(2, 0, :dark)
  expect find_disagreement(board) == Disagreement {
    first: Sighting { tent: 1, beat: 0, blink: :lit },
    second: Sighting { tent: 2, beat: 0, blink: :dark },
    watchers: [2, 1],
  }

  // This turns Cleo's arrow red, which leaves it out.
  board.set_blink(3, 7, :lit)
  expect find_disagreement(board) is none
}
