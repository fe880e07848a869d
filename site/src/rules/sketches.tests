// Short ways for tests to write charts and camps.
import ./board { Board }
import ./camp { Camp, Tent, sender }
import ./chart { Beat, Blink, Row, blank_row }
import ./geometry { Circle, Point }
import ./level { Level }
import ./night { Camper, Night, Watch }
import ./puzzle { Puzzle, generate }

// Reads a row in which "*" is lit, "o" is dark and "." is unknown.
pub fn row(sketch: Str) -> Row {
  var blinks = copy blank_row
  for beat, symbol in sketch.bytes {
    if symbol == '*' { blinks[beat] = :lit }
    if symbol == 'o' { blinks[beat] = :dark }
  }

  blinks
}

fn camper(watch: Watch?, hops: Size, sketch: Str) -> Camper {
  var blinks = [Blink.dark; 8]
  for beat, blink in row(sketch) { blinks[beat] = blink else panic("a blink is missing") }

  Camper { watch, hops, blinks }
}

// Four tents round a tree, which hides each from the one opposite.
//   0 1
//   3 2
pub fn square_camp() -> Camp {
  corners = [(100, 100), (500, 100), (500, 500), (100, 500)]
  tree = Circle { center: Point { x: 300, y: 300 }, radius: 30 }
  Camp(corners.map(((x, y)) => Point { x, y }), [tree])
}

// The message goes round the square from 0 to 3, and tent 2 swaps it.
pub fn square_night() -> Night {
  Night {
    campers: [
      camper(none, 0, "**o*oooo"),
      camper(Watch { target: 0, habit: :copies }, 1, "o**o*ooo"),
      camper(Watch { target: 1, habit: :swaps }, 2, "**oo*o**"),
      camper(Watch { target: 2, habit: :copies }, 3, "***oo*o*"),
    ],
  }
}

// The clues rule out that 3 watches 0, so the message has to go the long way round.
pub fn square_board() -> Board {
  clues = [row("**o*oooo"), row(".*"), row("..o"), row("...oo")]
  Board(Puzzle.of(square_camp(), square_night(), clues) else panic("the clues are unfair"))
}

pub type Slip =
  | arrow(tent: u8, pick: u8)
  | no_arrow(u8)
  | cross(tent: u8, pick: u8)
  | mark(u8)
  | blink(u8, Beat, Blink)

// A camp with the right arrows and marks and nothing carried, to which the slips are then made.
pub fn board_with_slips(level: Level, seed: Int, slips: [Slip]) -> Board {
  var board = Board(generate(level, seed))
  for tent, camper in copy board.puzzle.answer.campers {
    watch = camper.watch else continue
    expect board.draw_arrow(tent, watch.target) is none
    board.set_habit(tent, watch.habit)
  }

  size = level.tents
  for slip in slips {
    match slip {
      :arrow(tent, pick) => {
        view = board.puzzle.camp.views[tent % size]
        _ = board.draw_arrow(tent % size, view[pick % view.size])
      }
      :no_arrow(tent) => board.erase_arrow(tent % size)
      :cross(tent, pick) => cross_off_any(edit board, tent, pick)
      :mark(tent) => board.set_habit(tent % size, board.notes.habits[tent % size].other())
      :blink(tent, beat, blink) => board.set_blink(tent % size, beat, blink)
    }
  }

  board
}

// Any two numbers pick a watcher and one of their neighbors.
pub fn cross_off_any(edit board: Board, tent: Int, pick: Int) {
  watcher = 1 + tent % (board.notes.arrows.size - 1)
  view = board.puzzle.camp.views[watcher]
  board.cross_off(watcher, view[pick % view.size])
}

// Crosses off each of a watcher's neighbors but this one.
pub fn leave_only(edit board: Board, watcher: Tent, target: Tent) {
  for other in copy board.puzzle.camp.views[watcher] { board.cross_off(watcher, other) }

  board.lift_cross(watcher, target)
}

// A slow search, which tries every path from a tent that keeps clear of the avoided ones.
pub fn can_get_back(board: Board, tent: Tent, avoided: [Tent]) -> Bool {
  if avoided.has(tent) { return false }
  if tent == sender { return true }
  passed = avoided + [tent]
  if board.notes.arrows[tent] is some(target) { return can_get_back(board, target, passed) }
  board.puzzle.camp.views[tent].any(target => {
    not board.notes.crosses.has((tent, target)) and can_get_back(board, target, passed)
  })
}
