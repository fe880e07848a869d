// The game that's being played, and the moves that change it.
import ./rules/board { Board }
import ./rules/camp { Tent }
import ./rules/puzzle { generate }

pub var board = Board(generate(:cub, 1))
pub var selected: Tent? = none

pub live camp = @board.puzzle.camp

pub fn select(tent: Tent?) { @selected = tent }
