// The terms that claims about a board are written in. They never run, and are kept apart from the
// code that they judge, so that one slip can't change both.
part of board

// Each `has_right_` function compares just the notes that it names with the answer. One that the
// player has yet to make counts as right.
pub spec fn Board.has_right_arrows(self) -> Bool {
  every tent, arrow in @notes.arrows {
    arrow is none or arrow == @puzzle.answer.campers[tent].watch?.target
  }
}

pub spec fn Board.has_right_arrows_and_crosses(self) -> Bool {
  every tent in 0..@notes.arrows.size { not @has_wrong_arrow_or_cross(tent) }
}

// Whether this tent's arrow isn't the true one, or the true one is crossed off.
pub spec fn Board.has_wrong_arrow_or_cross(self, tent: Tent) -> Bool {
  if not @puzzle.camp.has(tent) { return false }
  right = @puzzle.answer.campers[tent].watch else return false
  (@notes.arrows[tent] is some(target) and target != right.target)
    or @notes.crosses.has((tent, right.target))
}

// A watch is an arrow along with its tent's mark, so the mark of a tent with no arrow is left out.
pub spec fn Board.has_right_watches_and_blinks(self) -> Bool {
  @puzzle.answer.matches(@notes.chart) and every tent, arrow in @notes.arrows {
    if arrow is some(target) {
      @puzzle.answer.campers[tent].watch == Watch { target, habit: @notes.habits[tent] }
    }
  }
}

// Whether this tent has an arrow that no beat clashes with.
pub spec fn Board.has_fitting_arrow(self, tent: Tent) -> Bool {
  target = @notes.arrows[tent] else return false
  every beat in 0..beats {
    not clashes_at(@notes.chart[tent], @notes.chart[target], @notes.habits[tent], beat)
  }
}

pub spec fn Board.has_blinks_to_carry(self, tent: Tent) -> Bool {
  target = @notes.arrows[tent] else return false
  @has_fitting_arrow(tent) and has_more_to_tell(@notes.chart[tent], @notes.chart[target])
}

// Whether a night's blinks agree with the chart, and with each arrow that doesn't clash.
pub spec fn Board.leaves_open(self, night: Night) -> Bool {
  night.matches(@notes.chart) and every tent, arrow in @notes.arrows {
    if arrow is some(target) and @has_fitting_arrow(tent) {
      night.blinks_as_if(tent, Watch { target, habit: @notes.habits[tent] })
    }
  }
}

// Whether the notes have each of this night's arrows, mischief makers and blinks, and no others.
pub spec fn Notes.spell_out(self, night: Night) -> Bool {
  size = night.campers.size
  @arrows.size == size
    and @habits.size == size
    and @chart.size == size
    and every tent, camper in night.campers {
      @arrows[tent] == camper.watch?.target
        and (@habits[tent] == :swaps) == (camper.watch?.habit == :swaps)
        and every beat in 0..beats { @chart[tent][beat] == camper.blinks[beat] }
    }
}
