// When a camp is solved.
part of board

pub fn Board.is_solved(self) -> Bool {
  claim result == @notes.spell_out(@puzzle.answer)

  // A player who accounts for the clues within the rules is never refused for having another
  // answer.
  claim every night: Night {
    if night.explains(@puzzle.camp, @puzzle.clues) and @notes.spell_out(night) { result }
  }

  every tent, camper in @puzzle.answer.campers {
    @watch_of(tent) == camper.watch
      and every beat in 0..beats { @notes.chart[tent][beat] == camper.blinks[beat] }
  }
}
