// Carry blinks.
part of board

// Fills in every blank that follows from the player's arrows, apart from those that clash. If the
// notes disagree it writes nothing, since it would have to guess which of them to believe.
pub fn Board.carry_blinks(edit self) -> Disagreement? {
  claim terminates
  claim identical(@puzzle, old @puzzle)
  claim identical(@notes, Notes { ..old @notes, chart: @notes.chart })

  // It's refused just when no night fits the notes, and then changes nothing.
  claim (result is none) == any night: Night { (old self).leaves_open(night) }
  claim if result is some(found) { identical(self, old self) and found.is_real(self) }

  // The player really has made a mistake, in one of the squares, arrows or marks that it lists.
  claim if result is some(found) {
    not found.first.is_so_in(@puzzle.answer)
      or not found.second.is_so_in(@puzzle.answer)
      or any tent in found.watchers { @watch_of(tent) != @puzzle.answer.campers[tent].watch }
  }

  // No blink is written over, and right notes stay right.
  claim keeps_all(@notes.chart, old @notes.chart)
  claim if (old self).has_right_watches_and_blinks() {
    result is none and @has_right_watches_and_blinks()
  }

  // No arrow turns red, and none stops being red.
  claim every tent in 0..@notes.chart.size {
    @has_fitting_arrow(tent) == (old self).has_fitting_arrow(tent)
  }

  // Even if the arrows are wrong, each new blink follows from those that don't clash.
  claim every night: Night {
    if (old self).leaves_open(night) { night.matches(@notes.chart) }
  }

  // Nothing is left to carry, and if there was nothing then nothing changes.
  claim if result is none {
    every tent in 0..@notes.chart.size { not @has_blinks_to_carry(tent) }
  }

  claim if every tent in 0..@notes.chart.size { not (old self).has_blinks_to_carry(tent) } {
    @notes.chart == old @notes.chart
  }

  if find_disagreement(self) is some(disagreement) {
    proof disagreement_lists_a_mistake(self, disagreement)
    return disagreement
  }

  spec before = self
  @fill_blanks()
  prove every tent in 0..@notes.chart.size {
    @has_fitting_arrow(tent) == before.has_fitting_arrow(tent)
  } by {
    possible_blinks_clash_with_nothing(before, self, tent)
  }

  none
}

fn Board.fill_blanks(edit self) {
  claim terminates
  claim identical(@puzzle, old @puzzle)
  claim identical(@notes, Notes { ..old @notes, chart: @notes.chart })
  claim keeps_all(@notes.chart, old @notes.chart)
  claim if (old self).has_right_watches_and_blinks() { @has_right_watches_and_blinks() }
  claim every night: Night {
    if (old self).leaves_open(night) { night.matches(@notes.chart) }
  }

  claim every tent in 0..@notes.chart.size { not @has_blinks_to_carry(tent) }
  claim if every tent in 0..@notes.chart.size { not (old self).has_blinks_to_carry(tent) } {
    @notes.chart == old @notes.chart
  }

  loop {
    decreases @notes.chart.size * beats - count_known(@notes.chart)

    known = count_known(@notes.chart)
    spec before = self
    for tent in 0..@notes.chart.size {
      invariant keeps_all(@notes.chart, before.notes.chart)
      invariant if @notes.chart == before.notes.chart {
        every done in 0..tent { not before.has_blinks_to_carry(done) }
      }

      watch = @watch_of(tent) else continue
      if @clash_of(tent) is none { carry(edit @notes.chart, tent, watch) }
    }

    proof count_tells_a_change(@notes.chart, before.notes.chart)
    if count_known(@notes.chart) == known { return }
  }
}

// This doesn't ask whether the notes disagree, which the player only learns by trying to carry.
pub fn Board.can_carry(self) -> Bool {
  claim result == any tent in 0..@notes.chart.size { @has_blinks_to_carry(tent) }

  var carried = copy self
  carried.fill_blanks()
  carried.notes != @notes
}
