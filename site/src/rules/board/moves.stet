// The moves that are never rejected.
part of board

pub fn Board.erase_arrow(edit self, watcher: Tent) {
  claim identical(@puzzle, old @puzzle)
  claim @notes.arrows == (old @notes.arrows).with_item_at(watcher, none)
  claim identical(@notes, Notes { ..old @notes, arrows: @notes.arrows })

  spec before = @notes.arrows
  @notes.arrows[watcher] = none
  prove every tent in 0..before.size { ends_within(@notes.arrows, tent, before.size) } by {
    fewer_arrows_end_sooner(before, @notes.arrows, tent, before.size)
  }
}

// A cross isn't judged, so it's accepted whether it's right or wrong.
pub fn Board.cross_off(edit self, watcher: Tent, target: Tent) {
  require watcher != sender and @puzzle.camp.can_see(watcher, target)
  claim identical(@puzzle, old @puzzle)
  claim identical(@notes, Notes { ..old @notes, arrows: @notes.arrows, crosses: @notes.crosses })
  claim every cross: (Tent, Tent) {
    @notes.crosses.has(cross) == (cross == (watcher, target) or (old @notes.crosses).has(cross))
  }

  claim every tent, arrow in old @notes.arrows {
    @notes.arrows[tent] == if tent == watcher and arrow == target { none } else { arrow }
  }

  if @notes.arrows[watcher] == target { @erase_arrow(watcher) }
  @notes.crosses.add((watcher, target))
}

pub fn Board.lift_cross(edit self, watcher: Tent, target: Tent) {
  claim identical(@puzzle, old @puzzle)
  claim identical(@notes, Notes { ..old @notes, crosses: @notes.crosses })
  claim every cross: (Tent, Tent) {
    @notes.crosses.has(cross) == (cross != (watcher, target) and (old @notes.crosses).has(cross))
  }

  _ = @notes.crosses.swap_remove((watcher, target))
}

pub fn Board.set_habit(edit self, tent: Tent, habit: Habit) {
  claim identical(@puzzle, old @puzzle)
  claim identical(@notes, Notes { ..old @notes, habits: @notes.habits })
  claim every at, now in @notes.habits {
    now == if at == tent and tent != sender { habit } else { (old @notes.habits)[at] }
  }

  if tent != sender { @notes.habits[tent] = habit }
}

pub fn Board.set_blink(edit self, tent: Tent, beat: Beat, blink: Blink?) {
  claim identical(@puzzle, old @puzzle)
  claim identical(@notes, Notes { ..old @notes, chart: @notes.chart })
  claim every at, row in @notes.chart {
    every column in 0..beats {
      is_written = at == tent and column == beat and @puzzle.clues[tent][beat] is none
      row[column] == if is_written { blink } else { (old @notes.chart)[at][column] }
    }
  }

  if not @is_clue(tent, beat) { @notes.chart[tent][beat] = blink }
}
