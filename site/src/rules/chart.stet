// The chart of tents against beats, and what two of its rows say about each other.
part chart_proofs

// The sender blinks the same message all night, so the last beat is followed by the first.
pub const beats = 8

pub type Beat = Int where 0 <= it < beats
pub type Blink = dark | lit

// What a camper does with the blinks that they see. One who swaps is a mischief maker.
pub type Habit = copies | swaps

pub fn Habit.other(self) -> Habit {
  if self == :copies { :swaps } else { :copies }
}

// One tent's blinks, with none for each that isn't known.
pub type Row = [Blink?; beats]

pub const blank_row: Row = [none; beats]

pub fn beat_after(beat: Beat) -> Beat {
  claim result == if beat == beats - 1 { 0 } else { beat + 1 }

  (beat + 1) % beats
}

pub fn beat_before(beat: Beat) -> Beat {
  claim beat_after(result) == beat

  (beat + beats - 1) % beats
}

// Repeating is its own inverse, so this also tells what a camper saw from what they showed.
pub table repeated(habit: Habit, seen: Blink) -> Blink {
  :copies | _     => seen
  :swaps  | :lit  => :dark
  :swaps  | :dark => :lit
}

claim every seen: Blink {
  repeated(:copies, seen) == seen and repeated(:swaps, seen) != seen
}

// Whether the watcher fails to repeat, one beat later, what the target shows on this beat.
pub fn clashes_at(watcher: Row, target: Row, habit: Habit, beat: Beat) -> Bool {
  spec pair = (target[beat], watcher[beat_after(beat)])
  claim result
    == (pair.0 is not none and pair.1 is not none and (pair.0 == pair.1) == (habit == :swaps))

  seen = target[beat] else return false
  shown = watcher[beat_after(beat)] else return false
  shown != repeated(habit, seen)
}

// The first of the target's beats that rules out this habit.
pub fn find_clash(watcher: Row, target: Row, habit: Habit) -> Beat? {
  claim if result is some(beat) { clashes_at(watcher, target, habit, beat) }
  claim if result is none {
    every beat in 0..beats { not clashes_at(watcher, target, habit, beat) }
  }

  for beat in 0..beats {
    if clashes_at(watcher, target, habit, beat) { return beat }
  }

  none
}

// Fills in the blanks of a watcher's row from the row that it watches.
pub fn carried_forward(watcher: Row, target: Row, habit: Habit) -> Row {
  var row = copy watcher
  for beat in 0..beats {
    if row[beat] is none and target[beat_before(beat)] is some(seen) {
      row[beat] = repeated(habit, seen)
    }
  }

  row
}

// Fills in the blanks of a watched row from its watcher's.
pub fn carried_back(watcher: Row, target: Row, habit: Habit) -> Row {
  var row = copy target
  for beat in 0..beats {
    if row[beat] is none and watcher[beat_after(beat)] is some(shown) {
      row[beat] = repeated(habit, shown)
    }
  }

  row
}

pub fn count_known(chart: [Row]) -> Int { chart.sum(row => row.count(blink => blink is not none)) }

// Two of a target's beats which show that it isn't being watched. The watcher follows one with the
// same blink, so doesn't swap, and the other with the opposite blink, so doesn't copy.
pub data Evidence { same: Beat, opposite: Beat }

pub fn Evidence.rules_out(self, watcher: Row, target: Row) -> Bool {
  clashes_at(watcher, target, :swaps, @same) and clashes_at(watcher, target, :copies, @opposite)
}

pub fn find_evidence(watcher: Row, target: Row) -> Evidence? {
  claim if result is some(evidence) { evidence.rules_out(watcher, target) }
  claim if result is none {
    every evidence: Evidence { not evidence.rules_out(watcher, target) }
  }

  Evidence {
    same: try find_clash(watcher, target, :swaps),
    opposite: try find_clash(watcher, target, :copies),
  }
}

// Whether a row has every blink that an earlier version of it had.
pub fn keeps(row: Row, earlier: Row) -> Bool {
  every beat in 0..beats { earlier[beat] is none or row[beat] == earlier[beat] }
}

// Whether a chart has every blink that an earlier version of it had.
pub spec fn keeps_all(chart: [Row], earlier: [Row]) -> Bool {
  chart.size == earlier.size and every tent, row in earlier {
    every beat in 0..beats { row[beat] is none or chart[tent][beat] == row[beat] }
  }
}

// Whether one of two rows has a blink that would fill in a blank of the other.
pub spec fn has_more_to_tell(watcher: Row, target: Row) -> Bool {
  any beat in 0..beats {
    (target[beat] is none) != (watcher[beat_after(beat)] is none)
  }
}
