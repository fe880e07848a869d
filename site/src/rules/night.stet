// The rules of the game: what counts as a whole account of a night in a camp.
import ./camp { Camp, Tent, sender }
import ./chart { Blink, Habit, Row, beat_after, beats, repeated }

pub data Watch { target: Tent, habit: Habit }

// `hops` is how many arrows lie between this camper and the sender.
pub data Camper { watch: Watch?, hops: Size, blinks: [Blink; beats] }

// There's a camper for each tent.
pub data Night { campers: List<Camper> }

// The sender watches nobody. Everyone else repeats, a beat late, one tent that's in view and is one
// hop nearer to the sender. So every chain of watchers ends there.
pub fn Night.is_lawful_at(self, camp: Camp, tent: Tent) -> Bool {
  camper = @campers.get(tent) else return false
  watch = camper.watch else return tent == sender and camper.hops == 0
  watched = @campers.get(watch.target) else return false
  tent != sender
    and camp.can_see(tent, watch.target)
    and camper.hops - 1 == watched.hops
    and every beat in 0..beats {
      camper.blinks[beat_after(beat)] == repeated(watch.habit, watched.blinks[beat])
    }
}

pub fn Night.is_lawful(self, camp: Camp) -> Bool {
  @campers.size == camp.tents.size and every tent in 0..@campers.size { @is_lawful_at(camp, tent) }
}

pub fn Camper.matches(self, row: Row) -> Bool {
  every beat in 0..beats { row[beat] is none or row[beat] == @blinks[beat] }
}

pub fn Night.matches(self, chart: [Row]) -> Bool {
  chart.size == @campers.size and every tent, row in chart { @campers[tent].matches(row) }
}

// Whether this night keeps the rules, and has every blink that the chart shows.
pub fn Night.explains(self, camp: Camp, chart: [Row]) -> Bool {
  @is_lawful(camp) and @matches(chart)
}

// Whether a tent's blinks are what they would be under this watch, whoever it really watches.
pub spec fn Night.blinks_as_if(self, tent: Tent, watch: Watch) -> Bool {
  camper = @campers.get(tent) else return false
  watched = @campers.get(watch.target) else return false
  every beat in 0..beats {
    camper.blinks[beat_after(beat)] == repeated(watch.habit, watched.blinks[beat])
  }
}

pub fn Night.count_mischief(self) -> Int { @campers.count(camper => camper.watch?.habit == :swaps) }

// Whether two nights have the same arrows, mischief makers and blinks.
pub fn Night.is_same_as(self, other: Night) -> Bool {
  // A puzzle's having one answer rests on this, so it mustn't overlook any field but `hops`.
  claim result
    == (@campers.size == other.campers.size and every tent, camper in @campers {
      other.campers[tent] == Camper { ..camper, hops: other.campers[tent].hops }
    })

  @campers.size == other.campers.size and every tent, camper in @campers {
    camper.watch == other.campers[tent].watch
      and every beat in 0..beats { camper.blinks[beat] == other.campers[tent].blinks[beat] }
  }
}

// Whether following the watches from this tent gets to the sender in just so many steps.
pub spec fn Night.leads_to_sender(self, tent: Tent, steps: Size) -> Bool {
  if steps == 0 { return tent == sender }
  watch = @campers.get(tent)?.watch else return false
  @leads_to_sender(watch.target, steps - 1)
}

// The rules in the specification's own terms. Puzzles are both checked by `is_lawful` and claimed
// to meet it, so without this a slip there would change the claim too.
pub proof fn lawful_night_keeps_the_rules(camp: Camp, night: Night, tent: Tent) {
  require night.is_lawful(camp) and camp.has(tent)

  spec camper = night.campers[tent]
  claim (camper.watch is none) == (tent == sender)
  claim night.leads_to_sender(tent, camper.hops)
  claim if camper.watch is some(watch) {
    night.blinks_as_if(tent, watch)
      and every tree in camp.trees { not tree.blocks(camp.tents[tent], camp.tents[watch.target]) }
  }

  decreases night.campers[tent].hops

  if camper.watch is some(watch) { lawful_night_keeps_the_rules(camp, night, watch.target) }
}

// The other way round: `explains` asks for no more than the rules do. If it did, a puzzle could be
// proved to have one answer while a player found a second.
pub proof fn night_that_keeps_the_rules_counts(camp: Camp, night: Night, chart: [Row]) {
  require night.campers.size == camp.tents.size and chart.size == camp.tents.size
  require every tent, camper in night.campers {
    (camper.watch is none) == (tent == sender) and night.leads_to_sender(tent, camper.hops)
  }

  require every tent, camper in night.campers {
    if camper.watch is some(watch) {
      night.blinks_as_if(tent, watch)
        and every tree in camp.trees { not tree.blocks(camp.tents[tent], camp.tents[watch.target]) }
    }
  }

  require every tent, row in chart {
    every beat in 0..beats {
      row[beat] is none or row[beat] == night.campers[tent].blinks[beat]
    }
  }

  claim night.explains(camp, chart)

  prove every tent in 0..night.campers.size { night.is_lawful_at(camp, tent) } by {
    spec camper = night.campers[tent]
    if camper.watch is some(watch) {
      chain_has_one_length(night, watch.target, camper.hops - 1, night.campers[watch.target].hops)
    }
  }
}

proof fn chain_has_one_length(night: Night, tent: Tent, steps: Size, other_steps: Size) {
  require night.campers.get(sender)?.watch is none
  require night.leads_to_sender(tent, steps) and night.leads_to_sender(tent, other_steps)
  claim steps == other_steps
  decreases steps

  if steps > 0 and other_steps > 0 and night.campers.get(tent)?.watch is some(watch) {
    chain_has_one_length(night, watch.target, steps - 1, other_steps - 1)
  }
}
