// What a player can work out from a chart without guessing. There are three steps.
//
// 1. A tent isn't watching a neighbor if some beat clashes with that.
// 2. Nor is it watching one whose every way back to the sender goes through the tent itself.
// 3. Once a tent has just one choice left, its row and the watched row fill each other in.
//
// Each function claims that it never rules out a night that explains the chart.
import ./camp { Camp, Tent, sender }
import ./chart {
  Habit, Row, carried_back, carried_forward, count_known, find_clash, has_more_to_tell, keeps_all,
}
import ./night { Night, Watch }

part deduction_proofs

// For each tent, the watches that haven't been ruled out.
pub type Choices = List<List<Watch>>

spec fn allows(choices: Choices, night: Night) -> Bool {
  choices.size == night.campers.size and every tent, camper in night.campers {
    if camper.watch is some(watch) { choices[tent].has(watch) }
  }
}

// Step 1.
pub fn fitting_watches(camp: Camp, chart: [Row], tent: Tent) -> List<Watch> {
  require chart.size == camp.tents.size and camp.has(tent)
  claim every night: Night {
    if night.explains(camp, chart) and night.campers[tent].watch is some(watch) {
      result.has(watch)
    }
  }

  watches = both_ways(camp.views[tent])
  watches.filter(watch => find_clash(chart[tent], chart[watch.target], watch.habit) is none)
}

fn both_ways(targets: [Tent]) -> List<Watch> {
  claim every watch: Watch { result.has(watch) == targets.has(watch.target) }

  var watches = List<Watch>()
  for target in targets {
    watches.push(Watch { target, habit: :copies })
    watches.push(Watch { target, habit: :swaps })
  }

  watches
}

// Whether everyone in the group can only get the message by way of `tent`.
spec fn depends_on(choices: Choices, tent: Tent, group: [Tent]) -> Bool {
  not group.has(sender) and every member in group {
    0 <= member < choices.size
      and (member == tent or every watch in choices[member] { group.has(watch.target) })
  }
}

// The tent, and all those that have no way back to the sender except through it.
fn dependents(choices: Choices, tent: Tent) -> List<Tent> {
  claim depends_on(choices, tent, result)

  var group = List.filled_by(choices.size, member => member).filter(member => member != sender)
  loop {
    leaver = group.first_where(member => {
      member != tent and choices[member].any(watch => not group.has(watch.target))
    }) else return group

    group.retain(member => member != leaver)
  }
}

// Step 2.
fn without_loops(choices: Choices, tent: Tent) -> List<Watch> {
  require 0 <= tent < choices.size
  claim tent != sender or result.is_empty()
  claim every camp: Camp {
    every night: Night {
      if night.is_lawful(camp)
          and allows(choices, night)
          and night.campers[tent].watch is some(watch) {
        result.has(watch)
      }
    }
  }

  if tent == sender { return [] }
  group = dependents(choices, tent)
  proof nobody_watches_a_dependent(choices, tent, group)
  choices[tent].filter(watch => not group.has(watch.target))
}

// Steps 1 and 2, for every tent.
pub fn open_choices(camp: Camp, chart: [Row]) -> Choices {
  require chart.size == camp.tents.size
  claim result.size == chart.size
  claim every tent, watches in result { tent != sender or watches.is_empty() }
  claim every night: Night {
    if night.explains(camp, chart) { allows(result, night) }
  }

  fitting = List.filled_by(chart.size, tent => fitting_watches(camp, chart, tent))
  List.filled_by(chart.size, tent => without_loops(fitting, tent))
}

// Step 3.
pub fn carry(edit chart: List<Row>, tent: Tent, watch: Watch) {
  claim keeps_all(chart, old chart)
  claim if tent != watch.target { not has_more_to_tell(chart[tent], chart[watch.target]) }
  claim if not has_more_to_tell((old chart)[tent], (old chart)[watch.target]) { chart == old chart }
  claim every night: Night {
    if night.matches(old chart) and night.blinks_as_if(tent, watch) { night.matches(chart) }
  }

  claim every camp: Camp {
    every night: Night {
      if night.explains(camp, old chart) and night.campers[tent].watch == watch {
        night.matches(chart)
      }
    }
  }

  chart[tent] = carried_forward(chart[tent], chart[watch.target], watch.habit)
  chart[watch.target] = carried_back(chart[tent], chart[watch.target], watch.habit)
}

pub data Deduced { chart: List<Row>, choices: Choices }

// Repeats the three steps until they find nothing new.
pub fn deduce(camp: Camp, clues: [Row]) -> Deduced {
  require clues.size == camp.tents.size
  claim every night: Night {
    if night.explains(camp, clues) {
      night.matches(result.chart) and allows(result.choices, night)
    }
  }

  var chart: List<Row> = clues
  loop {
    invariant every night: Night {
      if night.explains(camp, clues) { night.matches(chart) }
    }

    choices = open_choices(camp, chart)
    known = count_known(chart)
    for tent, watches in choices {
      if tent != sender and watches is [only] {
        prove every night: Night {
          if night.explains(camp, clues) {
            night.explains(camp, chart) and night.campers[tent].watch == only
          }
        }

        carry(edit chart, tent, only)
      }
    }

    if count_known(chart) == known { return Deduced { chart, choices } }
  }
}

// Whether deduction from these clues finds every arrow, habit and blink of the answer.
pub fn fixes(camp: Camp, clues: [Row], answer: Night) -> Bool {
  require answer.explains(camp, clues)
  claim if result {
    every night: Night {
      if night.explains(camp, clues) { night.is_same_as(answer) }
    }
  }

  found = deduce(camp, clues)
  every tent in 0..clues.size {
    (tent == sender or found.choices[tent].size == 1)
      and found.chart[tent].all(blink => blink is not none)
  }
}
