// A camp, its answer and just enough clues to find that answer.
import random { Rng }
import ./camp { Camp, Tent, sender }
import ./chart { Beat, Row, beats, blank_row, count_known }
import ./deduction { fixes }
import ./level { Level }
import ./night { Night }
import ./pitching { invent_night, pitch_tents }
import ./planting { plant_trees }

pub type Puzzle {
  pub readonly camp: Camp,
  pub readonly answer: Night,
  pub readonly clues: List<Row>,
}
  // The answer keeps the rules, and nothing else that keeps them fits the clues.
  claim @answer.explains(@camp, @clues)
  claim every night: Night {
    if night.explains(@camp, @clues) { night.is_same_as(@answer) }
  }
  // This doesn't call `explains`, so that a slip there can't let a false clue through.
  claim every tent, row in @clues {
    every beat in 0..beats {
      row[beat] is none or row[beat] == @answer.campers[tent].blinks[beat]
    }
  }
  // The chart is mostly empty.
  claim 2 * count_known(@clues) < @clues.size * beats

pub fn Puzzle.of(camp: Camp, answer: Night, clues: [Row]) -> Puzzle? {
  if not answer.explains(camp, clues) or not fixes(camp, clues, answer) { return none }
  if 2 * count_known(clues) >= clues.size * beats { return none }
  Puzzle { camp, answer, clues }
}

// The same level and seed always give the same puzzle.
pub fn generate(level: Level, seed: Int) -> Puzzle {
  var rng = random.stream(seed, Int(level))
  loop {
    if attempt(edit rng, level) is some(puzzle) { return puzzle }
  }
}

fn attempt(edit rng: Rng, level: Level) -> Puzzle? {
  tents = try pitch_tents(edit rng, level.tents)
  answer = try invent_night(edit rng, level, tents)
  camp = try plant_trees(edit rng, level, tents, answer)

  // A camper with only one tent in view would be no puzzle.
  if camp.views.any(view => view.size < 2) { return none }
  Puzzle.of(camp, answer, try choose_clues(edit rng, level, camp, answer))
}

// Reveals blinks at random until deduction fixes the answer. Some are then no longer needed, and
// are covered up again.
fn choose_clues(edit rng: Rng, level: Level, camp: Camp, answer: Night) -> List<Row>? {
  var clues = List.filled(camp.tents.size, blank_row)
  var hidden = List<(Tent, Beat)>()
  for tent, camper in answer.campers {
    for beat, blink in camper.blinks {
      if tent == sender and level.shows_message {
        clues[tent][beat] = blink
      } else {
        hidden.push((tent, beat))
      }
    }
  }

  rng.shuffle(edit hidden)
  var revealed = List<(Tent, Beat)>()
  while not fixes(camp, clues, answer) {
    (tent, beat) = try hidden.pop()
    clues[tent][beat] = answer.campers[tent].blinks[beat]
    revealed.push((tent, beat))
  }

  for (tent, beat) in revealed {
    clues[tent][beat] = none
    if not fixes(camp, clues, answer) { clues[tent][beat] = answer.campers[tent].blinks[beat] }
  }

  clues
}
