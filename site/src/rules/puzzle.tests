import ./chart { Blink }
import ./night { Watch }
import ./sketches { row, square_camp, square_night }

test "every camp is the size of its level, and has no clue to spare" (level: Level, seed: u32) {
  puzzle = generate(level, seed)
  expect puzzle.camp.tents.size == level.tents
  expect puzzle.answer.count_mischief() == level.mischief
  expect puzzle.camp.views.all(view => view.size >= 2)
  expect puzzle.clues[sender].all(blink => blink is not none) or not level.shows_message
  for tent in (if level.shows_message { 1 } else { 0 })..level.tents {
    for beat in 0..beats {
      var fewer = copy puzzle.clues
      if fewer[tent][beat].take() is none { continue }
      expect not fixes(puzzle.camp, fewer, puzzle.answer)
    }
  }
}

test "a seed always gives the same camp, and the next seed another" (level: Level, seed: u16) {
  expect generate(level, seed) == generate(level, seed)
  expect generate(level, seed).camp != generate(level, Int(seed) + 1).camp
}

test "clues that leave a choice, give too much away or are wrong make no puzzle" {
  (camp, answer) = (square_camp(), square_night())
  fair = [row("**o*oooo"), row(".*"), row("..o"), row("...oo")]
  expect Puzzle.of(camp, answer, fair) is not none
  expect Puzzle.of(camp, answer, [fair[0], row(""), fair[2], fair[3]]) is none
  expect Puzzle.of(camp, answer, [fair[0], row("o**o*"), fair[2], fair[3]]) is none
  expect Puzzle.of(camp, answer, [fair[0], row(".o"), fair[2], fair[3]]) is none
}

// This shares nothing with the deduction. It follows each clue up its chain to the sender, and sees
// whether they all tell of the same message.
fn fits_the_clues(clues: [Row], watches: [Watch]) -> Bool {
  var message = Map<Int, Bool>()
  for tent, blinks in clues {
    var at = tent, delay = 0, is_swapped = false
    while at != 0 {
      if delay == clues.size { return false }
      is_swapped = is_swapped != (watches[at - 1].habit == :swaps)
      at = watches[at - 1].target
      delay += 1
    }

    for beat, blink in blinks {
      if blink is none { continue }
      was_lit = (blink == Blink.lit) != is_swapped
      if message.get_or_insert((beat - delay).floor_mod(8), was_lit) != was_lit { return false }
    }
  }

  true
}

fn count_answers(puzzle: Puzzle, chosen: [Watch]) -> Int {
  tent = chosen.size + 1
  if tent == puzzle.clues.size {
    return if fits_the_clues(puzzle.clues, chosen) { 1 } else { 0 }
  }

  puzzle.camp.views[tent].sum(target => {
    count_answers(puzzle, chosen + [Watch { target, habit: :copies }])
      + count_answers(puzzle, chosen + [Watch { target, habit: :swaps }])
  })
}

test "trying every set of arrows and mischief makers finds just one answer" {
  expect count_answers(generate(:cub, each(1..=12)), []) == 1
}
