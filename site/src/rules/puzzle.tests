import codec
import sha256 { Sha256 }
import ./chart { Blink }
import ./night { Watch }
import ./sketches { row, square_camp, square_night }

test "every camp is the size of its level, and has no clue to spare" (level: Level, seed: u32) {
  puzzle = generate(level, seed)
  expect puzzle.camp.tents.size == level.tents
  expect puzzle.answer.count_mischief() == level.mischief
  expect puzzle.camp.views.all(view => view.size >= 2)
  expect puzzle.clues[sender].all(blink => blink is not none) or not level.shows_message
  for tent in (if level.shows_message { 1 } else { 0 })..level.tents {
    for beat in 0..beats {
      var fewer = copy puzzle.clues
      if fewer[tent][beat].take() is none { continue }
      expect not fixes(puzzle.camp, fewer, puzzle.answer)
    }
  }
}

test "a seed always gives the same camp, and the next seed another" (level: Level, seed: u16) {
  expect generate(level, seed) == generate(level, seed)
  expect generate(level, seed).camp != generate(level, Int(seed) + 1).camp
}

// All that makes a camp the same camp to a player. It's spelled out here, so that a change to the
// types leaves it alone.
fn written_out(puzzle: Puzzle) -> Text {
  var text = ""
  for tree in puzzle.camp.trees {
    text.add("tree {tree.center.x} {tree.center.y} {tree.radius}\n")
  }

  for tent, at in puzzle.camp.tents {
    camper = puzzle.answer.campers[tent]
    text.add("tent {at.x} {at.y} ")
    if camper.watch is some(watch) { text.add("{watch.habit.name} {watch.target} ") }
    for beat, blink in camper.blinks {
      text.add(if blink == :lit { "*" } else { "o" })
      text.add(if puzzle.clues[tent][beat] is none { "?" } else { "!" })
    }

    text.add("\n")
  }

  text
}

fn fingerprint(level: Level, numbers: [Int]) -> Text {
  var hash = Sha256()
  for number in numbers { hash.add(written_out(generate(level, number))) }

  codec.hex(hash.digest()[..8])
}

// A link holds only a level and a number. So if this fails, links that have been shared now open
// other camps, and saved notes no longer fit. Don't update the figures: add a level instead.
test "the camps that links and saved notes name never change" {
  (level, first_hundred, last_of_each_thousand) = each(
    (Level.cub, "5eae8055b26f99a6", "31f326d02e3f781e"),
    (Level.scout, "8aa91295e2b6c411", "1d12c6e13207bd85"),
    (Level.ranger, "1de769b3683434e2", "76b1245bd9e0e354"),
  )

  expect fingerprint(level, List.filled_by(100, at => at + 1)) == first_hundred
  expect fingerprint(level, List.filled_by(100, at => 1000 * at + 999)) == last_of_each_thousand
}

test "clues that leave a choice, give too much away or are wrong make no puzzle" {
  (camp, answer) = (square_camp(), square_night())
  fair = [row("**o*oooo"), row(".*"), row("..o"), row("...oo")]
  expect Puzzle.of(camp, answer, fair) is not none
  expect Puzzle.of(camp, answer, [fair[0], row(""), fair[2], fair[3]]) is none
  expect Puzzle.of(camp, answer, [fair[0], row("o**o*"), fair[2], fair[3]]) is none
  expect Puzzle.of(camp, answer, [fair[0], row(".o"), fair[2], fair[3]]) is none
}

// What the clues say of the tents at the ends of the chains, as whether each is lit on a beat. It's
// none if two clues disagree or a chain goes round. `watches` has the choices of tents 1, 2 and so
// on, so once all have chosen, every chain ends at the sender.
fn trace_clues(clues: [Row], watches: [Watch]) -> Map<(Int, Int), Bool>? {
  var traced = Map<(Int, Int), Bool>()
  for tent, blinks in clues {
    var at = tent, delay = 0, is_swapped = false
    while 1 <= at <= watches.size {
      if delay == clues.size { return none }
      is_swapped = is_swapped != (watches[at - 1].habit == :swaps)
      at = watches[at - 1].target
      delay += 1
    }

    for beat, blink in blinks {
      if blink is none { continue }
      was_lit = (blink == Blink.lit) != is_swapped
      if traced.get_or_insert((at, (beat - delay).floor_mod(8)), was_lit) != was_lit { return none }
    }
  }

  traced
}

// A beat of the message is none if the clues leave it open.
data Solution { watches: List<Watch>, message: List<Bool?> }

// This shares nothing with the deduction. It tries each arrow and habit for each tent in turn, and
// gives up on a start only when the clues already disagree.
fn solutions(camp: Camp, clues: [Row], chosen: [Watch] = []) -> List<Solution> {
  traced = trace_clues(clues, chosen) else return []
  tent = chosen.size + 1
  if tent == clues.size {
    return [Solution { watches: chosen, message: List.filled_by(8, beat => traced.get((0, beat))) }]
  }

  camp.views[tent].flat_map(target => {
    solutions(camp, clues, chosen + [Watch { target, habit: :copies }])
      + solutions(camp, clues, chosen + [Watch { target, habit: :swaps }])
  })
}

fn solution_of(night: Night) -> Solution {
  Solution {
    watches: night.campers.filter_map(camper => camper.watch),
    message: night.campers[0].blinks.map(blink => some(blink == :lit)),
  }
}

test "the solver finds every answer when there are several, and sees a beat that's left open" {
  // Any one side of the square can go unused, and each of the three watchers has two habits.
  expect solutions(square_camp(), List.filled(4, row(""))).size == 4 * 8
  expect solutions(square_camp(), [row("**o*oooo"), row(""), row("..o"), row("...oo")]).size > 1
  found = solutions(square_camp(), [row("**o*.ooo"), row(".*"), row("..o"), row("...oo")])
  expect found.size == 1 and found[0].message.find(none) == 4
}

test "trying every set of arrows and mischief makers finds just the answer, in the first camps" {
  puzzle = generate(each(Level.all), each(1..=12))
  expect solutions(puzzle.camp, puzzle.clues) == [solution_of(puzzle.answer)]
}

test "trying every set of arrows and mischief makers finds just the answer, in any camp" (
  level: Level,
  seed: u32,
) {
  puzzle = generate(level, seed)
  expect solutions(puzzle.camp, puzzle.clues) == [solution_of(puzzle.answer)]
}
