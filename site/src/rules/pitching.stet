// Pitches the tents, and decides who watches whom. Like planting.stet, this only makes a proposal,
// which is checked before it becomes a puzzle.
import random { Rng }
import ./camp { Tent, sender }
import ./chart { Blink, Habit, beat_before, beats, repeated }
import ./geometry { Circle, Point, are_within, distance_squared }
import ./level { Level }
import ./night { Camper, Night, Watch }

pub const field_width = 800
pub const field_height = 600

const field_margin = 70
const tent_spacing = 140

// An open view keeps this far from other tents, so that it's plain where an arrow ends.
const tent_clearance = 50

// Each tent takes the roomiest of a few spots, which spreads them out without making a grid.
pub fn pitch_tents(edit rng: Rng, count: Size) -> List<Point>? {
  var tents: List<Point> = [random_spot(edit rng)]
  while tents.size < count {
    spots = List.filled_by(24, _ => random_spot(edit rng))
    roomiest =
      try spots.max_by(spot => tents.map(tent => distance_squared(tent, spot)).min() else 0)
    if tents.any(tent => are_within(tent_spacing, tent, roomiest)) { return none }
    tents.push(roomiest)
  }

  // The watchers are named from west to east, which makes them easy to find.
  tents[1..].sort_by(tent => tent.x)
  tents
}

fn random_spot(edit rng: Rng) -> Point {
  Point {
    x: field_margin + rng.below(field_width - 2 * field_margin),
    y: field_margin + rng.below(field_height - 2 * field_margin),
  }
}

// Whether the line between two tents is short enough, and far enough from the rest, to stay open.
pub fn is_lane(level: Level, tents: [Point], a: Tent, b: Tent) -> Bool {
  are_within(level.reach, tents[a], tents[b]) and every other in 0..tents.size {
    other == a
      or other == b
      or not Circle { center: tents[other], radius: tent_clearance }.blocks(tents[a], tents[b])
  }
}

// Adds one watcher at a time, each to a tent that already has the message.
pub fn invent_night(edit rng: Rng, level: Level, tents: [Point]) -> Night? {
  mischief = rng.sample(List.filled_by(tents.size - 1, at => at + 1), level.mischief)
  var campers: List<Camper?> = List.filled(tents.size, none)
  campers[sender] = Camper { watch: none, hops: 0, blinks: invent_message(edit rng) }
  var newest = sender
  for _ in 1..tents.size {
    lanes = lanes_to_join_by(level, tents, campers)

    // Long chains make better puzzles than a crowd round the sender.
    onward = lanes.filter(((_, target)) => target == newest)
    goes_on = not onward.is_empty() and rng.chance(0.6)
    (watcher, target) = try rng.choice(if goes_on { onward } else { lanes })
    habit = if mischief.has(watcher) { Habit.swaps } else { Habit.copies }
    campers[watcher] = watcher_of(try campers[target], Watch { target, habit })
    newest = watcher
  }

  Night { campers: campers.filter_map(camper => camper) }
}

// Each pair is a tent that has no camper yet, and then one that has.
fn lanes_to_join_by(level: Level, tents: [Point], campers: [Camper?]) -> List<(Tent, Tent)> {
  var lanes = List<(Tent, Tent)>()
  for watcher in 0..tents.size {
    for target in 0..tents.size {
      is_new = campers[watcher] is none and campers[target] is not none
      if is_new and is_lane(level, tents, watcher, target) { lanes.push((watcher, target)) }
    }
  }

  lanes
}

fn watcher_of(watched: Camper, watch: Watch) -> Camper {
  var blinks = [Blink.dark; beats]
  for beat in 0..beats {
    blinks[beat] = repeated(watch.habit, watched.blinks[beat_before(beat)])
  }

  Camper { watch, hops: watched.hops + 1, blinks }
}

// A message begins with a flash, and is lit for about half of its beats.
fn invent_message(edit rng: Rng) -> [Blink; beats] {
  loop {
    var message = [Blink.lit; beats]
    for beat in rng.sample(List.filled_by(beats - 1, at => at + 1), 3 + rng.below(3)) {
      message[beat] = :dark
    }

    if not echoes_itself(message) { return message }
  }
}

// If a message looked the same when it was late, or late and swapped, the chart couldn't tell how
// far it had come.
fn echoes_itself(message: [Blink; beats]) -> Bool {
  any delay in 1..beats {
    Habit.all.any(habit => every beat in 0..beats {
      message[(beat + delay) % beats] == repeated(habit, message[beat])
    })
  }
}
