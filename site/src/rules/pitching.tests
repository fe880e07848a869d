import random
import ./camp { Camp }

test "tents are well apart, and the night that's invented for them keeps the rules" (
  level: Level,
  seed: u32,
) {
  var rng = random.new(seed)
  tents = pitch_tents(edit rng, level.tents) else return
  night = invent_night(edit rng, level, tents) else return
  expect tents.size == level.tents
  expect tents.all(a => tents.count(b => are_within(130, a, b)) == 1)
  expect night.is_lawful(Camp(tents, []))
  expect night.count_mischief() == level.mischief
}

test "a message that repeats, plainly or swapped, echoes itself" {
  expect echoes_itself([:lit, :lit, :dark, :lit, :lit, :lit, :dark, :lit])
  expect echoes_itself([:lit, :lit, :dark, :lit, :dark, :dark, :lit, :dark])
  expect not echoes_itself([:lit, :lit, :dark, :lit, :dark, :dark, :dark, :dark])
}
