import ../rules/level { Level }
import ../rules/puzzle { generate }

test "a tent blinks the opposite if it's dark when the sender's first flash gets there" (
  level: Level,
  seed: u16,
) {
  night = generate(level, seed).answer
  for tent, camper in night.campers {
    expect blinks_the_opposite(night, tent) == (camper.blinks[camper.hops % 8] == :dark)
  }
}
