import random
import ./pitching { invent_night, pitch_tents }

test "trees leave every arrow open, hide its look-alikes, and are never a close call" (
  level: Level,
  seed: u32,
) {
  var rng = random.new(seed)
  tents = pitch_tents(edit rng, level.tents) else return
  night = invent_night(edit rng, level, tents) else return
  camp = plant_trees(edit rng, level, tents, night) else return
  expect night.is_lawful(camp)
  for tent, camper in night.campers {
    nearer = camp.views[tent].filter(other => night.campers[other].hops + 1 == camper.hops)
    expect nearer.size == min(camper.hops, 1)
  }

  for change in [-8, 8] {
    resized = camp.trees.map(tree => Circle { ..tree, radius: tree.radius + change })
    expect Camp(tents, resized).views == camp.views
  }
}
