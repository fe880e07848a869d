// Why step 2 is sound.
part of deduction

// A dependent's chain can't leave the group before it gets to `tent`, and each arrow on the way is
// one hop nearer to the sender.
proof fn dependents_are_further(
  camp: Camp,
  night: Night,
  choices: Choices,
  tent: Tent,
  group: [Tent],
  member: Tent,
) {
  require night.is_lawful(camp) and allows(choices, night) and camp.has(tent)
  require depends_on(choices, tent, group) and group.has(member)
  claim night.campers[member].hops >= night.campers[tent].hops
  decreases night.campers[member].hops

  if member != tent and night.campers[member].watch is some(watch) {
    dependents_are_further(camp, night, choices, tent, group, watch.target)
  }
}

proof fn nobody_watches_a_dependent(choices: Choices, tent: Tent, group: [Tent]) {
  require 0 <= tent < choices.size and depends_on(choices, tent, group)
  claim every camp: Camp {
    every night: Night {
      if night.is_lawful(camp)
          and allows(choices, night)
          and night.campers[tent].watch is some(watch) {
        not group.has(watch.target)
      }
    }
  } by {
    if night.campers[tent].watch is some(its) and group.has(its.target) {
      dependents_are_further(camp, night, choices, tent, group, its.target)
    }
  }
}
