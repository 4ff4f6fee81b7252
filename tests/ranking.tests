import evidence { Weight }

import ./samples { Draft, World, readings }

test "a claim's chance counts each of its possibilities once" {
  expect readings().chance_of([:pump, :valve]) == Weight.ratio(73, 120)
  expect readings().chance_of([:pump, :valve, :pump]) == Weight.ratio(73, 120)
}

expect readings().chance_of([]) == Weight.zero()
expect readings().chance_of([:wiring, :valve, :pump]) == Weight.one()
expect readings().chance_of([:pump, :sensor]) fails :unknown_possibility("sensor")

// A set has one to six parts, so it can always divide 60 equally.
fn modeled_chance(world: World, draft: Draft, asked: [Int]) -> Weight {
  votes = draft.counts(world.size)
  received = asked.sum(part => {
    votes.filter(vote => vote.set.has(part)).sum(vote => vote.count * 60 / vote.set.size)
  })

  Weight.ratio(received, 60 * votes.sum(vote => vote.count))
}

test "a claim's chance is its possibilities' equal parts of each set" (world: World, draft: Draft) {
  known = world.evidence(draft)
  for asked in world.every_set() {
    chance = known.chance_of(world.members(asked))
    expect chance == modeled_chance(world, draft, asked)

    answer = known.assess(world.members(asked))
    expect answer.support.compare(chance) <= 0 and chance.compare(answer.plausibility) <= 0
  }
}
