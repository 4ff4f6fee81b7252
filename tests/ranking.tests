import evidence { Evidence, Mass, Ranking, Weight }

import ../test/inputs { numbers }
import ./samples { Draft, Fault, World, quarrel, readings, suspects }

test "a claim's chance counts each of its possibilities once" {
  expect readings().chance_of([:pump, :valve]) == Weight.ratio(73, 120)
  expect readings().chance_of([:pump, :valve, :pump]) == Weight.ratio(73, 120)
}

expect readings().chance_of([]) == Weight.zero()
expect readings().chance_of([:wiring, :valve, :pump]) == Weight.one()
expect readings().chance_of([:pump, :sensor]) fails :unknown_possibility("sensor")

fn rows(ranking: Ranking<Fault>) -> List<Text> {
  ranking.possibilities.map(row => {
    "{row.possibility} {row.support} {row.chance} {row.plausibility}"
  })
}

test "the highest chance comes first, whatever the support" {
  ranking = readings().ranking()
  expect rows(ranking) == ["wiring 1/10 47/120 3/4", "pump 1/4 19/60 9/20", "valve 0 7/24 13/20"]
  expect ranking.conflict.is_zero() and ranking.discarded.is_zero()
}

test "possibilities that are ruled out are ranked too, in the frame's order" {
  sure = Evidence.simple(suspects(), [:wiring], Weight.one())
  expect rows(sure.ranking()) == ["wiring 1 1 1", "pump 0 0 0", "valve 0 0 0"]
}

test "a ranking carries the conflict and the discarded weight" {
  clash = Weight.ratio(9999, 10_000)
  expect quarrel(:dempster).ranking().conflict == clash
  expect quarrel(:dempster).ranking().discarded == clash
  expect quarrel(:yager).ranking().conflict == clash
  expect quarrel(:yager).ranking().discarded.is_zero()
}

test "chances that no float could tell apart are ranked exactly" {
  tiny = Weight.parse("1/1{"0".repeat(400)}")
  ranking = Evidence.simple(suspects(), [:valve], tiny).ranking()
  expect ranking.possibilities.map(row => row.possibility) == [:valve, :pump, :wiring]
}

// The sets' sizes have no common multiple that fits in 128 bits.
test "sets of 200 different sizes are shared exactly" {
  frame = numbers(200)
  weight = Weight.ratio(1, 200)
  known = Evidence.of(frame, List.filled_by(200, start => {
    Mass { on: copy frame.possibilities()[start..], weight }
  }))

  ranked = known.ranking().possibilities
  expect ranked.map(row => row.possibility) == frame.possibilities().reversed()
  expect ranked[199].chance == Weight.ratio(1, 200 * 200)
  expect ranked[198].chance == Weight.ratio(199 + 200, 199 * 200 * 200)
  expect ranked[0].chance == known.chance_of(frame.possibilities()[..199]).complement()
}

// A set has one to six parts, so it can always divide 60 equally.
fn modeled_chance(world: World, draft: Draft, asked: [Int]) -> Weight {
  votes = draft.counts(world.size)
  received = asked.sum(part => {
    votes.filter(vote => vote.set.has(part)).sum(vote => vote.count * 60 / vote.set.size)
  })

  Weight.ratio(received, 60 * votes.sum(vote => vote.count))
}

test "a claim's chance is its possibilities' equal parts of each set" (world: World, draft: Draft) {
  known = world.evidence(draft)
  for asked in world.every_set() {
    chance = known.chance_of(world.members(asked))
    expect chance == modeled_chance(world, draft, asked)

    answer = known.assess(world.members(asked))
    expect answer.support.compare(chance) <= 0 and chance.compare(answer.plausibility) <= 0
  }
}

test "a ranking agrees with asking about each possibility" (world: World, draft: Draft) {
  known = world.evidence(draft)
  ranked = known.ranking().possibilities
  for row in ranked {
    answer = known.assess([row.possibility])
    expect row.support == answer.support and row.plausibility == answer.plausibility
    expect row.chance == known.chance_of([row.possibility])
  }

  // A possibility is in the part that's numbered by its hundreds.
  expect ranked.map(row => row.possibility) == known.frame.possibilities()
    .sorted_by(one => -modeled_chance(world, draft, [one / 100]).to_float())
}
