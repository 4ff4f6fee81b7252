// Compares the package with the textbook definitions, worked out by listing every way to pick one
// vote from each source. The model counts in Ints, and shares no code with the package.

import evidence { Evidence, Percent, Rule, Weight, combine }

import ../test/inputs { numbers }
import ./samples { Count, Draft, Part, Vote, VoteCount, World }

fn every_pick(world: World, drafts: [Draft]) -> List<List<Count>> {
  var picks: List<List<Count>> = [[]]
  for draft in drafts {
    votes = draft.counts(world.size)
    picks = picks.flat_map(pick => votes.map(vote => pick + [vote]))
  }

  picks
}

fn ways(pick: [Count]) -> Int {
  var product = 1
  for vote in pick { product *= vote.count }
  product
}

fn in_all(world: World, pick: [Count]) -> List<Int> {
  world.parts().filter(part => pick.all(vote => vote.set.has(part)))
}

fn in_any(world: World, pick: [Count]) -> List<Int> {
  world.parts().filter(part => pick.any(vote => vote.set.has(part)))
}

// The sets that each get the pick's count under a rule.
fn receivers(world: World, pick: [Count], rule: Rule) -> List<List<Int>> {
  common = in_all(world, pick)
  match rule {
    :dempster => if common.is_empty() { [] } else { [common] }
    :yager => [if common.is_empty() { world.parts() } else { common }]
    :dubois_prade => [if common.is_empty() { in_any(world, pick) } else { common }]
    :disjunctive => [in_any(world, pick)]
    :average => pick.map(vote => vote.set)
  }
}

fn fraction(counts: [Count], is_counted: fn([Int]) -> Bool) -> Weight {
  Weight.ratio(counts.filter(c => is_counted(c.set)).sum(c => c.count), counts.sum(c => c.count))
}

fn conflict(world: World, drafts: [Draft]) -> Weight {
  picks = every_pick(world, drafts)
  fraction(
    picks.map(pick => Count { set: in_all(world, pick), count: ways(pick) }),
    set => set.is_empty(),
  )
}

fn expect_same(world: World, actual: Evidence<Int>, votes: [Count]) {
  var by_set = Map<List<Int>, Int>()
  for vote in votes { by_set.get_or_insert(vote.set, 0) += vote.count }
  counts = by_set.map((set, count) => Count { set, count })

  for asked in world.every_set() {
    members = world.members(asked)
    answer = actual.assess(members)
    expect actual.weight_on(members) == fraction(counts, set => set == asked)
    expect answer.support == fraction(counts, set => set.all(part => asked.has(part)))
    expect answer.plausibility == fraction(counts, set => set.any(part => asked.has(part)))
  }

  listed = actual.masses()
  expect listed.size == counts.size
  expect Map.of(listed, mass => (mass.on.sorted(), mass.weight))
    == Map.of(counts, c => (world.members(c.set), fraction(counts, set => set == c.set)))
}

fn expect_as_modeled(world: World, drafts: [Draft], rule: Rule) {
  sources = drafts.map(draft => world.evidence(draft))
  counts = every_pick(world, drafts)
    .flat_map(pick => receivers(world, pick, rule).map(set => Count { set, count: ways(pick) }))
  if counts.is_empty() {
    expect combine(sources, rule) fails :complete_conflict
    return
  }

  combined = combine(sources, rule)
  expect combined.frame == sources[0].frame
  expect_same(world, combined, counts)

  clashed = conflict(world, drafts)
  expect combined.assess([0]).conflict == clashed
  expect combined.discarded == if rule == :dempster { clashed } else { Weight.zero() }

  // Only the first source's place matters, since it decides the frame's order.
  backwards = combine(sources.reversed(), rule)
  expect Evidence.of(combined.frame, backwards.masses()).masses() == combined.masses()
  expect backwards.conflict == combined.conflict and backwards.discarded == combined.discarded
  expect (backwards == combined) == (backwards.frame == combined.frame)
}

// What some sets count for against the limit, as README.md defines it.
fn size_of(world: World, sets: [List<Int>]) -> Int {
  most = world.members(world.parts()).size.ceil_div(64)
  Set.of(sets).keys().sum(set => 8 + min(world.members(set).size, most))
}

// The size of a combination under Dempster's or Yager's rule.
fn combined_size(world: World, drafts: [Draft], rule: Rule) -> Int {
  frame = size_of(world, [world.parts()])
  counted = drafts
    .map(draft => draft.counts(world.size).map(vote => vote.set))
    .filter(sets => rule != :dempster or sets.any(set => set != world.parts()))
  if counted.size <= 1 { return 0 }

  var largest_step = frame
  for done in 1..=drafts.size {
    kept = every_pick(world, drafts[..done]).map(pick => in_all(world, pick))
    largest_step = max(largest_step, size_of(world, kept))
  }

  counted.sum(sets => max(size_of(world, sets), frame)) + largest_step
}

fn expect_limit_as_modeled(world: World, drafts: [Draft]) {
  sources = drafts.map(draft => world.evidence(draft))
  for rule in [Rule.dempster, Rule.yager] {
    size = combined_size(world, drafts, rule)
    if rule == :dempster and conflict(world, drafts).is_one() {
      expect combine(sources, rule, 0) fails :complete_conflict
    } else {
      expect combine(sources, rule, size) == combine(sources, rule)
      if size > 0 { expect combine(sources, rule, size - 1) fails :too_large(_) }
    }
  }
}

test "the limit agrees with the model" (world: World, a: Draft, b: Draft?, c: Draft?, d: Draft?) {
  expect_limit_as_modeled(world, [some(a), b, c, d].filter_map(draft => draft))
}

test "a source agrees with the model" (world: World, draft: Draft) {
  expect_same(world, world.evidence(draft), draft.counts(world.size))
}

test "every rule agrees with the model" (world: World, a: Draft, b: Draft?, c: Draft?, d: Draft?) {
  for rule in Rule.all {
    expect_as_modeled(world, [some(a), b, c, d].filter_map(draft => draft), rule)
  }
}

test "the clash between two sources agrees with the model" (world: World, a: Draft, b: Draft) {
  expect world.evidence(a).conflict_with(world.evidence(b)) == conflict(world, [a, b])
  expect world.evidence(b).conflict_with(world.evidence(a)) == conflict(world, [a, b])
}

test "a discount agrees with the model" (world: World, draft: Draft, rate: Percent) {
  votes = draft.counts(world.size)
  counts = votes.map(vote => Count { set: vote.set, count: vote.count * (100 - rate) })
    + [Count { set: world.parts(), count: votes.sum(vote => vote.count) * rate }]
  discounted = world.evidence(draft).discounted_by(Weight.percent(rate))
  expect_same(world, discounted, counts.filter(c => c.count > 0))
}

test "mapping agrees with the model" (world: World, draft: Draft, groups: [Part; 6], seed: u32?) {
  used = Set.of(groups[..world.size]).keys()
  coarse = World { size: used.size, is_wide: false }
  group_of = world.parts().map(part => used.find(groups[part]) else panic("each group is used"))

  expect_same(
    coarse,
    world.evidence(draft).coarsened(coarse.frame(seed), member => 100 * group_of[member / 100]),
    draft.counts(world.size).map(vote => {
      touched = coarse.parts().filter(group => vote.set.any(part => group_of[part] == group))
      Count { set: touched, count: vote.count }
    }),
  )

  expect_same(
    world,
    coarse.evidence(draft).refined(world.frame(seed), member => 100 * group_of[member / 100]),
    draft.counts(coarse.size).map(vote => {
      Count { set: world.parts().filter(part => vote.set.has(group_of[part])), count: vote.count }
    }),
  )
}

// Generated sources are seldom in complete conflict, and these often are.
test "every rule agrees with the model on three sources that are each sure of a set" {
  world = World { size: 4, is_wide: false }
  sure = [
    one_vote_for(0, 0),
    one_vote_for(0, 1),
    one_vote_for(0, 2),
    one_vote_for(1, 1),
    one_vote_for(1, 2),
    one_vote_for(2, 2),
  ]
  is_shuffled = each(false, true)
  for a in sure {
    for b in sure {
      for c in sure {
        drafts = if is_shuffled { [a.shuffled(1), b.shuffled(2), c.shuffled(3)] } else { [a, b, c] }
        for rule in Rule.all { expect_as_modeled(world, drafts, rule) }
      }
    }
  }
}

fn one_vote_for(one: Part, two: Part) -> Draft {
  first = Vote { one, others: [two], count: 1 }
  Draft { first, second: none, third: none, fourth: none, doubt: none, shuffle: none }
}

fn Draft.shuffled(self, seed: u32) -> Draft { Draft { ..self, shuffle: seed } }

// Votes for four different single parts. A generated source seldom has enough of those for its
// shares to be looked up.
data Table { start: Part, counts: [VoteCount; 4], doubt: VoteCount?, shuffle: u32? }

fn Table.draft(self) -> Draft {
  votes = List.filled_by(4, n => Vote { one: (@start + n) % 6, others: [], count: @counts[n] })
  Draft {
    first: votes[0],
    second: votes[1],
    third: votes[2],
    fourth: votes[3],
    doubt: @doubt,
    shuffle: @shuffle,
  }
}

test "tables agree with the model, beside any other source" (a: Table, b: Table, other: Draft) {
  world = World { size: 6, is_wide: false }
  mixes: List<List<Draft>> = [[a.draft(), b.draft()], [other, a.draft(), b.draft()]]
  for drafts in mixes {
    expect_limit_as_modeled(world, drafts)
    for rule in Rule.all { expect_as_modeled(world, drafts, rule) }
  }
}

// The model's frames are too small for one set to dwarf another, which takes another route.
test "unions get the same weights when one part is split into 30,000" (drafts: [Draft; 3]) {
  world = World { size: 6, is_wide: false }
  sources = drafts.map(draft => world.evidence(draft))
  fine = numbers(30_005)
  split = sources.map(source => source.refined(fine, n => 100 * min(n, 5)))
  for rule in [Rule.dubois_prade, Rule.disjunctive] {
    expect combine(split, rule) == combine(sources, rule).refined(fine, n => 100 * min(n, 5))
  }
}
