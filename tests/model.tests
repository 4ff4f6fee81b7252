// Compares the package with the textbook definitions, worked out by listing every way to pick one
// vote from each source. The model counts in Ints, and shares no code with the package.

import evidence { Evidence, Rule, Weight, combine }

import ./samples { Draft, Fault, Vote, every_claim }

data Count { set: List<Fault>, count: Int }

fn every_pick(drafts: [Draft]) -> List<List<Vote>> {
  var picks: List<List<Vote>> = [[]]
  for draft in drafts {
    picks = picks.flat_map(pick => draft.votes().map(vote => pick + [vote]))
  }

  picks
}

fn ways(pick: [Vote]) -> Int {
  var product = 1
  for vote in pick { product *= vote.count }
  product
}

fn in_all(pick: [Vote]) -> List<Fault> {
  Fault.all.filter(fault => pick.all(vote => vote.set().has(fault)))
}

fn in_any(pick: [Vote]) -> List<Fault> {
  Fault.all.filter(fault => pick.any(vote => vote.set().has(fault)))
}

// The sets that each get the pick's count under a rule.
fn receivers(pick: [Vote], rule: Rule) -> List<List<Fault>> {
  is_clash = in_all(pick).is_empty()
  match rule {
    :dempster => if is_clash { [] } else { [in_all(pick)] }
    :yager => [if is_clash { copy Fault.all } else { in_all(pick) }]
    :dubois_prade => [if is_clash { in_any(pick) } else { in_all(pick) }]
    :disjunctive => [in_any(pick)]
    :average => pick.map(vote => vote.set())
  }
}

fn fraction(counts: [Count], is_counted: fn([Fault]) -> Bool) -> Weight {
  Weight.ratio(counts.filter(c => is_counted(c.set)).sum(c => c.count), counts.sum(c => c.count))
}

fn expect_same(actual: Evidence<Fault>, counts: [Count]) {
  for asked in every_claim() {
    answer = actual.assess(asked)
    expect actual.weight_on(asked) == fraction(counts, set => set == asked)
    expect answer.support == fraction(counts, set => set.all(fault => asked.has(fault)))
    expect answer.plausibility == fraction(counts, set => set.any(fault => asked.has(fault)))
  }
}

fn expect_as_modeled(drafts: [Draft], rule: Rule) {
  sources = drafts.map(draft => draft.evidence())
  picks = every_pick(drafts)
  counts =
    picks.flat_map(pick => receivers(pick, rule).map(set => Count { set, count: ways(pick) }))
  if counts.is_empty() {
    expect combine(sources, rule) fails :complete_conflict
    return
  }

  combined = combine(sources, rule)
  expect_same(combined, counts)

  conflict = fraction(
    picks.map(pick => Count { set: in_all(pick), count: ways(pick) }),
    set => set.is_empty(),
  )
  expect combined.assess([:pump]).conflict == conflict
  expect combined.discarded == if rule == :dempster { conflict } else { Weight.zero() }
  expect combine(sources.reversed(), rule) == combined
}

test "every rule agrees with the model" (a: Draft, b: Draft?, c: Draft?, d: Draft?) {
  for rule in Rule.all {
    expect_as_modeled([some(a), b, c, d].filter_map(draft => draft), rule)
  }
}

// Generated sources are seldom in complete conflict, and these often are.
test "every rule agrees with the model on three sources that are each sure of a set" {
  three: List<Fault> = [:pump, :valve, :wiring]
  sure =
    three.flat_map(one => three.filter(two => Int(one) <= Int(two)).map(two => sure_of(one, two)))
  for a in sure {
    for b in sure {
      for c in sure {
        for rule in Rule.all { expect_as_modeled([a, b, c], rule) }
      }
    }
  }
}

fn sure_of(one: Fault, two: Fault) -> Draft {
  Draft { first: Vote { one, two, three: none, count: 1 }, second: none, third: none, fourth: none }
}
