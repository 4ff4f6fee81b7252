// Lemmas about counting picks.

part of rules

proof fn first_pick(start: Subset, sources: [Body], later: [Body], target: Subset) {
  require sources.size > 0, identical(later, sources[1..])
  claim picks_that_leave(start, sources, target)
    == sources[0].tally.weighed(set => picks_that_leave(start.intersection(set), later, target))
}

proof fn no_pick_left(common: Tally<Subset>, sources: [Body], target: Subset) {
  require sources.is_empty()
  claim common.weighed(set => picks_that_leave(set, sources, target)) == common.on(target)
}

// A set that has an undisputed possibility keeps it, whatever is picked.
proof fn never_clashes(set: Subset, safe: Subset, sources: [Body], nothing: Subset) {
  require is_undisputed(safe, sources), set.overlaps(safe), nothing.is_empty()
  claim picks_that_leave(set, sources, nothing) == 0 and can_last(set, sources)

  if sources.size > 0 {
    later = sources[1..]
    prove every entry in sources[0].tally.shares.entry_list() {
      picks_that_leave(set.intersection(entry.key), later, nothing) == 0
    } by {
      never_clashes(set.intersection(entry.key), safe, later, nothing)
    }
  }

  prove every n: Int {
    if safe.has(n) {
      every source in sources { allows(source.tally, n) }
    }
  } by {
    prove every source in sources { allows(source.tally, n) } by {
      prove source.tally.shares.entry_list()[0].key.has(n)
    }
  }
}

proof fn merging_keeps_clashes(
  before: Tally<Subset>,
  after: Tally<Subset>,
  safe: Subset,
  sources: [Body],
  nothing: Subset,
) {
  require is_undisputed(safe, sources), nothing.is_empty()
  require every key: Subset {
    after.on(key) == before.sum_where(set => (if set.overlaps(safe) { safe } else { set }) == key)
  }

  require every set, _ in before.shares {
    after.shares.has(if set.overlaps(safe) { safe } else { set })
  }

  require every key, _ in after.shares {
    any set, _ in before.shares {
      key == if set.overlaps(safe) { safe } else { set }
    }
  }

  claim after.weighed(set => picks_that_leave(set, sources, nothing))
    == before.weighed(set => picks_that_leave(set, sources, nothing))
  claim can_agree(after, sources) == can_agree(before, sources)

  prove every set: Subset {
    merged = if set.overlaps(safe) { safe } else { set }
    picks_that_leave(merged, sources, nothing) == picks_that_leave(set, sources, nothing)
      and can_last(merged, sources) == can_last(set, sources)
  } by {
    if set.overlaps(safe) {
      never_clashes(set, safe, sources, nothing)
      never_clashes(safe, safe, sources, nothing)
    }
  }

  tally.weighed_after_merging(
    before,
    after,
    set => if set.overlaps(safe) { safe } else { set },
    set => picks_that_leave(set, sources, nothing),
  )
}

proof fn first_survival(start: Subset, sources: [Body], later: [Body]) {
  require sources.size > 0, identical(later, sources[1..])
  claim can_last(start, sources)
    == any set, _ in sources[0].tally.shares { can_last(start.intersection(set), later) }

  prove every n: Int {
    all_allow(sources, n) == (allows(sources[0].tally, n) and all_allow(later, n))
  }
}

proof fn next_intersection(
  before: Tally<Subset>,
  after: Tally<Subset>,
  sources: [Body],
  later: [Body],
  target: Subset,
) {
  require sources.size > 0, identical(later, sources[1..])
  require after.is_product_of(before, sources[0].tally, (a, b) => Intersection.join(a, b))
  claim after.weighed(set => picks_that_leave(set, later, target))
    == before.weighed(set => picks_that_leave(set, sources, target))

  prove every set: Subset {
    picks_that_leave(set, sources, target)
      == sources[0].tally.weighed(b => picks_that_leave(Intersection.join(set, b), later, target))
  } by {
    first_pick(set, sources, later, target)
  }

  weighed_product(
    before,
    sources[0].tally,
    after,
    (a, b) => Intersection.join(a, b),
    set => picks_that_leave(set, later, target),
  )
}

proof fn next_agreement(
  before: Tally<Subset>,
  after: Tally<Subset>,
  sources: [Body],
  later: [Body],
) {
  require sources.size > 0, identical(later, sources[1..])
  require after.is_product_of(before, sources[0].tally, (a, b) => Intersection.join(a, b))
  claim can_agree(after, later) == can_agree(before, sources)

  prove every a: Subset {
    can_last(a, sources)
      == any b, _ in sources[0].tally.shares { can_last(a.intersection(b), later) }
  } by {
    first_survival(a, sources, later)
  }
}

// With one source left, a pick clashes just if that source's set misses what it has so far.
proof fn last_pick(start: Subset, sources: [Body]) {
  require sources.size == 1
  claim picks_that_leave(start, sources, Subset.empty())
    == sources[0].tally.sum_where(b => Clash.join(start, b) == true)

  prove every b: Subset {
    picks_that_leave(start.intersection(b), sources[1..], Subset.empty())
      == if start.overlaps(b) { 0 } else { 1 }
  } by {
    if not start.overlaps(b) { same_members(start.intersection(b), Subset.empty()) }
  }
}

proof fn last_clashes(before: Tally<Subset>, after: Tally<Bool>, sources: [Body]) {
  require sources.size == 1,
    after.is_product_of(before, sources[0].tally, (a, b) => Clash.join(a, b))
  claim after.on(true) == before.weighed(set => picks_that_leave(set, sources, Subset.empty()))

  prove every a: Subset {
    picks_that_leave(a, sources, Subset.empty())
      == sources[0].tally.sum_where(b => Clash.join(a, b) == true)
  } by {
    last_pick(a, sources)
  }
}

proof fn last_agreement(before: Tally<Subset>, after: Tally<Bool>, sources: [Body]) {
  require sources.size == 1,
    after.is_product_of(before, sources[0].tally, (a, b) => Clash.join(a, b))
  claim (after.on(true) != after.sum()) == can_agree(before, sources)

  sum_on_one_key(after, true)
  prove after.shares.has(false) == can_agree(before, sources)
}

proof fn only_the_frame_can_last(whole: Subset, sources: [Body]) {
  require sources.size > 0, sources[0].whole == whole
  claim can_last(whole, sources) == any n: Int { all_allow(sources, n) }
}

proof fn next_union(before: Tally<Subset>, after: Tally<Subset>, sources: [Body], later: [Body]) {
  require sources.size > 0, identical(later, sources[1..])
  require after.is_product_of(before, sources[0].tally, (a, b) => Union.join(a, b))
  claim every target: Subset {
    after.weighed(set => picks_that_span(set, later, target))
      == before.weighed(set => picks_that_span(set, sources, target))
  } by {
    prove every set: Subset {
      picks_that_span(set, sources, target)
        == sources[0].tally.weighed(b => picks_that_span(Union.join(set, b), later, target))
    } by {
      first_span(set, sources, later, target)
    }

    weighed_product(
      before,
      sources[0].tally,
      after,
      (a, b) => Union.join(a, b),
      set => picks_that_span(set, later, target),
    )
  }
}

proof fn first_span(start: Subset, sources: [Body], later: [Body], target: Subset) {
  require sources.size > 0, identical(later, sources[1..])
  claim picks_that_span(start, sources, target)
    == sources[0].tally.weighed(set => picks_that_span(start.union(set), later, target))
}

proof fn last_union(either: Tally<Subset>, sources: [Body]) {
  require sources.is_empty()
  claim every target: Subset {
    either.weighed(set => picks_that_span(set, sources, target)) == either.on(target)
  }
}

proof fn next_outcomes(
  before: Tally<Outcomes>,
  after: Tally<Outcomes>,
  sources: [Body],
  later: [Body],
) {
  require sources.size > 0, identical(later, sources[1..])
  require after.is_product_of(before, sources[0].tally, (a, b) => BothOutcomes.join(a, b))
  claim every target: Subset {
    after.weighed(pick => picks_that_leave_or_span(pick.common, pick.either, later, target))
      == before.weighed(pick => picks_that_leave_or_span(pick.common, pick.either, sources, target))
  } by {
    prove every pick: Outcomes {
      picks_that_leave_or_span(pick.common, pick.either, sources, target)
        == sources[0].tally.weighed(
          b => picks_that_leave_or_span(
            BothOutcomes.join(pick, b).common,
            BothOutcomes.join(pick, b).either,
            later,
            target,
          )
        )
    } by {
      first_outcomes(pick, sources, later, target)
    }

    weighed_product(
      before,
      sources[0].tally,
      after,
      (a, b) => BothOutcomes.join(a, b),
      pick => picks_that_leave_or_span(pick.common, pick.either, later, target),
    )
  }
}

proof fn first_outcomes(pick: Outcomes, sources: [Body], later: [Body], target: Subset) {
  require sources.size > 0, identical(later, sources[1..])
  claim picks_that_leave_or_span(pick.common, pick.either, sources, target)
    == sources[0].tally.weighed(
      b => picks_that_leave_or_span(
        BothOutcomes.join(pick, b).common,
        BothOutcomes.join(pick, b).either,
        later,
        target,
      )
    )
}

proof fn last_outcomes(picks: Tally<Outcomes>, sources: [Body]) {
  require sources.size == 1
  claim every target: Subset {
    picks.weighed(pick => picks_that_leave_or_span(pick.common, pick.either, sources, target))
      == picks.weighed(
        pick => sources[0].tally.sum_where(set => FinalOutcome.join(pick, set) == target)
      )
  } by {
    prove every pick: Outcomes {
      picks_that_leave_or_span(pick.common, pick.either, sources, target)
        == sources[0].tally.sum_where(set => FinalOutcome.join(pick, set) == target)
    } by {
      last_outcome(pick, sources, target)
    }
  }
}

proof fn last_outcome(pick: Outcomes, sources: [Body], target: Subset) {
  require sources.size == 1
  claim picks_that_leave_or_span(pick.common, pick.either, sources, target)
    == sources[0].tally.sum_where(set => FinalOutcome.join(pick, set) == target)

  prove every set: Subset {
    picks_that_leave_or_span(
      pick.common.intersection(set),
      pick.either.union(set),
      sources[1..],
      target,
    ) == if FinalOutcome.join(pick, set) == target { 1 } else { 0 }
  }
}

// What the shares are multiplied by to put them over `denominator`, a multiple of their total.
spec fn factor_of(source: Body, denominator: Int) -> Int { denominator / source.total.value() }

proof fn mean_as_shares(sources: [Body], sum: Tally<Subset>, denominator: Int) {
  require sources.size > 0, denominator > 0, sum.sum() == sources.size * denominator
  require every source in sources {
    factor_of(source, denominator) * source.total.value() == denominator
  }

  require every set: Subset {
    sum.on(set) == sources.sum(source => source.tally.on(set) * factor_of(source, denominator))
  }

  claim every set: Subset { sum.portion(set).equals(mean_weight(sources, set)) } by {
    weights = sources.map(source => source.weight(set))
    parts = sources.map(source => source.tally.on(set) * factor_of(source, denominator))
    fraction.total_over_one_denominator(weights, parts, denominator)
    fraction.divided_alike(
      Fraction { part: sum.on(set), whole: denominator },
      total_of(weights),
      sources.size,
    )
  }
}

proof fn same_portions(
  tally: Tally<Subset>,
  body: Body,
  whole: Subset,
  sources: [Body],
  rule: Rule,
) {
  require every set: Subset { body.has_weight(set, tally.on(set), tally.sum()) }
  require every set: Subset {
    if not set.is_empty() {
      tally.portion(set).equals(weight_by_rule(whole, sources, rule, set))
    }
  }

  claim is_by_rule(body, whole, sources, rule)
}

proof fn shares_allow_something(tally: Tally<Subset>) {
  require every set, _ in tally.shares { not set.is_empty() }
  claim (tally.sum() > 0) == any position: Int { allows(tally, position) }

  // Any member of the first set will do.
  if tally.shares.entry_list().first() is some(entry) {
    prove not entry.key.is_empty() and tally.sum() > 0
    prove every position: Int {
      if entry.key.has(position) { allows(tally, position) }
    }
  }
}

proof fn ignorance_picks_the_whole(start: Subset, sources: [Body], target: Subset) {
  require sources.size > 0, sources[0].is_ignorance(), start.is_within(sources[0].whole)
  claim picks_that_leave(start, sources, target) == picks_that_leave(start, sources[1..], target)

  same_members(start.intersection(sources[0].whole), start)
}

proof fn picks_with_ignorance(known: Body, sources: [Body], target: Subset) {
  require is_beside_ignorance(known, sources)
  claim picks_that_leave(known.whole, sources, target) == known.tally.on(target)

  is_known_first = identical(sources[0], known) and sources[1].is_ignorance()
  from_known = if is_known_first { sources } else { sources[1..] }
  if not is_known_first { ignorance_picks_the_whole(known.whole, sources, target) }
  later = from_known[1..]
  first_pick(known.whole, from_known, later, target)
  prove every entry in known.tally.shares.entry_list() {
    picks_that_leave(known.whole.intersection(entry.key), later, target)
      == if entry.key == target { 1 } else { 0 }
  } by {
    same_members(known.whole.intersection(entry.key), entry.key)
    if is_known_first { ignorance_picks_the_whole(entry.key, later, target) }
  }

  sum_on_one_key(known.tally, target)
}

// Whether the sources are this body and total ignorance, in either order.
pub spec fn is_beside_ignorance(known: Body, sources: [Body]) -> Bool {
  sources.size == 2
    and sources[0].whole == sources[1].whole
    and (identical(sources[0], known) and sources[1].is_ignorance()
      or sources[0].is_ignorance() and identical(sources[1], known))
}

pub proof fn ignorance_is_neutral(known: Body, sources: [Body]) {
  require is_beside_ignorance(known, sources)
  claim not are_in_complete_conflict(sources) and clashes(known.whole, sources) == 0
  claim all_picks(sources) == known.total.value()
  claim every set: Subset {
    picks_that_leave(known.whole, sources, set) == known.tally.on(set)
  } by {
    picks_with_ignorance(known, sources, set)
  }

  shares_allow_something(known.tally)
}

pub proof fn one_source_agrees(sources: [Body]) {
  require sources.size == 1
  claim not are_in_complete_conflict(sources)
}
