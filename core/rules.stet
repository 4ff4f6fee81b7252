// The rules that combine bodies of evidence.
//
// Think of each source as picking one of its sets at random, by weight and independently of the
// others. The sources clash when the picked sets have nothing in common.

part proofs/rules

import ./bodies { Body, allows, fits }
import ./exact
import ./fraction { Fraction, total_of }
import ./limit { Limit }
import ./pairing { BothOutcomes, Clash, FinalOutcome, Intersection, Outcomes, Union }
import ./problem { Problem }
import ./subset { Subset, same_members }
import ./tally { Tally, sum_of, sum_on_one_key, weighed_product }
import ./weight { Weight }

pub type Rule =
  // Keeps what the sets have in common. Clashes are discarded, and the rest is scaled up.
  | dempster
  // The same, except that a clash's weight goes to the whole frame, as ignorance.
  | yager
  // The same, except that a clash's weight goes to the union of the sets that clashed.
  | dubois_prade
  // Always keeps the union, for when at least one source is right, but you don't know which.
  | disjunctive
  // Gives each set the mean of the weights that the sources gave it.
  | average

pub data Combined { body: Body, conflict: Weight, discarded: Weight }

// The limit applies to the sets that are kept after each source.
pub fn combine(whole: Subset, sources: [Body], rule: Rule, limit: Limit) -> Combined fails Problem {
  proved require sources.size > 0 and every source in sources { source.whole == whole }
  claim if rule == :dempster and are_in_complete_conflict(sources) {
    fails :complete_conflict
  } else if fails problem {
    limit.explains(problem)
  }

  claim if succeeds {
    result.body.whole == whole
      and result.conflict.is_fraction(clashes(whole, sources), all_picks(sources))
      and result.discarded.is_fraction(discards(whole, sources, rule), all_picks(sources))
      and is_by_rule(result.body, whole, sources, rule)
  }

  claim if succeeds {
    result.discarded.is_at_most(result.conflict) and not result.discarded.is_one()
  }

  // This takes one pass over the sources, so it comes before any work that could be too much.
  if rule == :dempster and allowed_by_all(whole, sources).is_empty() { fail :complete_conflict }

  (conflict, tally) = match rule {
    :dempster | :yager => conflict_and_agreement(whole, sources, rule, limit)
    :dubois_prade =>
      (conflict_among(whole, sources, limit), intersections_or_unions(whole, sources, limit))
    :disjunctive => (conflict_among(whole, sources, limit), unions(whole, sources, limit))
    :average => (conflict_among(whole, sources, limit), sum_of_weights(whole, sources, limit))
  }

  body = Body.in_proportion(whole, tally)
  proof same_portions(tally, body, whole, sources, rule)
  discarded = if rule == :dempster { conflict } else { Weight.zero() }
  Combined { body, conflict, discarded }
}

// Dempster's rule and Yager's tally every intersection anyway, so that gives their conflict too.
fn conflict_and_agreement(
  whole: Subset,
  sources: [Body],
  rule: Rule,
  limit: Limit,
) -> (Weight, Tally<Subset>) fails Problem {
  proved require sources.size > 0 and every source in sources { source.whole == whole }
  proved require rule == :yager or rule == :dempster and not are_in_complete_conflict(sources)
  claim if fails problem { limit.explains(problem) }
  claim if succeeds {
    is_conflict_among(result.0, whole, sources)
      and result.1.sum() > 0
      and fits(result.1, whole)
      and every set: Subset {
        set.is_empty() or result.1.portion(set).equals(weight_by_rule(whole, sources, rule, set))
      }
  }

  var common = intersections(whole, sources, limit)
  conflict = common.weight_of(Subset.empty())
  clashed = common.remove(Subset.empty())
  prove (any n: Int { allows(common, n) }) == any n: Int { all_allow(sources, n) }
  prove every set, _ in common.shares { not set.is_empty() }
  proof shares_allow_something(common)
  prove (common.sum() == 0) == are_in_complete_conflict(sources)

  if rule == :yager { common.add(whole, clashed) }
  (conflict, common)
}

fn allowed_by_all(whole: Subset, sources: [Body]) -> Subset {
  proved require sources.size > 0 and every source in sources { source.whole == whole }
  claim every n: Int { result.has(n) == all_allow(sources, n) }

  var open = copy whole
  for at, source in sources {
    invariant every n: Int {
      open.has(n) == (whole.has(n) and all_allow(sources[..at], n))
    }

    open = open.intersection(source.allowed())
  }

  open
}

// Tallies every pick by what its sets have in common. The clashes are under the empty set.
fn intersections(whole: Subset, sources: [Body], limit: Limit) -> Tally<Subset> fails Problem {
  proved require every source in sources { source.whole == whole }
  claim if fails problem { limit.explains(problem) }
  claim if succeeds {
    result.sum() == all_picks(sources)
      and (every set, _ in result.shares { set.is_within(whole) })
      and (every target: Subset {
        result.on(target) == picks_that_leave(whole, sources, target)
      })
      and every n: Int {
        allows(result, n) == (whole.has(n) and all_allow(sources, n))
      }
  }

  // The frame is counted as the first step, so that putting ignorance first changes nothing.
  _ = limit.after(whole.size_in(whole))
  var common = Tally.of_one(whole)
  for at, source in sources {
    invariant common.sum() == all_picks(sources[..at])
    invariant every set, _ in common.shares { set.is_within(whole) }
    invariant every n: Int {
      allows(common, n) == (whole.has(n) and all_allow(sources[..at], n))
    }

    invariant every target: Subset {
      common.weighed(set => picks_that_leave(set, sources[at..], target))
        == picks_that_leave(whole, sources, target)
    }

    spec before = common
    spec later = sources[at + 1..]
    proof pairing.intersection_only_asks_for_overlap()
    common = pairing.by_overlap<Intersection>(common, source, limit)
    prove every target: Subset {
      common.weighed(set => picks_that_leave(set, later, target))
        == before.weighed(set => picks_that_leave(set, sources[at..], target))
    } by {
      next_intersection(before, common, sources[at..], later, target)
    }
  }

  prove every target: Subset {
    common.on(target) == picks_that_leave(whole, sources, target)
  } by {
    no_pick_left(common, sources[sources.size..], target)
  }

  common
}

// Finds just the conflict, which takes far fewer sets than keeping every intersection would.
pub fn conflict_among(whole: Subset, sources: [Body], limit: Limit) -> Weight fails Problem {
  proved require sources.size > 0 and every source in sources { source.whole == whole }
  claim if fails problem { limit.explains(problem) }
  claim if succeeds { is_conflict_among(result, whole, sources) }

  last = sources.size - 1
  spec nothing = Subset.empty()
  undisputed = undisputed_after_each(whole, sources)
  var common = Tally.of_one(whole)
  for at, source in sources[..last] {
    invariant common.sum() == all_picks(sources[..at])
    invariant common.weighed(set => picks_that_leave(set, sources[at..], nothing))
      == clashes(whole, sources)
    invariant can_agree(common, sources[at..]) == can_last(whole, sources)

    spec before = common
    proof pairing.intersection_only_asks_for_overlap()
    common = pairing.by_overlap<Intersection>(common, source, limit)
    spec cut = common
    proof {
      next_intersection(before, cut, sources[at..], sources[at + 1..], nothing)
      next_agreement(before, cut, sources[at..], sources[at + 1..])
    }

    // A pick that has a possibility which no later source disputes can't clash, whatever else it
    // has.
    safe = undisputed[at]
    common = common.merged(set => set.overlaps(safe), safe)
    proof merging_keeps_clashes(cut, common, safe, sources[at + 1..], nothing)
  }

  by_clash = pairing.by_overlap<Clash>(common, sources[last], limit)
  proof {
    only_the_frame_can_last(whole, sources)
    last_clashes(common, by_clash, sources[last..])
    last_agreement(common, by_clash, sources[last..])
  }

  by_clash.weight_of(true)
}

// Returns, for each source, the possibilities that are in every set of every later one.
fn undisputed_after_each(whole: Subset, sources: [Body]) -> List<Subset> {
  claim result.size == sources.size
  claim every at, safe in result { is_undisputed(safe, sources[at + 1..]) }

  var after_each = List.filled(sources.size, Subset.empty()), safe = copy whole
  for at, source in reverse sources {
    invariant is_undisputed(safe, sources[at..])
    invariant every done in at..sources.size {
      is_undisputed(after_each[done], sources[done + 1..])
    }

    after_each[at] = safe
    for set, _ in source.tally.shares {
      invariant is_undisputed(safe, sources[at + 1..])
      invariant every done, _ in source.tally.shares { _rest.has(done) or safe.is_within(done) }

      safe = safe.intersection(set)
    }
  }

  after_each
}

fn unions(whole: Subset, sources: [Body], limit: Limit) -> Tally<Subset> fails Problem {
  proved require sources.size > 0 and every source in sources { source.whole == whole }
  claim if fails problem { limit.explains(problem) }
  claim if succeeds {
    result.sum() == all_picks(sources) and fits(result, whole) and every target: Subset {
      result.on(target) == picks_that_span(Subset.empty(), sources, target)
    }
  }

  var either = Tally.of_one(Subset.empty())
  for at, source in sources {
    invariant either.sum() == all_picks(sources[..at])
    invariant every set, _ in either.shares {
      set.is_within(whole) and (at == 0 or not set.is_empty())
    }

    invariant every target: Subset {
      either.weighed(set => picks_that_span(set, sources[at..], target))
        == picks_that_span(Subset.empty(), sources, target)
    }

    spec before = either
    proof pairing.trimming_keeps_unions()
    either = pairing.by_trimming<Union, Subset>(either, source, limit)
    proof next_union(before, either, sources[at..], sources[at + 1..])
  }

  proof last_union(either, sources[sources.size..])
  either
}

fn intersections_or_unions(whole: Subset, sources: [Body], limit: Limit) -> Tally<Subset>
    fails Problem {
  proved require sources.size > 0 and every source in sources { source.whole == whole }
  claim if fails problem { limit.explains(problem) }
  claim if succeeds {
    result.sum() == all_picks(sources) and fits(result, whole) and every target: Subset {
      result.on(target) == picks_that_leave_or_span(whole, Subset.empty(), sources, target)
    }
  }

  last = sources.size - 1
  proof pairing.trimming_keeps_outcomes()
  var picks = Tally.of_one(Outcomes { common: whole, either: Subset.empty() })
  for at, source in sources[..last] {
    invariant picks.sum() == all_picks(sources[..at])
    invariant every pick, _ in picks.shares {
      pick.common.is_within(whole) and pick.either.is_within(whole)
    }

    invariant every target: Subset {
      picks.weighed(
        pick => picks_that_leave_or_span(pick.common, pick.either, sources[at..], target)
      ) == picks_that_leave_or_span(whole, Subset.empty(), sources, target)
    }

    spec before = picks
    picks = pairing.by_trimming<BothOutcomes, Outcomes>(picks, source, limit)
    proof next_outcomes(before, picks, sources[at..], sources[at + 1..])
  }

  proof last_outcomes(picks, sources[last..])
  pairing.by_trimming<FinalOutcome, Outcomes>(picks, sources[last], limit)
}

fn sum_of_weights(whole: Subset, sources: [Body], limit: Limit) -> Tally<Subset> fails Problem {
  proved require sources.size > 0 and every source in sources { source.whole == whole }
  claim if fails problem { limit.explains(problem) }
  claim if succeeds {
    result.sum() > 0
      and fits(result, whole)
      and every set: Subset { result.portion(set).equals(mean_weight(sources, set)) }
  }

  var denominator = exact.one()
  for source in sources {
    denominator = exact.common_multiple(denominator, source.total)
  }

  var sum = Tally<Subset>()
  for at, source in sources {
    invariant sum.sum() == at * denominator.value() and fits(sum, whole)
    invariant every done in sources[..at] {
      factor_of(done, denominator.value()) * done.total.value() == denominator.value()
    }

    invariant every k: Subset {
      sum.on(k)
        == sources[..at].sum(done => done.tally.on(k) * factor_of(done, denominator.value()))
    }

    spec before = sum
    scale = exact.cancel(denominator, source.total)
    prove scale.value() == factor_of(source, denominator.value())
    for set, share in source.tally.shares {
      invariant sum.sum()
        == at * denominator.value()
          + (source.total.value() - sum_of(_rest.entry_list())) * scale.value()
      invariant fits(sum, whole)
      invariant every k: Subset {
        sum.on(k)
          == before.on(k) + if _rest.has(k) { 0 } else { source.tally.on(k) * scale.value() }
      }

      sum.add(set, share.mul(scale))
    }
  }

  _ = limit.after(bodies.size_of(sum, whole))
  proof mean_as_shares(sources, sum, denominator.value())
  sum
}

// The claims above use these definitions. A pick counts for the product of its sets' shares.

pub spec fn all_picks(sources: [Body]) -> Int {
  claim result > 0

  last = sources.last() else return 1
  all_picks(sources[..sources.size - 1]) * last.total.value()
}

// Counts the picks that cut `start` down to exactly `target`.
pub spec fn picks_that_leave(start: Subset, sources: [Body], target: Subset) -> Int {
  first = sources.first() else return if start == target { 1 } else { 0 }
  first.tally.shares.entry_list().sum(entry => {
    entry.value.value() * picks_that_leave(start.intersection(entry.key), sources[1..], target)
  })
}

// Counts the picks that widen `start` to exactly `target`.
pub spec fn picks_that_span(start: Subset, sources: [Body], target: Subset) -> Int {
  first = sources.first() else return if start == target { 1 } else { 0 }
  first.tally.shares.entry_list().sum(entry => {
    entry.value.value() * picks_that_span(start.union(entry.key), sources[1..], target)
  })
}

// Counts the picks that cut `common` down to `target`, or that clash and widen `either` to it.
pub spec fn picks_that_leave_or_span(
  common: Subset,
  either: Subset,
  sources: [Body],
  target: Subset,
) -> Int {
  first = sources.first() else {
    receiver = if common.is_empty() { either } else { common }
    return if receiver == target { 1 } else { 0 }
  }

  first.tally.shares.entry_list().sum(entry => {
    entry.value.value() * picks_that_leave_or_span(
      common.intersection(entry.key),
      either.union(entry.key),
      sources[1..],
      target,
    )
  })
}

pub spec fn mean_weight(sources: [Body], set: Subset) -> Fraction {
  total_of(sources.map(source => source.weight(set))).divided_by(sources.size)
}

pub spec fn clashes(whole: Subset, sources: [Body]) -> Int {
  picks_that_leave(whole, sources, Subset.empty())
}

spec fn is_conflict_among(conflict: Weight, whole: Subset, sources: [Body]) -> Bool {
  conflict.is_fraction(clashes(whole, sources), all_picks(sources))
    and conflict.is_one() == are_in_complete_conflict(sources)
}

pub spec fn discards(whole: Subset, sources: [Body], rule: Rule) -> Int {
  if rule == :dempster { clashes(whole, sources) } else { 0 }
}

// The weight that a rule gives to a set that isn't empty.
pub spec fn weight_by_rule(whole: Subset, sources: [Body], rule: Rule, set: Subset) -> Fraction {
  picks = all_picks(sources)
  agreed = picks_that_leave(whole, sources, set)
  clashed = clashes(whole, sources)
  match rule {
    :dempster => Fraction { part: agreed, whole: picks - clashed }
    :yager => Fraction { part: agreed + if set == whole { clashed } else { 0 }, whole: picks }
    :dubois_prade => Fraction {
      part: picks_that_leave_or_span(whole, Subset.empty(), sources, set),
      whole: picks,
    }
    :disjunctive => Fraction { part: picks_that_span(Subset.empty(), sources, set), whole: picks }
    :average => mean_weight(sources, set)
  }
}

pub spec fn is_by_rule(body: Body, whole: Subset, sources: [Body], rule: Rule) -> Bool {
  every set: Subset {
    set.is_empty() or body.weight(set).equals(weight_by_rule(whole, sources, rule, set))
  }
}

spec fn is_undisputed(safe: Subset, sources: [Body]) -> Bool {
  every source in sources {
    every set, _ in source.tally.shares { safe.is_within(set) }
  }
}

// Whether some pick leaves something of this set.
spec fn can_last(set: Subset, sources: [Body]) -> Bool {
  any n: Int { set.has(n) and all_allow(sources, n) }
}

spec fn can_agree(common: Tally<Subset>, sources: [Body]) -> Bool {
  any set, _ in common.shares { can_last(set, sources) }
}

// Whether every possibility is ruled out by some source.
pub spec fn are_in_complete_conflict(sources: [Body]) -> Bool {
  not any position: Int { all_allow(sources, position) }
}

// Whether every source gives this possibility some plausibility.
pub spec fn all_allow(sources: [Body], position: Int) -> Bool {
  every source in sources { allows(source.tally, position) }
}
