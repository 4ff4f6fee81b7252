// The rules that combine bodies of evidence.
//
// Think of each source as picking one of its sets at random, by weight and independently of the
// others. The sources clash when the picked sets have nothing in common.

import ./bodies { Body, fits }
import ./exact
import ./problem { Problem }
import ./subset { Subset }
import ./tally { Tally, sum_of }
import ./weight { Weight, share_of }

pub type Rule =
  // Keeps what the sets have in common. Clashes are discarded, and the rest is scaled up.
  | dempster
  // The same, except that a clash's weight goes to the whole frame, as ignorance.
  | yager
  // The same, except that a clash's weight goes to the union of the sets that clashed.
  | dubois_prade
  // Always keeps the union, for when at least one source is right, but you don't know which.
  | disjunctive
  // Gives each set the mean of the weights that the sources gave it.
  | average

pub data Combined { body: Body, conflict: Weight, discarded: Weight }

pub fn combine(whole: Subset, sources: [Body], rule: Rule) -> Combined fails Problem {
  proved require sources.size > 0 and every source in sources { source.whole == whole }
  claim if succeeds { result.body.whole == whole }

  var common = intersections(whole, sources)
  total = common.total()
  clashes = common.remove(Subset.empty())
  conflict = share_of(clashes, total)
  if rule == :dempster and conflict.is_one() { fail :complete_conflict }

  tally = match rule {
    :dempster => common
    :yager => {
      common.add(whole, clashes)
      common
    }
    :dubois_prade => intersections_or_unions(whole, sources)
    :disjunctive => unions(sources)
    :average => sum_of_weights(sources)
  }

  discarded = if rule == :dempster { conflict } else { Weight.zero() }
  Combined { body: Body.in_proportion(whole, tally), conflict, discarded }
}

// Tallies every pick by what its sets have in common. The clashes are under the empty set.
fn intersections(whole: Subset, sources: [Body]) -> Tally<Subset> {
  claim result.sum() > 0 and every set, _ in result.shares { set.is_within(whole) }

  var common = Tally.of_one(whole)
  for source in sources {
    invariant common.sum() > 0 and every set, _ in common.shares { set.is_within(whole) }

    common = common.times(source.tally, (a, b) => a.intersection(b))
  }

  common
}

fn unions(sources: [Body]) -> Tally<Subset> {
  proved require sources.size > 0 and every source in sources { source.whole == sources[0].whole }
  claim result.sum() > 0 and fits(result, sources[0].whole)

  var either = Tally.of_one(Subset.empty())
  for at, source in sources {
    invariant either.sum() > 0
    invariant every set, _ in either.shares {
      set.is_within(sources[0].whole) and (at == 0 or not set.is_empty())
    }

    either = either.times(source.tally, (a, b) => a.union(b))
  }

  either
}

// Whether a pick clashes isn't known until the last source, so both outcomes are kept till then.
data Outcomes { common: Subset, either: Subset }

fn Outcomes.after(self, set: Subset) -> Outcomes {
  Outcomes { common: @common.intersection(set), either: @either.union(set) }
}

fn intersections_or_unions(whole: Subset, sources: [Body]) -> Tally<Subset> {
  proved require sources.size > 0 and every source in sources { source.whole == whole }
  claim result.sum() > 0 and fits(result, whole)

  var picks = Tally.of_one(Outcomes { common: whole, either: Subset.empty() })
  for at, source in sources {
    invariant picks.sum() > 0
    invariant every pick, _ in picks.shares {
      pick.common.is_within(whole)
        and pick.either.is_within(whole)
        and (at == 0 or not pick.either.is_empty())
    }

    picks = picks.times(source.tally, (pick, set) => pick.after(set))
  }

  picks.regrouped(pick => if pick.common.is_empty() { pick.either } else { pick.common })
}

fn sum_of_weights(sources: [Body]) -> Tally<Subset> {
  proved require sources.size > 0 and every source in sources { source.whole == sources[0].whole }
  claim result.sum() > 0 and fits(result, sources[0].whole)

  var denominator = exact.one()
  for source in sources {
    denominator = exact.common_multiple(denominator, source.total)
  }

  var sum = Tally<Subset>()
  for at, source in sources {
    invariant sum.sum() == at * denominator.value() and fits(sum, sources[0].whole)

    scale = exact.cancel(denominator, source.total)
    for set, share in source.tally.shares {
      invariant sum.sum()
        == at * denominator.value()
          + (source.total.value() - sum_of(_rest.entry_list())) * scale.value()
      invariant fits(sum, sources[0].whole)

      sum.add(set, share.mul(scale))
    }
  }

  sum
}
