// A body of evidence, which the literature also calls a mass function, over a frame's positions.

part proofs/bodies

import big { Nat }

import ./exact
import ./fraction { Fraction, equals_in_turn, total_of, total_over_one_denominator }
import ./problem { Problem }
import ./subset { Gathering, Subset, lists, same_members }
import ./tally { Tally, moved_sum, no_more_in_all, sum_of, sum_on_one_key, weigh }
import ./weight { Weight, share_of }

// A set's weight is its share divided by `total`. With one denominator for all of them, combining
// takes only whole numbers. The shares have no common factor, so `==` compares weights.
pub type Body {
  pub readonly whole: Subset,
  pub readonly tally: Tally<Subset>,
  pub readonly total: Nat,
}
  // The weights total exactly one, and all of it is on sets of the frame's possibilities.
  claim @total.value() == @tally.sum() and @total.value() > 0
  claim not @whole.is_empty() and fits(@tally, @whole)

pub Body is Equal

// Gives each set a weight in proportion to its share.
pub fn Body.in_proportion(whole: Subset, tally: Tally<Subset>) -> Body {
  proved require tally.sum() > 0 and not whole.is_empty() and fits(tally, whole)
  claim result.whole == whole
  claim every set: Subset { result.has_weight(set, tally.on(set), tally.sum()) }
  claim every set: Subset { result.tally.shares.has(set) == tally.shares.has(set) }
  claim result.total.value() <= tally.sum()

  var factor = Nat.zero()
  for _, share in tally.shares { factor = factor.gcd(share) }

  var reduced = Tally<Subset>()
  for set, share in tally.shares {
    invariant reduced.sum() * factor.value() == tally.sum() - sum_of(_rest.entry_list())
    invariant every done, _ in reduced.shares { tally.shares.has(done) }
    invariant every k: Subset {
      reduced.on(k) * factor.value() == if _rest.has(k) { 0 } else { tally.on(k) }
    }

    reduced.add(set, exact.cancel(share, factor))
  }

  Body { whole, total: reduced.total(), tally: reduced }
}

pub fn Body.of(whole: Subset, masses: [(Subset, Weight)]) -> Body fails Problem {
  proved require not whole.is_empty() and every (set, _) in masses { set.is_within(whole) }
  claim succeeds
    == ((every (set, weight) in masses { not set.is_empty() or weight.is_zero() })
      and total_of(masses.map(((_, weight)) => Fraction.of(weight))).is_one())

  claim if succeeds {
    result.whole == whole and every set: Subset { result.weight(set).equals(given_to(set, masses)) }
  }

  var denominator = exact.one()
  for (_, weight) in masses {
    denominator = exact.common_multiple(denominator, weight.denominator)
  }

  var tally = Tally<Subset>()
  spec scale = denominator.value()
  for at, (set, weight) in masses {
    invariant every (done, given) in masses[..at] {
      (not done.is_empty() or given.is_zero()) and given.is_fraction(share_in(given, scale), scale)
    }

    invariant tally.sum() == masses[..at].sum(((_, given)) => share_in(given, scale))
    invariant every k: Subset {
      tally.on(k)
        == masses[..at].sum(((done, given)) => if done == k { share_in(given, scale) } else { 0 })
    }

    if set.is_empty() and not weight.is_zero() { fail :weight_on_nothing }
    tally.add(set, weight.numerator.mul(exact.cancel(denominator, weight.denominator)))
  }

  proof total_as_shares(masses, scale)

  // Scaling a wrong total up or down would hide a mistyped or forgotten weight.
  total = tally.total()
  if total.compare(denominator) > 0 { fail :total_above_one }
  if total.compare(denominator) < 0 { fail :total_below_one(share_of(total, denominator)) }
  body = Body.in_proportion(whole, tally)
  prove every set: Subset { body.weight(set).equals(given_to(set, masses)) } by {
    given_as_shares(set, masses, scale)
    equals_in_turn(
      body.weight(set),
      Fraction { part: tally.on(set), whole: scale },
      given_to(set, masses),
    )
  }

  body
}

pub fn Body.ignorance(whole: Subset) -> Body {
  proved require not whole.is_empty()
  claim result.whole == whole and result.is_ignorance()

  Body { whole, tally: Tally.of_one(whole), total: exact.one() }
}

pub fn Body.weight_on(self, target: Subset) -> Weight {
  claim result.is_fraction(@tally.on(target), @total.value())

  share_of(@tally.shares.get(target) else Nat.zero(), @total)
}

pub fn Body.support(self, hypothesis: Subset) -> Weight {
  claim result.is_fraction(@supporting(hypothesis), @total.value())

  share_of(@tally.total_where(set => set.is_within(hypothesis)), @total)
}

pub fn Body.plausibility(self, hypothesis: Subset) -> Weight {
  claim result.is_fraction(@allowing(hypothesis), @total.value())

  share_of(@tally.total_where(set => set.overlaps(hypothesis)), @total)
}

// Returns the possibilities that have any plausibility.
pub fn Body.allowed(self) -> Subset {
  claim every n: Int { result.has(n) == allows(@tally, n) }

  var members = Gathering.new()
  for set, _ in @tally.shares {
    invariant every n: Int {
      members.has(n) == any done, _ in @tally.shares { not _rest.has(done) and done.has(n) }
    }

    members.add(set)
  }

  members.to_set()
}

// Whether all the weight is on the whole frame.
pub fn Body.says_nothing(self) -> Bool {
  claim result == every set, _ in @tally.shares { set == @whole }

  @tally.shares.all((set, _) => set == @whole)
}

// A body holds its frame even if that has no weight, so it never counts for less than that.
pub fn Body.size(self) -> Size { max(size_of(@tally, @whole), @whole.size_in(@whole)) }

pub fn size_of(tally: Tally<Subset>, whole: Subset) -> Size {
  var size: Size = 0
  for set, _ in tally.shares { size += set.size_in(whole) }
  size
}

// Moves this fraction of every set's weight to the whole frame.
pub fn Body.discounted_by(self, rate: Weight) -> Body {
  claim result.whole == @whole and result.is_discounted(self, rate)

  kept = exact.difference(rate.denominator, rate.numerator)
  var tally = Tally<Subset>()
  for set, share in @tally.shares {
    invariant tally.sum() == (@total.value() - sum_of(_rest.entry_list())) * kept.value()
    invariant every done, _ in tally.shares { @tally.shares.has(done) }
    invariant every k: Subset {
      tally.on(k) == if _rest.has(k) { 0 } else { @tally.on(k) * kept.value() }
    }

    tally.add(set, share.mul(kept))
  }

  tally.add(@whole, @total.mul(rate.numerator))
  Body.in_proportion(@whole, tally)
}

// Moves each set's weight to the categories that it touches.
pub fn Body.coarsened(self, coarse: Subset, categories: [Size]) -> Body {
  proved require is_partition(@whole, coarse, categories)
  claim result.whole == coarse and result.is_coarsening_of(self, categories)
  claim result.total.value() <= @total.value()

  var tally = Tally<Subset>()
  for set, share in @tally.shares {
    invariant tally.sum() == @total.value() - sum_of(_rest.entry_list()) and fits(tally, coarse)
    invariant every was, _ in @tally.shares {
      _rest.has(was) or any k, _ in tally.shares { k.is_coarsening_of(was, categories) }
    }

    invariant every k, _ in tally.shares {
      any was, _ in @tally.shares { k.is_coarsening_of(was, categories) }
    }

    invariant every k: Subset {
      tally.on(k) + weigh(_rest.entry_list(), was => if k.is_coarsening_of(was, categories) {
        1
      } else {
        0
      }) == @tally.sum_where(was => k.is_coarsening_of(was, categories))
    }

    touched = coarsened_set(set, @whole, coarse, categories)
    prove every k: Subset { k.is_coarsening_of(set, categories) == (k == touched) } by {
      if k.is_coarsening_of(set, categories) { same_members(k, touched) }
    }

    proof coarsening_fits(set, touched, @whole, coarse, categories)
    tally.add(touched, share)
    prove tally.shares.has(touched) and touched.is_coarsening_of(set, categories)
  }

  Body.in_proportion(coarse, tally)
}

// Most sources put weight on the whole frame, and there's no need to go through its members.
pub fn coarsened_set(set: Subset, fine: Subset, coarse: Subset, categories: [Size]) -> Subset {
  proved require is_partition(fine, coarse, categories)
  claim result.is_coarsening_of(set, categories)
  claim every n: Int {
    if set.has(n) { n < categories.size and result.has(categories[n]) }
  }

  if set == fine { coarse } else { set.coarsened(categories) }
}

// Moves each set's weight to all the members of its categories, as one set.
pub fn Body.refined(self, fine: Subset, categories: [Size]) -> Body {
  proved require is_partition(fine, @whole, categories)
  claim result.whole == fine and result.is_refinement_of(self, categories)

  groups = subset.members_by_category(categories)
  var tally = Tally<Subset>()
  for set, share in @tally.shares {
    invariant tally.sum() == @total.value() - sum_of(_rest.entry_list()) and fits(tally, fine)
    invariant every was, _ in @tally.shares {
      _rest.has(was) or any k, _ in tally.shares { k.is_refinement_of(was, categories) }
    }

    invariant every k: Subset {
      tally.on(k) + weigh(_rest.entry_list(), was => if k.is_refinement_of(was, categories) {
        1
      } else {
        0
      }) == @tally.sum_where(was => k.is_refinement_of(was, categories))
    }

    members = set.refined(groups)
    proof subset.groups_give_refinement(set, members, groups, categories)
    prove every k: Subset { k.is_refinement_of(set, categories) == (k == members) } by {
      if k.is_refinement_of(set, categories) { same_members(k, members) }
    }

    proof refinement_is_undone(set, members, fine, @whole, categories)
    tally.add(members, share)
    prove tally.shares.has(members) and members.is_refinement_of(set, categories)
  }

  Body.in_proportion(fine, tally)
}

// Whether every set that has a share is part of the frame, and isn't empty.
pub spec fn fits(tally: Tally<Subset>, whole: Subset) -> Bool {
  every set, _ in tally.shares { not set.is_empty() and set.is_within(whole) }
}

// Whether some set that has a share has this position.
pub spec fn allows(tally: Tally<Subset>, position: Int) -> Bool {
  any set, _ in tally.shares { set.has(position) }
}

pub spec fn Body.weight(self, set: Subset) -> Fraction {
  Fraction { part: @tally.on(set), whole: @total.value() }
}

// The total of the weights that are listed for exactly this set.
pub spec fn given_to(set: Subset, masses: [(Subset, Weight)]) -> Fraction {
  total_of(masses.map(((on, weight)) => Fraction.of(weight).only_if(on == set)))
}

// Whether the weight on exactly this set is `part / whole`.
pub spec fn Body.has_weight(self, set: Subset, part: Int, whole: Int) -> Bool {
  @tally.on(set) * whole == part * @total.value()
}

pub spec fn Body.is_ignorance(self) -> Bool {
  @tally.shares.size == 1 and @tally.on(@whole) == 1 and @total.value() == 1
}

// Whether each set has `1 - rate` times its old weight, and the whole frame has `rate` besides.
pub spec fn Body.is_discounted(self, before: Body, rate: Weight) -> Bool {
  lost = rate.numerator.value()
  scale = rate.denominator.value()
  every set: Subset {
    @has_weight(
      set,
      before.tally.on(set) * (scale - lost)
        + if set == before.whole { before.total.value() * lost } else { 0 },
      before.total.value() * scale,
    )
  }
}

// Whether each finer set's weight has gone to the set of categories that it touches.
pub spec fn Body.is_coarsening_of(self, fine: Body, categories: [Size]) -> Bool {
  (every was, _ in fine.tally.shares {
    any set, _ in @tally.shares { set.is_coarsening_of(was, categories) }
  })
    and (every set, _ in @tally.shares {
      any was, _ in fine.tally.shares { set.is_coarsening_of(was, categories) }
    })
    and every set: Subset {
      @has_weight(
        set,
        fine.tally.sum_where(was => set.is_coarsening_of(was, categories)),
        fine.total.value(),
      )
    }
}

// Whether each coarser set's weight has gone to the set of all its categories' members.
pub spec fn Body.is_refinement_of(self, coarse: Body, categories: [Size]) -> Bool {
  (every was, _ in coarse.tally.shares {
    any set, _ in @tally.shares { set.is_refinement_of(was, categories) }
  })
    and every set: Subset {
      @has_weight(
        set,
        coarse.tally.sum_where(was => set.is_refinement_of(was, categories)),
        coarse.total.value(),
      )
    }
}

// Whether a claim about categories always gets the same answer as the claim about their members.
pub spec fn Body.agrees_with_finer(self, fine: Body, categories: [Size]) -> Bool {
  every asked: Subset {
    every members: Subset {
      if members.is_refinement_of(asked, categories) { @answers_alike(asked, fine, members) }
    }
  }
}

// Whether two claims, each put to its own body, get the same support and the same plausibility.
pub spec fn Body.answers_alike(self, asked: Subset, other: Body, other_asked: Subset) -> Bool {
  @supporting(asked) * other.total.value() == other.supporting(other_asked) * @total.value()
    and @allowing(asked) * other.total.value() == other.allowing(other_asked) * @total.value()
}

pub spec fn Body.supporting(self, hypothesis: Subset) -> Int {
  @tally.sum_where(set => set.is_within(hypothesis))
}

pub spec fn Body.allowing(self, hypothesis: Subset) -> Int {
  @tally.sum_where(set => set.overlaps(hypothesis))
}

// Whether `categories` puts each member of `fine` in one of `coarse`, and leaves none of those
// empty.
pub spec fn is_partition(fine: Subset, coarse: Subset, categories: [Size]) -> Bool {
  categories.size <= Size.max_items()
    and (every n: Int { fine.has(n) == (0 <= n < categories.size) })
    and every n: Int { coarse.has(n) == lists(categories, n) }
}

pub spec fn is_one_to_one(numbers: [Size]) -> Bool {
  every a in 0..numbers.size {
    every b in 0..numbers.size { a == b or numbers[a] != numbers[b] }
  }
}
