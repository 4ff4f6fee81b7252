// Lemmas about a body's weights, support and plausibility.

part of bodies

// The weight's numerator over `scale`, which is a multiple of its denominator.
spec fn share_in(weight: Weight, scale: Int) -> Int {
  weight.numerator.value() * (scale / weight.denominator.value())
}

proof fn total_as_shares(masses: [(Subset, Weight)], scale: Int) {
  require scale > 0,
    every (_, weight) in masses { weight.is_fraction(share_in(weight, scale), scale) }
  claim total_of(masses.map(((_, weight)) => Fraction.of(weight))).is_one()
    == (masses.sum(((_, weight)) => share_in(weight, scale)) == scale)

  total_over_one_denominator(
    masses.map(((_, weight)) => Fraction.of(weight)),
    masses.map(((_, weight)) => share_in(weight, scale)),
    scale,
  )
}

proof fn given_as_shares(set: Subset, masses: [(Subset, Weight)], scale: Int) {
  require scale > 0,
    every (_, weight) in masses { weight.is_fraction(share_in(weight, scale), scale) }
  claim given_to(set, masses).equals(Fraction {
    part: masses.sum(((on, weight)) => if on == set { share_in(weight, scale) } else { 0 }),
    whole: scale,
  })

  total_over_one_denominator(
    masses.map(((on, weight)) => Fraction.of(weight).only_if(on == set)),
    masses.map(((on, weight)) => if on == set { share_in(weight, scale) } else { 0 }),
    scale,
  )
}

pub proof fn support_is_at_most_plausibility(
  body: Body,
  hypothesis: Subset,
  support: Weight,
  plausibility: Weight,
) {
  require support.is_fraction(body.supporting(hypothesis), body.total.value())
  require plausibility.is_fraction(body.allowing(hypothesis), body.total.value())
  claim support.is_at_most(plausibility)

  // No set is empty, so one that's within the claim also overlaps it.
  prove every set, _ in body.tally.shares {
    if set.is_within(hypothesis) { set.overlaps(hypothesis) }
  }

  prove body.supporting(hypothesis) <= body.allowing(hypothesis)
}

pub proof fn discount_lowers_weight(before: Body, after: Body, rate: Weight, set: Subset) {
  require after.is_discounted(before, rate), set != before.whole
  claim after.tally.on(set) * before.total.value() <= before.tally.on(set) * after.total.value()
}

pub proof fn discount_lowers_support(before: Body, after: Body, rate: Weight, hypothesis: Subset) {
  require after.whole == before.whole, after.is_discounted(before, rate)
  claim after.supporting(hypothesis) * before.total.value()
    <= before.supporting(hypothesis) * after.total.value()

  // A claim that covers the frame has all the weight, and no other has the weight on the frame.
  if not before.whole.is_within(hypothesis) {
    prove every set: Subset {
      if set.is_within(hypothesis) {
        after.tally.on(set) * before.total.value() <= before.tally.on(set) * after.total.value()
      }
    } by {
      discount_lowers_weight(before, after, rate, set)
    }

    no_more_in_all(after.tally, before.tally, set => set.is_within(hypothesis))
  }
}

proof fn coarsened_set_agrees(
  set: Subset,
  touched: Subset,
  asked: Subset,
  members: Subset,
  categories: [Size],
) {
  require every n: Int { not set.has(n) or 0 <= n < categories.size }
  require touched.is_coarsening_of(set, categories), members.is_refinement_of(asked, categories)
  claim set.is_within(members) == touched.is_within(asked)
  claim set.overlaps(members) == touched.overlaps(asked)
}

pub proof fn coarsening_agrees(fine: Body, coarse: Body, categories: [Size]) {
  require is_partition(fine.whole, coarse.whole, categories),
    coarse.is_coarsening_of(fine, categories)
  claim coarse.agrees_with_finer(fine, categories)

  prove every asked: Subset {
    every members: Subset {
      if members.is_refinement_of(asked, categories) { coarse.answers_alike(asked, fine, members) }
    }
  } by {
    prove every was, _ in fine.tally.shares {
      every set, _ in coarse.tally.shares {
        if set.is_coarsening_of(was, categories) {
          was.is_within(members) == set.is_within(asked)
            and was.overlaps(members) == set.overlaps(asked)
            and every other: Subset { other == set or not other.is_coarsening_of(was, categories) }
        }
      }
    } by {
      coarsened_set_agrees(was, set, asked, members, categories)
      prove every other: Subset {
        if other.is_coarsening_of(was, categories) { other == set }
      } by {
        same_members(other, set)
      }
    }

    moved_sum(
      fine.tally,
      coarse.tally,
      (was, set) => set.is_coarsening_of(was, categories),
      was => was.is_within(members),
      set => set.is_within(asked),
    )
    moved_sum(
      fine.tally,
      coarse.tally,
      (was, set) => set.is_coarsening_of(was, categories),
      was => was.overlaps(members),
      set => set.overlaps(asked),
    )
  }
}

proof fn coarsening_fits(
  set: Subset,
  touched: Subset,
  fine: Subset,
  coarse: Subset,
  categories: [Size],
) {
  require is_partition(fine, coarse, categories), not set.is_empty(), set.is_within(fine)
  require touched.is_coarsening_of(set, categories)
  claim not touched.is_empty() and touched.is_within(coarse)

  prove every n: Int {
    if set.has(n) { touched.has(categories[n]) }
  }
}

// No category is empty, so coarsening undoes refining.
pub proof fn refinement_is_undone(
  set: Subset,
  members: Subset,
  fine: Subset,
  coarse: Subset,
  categories: [Size],
) {
  require is_partition(fine, coarse, categories), set.is_within(coarse)
  require members.is_refinement_of(set, categories)
  claim set.is_coarsening_of(members, categories)
  claim members.is_empty() == set.is_empty() and members.is_within(fine)
}

pub proof fn refinement_agrees(coarse: Body, fine: Body, categories: [Size]) {
  require is_partition(fine.whole, coarse.whole, categories),
    fine.is_refinement_of(coarse, categories)
  claim coarse.agrees_with_finer(fine, categories)

  prove every asked: Subset {
    every members: Subset {
      if members.is_refinement_of(asked, categories) { coarse.answers_alike(asked, fine, members) }
    }
  } by {
    prove every was, _ in coarse.tally.shares {
      every set, _ in fine.tally.shares {
        if set.is_refinement_of(was, categories) {
          set.is_within(members) == was.is_within(asked)
            and set.overlaps(members) == was.overlaps(asked)
            and every other: Subset { other == set or not other.is_refinement_of(was, categories) }
        }
      }
    } by {
      refinement_is_undone(was, set, fine.whole, coarse.whole, categories)
      coarsened_set_agrees(set, was, asked, members, categories)
      prove every other: Subset {
        if other.is_refinement_of(was, categories) { other == set }
      } by {
        same_members(other, set)
      }
    }

    moved_sum(
      coarse.tally,
      fine.tally,
      (was, set) => set.is_refinement_of(was, categories),
      was => was.is_within(asked),
      set => set.is_within(members),
    )
    moved_sum(
      coarse.tally,
      fine.tally,
      (was, set) => set.is_refinement_of(was, categories),
      was => was.overlaps(asked),
      set => set.overlaps(members),
    )
  }
}

proof fn only_one_source_set(
  set: Subset,
  was: Subset,
  other: Subset,
  before: Subset,
  after: Subset,
  numbers: [Size],
) {
  require is_partition(before, after, numbers), is_one_to_one(numbers)
  require set.is_within(after), other.is_within(before), was.is_refinement_of(set, numbers)
  claim set.is_coarsening_of(other, numbers) == (other == was)

  refinement_is_undone(set, was, before, after, numbers)
  if set.is_coarsening_of(other, numbers) { same_members(other, was) }
}

pub proof fn lining_up_keeps_weight(
  before: Body,
  after: Body,
  numbers: [Size],
  was: Subset,
  set: Subset,
) {
  require is_partition(before.whole, after.whole, numbers), is_one_to_one(numbers)
  require after.is_coarsening_of(before, numbers)
  require set.is_within(after.whole), was.is_refinement_of(set, numbers)
  claim after.weight(set).equals(before.weight(was))

  prove every entry in before.tally.shares.entry_list() {
    set.is_coarsening_of(entry.key, numbers) == (entry.key == was)
  } by {
    only_one_source_set(set, was, entry.key, before.whole, after.whole, numbers)
  }

  sum_on_one_key(before.tally, was)
  prove before.tally.sum_where(other => set.is_coarsening_of(other, numbers))
    == before.tally.on(was)
}

pub proof fn lining_up_allows_the_same(
  before: Tally<Subset>,
  after: Tally<Subset>,
  numbers: [Size],
  n: Size,
) {
  require is_one_to_one(numbers), n < numbers.size
  require every set, _ in after.shares {
    any was, _ in before.shares { set.is_coarsening_of(was, numbers) }
  }

  require every was, _ in before.shares {
    any set, _ in after.shares { set.is_coarsening_of(was, numbers) }
  }

  claim allows(after, numbers[n]) == allows(before, n)
}

pub proof fn one_share_is_ignorance(body: Body) {
  require body.total.value() == 1, body.tally.on(body.whole) == 1
  claim body.is_ignorance()
}

pub proof fn weights_total_one(body: Body, sets: [Subset], weights: [Fraction]) {
  require is_permutation(sets, body.tally.shares.keys()), weights.size == sets.size
  require every i, set in sets { weights[i].equals(body.weight(set)) }
  claim total_of(weights).is_one()

  tally.weighed_by_keys(body.tally, sets, _ => 1)
  total_over_one_denominator(weights, sets.map(set => body.tally.on(set)), body.total.value())
}
