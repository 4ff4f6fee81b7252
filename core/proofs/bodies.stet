// Lemmas about a body's weights, support and plausibility.

part of bodies

// The weight's numerator over `scale`, which is a multiple of its denominator.
spec fn share_in(weight: Weight, scale: Int) -> Int {
  weight.numerator.value() * (scale / weight.denominator.value())
}

proof fn total_as_shares(masses: [(Subset, Weight)], scale: Int) {
  require scale > 0,
    every (_, weight) in masses { weight.is_fraction(share_in(weight, scale), scale) }
  claim total_of(masses.map(((_, weight)) => Fraction.of(weight))).is_one()
    == (masses.sum(((_, weight)) => share_in(weight, scale)) == scale)

  total_over_one_denominator(
    masses.map(((_, weight)) => Fraction.of(weight)),
    masses.map(((_, weight)) => share_in(weight, scale)),
    scale,
  )
}

proof fn given_as_shares(set: Subset, masses: [(Subset, Weight)], scale: Int) {
  require scale > 0,
    every (_, weight) in masses { weight.is_fraction(share_in(weight, scale), scale) }
  claim given_to(set, masses).equals(Fraction {
    part: masses.sum(((on, weight)) => if on == set { share_in(weight, scale) } else { 0 }),
    whole: scale,
  })

  total_over_one_denominator(
    masses.map(((on, weight)) => Fraction.of(weight).only_if(on == set)),
    masses.map(((on, weight)) => if on == set { share_in(weight, scale) } else { 0 }),
    scale,
  )
}

pub proof fn support_is_at_most_plausibility(
  body: Body,
  hypothesis: Subset,
  support: Weight,
  plausibility: Weight,
) {
  require support.is_fraction(body.supporting(hypothesis), body.total.value())
  require plausibility.is_fraction(body.allowing(hypothesis), body.total.value())
  claim support.is_at_most(plausibility)

  // No set is empty, so one that's within the claim also overlaps it.
  prove every set, _ in body.tally.shares {
    if set.is_within(hypothesis) { set.overlaps(hypothesis) }
  }

  prove body.supporting(hypothesis) <= body.allowing(hypothesis)
}

proof fn discount_lowers_weight(before: Body, after: Body, rate: Weight, set: Subset) {
  require after.is_discounted(before, rate), set != before.whole
  claim after.tally.on(set) * before.total.value() <= before.tally.on(set) * after.total.value()
}

pub proof fn discount_lowers_support(before: Body, after: Body, rate: Weight, hypothesis: Subset) {
  require after.whole == before.whole, after.is_discounted(before, rate)
  claim after.supporting(hypothesis) * before.total.value()
    <= before.supporting(hypothesis) * after.total.value()

  // A claim that covers the frame has all the weight, and no other has the weight on the frame.
  if not before.whole.is_within(hypothesis) {
    prove every set: Subset {
      if set.is_within(hypothesis) {
        after.tally.on(set) * before.total.value() <= before.tally.on(set) * after.total.value()
      }
    } by {
      discount_lowers_weight(before, after, rate, set)
    }

    no_more_in_all(after.tally, before.tally, set => set.is_within(hypothesis))
  }
}
