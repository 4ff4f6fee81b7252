// Lemmas about support and plausibility.

part of bodies

pub proof fn support_is_at_most_plausibility(
  body: Body,
  hypothesis: Subset,
  support: Weight,
  plausibility: Weight,
) {
  require support.is_fraction(body.supporting(hypothesis), body.total.value())
  require plausibility.is_fraction(body.allowing(hypothesis), body.total.value())
  claim support.is_at_most(plausibility)

  // No set is empty, so one that's within the claim also overlaps it.
  prove every set, _ in body.tally.shares {
    if set.is_within(hypothesis) { set.overlaps(hypothesis) }
  }

  prove body.supporting(hypothesis) <= body.allowing(hypothesis)
}

proof fn discount_lowers_weight(before: Body, after: Body, rate: Weight, set: Subset) {
  require after.is_discounted(before, rate), set != before.whole
  claim after.tally.on(set) * before.total.value() <= before.tally.on(set) * after.total.value()
}

pub proof fn discount_lowers_support(before: Body, after: Body, rate: Weight, hypothesis: Subset) {
  require after.whole == before.whole, after.is_discounted(before, rate)
  claim after.supporting(hypothesis) * before.total.value()
    <= before.supporting(hypothesis) * after.total.value()

  // A claim that covers the frame has all the weight, and no other has the weight on the frame.
  if not before.whole.is_within(hypothesis) {
    prove every set: Subset {
      if set.is_within(hypothesis) {
        after.tally.on(set) * before.total.value() <= before.tally.on(set) * after.total.value()
      }
    } by {
      discount_lowers_weight(before, after, rate, set)
    }

    no_more_in_all(after.tally, before.tally, set => set.is_within(hypothesis))
  }
}
