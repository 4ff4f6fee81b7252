// Lemmas that compare expected costs.

part of outlook

spec fn widest_among(positions: [Size], costs: [Int], other: [Int]) -> Int {
  claim every n in positions { cost_at(costs, n) - cost_at(other, n) <= result }
  claim positions.size == 0
    or any n in positions { cost_at(costs, n) - cost_at(other, n) == result }

  last = positions.last() else return 0
  gap = cost_at(costs, last) - cost_at(other, last)
  if positions.size == 1 {
    gap
  } else {
    max(widest_among(positions[..positions.size - 1], costs, other), gap)
  }
}

proof fn same_as_no_costs(body: Body, costs: [Int], free: [Int]) {
  require every amount in free { amount == 0 }
  claim excess(body, costs, free) == excess(body, costs, [])
  claim excess(body, free, costs) == excess(body, [], costs)

  prove every set, _ in body.tally.shares {
    widest_gap(set, costs, free) == widest_gap(set, costs, [])
      and widest_gap(set, free, costs) == widest_gap(set, [], costs)
  }
}

// No sharing can make both steps worse than their own worst.
proof fn excess_in_two_steps(body: Body, a: [Int], b: [Int], c: [Int]) {
  claim excess(body, a, c) <= excess(body, a, b) + excess(body, b, c)

  prove every set, _ in body.tally.shares {
    widest_gap(set, a, c) <= widest_gap(set, a, b) + widest_gap(set, b, c)
  }
}

proof fn members_within_gap(set: Subset, costs: [Int], other: [Int], slices: Int) {
  require slices > 0, divides_evenly(set, slices)
  claim per_member(set, slices) * (cost_of_members(set, costs) - cost_of_members(set, other))
    <= widest_gap(set, costs, other) * slices

  widest = widest_gap(set, costs, other)
  prove cost_of_members(set, costs) - cost_of_members(set, other) <= widest * set.members().size
}

// The betting sharing is one of the sharings.
proof fn betting_within_excess(body: Body, costs: [Int], other: [Int]) {
  claim betting_total(body, costs) - betting_total(body, other)
    <= excess(body, costs, other) * common_slices(body)

  slices = common_slices(body)
  prove every set, _ in body.tally.shares {
    per_member(set, slices) * (cost_of_members(set, costs) - cost_of_members(set, other))
      <= widest_gap(set, costs, other) * slices
  } by {
    members_within_gap(set, costs, other, slices)
  }

  tally.weighed_in_order(
    body.tally,
    set => per_member(set, slices) * (cost_of_members(set, costs) - cost_of_members(set, other)),
    1,
    set => widest_gap(set, costs, other),
    slices,
  )
}

proof fn nothing_costs_nothing(body: Body) {
  claim betting_total(body, []) == 0

  prove every set, _ in body.tally.shares { cost_of_members(set, []) == 0 }
}

pub proof fn scores_are_in_range(
  body: Body,
  costs: [Int],
  expected: Outlook,
  score: Cost,
  caution: Weight?,
) {
  require expected.is_for(body, costs), expected.has_score(score, caution)
  claim expected.spans(expected.betting) and expected.spans(score)

  total = body.total.value()
  slices = common_slices(body)
  least = -excess(body, [], costs)
  greatest = excess(body, costs, [])
  nothing_costs_nothing(body)
  betting_within_excess(body, costs, [])
  betting_within_excess(body, [], costs)
  cost.same_order(
    expected.least,
    least * slices,
    expected.betting,
    betting_total(body, costs),
    total * slices,
  )
  cost.same_order(
    expected.greatest,
    greatest * slices,
    expected.betting,
    betting_total(body, costs),
    total * slices,
  )
  if caution is some(weight) {
    scale = weight.denominator.value()
    prove least <= greatest
    cost.blend_of_parts(score, expected.least, least, expected.greatest, greatest, total, weight)
    prove least * scale <= cost.blended(least, greatest, weight) <= greatest * scale
    cost.same_order(
      expected.least,
      least * scale,
      score,
      cost.blended(least, greatest, weight),
      total * scale,
    )
    cost.same_order(
      expected.greatest,
      greatest * scale,
      score,
      cost.blended(least, greatest, weight),
      total * scale,
    )
  }
}

pub proof fn beating_lowers_each_cost(
  body: Body,
  costs: [Int],
  mine: Outlook,
  other: [Int],
  theirs: Outlook,
) {
  require mine.is_for(body, costs),
    theirs.is_for(body, other),
    always_costs_less(body, costs, other)
  claim mine.is_below(theirs)

  total = body.total.value()
  excess_in_two_steps(body, costs, other, [])
  excess_in_two_steps(body, [], costs, other)
  betting_within_excess(body, costs, other)

  // This is for the least cost, and the other two follow in the same way.
  cost.same_order(
    mine.least,
    -excess(body, [], costs),
    theirs.least,
    -excess(body, [], other),
    total,
  )
}

pub proof fn beating_lowers_the_score(
  body: Body,
  costs: [Int],
  mine: Outlook,
  score: Cost,
  other: [Int],
  theirs: Outlook,
  their_score: Cost,
  caution: Weight?,
) {
  require mine.is_for(body, costs),
    theirs.is_for(body, other),
    always_costs_less(body, costs, other)
  require mine.has_score(score, caution), theirs.has_score(their_score, caution)
  claim score.is_below(their_score)

  beating_lowers_each_cost(body, costs, mine, other, theirs)
  if caution is some(weight) {
    total = body.total.value()
    (low, high) = (-excess(body, [], costs), excess(body, costs, []))
    (their_low, their_high) = (-excess(body, [], other), excess(body, other, []))
    excess_in_two_steps(body, costs, other, [])
    excess_in_two_steps(body, [], costs, other)
    cost.blend_of_parts(score, mine.least, low, mine.greatest, high, total, weight)
    cost.blend_of_parts(
      their_score, theirs.least, their_low, theirs.greatest, their_high, total, weight,
    )
    prove cost.blended(low, high, weight) < cost.blended(their_low, their_high, weight)
    cost.same_order(
      score,
      cost.blended(low, high, weight),
      their_score,
      cost.blended(their_low, their_high, weight),
      total * weight.denominator.value(),
    )
  }
}

// How far a set's widest gap falls short of the whole frame's.
spec fn shortfall(set: Subset, whole: Subset, costs: [Int], other: [Int]) -> Int {
  max(widest_gap(whole, costs, other) - widest_gap(set, costs, other), 0)
}

proof fn excess_by_shortfall(body: Body, costs: [Int], other: [Int]) {
  claim excess(body, costs, other)
      + body.tally.weighed(set => shortfall(set, body.whole, costs, other))
    == body.total.value() * widest_gap(body.whole, costs, other)

  widest = widest_gap(body.whole, costs, other)
  chances.all_have_members(body)
  prove every set, _ in body.tally.shares { widest_gap(set, costs, other) <= widest } by {
    prove every n in set.members() { subset.lists(body.whole.members(), n) }
  }

  tally.weighed_together(
    body.tally,
    set => widest_gap(set, costs, other),
    set => shortfall(set, body.whole, costs, other),
    _ => 1 * widest,
  )
}

// A discount only moves weight to the whole frame, which has the widest gap of all.
proof fn discount_raises_excess(
  before: Body,
  after: Body,
  rate: Weight,
  costs: [Int],
  other: [Int],
) {
  require after.whole == before.whole, after.is_discounted(before, rate)
  claim excess(before, costs, other) * after.total.value()
    <= excess(after, costs, other) * before.total.value()

  prove every set: Subset {
    if set != before.whole {
      after.tally.on(set) * before.total.value() <= before.tally.on(set) * after.total.value()
    }
  } by {
    bodies.discount_lowers_weight(before, after, rate, set)
  }

  tally.no_more_worth(after.tally, before.tally, set => shortfall(set, before.whole, costs, other))
  excess_by_shortfall(before, costs, other)
  excess_by_shortfall(after, costs, other)
}

pub proof fn discount_widens_range(
  before: Body,
  after: Body,
  rate: Weight,
  costs: [Int],
  was: Outlook,
  now: Outlook,
) {
  require after.whole == before.whole, after.is_discounted(before, rate)
  require was.is_for(before, costs), now.is_for(after, costs)
  claim now.least.is_at_most(was.least) and was.greatest.is_at_most(now.greatest)

  discount_raises_excess(before, after, rate, costs, [])

  // Swapping the two gives the same for the least cost.
  discount_raises_excess(before, after, rate, [], costs)
  cost.order_across(
    was.greatest,
    excess(before, costs, []),
    before.total.value(),
    now.greatest,
    excess(after, costs, []),
    after.total.value(),
  )
  cost.order_across(
    was.least,
    -excess(before, [], costs),
    before.total.value(),
    now.least,
    -excess(after, [], costs),
    after.total.value(),
  )
}

proof fn refining_keeps_gap(
  set: Subset,
  members: Subset,
  categories: [Size],
  costs: [Int],
  other: [Int],
  fine_costs: [Int],
  fine_other: [Int],
) {
  require members.is_refinement_of(set, categories), set.is_coarsening_of(members, categories)
  require set.members().size > 0, members.members().size > 0
  require costs_the_same(fine_costs, costs, categories),
    costs_the_same(fine_other, other, categories)
  claim widest_gap(members, fine_costs, fine_other) == widest_gap(set, costs, other)

  prove every n in members.members() {
    n < categories.size and subset.lists(set.members(), categories[n])
  }

  prove every category in set.members() {
    any n in members.members() { n < categories.size and categories[n] == category }
  } by {
    prove set.has(category)
  }
}

proof fn refining_keeps_excess(
  coarse: Body,
  fine: Body,
  categories: [Size],
  costs: [Int],
  other: [Int],
  fine_costs: [Int],
  fine_other: [Int],
) {
  require bodies.is_partition(fine.whole, coarse.whole, categories),
    fine.is_refinement_of(coarse, categories)
  require costs_the_same(fine_costs, costs, categories),
    costs_the_same(fine_other, other, categories)
  claim excess(fine, fine_costs, fine_other) * coarse.total.value()
    == excess(coarse, costs, other) * fine.total.value()

  prove every was, _ in coarse.tally.shares {
    every set, _ in fine.tally.shares {
      if set.is_refinement_of(was, categories) {
        widest_gap(set, fine_costs, fine_other) == widest_gap(was, costs, other)
          and every same: Subset { same == set or not same.is_refinement_of(was, categories) }
      }
    }
  } by {
    bodies.refinement_is_undone(was, set, fine.whole, coarse.whole, categories)
    refining_keeps_gap(was, set, categories, costs, other, fine_costs, fine_other)
    prove every same: Subset {
      if same.is_refinement_of(was, categories) { same == set }
    } by {
      subset.same_members(same, set)
    }
  }

  tally.moved_worth(
    coarse.tally,
    fine.tally,
    (was, set) => set.is_refinement_of(was, categories),
    was => widest_gap(was, costs, other),
    set => widest_gap(set, fine_costs, fine_other),
  )
}

pub proof fn refining_keeps_range(
  coarse: Body,
  fine: Body,
  categories: [Size],
  costs: [Int],
  fine_costs: [Int],
  was: Outlook,
  now: Outlook,
) {
  require bodies.is_partition(fine.whole, coarse.whole, categories),
    fine.is_refinement_of(coarse, categories)
  require costs_the_same(fine_costs, costs, categories),
    was.is_for(coarse, costs),
    now.is_for(fine, fine_costs)
  claim now.least.is_same_as(was.least) and now.greatest.is_same_as(was.greatest)

  refining_keeps_excess(coarse, fine, categories, costs, [], fine_costs, [])
  refining_keeps_excess(coarse, fine, categories, [], costs, [], fine_costs)
  cost.order_across(
    was.greatest,
    excess(coarse, costs, []),
    coarse.total.value(),
    now.greatest,
    excess(fine, fine_costs, []),
    fine.total.value(),
  )
  cost.order_across(
    was.least,
    -excess(coarse, [], costs),
    coarse.total.value(),
    now.least,
    -excess(fine, [], fine_costs),
    fine.total.value(),
  )
}

pub proof fn refining_keeps_beating(
  coarse: Body,
  fine: Body,
  categories: [Size],
  costs: [Int],
  other: [Int],
  fine_costs: [Int],
  fine_other: [Int],
) {
  require bodies.is_partition(fine.whole, coarse.whole, categories),
    fine.is_refinement_of(coarse, categories)
  require costs_the_same(fine_costs, costs, categories),
    costs_the_same(fine_other, other, categories)
  claim always_costs_less(fine, fine_costs, fine_other) == always_costs_less(coarse, costs, other)

  refining_keeps_excess(coarse, fine, categories, costs, other, fine_costs, fine_other)
}
