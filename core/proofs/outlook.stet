// Lemmas that compare expected costs.

part of outlook

spec fn widest_among(positions: [Size], costs: [Int], other: [Int]) -> Int {
  claim every n in positions { cost_at(costs, n) - cost_at(other, n) <= result }
  claim positions.size == 0
    or any n in positions { cost_at(costs, n) - cost_at(other, n) == result }

  last = positions.last() else return 0
  gap = cost_at(costs, last) - cost_at(other, last)
  if positions.size == 1 {
    gap
  } else {
    max(widest_among(positions[..positions.size - 1], costs, other), gap)
  }
}

proof fn same_as_no_costs(body: Body, costs: [Int], free: [Int]) {
  require every amount in free { amount == 0 }
  claim excess(body, costs, free) == excess(body, costs, [])
  claim excess(body, free, costs) == excess(body, [], costs)

  chances.all_have_members(body)
  prove every set, _ in body.tally.shares {
    widest_gap(set, costs, free) == widest_gap(set, costs, [])
      and widest_gap(set, free, costs) == widest_gap(set, [], costs)
  }
}

// No sharing can make both steps worse than their own worst.
proof fn excess_in_two_steps(body: Body, a: [Int], b: [Int], c: [Int]) {
  claim excess(body, a, c) <= excess(body, a, b) + excess(body, b, c)

  chances.all_have_members(body)
  prove every set, _ in body.tally.shares {
    widest_gap(set, a, c) <= widest_gap(set, a, b) + widest_gap(set, b, c)
  }

  tally.weighed_in_order(
    body.tally,
    set => widest_gap(set, a, c),
    1,
    set => widest_gap(set, a, b) + widest_gap(set, b, c),
    1,
  )
  tally.weighed_together(
    body.tally,
    set => widest_gap(set, a, b),
    set => widest_gap(set, b, c),
    set => widest_gap(set, a, b) + widest_gap(set, b, c),
  )
}

proof fn members_within_gap(set: Subset, costs: [Int], other: [Int], slices: Int) {
  require slices > 0, divides_evenly(set, slices)
  claim per_member(set, slices) * (cost_of_members(set, costs) - cost_of_members(set, other))
    <= widest_gap(set, costs, other) * slices

  widest = widest_gap(set, costs, other)
  sum_le(set.members(), n => cost_at(costs, n) - cost_at(other, n), _ => widest)
  sum_bounds(set.members(), _ => widest, widest, widest)
  prove cost_of_members(set, costs) - cost_of_members(set, other) <= widest * set.members().size
}

// The betting sharing is one of the sharings.
proof fn betting_within_excess(body: Body, costs: [Int], other: [Int]) {
  claim betting_total(body, costs) - betting_total(body, other)
    <= excess(body, costs, other) * common_slices(body)

  slices = common_slices(body)
  prove every set, _ in body.tally.shares {
    per_member(set, slices) * (cost_of_members(set, costs) - cost_of_members(set, other))
      <= widest_gap(set, costs, other) * slices
  } by {
    members_within_gap(set, costs, other, slices)
  }

  tally.weighed_in_order(
    body.tally,
    set => per_member(set, slices) * (cost_of_members(set, costs) - cost_of_members(set, other)),
    1,
    set => widest_gap(set, costs, other),
    slices,
  )
  tally.weighed_together(
    body.tally,
    set => per_member(set, slices) * (cost_of_members(set, costs) - cost_of_members(set, other)),
    set => per_member(set, slices) * cost_of_members(set, other),
    set => per_member(set, slices) * cost_of_members(set, costs),
  )
}

proof fn nothing_costs_nothing(body: Body) {
  claim betting_total(body, []) == 0

  prove every set, _ in body.tally.shares { cost_of_members(set, []) == 0 }
}

pub proof fn scores_are_in_range(
  body: Body,
  costs: [Int],
  expected: Outlook,
  score: Cost,
  caution: Weight?,
) {
  require expected.is_for(body, costs), expected.has_score(score, caution)
  claim expected.spans(expected.betting) and expected.spans(score)

  total = body.total.value()
  slices = common_slices(body)
  least = -excess(body, [], costs)
  greatest = excess(body, costs, [])
  nothing_costs_nothing(body)
  betting_within_excess(body, costs, [])
  betting_within_excess(body, [], costs)
  cost.same_order(
    expected.least,
    least * slices,
    expected.betting,
    betting_total(body, costs),
    total * slices,
  )
  cost.same_order(
    expected.greatest,
    greatest * slices,
    expected.betting,
    betting_total(body, costs),
    total * slices,
  )
  if caution is some(weight) {
    scale = weight.denominator.value()
    prove least <= greatest
    cost.blend_of_parts(score, expected.least, least, expected.greatest, greatest, total, weight)
    prove least * scale <= cost.blended(least, greatest, weight) <= greatest * scale
    cost.same_order(
      expected.least,
      least * scale,
      score,
      cost.blended(least, greatest, weight),
      total * scale,
    )
    cost.same_order(
      expected.greatest,
      greatest * scale,
      score,
      cost.blended(least, greatest, weight),
      total * scale,
    )
  }
}

pub proof fn beating_lowers_each_cost(
  body: Body,
  costs: [Int],
  mine: Outlook,
  other: [Int],
  theirs: Outlook,
) {
  require mine.is_for(body, costs),
    theirs.is_for(body, other),
    always_costs_less(body, costs, other)
  claim mine.is_below(theirs)

  total = body.total.value()
  excess_in_two_steps(body, costs, other, [])
  excess_in_two_steps(body, [], costs, other)
  betting_within_excess(body, costs, other)
  cost.same_order(
    mine.least,
    -excess(body, [], costs),
    theirs.least,
    -excess(body, [], other),
    total,
  )
  cost.same_order(
    mine.greatest,
    excess(body, costs, []),
    theirs.greatest,
    excess(body, other, []),
    total,
  )
  cost.same_order(
    mine.betting,
    betting_total(body, costs),
    theirs.betting,
    betting_total(body, other),
    total * common_slices(body),
  )
}

pub proof fn beating_lowers_the_score(
  body: Body,
  costs: [Int],
  mine: Outlook,
  score: Cost,
  other: [Int],
  theirs: Outlook,
  their_score: Cost,
  caution: Weight?,
) {
  require mine.is_for(body, costs),
    theirs.is_for(body, other),
    always_costs_less(body, costs, other)
  require mine.has_score(score, caution), theirs.has_score(their_score, caution)
  claim score.is_below(their_score)

  beating_lowers_each_cost(body, costs, mine, other, theirs)
  if caution is some(weight) {
    total = body.total.value()
    (low, high) = (-excess(body, [], costs), excess(body, costs, []))
    (their_low, their_high) = (-excess(body, [], other), excess(body, other, []))
    excess_in_two_steps(body, costs, other, [])
    excess_in_two_steps(body, [], costs, other)
    cost.blend_of_parts(score, mine.least, low, mine.greatest, high, total, weight)
    cost.blend_of_parts(
      their_score, theirs.least, their_low, theirs.greatest, their_high, total, weight,
    )
    prove cost.blended(low, high, weight) < cost.blended(their_low, their_high, weight)
    cost.same_order(
      score,
      cost.blended(low, high, weight),
      their_score,
      cost.blended(their_low, their_high, weight),
      total * weight.denominator.value(),
    )
  }
}
