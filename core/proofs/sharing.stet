// Lemmas that carry what's proved of each set's worst member over to all sharings.

part of sharing

proof fn gifts_within_gap(gifts: [Gift], set: Subset, costs: [Int], other: [Int]) {
  require every gift in gifts { gift.slices >= 0 and set.has(gift.member) }
  claim cost_of(gifts, costs) - cost_of(gifts, other)
    <= gifts.sum(gift => gift.slices) * widest_gap(set, costs, other)

  if gifts.last() is some(last) {
    gifts_within_gap(gifts[..gifts.size - 1], set, costs, other)
    prove cost_at(costs, last.member) - cost_at(other, last.member) <= widest_gap(set, costs, other)
  }
}

proof fn first_sets_within_excess(
  sharing: Sharing,
  body: Body,
  costs: [Int],
  other: [Int],
  count: Int,
) {
  require sharing.is_of(body), 0 <= count <= sharing.gifts.size
  claim sharing.gifts[..count].sum(gifts => cost_of(gifts, costs))
      - sharing.gifts[..count].sum(gifts => cost_of(gifts, other))
    <= tally.weigh(body.tally.shares.entry_list()[..count], set => widest_gap(set, costs, other))
      * sharing.slices

  if count > 0 {
    first_sets_within_excess(sharing, body, costs, other, count - 1)
    gifts_within_gap(
      sharing.gifts[count - 1],
      body.tally.shares.entry_list()[count - 1].key,
      costs,
      other,
    )
  }
}

proof fn within_excess(sharing: Sharing, body: Body, costs: [Int], other: [Int]) {
  require sharing.is_of(body)
  claim sharing.total(costs) - sharing.total(other) <= excess(body, costs, other) * sharing.slices

  first_sets_within_excess(sharing, body, costs, other, sharing.gifts.size)
}

spec fn worst_member(set: Subset, costs: [Int], other: [Int]) -> Size {
  opaque

  claim if set.members().size > 0 {
    set.has(result)
      and cost_at(costs, result) - cost_at(other, result) == widest_gap(set, costs, other)
  }

  set.members()
      .first_where(n => cost_at(costs, n) - cost_at(other, n) == widest_gap(set, costs, other))
    else 0
}

// Gives each set's weight to a member under which the first action compares worst with the other.
spec fn worst_sharing(body: Body, costs: [Int], other: [Int]) -> Sharing {
  Sharing {
    slices: 1,
    gifts: body.tally.shares.entry_list().map(set => [
      Gift { member: worst_member(set.key, costs, other), slices: set.value.value() },
    ]),
  }
}

proof fn excess_is_reached(body: Body, costs: [Int], other: [Int]) {
  spec worst = worst_sharing(body, costs, other)

  claim worst.is_of(body) and worst.total(costs) - worst.total(other) == excess(body, costs, other)

  chances.all_have_members(body)
  prove every i, set in body.tally.shares.entry_list() {
    cost_of(worst.gifts[i], costs) - cost_of(worst.gifts[i], other)
      == set.value.value() * widest_gap(set.key, costs, other)
  }
}

proof fn nothing_costs_nothing(sharing: Sharing) { claim sharing.total([]) == 0 }

proof fn parts_in_order(
  low: Cost,
  least: Int,
  high: Cost,
  greatest: Int,
  shares: Int,
  part: Int,
  slices: Int,
) {
  require low.is_fraction(least, shares), high.is_fraction(greatest, shares)
  require slices > 0, least * slices <= part <= greatest * slices
  claim is_between(low, part, shares * slices, high)
}

pub proof fn range_is_over_all_sharings(body: Body, costs: [Int], expected: Outlook) {
  require expected.is_for(body, costs)
  claim is_range_of(expected.least, expected.greatest, body, costs)

  shares = body.total.value()
  prove every sharing: Sharing {
    if sharing.is_of(body) {
      is_between(expected.least, sharing.total(costs), shares * sharing.slices, expected.greatest)
    }
  } by {
    nothing_costs_nothing(sharing)
    within_excess(sharing, body, costs, [])

    // Swapping the two gives the bound from below.
    within_excess(sharing, body, [], costs)
    parts_in_order(
      expected.least,
      -excess(body, [], costs),
      expected.greatest,
      excess(body, costs, []),
      shares,
      sharing.total(costs),
      sharing.slices,
    )
  }

  best = worst_sharing(body, [], costs)
  excess_is_reached(body, [], costs)
  nothing_costs_nothing(best)

  worst = worst_sharing(body, costs, [])
  excess_is_reached(body, costs, [])
  nothing_costs_nothing(worst)
}

pub proof fn beating_is_over_all_sharings(body: Body, costs: [Int], other: [Int]) {
  claim always_costs_less(body, costs, other) == is_lower_under_all(body, costs, other)

  excess_is_reached(body, costs, other)
  prove every sharing: Sharing {
    if sharing.is_of(body) and always_costs_less(body, costs, other) {
      sharing.total(costs) < sharing.total(other)
    }
  } by {
    within_excess(sharing, body, costs, other)
  }
}
