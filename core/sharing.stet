// Sharings, for claims to range over. No code runs them.

import ./bodies { Body }
import ./chances
import ./cost { Cost }
import ./outlook { Outlook, always_costs_less, cost_at, excess, widest_gap }
import ./subset { Subset }
import ./tally

// Each share is cut into `slices`, and each of a body's sets has a list of who gets its slices.
pub spec data Sharing { slices: Int, gifts: List<List<Gift>> }
pub spec data Gift { member: Size, slices: Int }

// Whether each set's weight goes to its own members, in any proportions.
pub spec fn Sharing.is_of(self, body: Body) -> Bool {
  sets = body.tally.shares.entry_list()
  @slices > 0
    and @gifts.size == sets.size
    and every i, set in sets { hands_out(@gifts[i], set.key, set.value.value() * @slices) }
}

spec fn hands_out(gifts: [Gift], set: Subset, slices: Int) -> Bool {
  gifts.sum(gift => gift.slices) == slices
    and every gift in gifts { gift.slices >= 0 and set.has(gift.member) }
}

// An action's expected cost, times the number of slices in the whole body.
pub spec fn Sharing.total(self, costs: [Int]) -> Int { @gifts.sum(gifts => cost_of(gifts, costs)) }

spec fn cost_of(gifts: [Gift], costs: [Int]) -> Int {
  gifts.sum(gift => gift.slices * cost_at(costs, gift.member))
}

// Whether no sharing's expected cost is outside the range, and some sharing reaches each end.
pub spec fn is_range_of(least: Cost, greatest: Cost, body: Body, costs: [Int]) -> Bool {
  shares = body.total.value()
  (every sharing: Sharing {
    if sharing.is_of(body) {
      is_between(least, sharing.total(costs), shares * sharing.slices, greatest)
    }
  })
    and (any sharing: Sharing {
      sharing.is_of(body) and least.is_fraction(sharing.total(costs), shares * sharing.slices)
    })
    and any sharing: Sharing {
      sharing.is_of(body) and greatest.is_fraction(sharing.total(costs), shares * sharing.slices)
    }
}

// Whether `part / whole` lies from `low` to `high`.
spec fn is_between(low: Cost, part: Int, whole: Int, high: Cost) -> Bool {
  low.numerator.value() * whole <= part * low.denominator.value()
    and part * high.denominator.value() <= high.numerator.value() * whole
}

pub spec fn is_lower_under_all(body: Body, costs: [Int], other: [Int]) -> Bool {
  every sharing: Sharing {
    if sharing.is_of(body) { sharing.total(costs) < sharing.total(other) }
  }
}

proof fn gifts_within_gap(gifts: [Gift], set: Subset, costs: [Int], other: [Int]) {
  require every gift in gifts { gift.slices >= 0 and set.has(gift.member) }
  claim cost_of(gifts, costs) - cost_of(gifts, other)
    <= gifts.sum(gift => gift.slices) * widest_gap(set, costs, other)

  if gifts.last() is some(last) {
    gifts_within_gap(gifts[..gifts.size - 1], set, costs, other)
    prove cost_at(costs, last.member) - cost_at(other, last.member) <= widest_gap(set, costs, other)
  }
}

proof fn first_sets_within_excess(
  sharing: Sharing,
  body: Body,
  costs: [Int],
  other: [Int],
  count: Int,
) {
  require sharing.is_of(body), 0 <= count <= sharing.gifts.size
  claim sharing.gifts[..count].sum(gifts => cost_of(gifts, costs))
      - sharing.gifts[..count].sum(gifts => cost_of(gifts, other))
    <= tally.weigh(body.tally.shares.entry_list()[..count], set => widest_gap(set, costs, other))
      * sharing.slices

  if count > 0 {
    first_sets_within_excess(sharing, body, costs, other, count - 1)
    gifts_within_gap(
      sharing.gifts[count - 1],
      body.tally.shares.entry_list()[count - 1].key,
      costs,
      other,
    )
  }
}

proof fn within_excess(sharing: Sharing, body: Body, costs: [Int], other: [Int]) {
  require sharing.is_of(body)
  claim sharing.total(costs) - sharing.total(other) <= excess(body, costs, other) * sharing.slices

  first_sets_within_excess(sharing, body, costs, other, sharing.gifts.size)
}

spec fn worst_member(set: Subset, costs: [Int], other: [Int]) -> Size {
  opaque

  claim if set.members().size > 0 {
    set.has(result)
      and cost_at(costs, result) - cost_at(other, result) == widest_gap(set, costs, other)
  }

  set.members()
      .first_where(n => cost_at(costs, n) - cost_at(other, n) == widest_gap(set, costs, other))
    else 0
}

// Gives each set's weight to a member under which the first action compares worst with the other.
spec fn worst_sharing(body: Body, costs: [Int], other: [Int]) -> Sharing {
  Sharing {
    slices: 1,
    gifts: body.tally.shares.entry_list().map(set => [
      Gift { member: worst_member(set.key, costs, other), slices: set.value.value() },
    ]),
  }
}

proof fn excess_is_reached(body: Body, costs: [Int], other: [Int]) {
  spec worst = worst_sharing(body, costs, other)

  claim worst.is_of(body) and worst.total(costs) - worst.total(other) == excess(body, costs, other)

  chances.all_have_members(body)
  prove every i, set in body.tally.shares.entry_list() {
    cost_of(worst.gifts[i], costs) - cost_of(worst.gifts[i], other)
      == set.value.value() * widest_gap(set.key, costs, other)
  }
}

proof fn nothing_costs_nothing(sharing: Sharing) { claim sharing.total([]) == 0 }

proof fn parts_in_order(
  low: Cost,
  least: Int,
  high: Cost,
  greatest: Int,
  shares: Int,
  part: Int,
  slices: Int,
) {
  require low.is_fraction(least, shares), high.is_fraction(greatest, shares)
  require slices > 0, least * slices <= part <= greatest * slices
  claim is_between(low, part, shares * slices, high)
}

pub proof fn range_is_over_all_sharings(body: Body, costs: [Int], expected: Outlook) {
  require expected.is_for(body, costs)
  claim is_range_of(expected.least, expected.greatest, body, costs)

  shares = body.total.value()
  prove every sharing: Sharing {
    if sharing.is_of(body) {
      is_between(expected.least, sharing.total(costs), shares * sharing.slices, expected.greatest)
    }
  } by {
    nothing_costs_nothing(sharing)
    within_excess(sharing, body, costs, [])

    // Swapping the two gives the bound from below.
    within_excess(sharing, body, [], costs)
    parts_in_order(
      expected.least,
      -excess(body, [], costs),
      expected.greatest,
      excess(body, costs, []),
      shares,
      sharing.total(costs),
      sharing.slices,
    )
  }

  best = worst_sharing(body, [], costs)
  excess_is_reached(body, [], costs)
  nothing_costs_nothing(best)

  worst = worst_sharing(body, costs, [])
  excess_is_reached(body, costs, [])
  nothing_costs_nothing(worst)
}

pub proof fn beating_is_over_all_sharings(body: Body, costs: [Int], other: [Int]) {
  claim always_costs_less(body, costs, other) == is_lower_under_all(body, costs, other)

  excess_is_reached(body, costs, other)
  prove every sharing: Sharing {
    if sharing.is_of(body) and always_costs_less(body, costs, other) {
      sharing.total(costs) < sharing.total(other)
    }
  } by {
    within_excess(sharing, body, costs, other)
  }
}
