// Sharings, for claims to range over. No code runs them.

part proofs/sharing

import ./bodies { Body }
import ./chances
import ./cost { Cost }
import ./outlook { Outlook, always_costs_less, cost_at, excess, widest_gap }
import ./subset { Subset }
import ./tally

// Each share is cut into `slices`, and each of a body's sets has a list of who gets its slices.
pub spec data Sharing { slices: Int, gifts: List<List<Gift>> }
pub spec data Gift { member: Size, slices: Int }

// Whether each set's weight goes to its own members, in any proportions.
pub spec fn Sharing.is_of(self, body: Body) -> Bool {
  sets = body.tally.shares.entry_list()
  @slices > 0
    and @gifts.size == sets.size
    and every i, set in sets { hands_out(@gifts[i], set.key, set.value.value() * @slices) }
}

spec fn hands_out(gifts: [Gift], set: Subset, slices: Int) -> Bool {
  gifts.sum(gift => gift.slices) == slices
    and every gift in gifts { gift.slices >= 0 and set.has(gift.member) }
}

// An action's expected cost, times the number of slices in the whole body.
pub spec fn Sharing.total(self, costs: [Int]) -> Int { @gifts.sum(gifts => cost_of(gifts, costs)) }

spec fn cost_of(gifts: [Gift], costs: [Int]) -> Int {
  gifts.sum(gift => gift.slices * cost_at(costs, gift.member))
}

// Whether no sharing's expected cost is outside the range, and some sharing reaches each end.
pub spec fn is_range_of(least: Cost, greatest: Cost, body: Body, costs: [Int]) -> Bool {
  shares = body.total.value()
  (every sharing: Sharing {
    if sharing.is_of(body) {
      is_between(least, sharing.total(costs), shares * sharing.slices, greatest)
    }
  })
    and (any sharing: Sharing {
      sharing.is_of(body) and least.is_fraction(sharing.total(costs), shares * sharing.slices)
    })
    and any sharing: Sharing {
      sharing.is_of(body) and greatest.is_fraction(sharing.total(costs), shares * sharing.slices)
    }
}

// Whether `part / whole` lies from `low` to `high`.
spec fn is_between(low: Cost, part: Int, whole: Int, high: Cost) -> Bool {
  low.numerator.value() * whole <= part * low.denominator.value()
    and part * high.denominator.value() <= high.numerator.value() * whole
}

pub spec fn is_lower_under_all(body: Body, costs: [Int], other: [Int]) -> Bool {
  every sharing: Sharing {
    if sharing.is_of(body) { sharing.total(costs) < sharing.total(other) }
  }
}
