// What an action can be expected to cost. Here an action is a list of costs, one for each position.

part proofs/outlook

import big { Integer }

import ./bodies { Body }
import ./chances {
  all_divide_evenly, common_slices, divides_evenly, per_member, portion, sliced, slices_for,
}
import ./cost { Cost, as_fraction, blend, per_share }
import ./exact
import ./fraction
import ./subset { Subset }
import ./tally { weigh }
import ./weight { Weight }

pub data Outlook { least: Cost, betting: Cost, greatest: Cost }

pub fn Outlook.of(body: Body, costs: [Int]) -> Outlook {
  claim if covers(body, costs) { result.is_for(body, costs) }

  free = List.filled(costs.size, 0)
  proof same_as_no_costs(body, costs, free)
  Outlook {
    least: per_share(worst_excess(body, free, costs).neg(), body.total),
    betting: betting_cost(body, costs),
    greatest: per_share(worst_excess(body, costs, free), body.total),
  }
}

pub fn Outlook.score(self, caution: Weight?) -> Cost {
  claim @has_score(result, caution)

  if caution is some(weight) { blend(@least, @greatest, weight) } else { @betting }
}

// Whether the first action's expected cost is lower than the other's under every sharing.
pub fn beats(body: Body, costs: [Int], other: [Int]) -> Bool {
  claim if covers(body, costs) and covers(body, other) {
    result == always_costs_less(body, costs, other)
  }

  worst_excess(body, costs, other).compare(Integer.from_int(0)) < 0
}

// Returns the most by which one action's expected cost can exceed another's under one sharing,
// times the body's total. That sharing gives each set's weight to the member with the widest gap.
fn worst_excess(body: Body, costs: [Int], other: [Int]) -> Integer {
  spec are_complete = covers(body, costs) and covers(body, other)

  claim if are_complete { result.value() == excess(body, costs, other) }

  proof chances.all_have_members(body)
  var total = Integer.from_int(0)
  for set, share in body.tally.shares {
    invariant if are_complete {
      total.value() + weigh(_rest.entry_list(), one => widest_gap(one, costs, other))
        == excess(body, costs, other)
    }

    widest = set.highest(position => i128(costs[position]) - other[position])
    proof if are_complete {
      prove set.is_within(body.whole)
      prove every n in set.members() { set.has(n) }
      prove widest == widest_gap(set, costs, other)
    }

    total = total.add(exact.scaled(Integer.from_i128(widest), share))
  }

  total
}

fn betting_cost(body: Body, costs: [Int]) -> Cost {
  claim result.is_fraction(betting_total(body, costs), body.total.value() * common_slices(body))

  slices = slices_for(body)
  var total = Integer.from_int(0)
  for set, share in body.tally.shares {
    invariant every done, _ in body.tally.shares {
      _rest.has(done) or divides_evenly(done, slices.value())
    }

    invariant total.value() + weigh(
      _rest.entry_list(),
      one => per_member(one, slices.value()) * cost_of_members(one, costs),
    ) == sliced(body, slices.value(), one => cost_of_members(one, costs))

    members = Integer.from_i128(set.positions().sum(position => i128(costs[position])))
    prove members.value() == cost_of_members(set, costs)
    total = total.add(exact.scaled(members, portion(set, share, slices)))
  }

  expected = per_share(total, body.total.mul(slices))
  proof {
    chances.any_slices_will_do(body, slices.value(), set => cost_of_members(set, costs))
    fraction.resliced(
      as_fraction(expected),
      body.total.value(),
      total.value(),
      slices.value(),
      betting_total(body, costs),
      common_slices(body),
    )
  }

  expected
}

// The claims above use these definitions. In them, an empty list is an action that costs nothing.

// Whether there's a cost for each of the frame's positions.
pub spec fn covers(body: Body, costs: [Int]) -> Bool {
  every n: Int { not body.whole.has(n) or n < costs.size }
}

pub spec fn cost_at(costs: [Int], position: Int) -> Int { costs.get(position) else 0 }

// The most by which one action costs more than another, under any of the set's members.
pub spec fn widest_gap(set: Subset, costs: [Int], other: [Int]) -> Int {
  opaque

  claim every n in set.members() { cost_at(costs, n) - cost_at(other, n) <= result }
  claim set.members().size == 0
    or any n in set.members() { cost_at(costs, n) - cost_at(other, n) == result }

  widest_among(set.members(), costs, other)
}

// It's shown in sharing.stet that this is the greatest over all sharings.
pub spec fn excess(body: Body, costs: [Int], other: [Int]) -> Int {
  body.tally.weighed(set => widest_gap(set, costs, other))
}

pub spec fn always_costs_less(body: Body, costs: [Int], other: [Int]) -> Bool {
  excess(body, costs, other) < 0
}

spec fn cost_of_members(set: Subset, costs: [Int]) -> Int {
  set.members().sum(n => cost_at(costs, n))
}

// What all the slices cost, when each set divides its own equally.
spec fn betting_total(body: Body, costs: [Int]) -> Int {
  sliced(body, common_slices(body), set => cost_of_members(set, costs))
}

pub spec fn Outlook.is_for(self, body: Body, costs: [Int]) -> Bool {
  opaque

  total = body.total.value()
  @least.is_fraction(-excess(body, [], costs), total)
    and @betting.is_fraction(betting_total(body, costs), total * common_slices(body))
    and @greatest.is_fraction(excess(body, costs, []), total)
}

pub spec fn Outlook.has_score(self, score: Cost, caution: Weight?) -> Bool {
  if caution is some(weight) {
    score.is_blend_of(@least, @greatest, weight)
  } else {
    score == @betting
  }
}

// Whether each finer position costs what its category does.
pub spec fn costs_the_same(fine: [Int], coarse: [Int], categories: [Size]) -> Bool {
  every n, category in categories { cost_at(fine, n) == cost_at(coarse, category) }
}

// Whether the cost lies from the least to the greatest.
pub spec fn Outlook.spans(self, cost: Cost) -> Bool {
  @least.is_at_most(cost) and cost.is_at_most(@greatest)
}

pub spec fn Outlook.is_below(self, other: Outlook) -> Bool {
  @least.is_below(other.least)
    and @betting.is_below(other.betting)
    and @greatest.is_below(other.greatest)
}
