// The betting sharing, which divides each set's weight equally among its members.

part proofs/chances

import big { Nat }

import ./bodies { Body }
import ./exact
import ./fraction { Fraction, total_of }
import ./subset { Subset, lists }
import ./tally { weigh }
import ./weight { Weight, share_of }

// Returns how many slices to cut each share into, so that every set can divide its own equally.
pub fn slices_for(body: Body) -> Nat {
  claim result.value() > 0

  var counts = Set<Size>()
  for set, _ in body.tally.shares {
    invariant every count in counts { count > 0 }

    counts.add(set.count())
  }

  var slices = exact.one()
  for count in counts { slices = exact.common_multiple(slices, exact.of(count)) }

  slices
}

// Returns how many slices of a set's share go to each of its members.
pub fn portion(set: Subset, share: Nat, slices: Nat) -> Nat {
  claim divides_evenly(set, slices.value())
  claim result.value() == share.value() * per_member(set, slices.value())

  share.mul(exact.cancel(slices, exact.of(set.count())))
}

pub fn chance_of(body: Body, hypothesis: Subset) -> Weight {
  claim Fraction.of(result).equals(chance(body, hypothesis.members()))

  slices = slices_for(body)
  var received = Nat.zero()
  for set, share in body.tally.shares {
    invariant every done, _ in body.tally.shares {
      _rest.has(done) or divides_evenly(done, slices.value())
    }

    invariant received.value() + weigh(
      _rest.entry_list(),
      one => per_member(one, slices.value()) * one.count_in(hypothesis),
    ) == body.tally.weighed(one => per_member(one, slices.value()) * one.count_in(hypothesis))

    inside = set.intersection(hypothesis)
    proof subset.intersection_count(set, hypothesis, inside)
    received = received.add(portion(set, share, slices).mul(exact.of(inside.count())))
  }

  proof chance_by_sets(body, hypothesis, slices.value())
  answer = share_of(received, body.total.mul(slices))
  proof same_chance(body, hypothesis, slices.value(), answer)
  answer
}

// What the evidence says of the possibility at one position.
pub data Prospect { position: Size, support: Weight, chance: Weight, plausibility: Weight }

// Lists each of a frame's `size` positions. The highest chance is first, and ties are in order.
pub fn ranked(body: Body, size: Size) -> List<Prospect> {
  proved require every n: Int { body.whole.has(n) == (0 <= n < size) }
  claim result.size == size
    and total_of(result.map(prospect => Fraction.of(prospect.chance))).is_one()
  claim every prospect in result { prospect.position < size and prospect.is_from(body) }
  claim every n in 0..size {
    any prospect in result { prospect.position == n }
  }

  claim every later in 0..size {
    every earlier in 0..later { result[earlier].comes_before(result[later]) }
  }

  slices = slices_for(body)
  (received, allowing) = totals_by_member(body, size, slices)
  var order = List<Size>.filled_by(size, position => position)
  proof subset.same_ascending(order, body.whole.members())
  order.sort_with((a, b) => received[a].compare(received[b]) > 0)
  prospects = order.map(n => Prospect.at(body, n, received[n], allowing[n], slices))
  prove every later in 0..size {
    every earlier in 0..later { prospects[earlier].comes_before(prospects[later]) }
  } by {
    same_order(
      prospects[earlier].chance,
      received[order[earlier]].value(),
      prospects[later].chance,
      received[order[later]].value(),
      body.total.value() * slices.value(),
    )
  }

  proof chances_total_one(body, order, prospects.map(prospect => Fraction.of(prospect.chance)))
  prospects
}

fn Prospect.at(body: Body, position: Size, received: Nat, allowing: Nat, slices: Nat) -> Prospect {
  proved require slices.value() > 0 and all_divide_evenly(body, slices.value())
  proved require received.value() == received_by(body, position, slices.value())
  proved require allowing.value() == body.tally.sum_where(set => set.has(position))
  claim result.position == position and result.is_from(body)
  claim result.chance.is_fraction(received.value(), body.total.value() * slices.value())

  alone = Subset.of([position])
  proof {
    one_position(body, alone, position)
    chance_by_sets(body, alone, slices.value())
  }

  prospect = Prospect {
    position,
    support: body.weight_on(alone),
    chance: share_of(received, body.total.mul(slices)),
    plausibility: share_of(allowing, body.total),
  }

  proof same_chance(body, alone, slices.value(), prospect.chance)
  prospect
}

// Returns the slices that each position receives, and the shares that allow it. Asking about each
// position in turn would go through all the sets every time.
fn totals_by_member(body: Body, size: Size, slices: Nat) -> (List<Nat>, List<Nat>) {
  claim result.0.size == size and result.1.size == size and all_divide_evenly(body, slices.value())
  claim every n in 0..size {
    result.0[n].value() == received_by(body, n, slices.value())
      and result.1[n].value() == body.tally.sum_where(set => set.has(n))
  }

  var received = List.filled(size, Nat.zero()), allowing = List.filled(size, Nat.zero())
  for set, share in body.tally.shares {
    invariant received.size == size and allowing.size == size
    invariant every done, _ in body.tally.shares {
      _rest.has(done) or divides_evenly(done, slices.value())
    }

    invariant every n in 0..size {
      received[n].value() + weigh(_rest.entry_list(), one => if one.has(n) {
        per_member(one, slices.value())
      } else {
        0
      }) == received_by(body, n, slices.value())
    }

    invariant every n in 0..size {
      allowing[n].value() + weigh(_rest.entry_list(), one => if one.has(n) { 1 } else { 0 })
        == body.tally.sum_where(one => one.has(n))
    }

    members = set.positions()
    add_to_each(edit received, members, portion(set, share, slices))
    add_to_each(edit allowing, members, share)
  }

  (received, allowing)
}

fn add_to_each(edit totals: List<Nat>, positions: [Size], amount: Nat) {
  proved require subset.is_ascending(positions)
  claim totals.size == (old totals).size
  claim every n in 0..totals.size {
    totals[n].value()
      == (old totals)[n].value() + if lists(positions, n) { amount.value() } else { 0 }
  }

  for position in positions { totals[position] = totals[position].add(amount) }
}

// The claims above use these definitions.

// A number of slices that every set can divide equally: the product of their sizes.
pub spec fn common_slices(body: Body) -> Int {
  opaque

  claim all_divide_evenly(body, result) and result > 0

  proof {
    all_have_members(body)
    product_divides_evenly(body.tally.shares.keys())
  }

  product_of_counts(body.tally.shares.keys())
}

pub spec fn all_divide_evenly(body: Body, slices: Int) -> Bool {
  every set, _ in body.tally.shares { divides_evenly(set, slices) }
}

pub spec fn divides_evenly(set: Subset, slices: Int) -> Bool {
  per_member(set, slices) * set.members().size == slices
}

pub spec fn per_member(set: Subset, slices: Int) -> Int { slices / max(set.members().size, 1) }

// How many slices a position gets from all the sets that it's in.
pub spec fn received_by(body: Body, position: Int, slices: Int) -> Int {
  body.tally.weighed(set => if set.has(position) { per_member(set, slices) } else { 0 })
}

// The sum of these positions' chances.
pub spec fn chance(body: Body, positions: [Size]) -> Fraction {
  slices = common_slices(body)
  Fraction {
    part: positions.sum(position => received_by(body, position, slices)),
    whole: body.total.value() * slices,
  }
}

// Whether it has the support, chance and plausibility of the claim that names just its position.
pub spec fn Prospect.is_from(self, body: Body) -> Bool {
  Fraction.of(@chance).equals(chance(body, [@position])) and every asked: Subset {
    if (every n: Int { asked.has(n) == (n == @position) }) {
      @support.is_fraction(body.supporting(asked), body.total.value())
        and @plausibility.is_fraction(body.allowing(asked), body.total.value())
    }
  }
}

pub spec fn Prospect.comes_before(self, other: Prospect) -> Bool {
  other.chance.is_at_most(@chance)
    and (@position < other.position or not @chance.is_at_most(other.chance))
}
