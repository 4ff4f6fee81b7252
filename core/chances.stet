// The betting sharing, which divides each set's weight equally among its members.

import big { Nat }

import ./bodies { Body }
import ./exact
import ./subset { Subset }
import ./weight { Weight, share_of }

// Returns how many slices to cut each share into, so that every set can divide its own equally.
pub fn slices_for(body: Body) -> Nat {
  var counts = Set<Size>()
  for set, _ in body.tally.shares { counts.add(set.count()) }

  var slices = exact.one()
  for count in counts { slices = exact.common_multiple(slices, exact.of(count)) }
  slices
}

// Returns how many slices of a set's share go to each of its members.
pub fn portion(share: Nat, slices: Nat, members: Size) -> Nat {
  share.mul(exact.cancel(slices, exact.of(members)))
}

pub fn chance_of(body: Body, hypothesis: Subset) -> Weight {
  slices = slices_for(body)
  var received = Nat.zero()
  for set, share in body.tally.shares {
    inside = exact.of(set.intersection(hypothesis).count())
    received = received.add(portion(share, slices, set.count()).mul(inside))
  }

  share_of(received, body.total.mul(slices))
}

// What the evidence says of the possibility at one position.
pub data Prospect { position: Size, support: Weight, chance: Weight, plausibility: Weight }

// Lists each of a frame's `size` positions. The highest chance is first, and ties are in order.
pub fn ranked(body: Body, size: Size) -> List<Prospect> {
  slices = slices_for(body)
  all_slices = body.total.mul(slices)
  received = totals_by_member(body, size, (set, share) => portion(share, slices, set.count()))
  allowing = totals_by_member(body, size, (_, share) => share)

  var order = List<Size>.filled_by(size, position => position)
  order.sort_with((a, b) => received[a].compare(received[b]) > 0)
  order.map(position => Prospect {
    position,
    support: body.weight_on(Subset.of([position])),
    chance: share_of(received[position], all_slices),
    plausibility: share_of(allowing[position], body.total),
  })
}

// Gives every member of each set that set's amount, and returns each position's total. Asking about
// each position in turn would go through all the sets every time.
fn totals_by_member(body: Body, size: Size, amount_for: fn(Subset, Nat) -> Nat) -> List<Nat> {
  var totals = List.filled(size, Nat.zero())
  for set, share in body.tally.shares {
    amount = amount_for(set, share)
    for position in set.positions() { totals[position] = totals[position].add(amount) }
  }

  totals
}
