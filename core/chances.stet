// The betting sharing, which divides each set's weight equally among its members.

import big { Nat }

import ./bodies { Body }
import ./exact
import ./subset { Subset }
import ./weight { Weight, share_of }

// Returns how many slices to cut each share into, so that every set can divide its own equally.
pub fn slices_for(body: Body) -> Nat {
  var counts = Set<Size>()
  for set, _ in body.tally.shares { counts.add(set.count()) }

  var slices = exact.one()
  for count in counts { slices = exact.common_multiple(slices, exact.of(count)) }
  slices
}

// Returns how many slices of a set's share go to each of its members.
pub fn portion(share: Nat, slices: Nat, members: Size) -> Nat {
  share.mul(exact.cancel(slices, exact.of(members)))
}

pub fn chance_of(body: Body, hypothesis: Subset) -> Weight {
  slices = slices_for(body)
  var received = Nat.zero()
  for set, share in body.tally.shares {
    inside = exact.of(set.intersection(hypothesis).count())
    received = received.add(portion(share, slices, set.count()).mul(inside))
  }

  share_of(received, body.total.mul(slices))
}
