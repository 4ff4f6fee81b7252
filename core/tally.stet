// Whole numbers of shares, added up by key.

import big { Nat }

import ./exact

// A key that has no shares has no entry.
pub type Tally<K: Key + Copy + Owned> { pub readonly shares: Map<K, Nat> }

pub Tally is Equal

pub fn Tally.new() -> Tally<K> { Tally { shares: Map() } }

pub fn Tally.add(edit self, key: K, amount: Nat) {
  if amount.is_zero() { return }
  @shares[key] = if @shares.get(key) is some(held) { held.add(amount) } else { amount }
}

pub fn Tally.total(self) -> Nat { @total_where(_ => true) }

pub fn Tally.total_where(self, is_counted: fn(K) -> Bool) -> Nat {
  var total = Nat.zero()
  for key, share in @shares {
    if is_counted(key) { total = total.add(share) }
  }

  total
}

// Pairs each entry with each of the other's. A pair gets the product of its two shares, under the
// key that `join` makes of its two keys.
pub fn Tally.times<K: Key + Copy + Owned, L: Key + Copy + Owned>(
  self,
  other: Tally<L>,
  join: fn(K, L) -> K,
) -> Tally<K> {
  var product = Tally<K>()
  for key, share in @shares {
    for other_key, other_share in other.shares {
      product.add(join(key, other_key), share.mul(other_share))
    }
  }

  product
}

// Moves each share to a new key, and adds up those that meet there.
pub fn Tally.regrouped<K: Key + Copy + Owned, L: Key + Copy + Owned>(
  self,
  new_key: fn(K) -> L,
) -> Tally<L> {
  var moved = Tally<L>()
  for key, share in @shares { moved.add(new_key(key), share) }
  moved
}

pub fn Tally.of_one(key: K) -> Tally<K> {
  var tally = Tally<K>()
  tally.add(key, exact.one())
  tally
}

// Removes a key, and returns its share.
pub fn Tally.remove(edit self, key: K) -> Nat { @shares.swap_remove(key) else Nat.zero() }
