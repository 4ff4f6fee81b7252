// Whole numbers of shares, added up by key.

import big { Nat }

// A key that has no shares has no entry.
pub type Tally<K: Key + Copy + Owned> { pub readonly shares: Map<K, Nat> }

pub Tally is Equal

pub fn Tally.new() -> Tally<K> { Tally { shares: Map() } }

pub fn Tally.add(edit self, key: K, amount: Nat) {
  if amount.is_zero() { return }
  @shares[key] = if @shares.get(key) is some(held) { held.add(amount) } else { amount }
}

pub fn Tally.total(self) -> Nat { @total_where(_ => true) }

pub fn Tally.total_where(self, is_counted: fn(K) -> Bool) -> Nat {
  var total = Nat.zero()
  for key, share in @shares {
    if is_counted(key) { total = total.add(share) }
  }

  total
}
