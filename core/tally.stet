// Whole numbers of shares, added up by key.

part proofs/tally

import big { Nat }

import ./exact
import ./fraction { Fraction }
import ./limit { Limit }
import ./problem { Problem }

// A key that has no shares has no entry.
pub type Tally<K: Key + Copy + Owned> { pub readonly shares: Map<K, Nat> }
  claim every _, share in @shares { share.value() > 0 }

pub Tally is Equal

pub fn Tally.new() -> Tally<K> { Tally { shares: Map() } }

pub fn Tally.add(edit self, key: K, amount: Nat) {
  claim @sum() == (old self).sum() + amount.value()
  claim every k: K {
    @shares.has(k) == ((old @shares).has(k) or k == key and amount.value() > 0)
  }

  claim every k: K {
    @on(k) == (old self).on(k) + if k == key { amount.value() } else { 0 }
  }

  if amount.is_zero() { return }
  @shares[key] = if @shares.get(key) is some(held) { held.add(amount) } else { amount }
}

pub fn Tally.total(self) -> Nat {
  claim result.value() == @sum()

  @total_where(_ => true)
}

pub fn Tally.total_where(self, is_counted: fn(K) -> Bool) -> Nat {
  claim result.value() == @sum_where(is_counted)

  var total = Nat.zero()
  for key, share in @shares {
    if is_counted(key) { total = total.add(share) }
  }

  total
}

// Pairs each entry with each of the other's. A pair gets the product of its two shares, under the
// key that `join` makes of its two keys. It stops as soon as those keys are too large for the
// limit.
pub fn Tally.times<K: Key + Copy + Owned, L: Key + Copy + Owned, M: Key + Copy + Owned>(
  self,
  other: Tally<L>,
  join: fn(K, L) -> M,
  size_of: fn(M) -> Size,
  limit: Limit,
) -> Tally<M> fails Problem {
  claim if fails problem { limit.explains(problem) }
  claim if succeeds { result.sum() == @sum() * other.sum() }
  claim if succeeds {
    every k: M {
      result.on(k) == @weighed(a => other.sum_where(b => join(a, b) == k))
    }
  }

  claim if succeeds {
    every a, _ in @shares {
      every b, _ in other.shares { result.shares.has(join(a, b)) }
    }
  }

  claim if succeeds {
    every key, _ in result.shares {
      any a, _ in @shares {
        any b, _ in other.shares { key == join(a, b) }
      }
    }
  }

  var product = Tally<M>(), room = limit
  for key, share in @shares {
    invariant product.sum() == (@sum() - sum_of(_rest.entry_list())) * other.sum()
    invariant every k: M {
      product.on(k) + weigh(_rest.entry_list(), a => other.sum_where(b => join(a, b) == k))
        == @weighed(a => other.sum_where(b => join(a, b) == k))
    }

    invariant every a, _ in @shares {
      _rest.has(a) or every b, _ in other.shares { product.shares.has(join(a, b)) }
    }

    spec before = product
    for other_key, other_share in other.shares {
      invariant product.sum()
        == before.sum() + share.value() * (other.sum() - sum_of(_rest.entry_list()))
      invariant every k: M {
        product.on(k)
            + weigh(_rest.entry_list(), b => if join(key, b) == k { share.value() } else { 0 })
          == before.on(k) + other.weighed(b => if join(key, b) == k { share.value() } else { 0 })
      }

      invariant every k, _ in before.shares { product.shares.has(k) }
      invariant every b, _ in other.shares { _rest.has(b) or product.shares.has(join(key, b)) }

      joined = join(key, other_key)
      count = product.shares.size
      product.add(joined, share.mul(other_share))
      if product.shares.size > count { room = room.after(size_of(joined)) }
    }

    prove every k: M {
      other.weighed(b => if join(key, b) == k { share.value() } else { 0 })
        == share.value() * other.sum_where(b => join(key, b) == k)
    } by {
      constant_worth(other, b => join(key, b) == k, share.value())
    }
  }

  product
}

// Moves each share to a new key, and adds up those that meet there.
pub fn Tally.regrouped<K: Key + Copy + Owned, L: Key + Copy + Owned>(
  self,
  new_key: fn(K) -> L,
) -> Tally<L> {
  claim result.sum() == @sum()
  claim every key, _ in result.shares {
    any was, _ in @shares { key == new_key(was) }
  }

  claim every was, _ in @shares { result.shares.has(new_key(was)) }
  claim every key: L { result.on(key) == @sum_where(was => new_key(was) == key) }

  var moved = Tally<L>()
  for key, share in @shares {
    invariant every was, _ in @shares { _rest.has(was) or moved.shares.has(new_key(was)) }
    invariant every k: L {
      moved.on(k) + weigh(_rest.entry_list(), was => if new_key(was) == k { 1 } else { 0 })
        == @sum_where(was => new_key(was) == k)
    }

    moved.add(new_key(key), share)
  }

  moved
}

pub fn Tally.of_one(key: K) -> Tally<K> {
  claim result.sum() == 1 and every k: K { result.shares.has(k) == (k == key) }
  claim result.shares.size == 1 and result.on(key) == 1

  var tally = Tally<K>()
  tally.add(key, exact.one())
  tally
}

// Removes a key, and returns its share.
pub fn Tally.remove(edit self, key: K) -> Nat {
  claim result.value() == (old self).on(key) and @sum() == (old self).sum() - result.value()
  claim every k: K {
    @shares.get(k) == if k == key { none } else { (old @shares).get(k) }
  }

  @shares.swap_remove(key) else Nat.zero()
}

pub spec fn Tally.on(self, key: K) -> Int {
  if @shares.get(key) is some(share) { share.value() } else { 0 }
}

pub spec fn Tally.sum(self) -> Int { sum_of(@shares.entry_list()) }

pub spec fn Tally.portion(self, key: K) -> Fraction { Fraction { part: @on(key), whole: @sum() } }

pub spec fn sum_of<K: Key>(entries: [MapEntry<K, Nat>]) -> Int {
  entries.sum(entry => entry.value.value())
}

pub spec fn Tally.sum_where(self, is_counted: fn(K) -> Bool) -> Int {
  @weighed(key => if is_counted(key) { 1 } else { 0 })
}

// The sum of each share times its key's worth.
pub spec fn Tally.weighed(self, worth: fn(K) -> Int) -> Int { weigh(@shares.entry_list(), worth) }

pub spec fn weigh<K: Key>(entries: [MapEntry<K, Nat>], worth: fn(K) -> Int) -> Int {
  entries.sum(entry => entry.value.value() * worth(entry.key))
}
