// Whole numbers of shares, added up by key.

part proofs/tally

import big { Nat }

import ./exact
import ./fraction { Fraction }
import ./weight { Weight, share_of }

// A key that has no shares has no entry.
pub type Tally<K: Key + Copy + Owned> { pub readonly shares: Map<K, Nat> }
  claim every _, share in @shares { share.value() > 0 }

pub Tally is Equal

pub fn Tally.new() -> Tally<K> { Tally { shares: Map() } }

pub fn Tally.add(edit self, key: K, take amount: Nat) {
  claim @sum() == (old self).sum() + amount.value()
  claim every k: K {
    @shares.has(k) == ((old @shares).has(k) or k == key and amount.value() > 0)
  }

  claim every k: K {
    @on(k) == (old self).on(k) + if k == key { amount.value() } else { 0 }
  }

  claim amount.value() == 0 or @only_differs_at(old self, key)

  if amount.is_zero() { return }
  if edit @shares.get(key) is some(held) { held = held.add(amount) } else { @shares[key] = amount }
}

pub fn Tally.total(self) -> Nat {
  claim result.value() == @sum()

  @total_where(_ => true)
}

pub fn Tally.total_where(self, is_counted: fn(K) -> Bool) -> Nat {
  claim result.value() == @sum_where(is_counted)

  var total = Nat.zero()
  for key, share in @shares {
    if is_counted(key) { total = total.add(share) }
  }

  total
}

// Returns a key's fraction of all the shares.
pub fn Tally.weight_of(self, key: K) -> Weight {
  proved require @sum() > 0
  claim result.is_fraction(@on(key), @sum()) and result.is_one() == (@on(key) == @sum())

  share_of(@shares.get(key) else Nat.zero(), @total())
}

// Keeps just some of the keys.
pub fn Tally.only(self, is_kept: fn(K) -> Bool) -> Tally<K> {
  Tally { shares: @shares.filter((key, _) => is_kept(key)) }
}

// Moves some keys' shares to the target. They're added up first, since the target may be large, and
// each lookup would go through all of it.
pub fn Tally.merged(self, is_merged: fn(K) -> Bool, target: K) -> Tally<K> {
  claim result.sum() == @sum()
  claim every key, _ in result.shares {
    any was, _ in @shares {
      key == if is_merged(was) { target } else { was }
    }
  }

  claim every was, _ in @shares {
    result.shares.has(if is_merged(was) { target } else { was })
  }

  claim every key: K {
    result.on(key) == @sum_where(was => (if is_merged(was) { target } else { was }) == key)
  }

  var after = Tally<K>(), moved = Nat.zero()
  for key, share in @shares {
    invariant after.sum() + moved.value() + sum_of(_rest.entry_list()) == @sum()
    invariant every k: K {
      after.on(k)
          + (if k == target { moved.value() } else { 0 })
          + weigh(_rest.entry_list(), was => if (if is_merged(was) { target } else { was }) == k {
            1
          } else {
            0
          })
        == @sum_where(was => (if is_merged(was) { target } else { was }) == k)
    }

    if is_merged(key) { moved = moved.add(share) } else { after.add(key, share) }
  }

  after.add(target, moved)
  proof keys_after_merging(self, after, was => if is_merged(was) { target } else { was })
  after
}

pub fn Tally.of_one(key: K) -> Tally<K> {
  claim result.sum() == 1 and every k: K { result.shares.has(k) == (k == key) }
  claim result.shares.size == 1 and result.on(key) == 1

  var tally = Tally<K>()
  tally.add(key, exact.one())
  tally
}

// Removes a key, and returns its share.
pub fn Tally.remove(edit self, key: K) -> Nat {
  claim result.value() == (old self).on(key) and @sum() == (old self).sum() - result.value()
  claim every k: K {
    @shares.get(k) == if k == key { none } else { (old @shares).get(k) }
  }

  @shares.swap_remove(key) else Nat.zero()
}

pub spec fn Tally.on(self, key: K) -> Int {
  if @shares.get(key) is some(share) { share.value() } else { 0 }
}

pub spec fn Tally.sum(self) -> Int { sum_of(@shares.entry_list()) }

pub spec fn Tally.portion(self, key: K) -> Fraction { Fraction { part: @on(key), whole: @sum() } }

pub spec fn sum_of<K: Key>(entries: [MapEntry<K, Nat>]) -> Int {
  entries.sum(entry => entry.value.value())
}

pub spec fn Tally.sum_where(self, is_counted: fn(K) -> Bool) -> Int {
  @weighed(key => if is_counted(key) { 1 } else { 0 })
}

// Whether each pair of keys has the product of its two shares, under the key that `join` makes.
pub spec fn Tally.is_product_of<K: Key + Copy + Owned, L: Key + Copy + Owned, R: Key + Copy + Owned>(
  self,
  left: Tally<L>,
  right: Tally<R>,
  join: fn(L, R) -> K,
) -> Bool {
  @sum() == left.sum() * right.sum()
    and (every k: K {
      @on(k) == left.weighed(a => right.sum_where(b => join(a, b) == k))
    })
    and (every a, _ in left.shares {
      every b, _ in right.shares { @shares.has(join(a, b)) }
    })
    and every key, _ in @shares {
      any a, _ in left.shares {
        any b, _ in right.shares { key == join(a, b) }
      }
    }
}

// The sum of each share times its key's worth.
pub spec fn Tally.weighed(self, worth: fn(K) -> Int) -> Int { weigh(@shares.entry_list(), worth) }

pub spec fn weigh<K: Key>(entries: [MapEntry<K, Nat>], worth: fn(K) -> Int) -> Int {
  entries.sum(entry => entry.value.value() * worth(entry.key))
}
