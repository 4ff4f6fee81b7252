// Whole numbers of shares, added up by key.

part proofs/tally

import big { Nat }

import ./exact
import ./fraction { Fraction }
import ./limit { Limit }
import ./problem { Problem }

// A key that has no shares has no entry.
pub type Tally<K: Key + Copy + Owned> { pub readonly shares: Map<K, Nat> }
  claim every _, share in @shares { share.value() > 0 }

pub Tally is Equal

pub fn Tally.new() -> Tally<K> { Tally { shares: Map() } }

pub fn Tally.add(edit self, key: K, take amount: Nat) {
  claim @sum() == (old self).sum() + amount.value()
  claim every k: K {
    @shares.has(k) == ((old @shares).has(k) or k == key and amount.value() > 0)
  }

  claim every k: K {
    @on(k) == (old self).on(k) + if k == key { amount.value() } else { 0 }
  }

  claim amount.value() == 0 or @only_differs_at(old self, key)

  if amount.is_zero() { return }
  if edit @shares.get(key) is some(held) { held = held.add(amount) } else { @shares[key] = amount }
}

// The same, but a key that's new takes up some of the room.
pub fn Tally.add_within(
  edit self,
  key: K,
  take amount: Nat,
  size_of: fn(K) -> Size,
  edit room: Limit,
) fails Problem {
  claim room.max_size == (old room).max_size
  claim if fails problem { room.explains(problem) }
  claim every k: K {
    @on(k) == (old self).on(k) + if k == key { amount.value() } else { 0 }
  }

  count = @shares.size
  @add(key, amount)
  if @shares.size > count { room = room.after(size_of(key)) }
}

pub fn Tally.total(self) -> Nat {
  claim result.value() == @sum()

  @total_where(_ => true)
}

pub fn Tally.total_where(self, is_counted: fn(K) -> Bool) -> Nat {
  claim result.value() == @sum_where(is_counted)

  var total = Nat.zero()
  for key, share in @shares {
    if is_counted(key) { total = total.add(share) }
  }

  total
}

// Pairs each entry with each of the other's. A pair gets the product of its two shares, under the
// key that `join` makes of its two keys. It stops as soon as those keys are too large for the
// limit.
pub fn Tally.times<K: Key + Copy + Owned, L: Key + Copy + Owned, M: Key + Copy + Owned>(
  self,
  other: Tally<L>,
  join: fn(K, L) -> M,
  size_of: fn(M) -> Size,
  limit: Limit,
) -> Tally<M> fails Problem {
  claim if fails problem { limit.explains(problem) }
  claim if succeeds { result.is_product_of(self, other, join) }

  var product = Tally<M>(), room = limit
  for key, share in @shares {
    invariant every k: M {
      product.on(k) + weigh(_rest.entry_list(), a => other.sum_where(b => join(a, b) == k))
        == @weighed(a => other.sum_where(b => join(a, b) == k))
    }

    spec before = product
    product.add_row(share, other, _ => true, b => join(key, b), size_of, edit room)
    prove every k: M {
      product.on(k) == before.on(k) + share.value() * other.sum_where(b => join(key, b) == k)
    }
  }

  proof product_from_shares(product, self, other, join)
  product
}

// Which key of a pair is far larger than the other.
pub type Larger = left | right | neither

// Returns what `times` would, where a large key makes a `join` slow. The small keys that it's
// paired with are first trimmed to what affects the result, and it's joined once with all that are
// alike.
pub fn Tally.times_trimmed<K: Key + Copy + Owned, L: Key + Copy + Owned, M: Key + Copy + Owned>(
  self,
  other: Tally<L>,
  join: fn(K, L) -> M,
  larger: fn(K, L) -> Larger,
  trim_left: fn(K, L) -> K,
  trim_right: fn(K, L) -> L,
  size_of: fn(M) -> Size,
  limit: Limit,
) -> Tally<M> fails Problem {
  proved require every a: K {
    every b: L {
      join(trim_left(a, b), b) == join(a, b) and join(a, trim_right(a, b)) == join(a, b)
    }
  }

  claim if fails problem { limit.explains(problem) }
  claim if succeeds { result.is_product_of(self, other, join) }

  var product = Tally<M>(), room = limit
  for key, share in @shares {
    invariant room.max_size == limit.max_size
    invariant every k: M {
      product.on(k) + weigh(
        _rest.entry_list(),
        a => other.sum_where(b => larger(a, b) != :right and join(a, b) == k),
      ) == @weighed(a => other.sum_where(b => larger(a, b) != :right and join(a, b) == k))
    }

    spec before = product
    product.add_row(
      share,
      other,
      b => larger(key, b) == :neither,
      b => join(key, b),
      size_of,
      edit room,
    )
    spec between = product
    product.add_trimmed_row(
      share,
      other,
      b => larger(key, b) == :left,
      b => trim_right(key, b),
      b => join(key, b),
      size_of,
      edit room,
    )
    proof row_in_two_parts(
      before,
      between,
      product,
      other,
      share.value(),
      b => larger(key, b),
      b => join(key, b),
    )
    prove every k: M {
      product.on(k)
        == before.on(k)
          + share.value() * other.sum_where(b => larger(key, b) != :right and join(key, b) == k)
    }
  }

  spec rows = product
  for key, share in other.shares {
    invariant room.max_size == limit.max_size
    invariant every k: M {
      product.on(k) + weigh(
        _rest.entry_list(),
        b => @sum_where(a => larger(a, b) == :right and join(a, b) == k),
      )
        == rows.on(k)
          + other.weighed(b => @sum_where(a => larger(a, b) == :right and join(a, b) == k))
    }

    spec before = product
    product.add_trimmed_row(
      share,
      self,
      a => larger(a, key) == :right,
      a => trim_left(a, key),
      a => join(a, key),
      size_of,
      edit room,
    )
    prove every k: M {
      product.on(k)
        == before.on(k)
          + share.value() * @sum_where(a => larger(a, key) == :right and join(a, key) == k)
    }
  }

  prove every k: M {
    product.on(k) == @weighed(a => other.sum_where(b => join(a, b) == k))
  } by {
    rows_and_columns(self, other, larger, join, k)
  }

  proof product_from_shares(product, self, other, join)
  product
}

// Adds this multiple of each of the other's shares that's paired, under its new key.
pub fn Tally.add_row<K: Key + Copy + Owned, L: Key + Copy + Owned>(
  edit self,
  factor: Nat,
  other: Tally<L>,
  is_paired: fn(L) -> Bool,
  new_key: fn(L) -> K,
  size_of: fn(K) -> Size,
  edit room: Limit,
) fails Problem {
  claim room.max_size == (old room).max_size
  claim if fails problem { room.explains(problem) }
  claim if succeeds {
    every k: K {
      @on(k)
        == (old self).on(k)
          + factor.value() * other.sum_where(b => is_paired(b) and new_key(b) == k)
    }
  }

  for key, share in other.shares {
    invariant room.max_size == (old room).max_size
    invariant every k: K {
      @on(k) + weigh(_rest.entry_list(), b => if is_paired(b) and new_key(b) == k {
        factor.value()
      } else {
        0
      })
        == (old self).on(k)
          + other.weighed(b => if is_paired(b) and new_key(b) == k { factor.value() } else { 0 })
    }

    if is_paired(key) {
      @add_within(new_key(key), factor.mul(share), size_of, edit room)
    }
  }

  prove every k: K {
    other.weighed(b => if is_paired(b) and new_key(b) == k { factor.value() } else { 0 })
      == factor.value() * other.sum_where(b => is_paired(b) and new_key(b) == k)
  } by {
    constant_worth(other, b => is_paired(b) and new_key(b) == k, factor.value())
  }
}

// The same, with one call of `new_key` for all the keys that are alike once they're trimmed.
fn Tally.add_trimmed_row<K: Key + Copy + Owned, L: Key + Copy + Owned>(
  edit self,
  factor: Nat,
  other: Tally<L>,
  is_paired: fn(L) -> Bool,
  trim: fn(L) -> L,
  new_key: fn(L) -> K,
  size_of: fn(K) -> Size,
  edit room: Limit,
) fails Problem {
  proved require every b: L { new_key(trim(b)) == new_key(b) }
  claim room.max_size == (old room).max_size
  claim if fails problem { room.explains(problem) }
  claim if succeeds {
    every k: K {
      @on(k)
        == (old self).on(k)
          + factor.value() * other.sum_where(b => is_paired(b) and new_key(b) == k)
    }
  }

  var trimmed = Tally<L>()
  for key, share in other.shares {
    invariant every k: K {
      trimmed.sum_where(b => new_key(b) == k)
          + weigh(_rest.entry_list(), b => if is_paired(b) and new_key(b) == k { 1 } else { 0 })
        == other.sum_where(b => is_paired(b) and new_key(b) == k)
    }

    if is_paired(key) {
      spec before = trimmed
      kept = trim(key)
      trimmed.add(kept, share)
      prove every k: K {
        trimmed.sum_where(b => new_key(b) == k)
          == before.sum_where(b => new_key(b) == k)
            + if new_key(key) == k { share.value() } else { 0 }
      } by {
        sum_after_adding(before, trimmed, kept, share.value(), b => new_key(b) == k)
      }
    }
  }

  @add_row(factor, trimmed, _ => true, new_key, size_of, edit room)
}

// Keeps just some of the keys.
pub fn Tally.only(self, is_kept: fn(K) -> Bool) -> Tally<K> {
  Tally { shares: @shares.filter((key, _) => is_kept(key)) }
}

// Moves some keys' shares to the target. They're added up first, since the target may be large, and
// each lookup would go through all of it.
pub fn Tally.merged(self, is_merged: fn(K) -> Bool, target: K) -> Tally<K> {
  claim result.sum() == @sum()
  claim every key, _ in result.shares {
    any was, _ in @shares {
      key == if is_merged(was) { target } else { was }
    }
  }

  claim every was, _ in @shares {
    result.shares.has(if is_merged(was) { target } else { was })
  }

  claim every key: K {
    result.on(key) == @sum_where(was => (if is_merged(was) { target } else { was }) == key)
  }

  var after = Tally<K>(), moved = Nat.zero()
  for key, share in @shares {
    invariant after.sum() + moved.value() + sum_of(_rest.entry_list()) == @sum()
    invariant every k: K {
      after.on(k)
          + (if k == target { moved.value() } else { 0 })
          + weigh(_rest.entry_list(), was => if (if is_merged(was) { target } else { was }) == k {
            1
          } else {
            0
          })
        == @sum_where(was => (if is_merged(was) { target } else { was }) == k)
    }

    if is_merged(key) { moved = moved.add(share) } else { after.add(key, share) }
  }

  after.add(target, moved)
  proof regrouped_keys(self, after, was => if is_merged(was) { target } else { was })
  after
}

pub fn Tally.of_one(key: K) -> Tally<K> {
  claim result.sum() == 1 and every k: K { result.shares.has(k) == (k == key) }
  claim result.shares.size == 1 and result.on(key) == 1

  var tally = Tally<K>()
  tally.add(key, exact.one())
  tally
}

// Removes a key, and returns its share.
pub fn Tally.remove(edit self, key: K) -> Nat {
  claim result.value() == (old self).on(key) and @sum() == (old self).sum() - result.value()
  claim every k: K {
    @shares.get(k) == if k == key { none } else { (old @shares).get(k) }
  }

  @shares.swap_remove(key) else Nat.zero()
}

pub spec fn Tally.on(self, key: K) -> Int {
  if @shares.get(key) is some(share) { share.value() } else { 0 }
}

pub spec fn Tally.sum(self) -> Int { sum_of(@shares.entry_list()) }

pub spec fn Tally.portion(self, key: K) -> Fraction { Fraction { part: @on(key), whole: @sum() } }

pub spec fn sum_of<K: Key>(entries: [MapEntry<K, Nat>]) -> Int {
  entries.sum(entry => entry.value.value())
}

pub spec fn Tally.sum_where(self, is_counted: fn(K) -> Bool) -> Int {
  @weighed(key => if is_counted(key) { 1 } else { 0 })
}

// Whether each pair of keys has the product of its two shares, under the key that `join` makes.
pub spec fn Tally.is_product_of<K: Key + Copy + Owned, L: Key + Copy + Owned, R: Key + Copy + Owned>(
  self,
  left: Tally<L>,
  right: Tally<R>,
  join: fn(L, R) -> K,
) -> Bool {
  @sum() == left.sum() * right.sum()
    and (every k: K {
      @on(k) == left.weighed(a => right.sum_where(b => join(a, b) == k))
    })
    and (every a, _ in left.shares {
      every b, _ in right.shares { @shares.has(join(a, b)) }
    })
    and every key, _ in @shares {
      any a, _ in left.shares {
        any b, _ in right.shares { key == join(a, b) }
      }
    }
}

// The sum of each share times its key's worth.
pub spec fn Tally.weighed(self, worth: fn(K) -> Int) -> Int { weigh(@shares.entry_list(), worth) }

pub spec fn weigh<K: Key>(entries: [MapEntry<K, Nat>], worth: fn(K) -> Int) -> Int {
  entries.sum(entry => entry.value.value() * worth(entry.key))
}
