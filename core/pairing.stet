// Pairs up the keys of two tallies.

part proofs/pairing

import big { Nat }

import ./bodies { Body }
import ./exact
import ./limit { Limit }
import ./problem { Problem }
import ./subset { Subset, same_members }
import ./tally { Tally, weigh }

// Returns what `one_by_one` would, for a `join` that only asks of a single possibility whether the
// source's set has it. Those sets' shares can then be looked up, so two probability tables take
// time in proportion to their size.
pub fn by_overlap(
  sets: Tally<Subset>,
  source: Body,
  join: fn(Subset, Subset) -> Subset,
  limit: Limit,
) -> Tally<Subset> fails Problem {
  proved require only_asks_for_overlap(join)
  claim if fails problem { limit.explains(problem) }
  claim if succeeds { result.is_product_of(sets, source.tally, join) }

  // Looking up takes about as long as trying three pairs.
  whole = source.whole
  if count_singles(source.tally) <= 3 or count_singles(sets) == 0 {
    return one_by_one(sets, source.tally, join, set => set.size_in(whole), limit)
  }

  larger = source.tally.only(set => not set.is_single())
  var product = Tally<Subset>(), room = limit
  for set, share in sets.shares {
    invariant room.max_size == limit.max_size
    invariant every k: Subset {
      product.on(k) + weigh(_rest.entry_list(), a => source.tally.sum_where(b => join(a, b) == k))
        == sets.weighed(a => source.tally.sum_where(b => join(a, b) == k))
    }

    spec before = product
    add_pairs(edit product, set, share, source, larger, other => join(set, other), edit room)
    prove every k: Subset {
      product.on(k) == before.on(k) + share.value() * source.tally.sum_where(b => join(set, b) == k)
    }
  }

  proof tally.product_from_shares(product, sets, source.tally, join)
  product
}

// Pairs one set with each of the source's. `larger` has those of them that aren't single.
fn add_pairs(
  edit product: Tally<Subset>,
  one: Subset,
  share: Nat,
  source: Body,
  larger: Tally<Subset>,
  new_key: fn(Subset) -> Subset,
  edit room: Limit,
) fails Problem {
  proved require are_larger_sets(larger, source.tally)
  proved require not one.is_single() or every set: Subset {
    new_key(set) == if one.overlaps(set) { new_key(one) } else { new_key(Subset.empty()) }
  }

  claim room.max_size == (old room).max_size
  claim if fails problem { room.explains(problem) }
  claim if succeeds {
    every k: Subset {
      product.on(k)
        == (old product).on(k) + share.value() * source.tally.sum_where(set => new_key(set) == k)
    }
  }

  if not one.is_single() {
    add_row(
      edit product,
      share,
      source.tally,
      _ => true,
      new_key,
      set => set.size_in(source.whole),
      edit room,
    )
    return
  }

  met = shares_with(one, source.tally, larger)
  missed = exact.difference(source.total, met)
  if_met = new_key(one)
  if_missed = new_key(Subset.empty())
  proof tally.two_outcomes(
    source.tally,
    new_key,
    set => one.overlaps(set),
    if_met,
    if_missed,
    share.value(),
    met.value(),
    missed.value(),
  )
  add_within(edit product, if_met, share.mul(met), set => set.size_in(source.whole), edit room)
  add_within(
    edit product,
    if_missed,
    share.mul(missed),
    set => set.size_in(source.whole),
    edit room,
  )
}

// Returns the shares of the sets that have this one possibility.
fn shares_with(one: Subset, sets: Tally<Subset>, larger: Tally<Subset>) -> Nat {
  proved require one.is_single() and are_larger_sets(larger, sets)
  claim result.value() == sets.sum_where(set => one.overlaps(set))

  proof {
    prove every set: Subset {
      if set.is_single() and one.overlaps(set) { set == one }
    } by {
      same_members(set, one)
    }

    tally.sum_on_one_key(sets, one)
    tally.sum_of_some(sets, larger, set => not set.is_single(), set => one.overlaps(set))
    tally.weighed_together(
      sets,
      set => if set == one { 1 } else { 0 },
      set => if not set.is_single() and one.overlaps(set) { 1 } else { 0 },
      set => if one.overlaps(set) { 1 } else { 0 },
    )
  }

  larger.total_where(set => one.overlaps(set)).add(sets.shares.get(one) else Nat.zero())
}

fn count_singles(sets: Tally<Subset>) -> Int { sets.shares.count((set, _) => set.is_single()) }

// Pairs each entry with each of the other's. A pair gets the product of its two shares, under the
// key that `join` makes of its two keys. It stops as soon as those keys are too large for the
// limit.
pub fn one_by_one<K: Key + Copy + Owned, L: Key + Copy + Owned, M: Key + Copy + Owned>(
  picks: Tally<K>,
  other: Tally<L>,
  join: fn(K, L) -> M,
  size_of: fn(M) -> Size,
  limit: Limit,
) -> Tally<M> fails Problem {
  claim if fails problem { limit.explains(problem) }
  claim if succeeds { result.is_product_of(picks, other, join) }

  var product = Tally<M>(), room = limit
  for key, share in picks.shares {
    invariant every k: M {
      product.on(k) + weigh(_rest.entry_list(), a => other.sum_where(b => join(a, b) == k))
        == picks.weighed(a => other.sum_where(b => join(a, b) == k))
    }

    spec before = product
    add_row(edit product, share, other, _ => true, b => join(key, b), size_of, edit room)
    prove every k: M {
      product.on(k) == before.on(k) + share.value() * other.sum_where(b => join(key, b) == k)
    }
  }

  proof tally.product_from_shares(product, picks, other, join)
  product
}

// Which key of a pair is far larger than the other.
pub type Larger = left | right | neither

// Returns what `one_by_one` would, where a large key makes a `join` slow. The small keys that it's
// paired with are first trimmed to what affects the result, and it's joined once with all that are
// alike.
pub fn by_trimming<K: Key + Copy + Owned, L: Key + Copy + Owned, M: Key + Copy + Owned>(
  picks: Tally<K>,
  other: Tally<L>,
  join: fn(K, L) -> M,
  larger: fn(K, L) -> Larger,
  trim_left: fn(K, L) -> K,
  trim_right: fn(K, L) -> L,
  size_of: fn(M) -> Size,
  limit: Limit,
) -> Tally<M> fails Problem {
  proved require every a: K {
    every b: L {
      join(trim_left(a, b), b) == join(a, b) and join(a, trim_right(a, b)) == join(a, b)
    }
  }

  claim if fails problem { limit.explains(problem) }
  claim if succeeds { result.is_product_of(picks, other, join) }

  var product = Tally<M>(), room = limit
  for key, share in picks.shares {
    invariant room.max_size == limit.max_size
    invariant every k: M {
      product.on(k) + weigh(
        _rest.entry_list(),
        a => other.sum_where(b => larger(a, b) != :right and join(a, b) == k),
      ) == picks.weighed(a => other.sum_where(b => larger(a, b) != :right and join(a, b) == k))
    }

    spec before = product
    add_row(
      edit product,
      share,
      other,
      b => larger(key, b) == :neither,
      b => join(key, b),
      size_of,
      edit room,
    )
    spec between = product
    add_trimmed_row(
      edit product,
      share,
      other,
      b => larger(key, b) == :left,
      b => trim_right(key, b),
      b => join(key, b),
      size_of,
      edit room,
    )
    proof row_in_two_parts(
      before,
      between,
      product,
      other,
      share.value(),
      b => larger(key, b),
      b => join(key, b),
    )
    prove every k: M {
      product.on(k)
        == before.on(k)
          + share.value() * other.sum_where(b => larger(key, b) != :right and join(key, b) == k)
    }
  }

  spec rows = product
  for key, share in other.shares {
    invariant room.max_size == limit.max_size
    invariant every k: M {
      product.on(k) + weigh(
        _rest.entry_list(),
        b => picks.sum_where(a => larger(a, b) == :right and join(a, b) == k),
      )
        == rows.on(k)
          + other.weighed(b => picks.sum_where(a => larger(a, b) == :right and join(a, b) == k))
    }

    spec before = product
    add_trimmed_row(
      edit product,
      share,
      picks,
      a => larger(a, key) == :right,
      a => trim_left(a, key),
      a => join(a, key),
      size_of,
      edit room,
    )
    prove every k: M {
      product.on(k)
        == before.on(k)
          + share.value() * picks.sum_where(a => larger(a, key) == :right and join(a, key) == k)
    }
  }

  prove every k: M {
    product.on(k) == picks.weighed(a => other.sum_where(b => join(a, b) == k))
  } by {
    rows_and_columns(picks, other, larger, join, k)
  }

  proof tally.product_from_shares(product, picks, other, join)
  product
}

// Adds this multiple of each of the other's shares that's paired, under its new key.
fn add_row<K: Key + Copy + Owned, L: Key + Copy + Owned>(
  edit product: Tally<K>,
  factor: Nat,
  other: Tally<L>,
  is_paired: fn(L) -> Bool,
  new_key: fn(L) -> K,
  size_of: fn(K) -> Size,
  edit room: Limit,
) fails Problem {
  claim room.max_size == (old room).max_size
  claim if fails problem { room.explains(problem) }
  claim if succeeds {
    every k: K {
      product.on(k)
        == (old product).on(k)
          + factor.value() * other.sum_where(b => is_paired(b) and new_key(b) == k)
    }
  }

  for key, share in other.shares {
    invariant room.max_size == (old room).max_size
    invariant every k: K {
      product.on(k) + weigh(_rest.entry_list(), b => if is_paired(b) and new_key(b) == k {
        factor.value()
      } else {
        0
      })
        == (old product).on(k)
          + other.weighed(b => if is_paired(b) and new_key(b) == k { factor.value() } else { 0 })
    }

    if is_paired(key) {
      add_within(edit product, new_key(key), factor.mul(share), size_of, edit room)
    }
  }

  prove every k: K {
    other.weighed(b => if is_paired(b) and new_key(b) == k { factor.value() } else { 0 })
      == factor.value() * other.sum_where(b => is_paired(b) and new_key(b) == k)
  } by {
    tally.constant_worth(other, b => is_paired(b) and new_key(b) == k, factor.value())
  }
}

// The same, with one call of `new_key` for all the keys that are alike once they're trimmed.
fn add_trimmed_row<K: Key + Copy + Owned, L: Key + Copy + Owned>(
  edit product: Tally<K>,
  factor: Nat,
  other: Tally<L>,
  is_paired: fn(L) -> Bool,
  trim: fn(L) -> L,
  new_key: fn(L) -> K,
  size_of: fn(K) -> Size,
  edit room: Limit,
) fails Problem {
  proved require every b: L { new_key(trim(b)) == new_key(b) }
  claim room.max_size == (old room).max_size
  claim if fails problem { room.explains(problem) }
  claim if succeeds {
    every k: K {
      product.on(k)
        == (old product).on(k)
          + factor.value() * other.sum_where(b => is_paired(b) and new_key(b) == k)
    }
  }

  var trimmed = Tally<L>()
  for key, share in other.shares {
    invariant every k: K {
      trimmed.sum_where(b => new_key(b) == k)
          + weigh(_rest.entry_list(), b => if is_paired(b) and new_key(b) == k { 1 } else { 0 })
        == other.sum_where(b => is_paired(b) and new_key(b) == k)
    }

    if is_paired(key) {
      spec before = trimmed
      kept = trim(key)
      trimmed.add(kept, share)
      prove every k: K {
        trimmed.sum_where(b => new_key(b) == k)
          == before.sum_where(b => new_key(b) == k)
            + if new_key(key) == k { share.value() } else { 0 }
      } by {
        tally.sum_after_adding(before, trimmed, kept, share.value(), b => new_key(b) == k)
      }
    }
  }

  add_row(edit product, factor, trimmed, _ => true, new_key, size_of, edit room)
}

// Adds to a key's share. A key that's new takes up some of the room.
fn add_within<K: Key + Copy + Owned>(
  edit product: Tally<K>,
  key: K,
  take amount: Nat,
  size_of: fn(K) -> Size,
  edit room: Limit,
) fails Problem {
  claim room.max_size == (old room).max_size
  claim if fails problem { room.explains(problem) }
  claim every k: K {
    product.on(k) == (old product).on(k) + if k == key { amount.value() } else { 0 }
  }

  count = product.shares.size
  product.add(key, amount)
  if product.shares.size > count { room = room.after(size_of(key)) }
}

// The claims above use these definitions.

spec fn only_asks_for_overlap(join: fn(Subset, Subset) -> Subset) -> Bool {
  every one: Subset {
    every other: Subset {
      if one.is_single() {
        join(one, other)
          == if one.overlaps(other) { join(one, one) } else { join(one, Subset.empty()) }
      }
    }
  }
}

spec fn are_larger_sets(larger: Tally<Subset>, sets: Tally<Subset>) -> Bool {
  identical(
    larger.shares.entry_list(),
    sets.shares.entry_list().filter(entry => not entry.key.is_single()),
  )
}
