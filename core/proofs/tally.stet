// Lemmas that turn facts about each key's share into facts about sums over all the keys.

part of tally

// Keys are distinct, so a sum that picks out one key has at most one term.
proof fn one_term<K: Key + Copy + Owned>(
  tally: Tally<K>,
  key: K,
  term: fn(MapEntry<K, Nat>) -> Int,
) {
  claim tally.shares.entry_list().sum(entry => if entry.key == key { term(entry) } else { 0 })
    == if tally.shares.get(key) is some(value) { term(MapEntry { key, value }) } else { 0 }
}

pub proof fn sum_on_one_key<K: Key + Copy + Owned>(tally: Tally<K>, key: K) {
  claim tally.sum_where(k => k == key) == tally.on(key)
}

// The keys can be visited in any order.
pub proof fn weighed_by_keys<K: Key + Copy + Owned>(
  tally: Tally<K>,
  keys: [K],
  worth: fn(K) -> Int,
) {
  require is_permutation(keys, tally.shares.keys())
  claim keys.sum(key => tally.on(key) * worth(key)) == tally.weighed(worth)
}

pub proof fn constant_worth<K: Key + Copy + Owned>(
  tally: Tally<K>,
  is_counted: fn(K) -> Bool,
  worth: Int,
) {
  claim tally.weighed(key => if is_counted(key) { worth } else { 0 })
    == worth * tally.sum_where(is_counted)

  sum_scaled(
    tally.shares.entry_list(),
    worth,
    entry => entry.value.value() * if is_counted(entry.key) { 1 } else { 0 },
    entry => entry.value.value() * if is_counted(entry.key) { worth } else { 0 },
  )
}

pub proof fn scaled_worth<K: Key + Copy + Owned>(
  tally: Tally<K>,
  worth: fn(K) -> Int,
  factor: Int,
) {
  claim tally.weighed(key => worth(key) * factor) == tally.weighed(worth) * factor

  sum_scaled(
    tally.shares.entry_list(),
    factor,
    entry => entry.value.value() * worth(entry.key),
    entry => entry.value.value() * (worth(entry.key) * factor),
  )
}

// A sum can be taken group by group, if every key falls in one of the groups.
proof fn by_groups<K: Key + Copy + Owned, L: Key + Copy + Owned>(
  tally: Tally<K>,
  groups: Tally<L>,
  group_of: fn(K) -> L,
  worth: fn(L) -> Int,
) {
  require every key, _ in tally.shares {
    groups.shares.has(group_of(key)) or worth(group_of(key)) == 0
  }

  claim groups.shares.entry_list()
      .sum(group => worth(group.key) * tally.sum_where(key => group_of(key) == group.key))
    == tally.weighed(key => worth(group_of(key)))

  prove every entry in tally.shares.entry_list() {
    entry.value.value() * worth(group_of(entry.key)) == groups.shares.entry_list().sum(
      group => entry.value.value()
        * if group_of(entry.key) == group.key { worth(group.key) } else { 0 }
    )
  } by {
    one_term(groups, group_of(entry.key), group => entry.value.value() * worth(group.key))
  }

  prove every group in groups.shares.entry_list() {
    worth(group.key) * tally.sum_where(key => group_of(key) == group.key)
      == tally.shares.entry_list().sum(
        entry => entry.value.value()
          * if group_of(entry.key) == group.key { worth(group.key) } else { 0 }
      )
  } by {
    constant_worth(tally, key => group_of(key) == group.key, worth(group.key))
  }

  sum_by_rows_or_columns(
    groups.shares.entry_list(),
    tally.shares.entry_list(),
    (group, entry) => entry.value.value()
      * if group_of(entry.key) == group.key { worth(group.key) } else { 0 },
    group => worth(group.key) * tally.sum_where(key => group_of(key) == group.key),
    entry => entry.value.value() * worth(group_of(entry.key)),
  )
}

proof fn times_worth(part: Int, whole: Int, other_part: Int, other_whole: Int, worth: Int) {
  claim if part * whole == other_part * other_whole {
    part * (worth * whole) == worth * other_whole * other_part
  }

  claim if part * whole >= other_part * other_whole and worth >= 0 {
    part * (worth * whole) >= worth * other_whole * other_part
  }
}

// If each key's weight went to just one new key, which is counted just if it was, then the counted
// weight hasn't changed.
pub proof fn moved_sum<K: Key + Copy + Owned>(
  before: Tally<K>,
  after: Tally<K>,
  goes_to: fn(K, K) -> Bool,
  was_counted: fn(K) -> Bool,
  is_counted: fn(K) -> Bool,
) {
  require every key: K {
    after.on(key) * before.sum() == before.sum_where(was => goes_to(was, key)) * after.sum()
  }

  require every was, _ in before.shares {
    any key, _ in after.shares { goes_to(was, key) }
  }

  require every was, _ in before.shares {
    every key, _ in after.shares {
      if goes_to(was, key) {
        was_counted(was) == is_counted(key)
          and every other, _ in after.shares { other == key or not goes_to(was, other) }
      }
    }
  }

  claim after.sum_where(is_counted) * before.sum() == before.sum_where(was_counted) * after.sum()

  moved_worth(
    before,
    after,
    goes_to,
    was => if was_counted(was) { 1 } else { 0 },
    key => if is_counted(key) { 1 } else { 0 },
  )
}

// The same goes for keys that are each worth some amount.
pub proof fn moved_worth<K: Key + Copy + Owned>(
  before: Tally<K>,
  after: Tally<K>,
  goes_to: fn(K, K) -> Bool,
  was_worth: fn(K) -> Int,
  worth: fn(K) -> Int,
) {
  require every key: K {
    after.on(key) * before.sum() == before.sum_where(was => goes_to(was, key)) * after.sum()
  }

  require every was, _ in before.shares {
    any key, _ in after.shares { goes_to(was, key) }
  }

  require every was, _ in before.shares {
    every key, _ in after.shares {
      if goes_to(was, key) {
        was_worth(was) == worth(key)
          and every other, _ in after.shares { other == key or not goes_to(was, other) }
      }
    }
  }

  claim after.weighed(worth) * before.sum() == before.weighed(was_worth) * after.sum()

  prove every was in before.shares.entry_list() {
    was.value.value() * (was_worth(was.key) * after.sum()) == after.shares.entry_list().sum(
      now => was.value.value()
        * if goes_to(was.key, now.key) { worth(now.key) * after.sum() } else { 0 }
    )
  } by {
    if after.shares.entry_list().first_where(now => goes_to(was.key, now.key)) is some(target) {
      one_term(after, target.key, _ => was.value.value() * (was_worth(was.key) * after.sum()))
    }
  }

  prove every now in after.shares.entry_list() {
    now.value.value() * (worth(now.key) * before.sum()) == before.shares.entry_list().sum(
      was => was.value.value()
        * if goes_to(was.key, now.key) { worth(now.key) * after.sum() } else { 0 }
    )
  } by {
    prove now.value.value() == after.on(now.key)
    constant_worth(before, was => goes_to(was, now.key), worth(now.key) * after.sum())
    arrived = before.sum_where(was => goes_to(was, now.key))
    prove now.value.value() * before.sum() == arrived * after.sum()
    times_worth(now.value.value(), before.sum(), arrived, after.sum(), worth(now.key))
    prove now.value.value() * (worth(now.key) * before.sum())
      == worth(now.key) * after.sum() * arrived
    prove before.weighed(was => if goes_to(was, now.key) {
      worth(now.key) * after.sum()
    } else {
      0
    }) == worth(now.key) * after.sum() * arrived
  }

  sum_by_rows_or_columns(
    after.shares.entry_list(),
    before.shares.entry_list(),
    (now, was) => was.value.value()
      * if goes_to(was.key, now.key) { worth(now.key) * after.sum() } else { 0 },
    now => now.value.value() * (worth(now.key) * before.sum()),
    was => was.value.value() * (was_worth(was.key) * after.sum()),
  )
  scaled_worth(after, worth, before.sum())
  scaled_worth(before, was_worth, after.sum())
}

// A sum over what `only` returns is a sum over the keys that it kept.
pub proof fn sum_of_some<K: Key + Copy + Owned>(
  all: Tally<K>,
  kept: Tally<K>,
  is_kept: fn(K) -> Bool,
  is_counted: fn(K) -> Bool,
) {
  require identical(
    kept.shares.entry_list(),
    all.shares.entry_list().filter(entry => is_kept(entry.key)),
  )
  claim kept.sum_where(is_counted) == all.sum_where(key => is_kept(key) and is_counted(key))
}

// If the counted keys all go to one new key, and the rest to another, then so do their shares.
pub proof fn two_outcomes<K: Key + Copy + Owned, L: Key + Copy + Owned>(
  tally: Tally<K>,
  new_key: fn(K) -> L,
  is_counted: fn(K) -> Bool,
  first: L,
  second: L,
  factor: Int,
  counted: Int,
  rest: Int,
) {
  require every key: K {
    new_key(key) == if is_counted(key) { first } else { second }
  }

  require counted == tally.sum_where(is_counted), rest == tally.sum() - counted
  claim every k: L {
    factor * tally.sum_where(key => new_key(key) == k)
      == (if k == first { factor * counted } else { 0 })
        + if k == second { factor * rest } else { 0 }
  } by {
    prove tally.sum_where(key => new_key(key) == k)
      == (if k == first { counted } else { 0 }) + if k == second { rest } else { 0 }
  }
}

spec fn Tally.only_differs_at(self, before: Tally<K>, key: K) -> Bool {
  opaque

  @shares.get(key) is some(share)
    and identical(@shares.entry_list(), map_with_entry(before.shares.entry_list(), key, share))
}

pub proof fn sum_after_adding<K: Key + Copy + Owned>(
  before: Tally<K>,
  after: Tally<K>,
  key: K,
  amount: Int,
  is_counted: fn(K) -> Bool,
) {
  require after.only_differs_at(before, key)
  require every k: K {
    after.on(k) == before.on(k) + if k == key { amount } else { 0 }
  }

  claim after.sum_where(is_counted)
    == before.sum_where(is_counted) + if is_counted(key) { amount } else { 0 }
}

pub proof fn from_either_side<K: Key + Copy + Owned, L: Key + Copy + Owned>(
  left: Tally<K>,
  right: Tally<L>,
  is_counted: fn(K, L) -> Bool,
) {
  claim left.weighed(a => right.sum_where(b => is_counted(a, b)))
    == right.weighed(b => left.sum_where(a => is_counted(a, b)))

  rows = left.shares.entry_list()
  columns = right.shares.entry_list()
  prove every row in rows {
    row.value.value() * right.sum_where(b => is_counted(row.key, b))
      == columns.sum(column => if is_counted(row.key, column.key) {
        row.value.value() * column.value.value()
      } else {
        0
      })
  } by {
    constant_worth(right, b => is_counted(row.key, b), row.value.value())
  }

  prove every column in columns {
    column.value.value() * left.sum_where(a => is_counted(a, column.key))
      == rows.sum(row => if is_counted(row.key, column.key) {
        row.value.value() * column.value.value()
      } else {
        0
      })
  } by {
    constant_worth(left, a => is_counted(a, column.key), column.value.value())
  }

  sum_by_rows_or_columns(
    rows,
    columns,
    (row, column) => if is_counted(row.key, column.key) {
      row.value.value() * column.value.value()
    } else {
      0
    },
    row => row.value.value() * right.sum_where(b => is_counted(row.key, b)),
    column => column.value.value() * left.sum_where(a => is_counted(a, column.key)),
  )
}

proof fn positive_worth<K: Key + Copy + Owned>(tally: Tally<K>, worth: fn(K) -> Int) {
  require every key, _ in tally.shares { worth(key) >= 0 }
  claim tally.weighed(worth) >= 0
  claim (tally.weighed(worth) > 0) == any key, _ in tally.shares { worth(key) > 0 }
}

// No share is zero, so a product's shares say which keys it has, as well as its sum.
pub proof fn product_from_shares<K: Key + Copy + Owned, L: Key + Copy + Owned, R: Key + Copy + Owned>(
  product: Tally<K>,
  left: Tally<L>,
  right: Tally<R>,
  join: fn(L, R) -> K,
) {
  require every k: K {
    product.on(k) == left.weighed(a => right.sum_where(b => join(a, b) == k))
  }

  claim product.is_product_of(left, right, join)

  prove every k: K {
    product.shares.has(k) == any a, _ in left.shares {
      any b, _ in right.shares { join(a, b) == k }
    }
  } by {
    prove every a: L {
      row = right.sum_where(b => join(a, b) == k)
      row >= 0 and (row > 0) == any b, _ in right.shares { join(a, b) == k }
    } by {
      positive_worth(right, b => if join(a, b) == k { 1 } else { 0 })
    }

    positive_worth(left, a => right.sum_where(b => join(a, b) == k))
    prove product.shares.has(k) == (product.on(k) > 0)
  }

  weighed_product(left, right, product, join, _ => 1)
  prove right.weighed(_ => 1) == right.sum() and left.weighed(_ => 1) == left.sum()
  prove product.weighed(_ => 1) == product.sum()
  scaled_worth(left, _ => 1, right.weighed(_ => 1))
}

// The same goes for shares that have moved to new keys.
proof fn keys_after_merging<K: Key + Copy + Owned>(
  before: Tally<K>,
  after: Tally<K>,
  new_key: fn(K) -> K,
) {
  require every key: K {
    after.on(key) == before.sum_where(was => new_key(was) == key)
  }

  claim every key: K {
    after.shares.has(key) == any was, _ in before.shares { new_key(was) == key }
  }
}

// A sum over a product is a sum over the pairs that went into it.
pub proof fn weighed_product<K: Key + Copy + Owned, L: Key + Copy + Owned, M: Key + Copy + Owned>(
  left: Tally<K>,
  right: Tally<L>,
  product: Tally<M>,
  join: fn(K, L) -> M,
  worth: fn(M) -> Int,
) {
  require every k: M {
    product.on(k) == left.weighed(a => right.sum_where(b => join(a, b) == k))
  }

  require every a, _ in left.shares {
    every b, _ in right.shares { product.shares.has(join(a, b)) }
  }

  claim product.weighed(worth) == left.weighed(a => right.weighed(b => worth(join(a, b))))

  prove every a in left.shares.entry_list() {
    product.shares.entry_list()
        .sum(c => a.value.value() * (worth(c.key) * right.sum_where(b => join(a.key, b) == c.key)))
      == a.value.value() * right.weighed(b => worth(join(a.key, b)))
  } by {
    by_groups(right, product, b => join(a.key, b), worth)
    sum_scaled(
      product.shares.entry_list(),
      a.value.value(),
      c => worth(c.key) * right.sum_where(b => join(a.key, b) == c.key),
      c => a.value.value() * (worth(c.key) * right.sum_where(b => join(a.key, b) == c.key)),
    )
  }

  prove every c in product.shares.entry_list() {
    c.value.value() * worth(c.key) == left.shares.entry_list()
      .sum(a => a.value.value() * (worth(c.key) * right.sum_where(b => join(a.key, b) == c.key)))
  } by {
    prove c.value.value() == product.on(c.key)
    sum_scaled(
      left.shares.entry_list(),
      worth(c.key),
      a => a.value.value() * right.sum_where(b => join(a.key, b) == c.key),
      a => a.value.value() * (worth(c.key) * right.sum_where(b => join(a.key, b) == c.key)),
    )
  }

  sum_by_rows_or_columns(
    product.shares.entry_list(),
    left.shares.entry_list(),
    (c, a) => a.value.value() * (worth(c.key) * right.sum_where(b => join(a.key, b) == c.key)),
    c => c.value.value() * worth(c.key),
    a => a.value.value() * right.weighed(b => worth(join(a.key, b))),
  )
}

// A sum over what `merged` returns is a sum over the shares that went into it.
pub proof fn weighed_after_merging<K: Key + Copy + Owned>(
  before: Tally<K>,
  after: Tally<K>,
  new_key: fn(K) -> K,
  worth: fn(K) -> Int,
) {
  require every key: K {
    after.on(key) == before.sum_where(was => new_key(was) == key)
  }

  require every was, _ in before.shares { after.shares.has(new_key(was)) }
  claim after.weighed(worth) == before.weighed(was => worth(new_key(was)))

  by_groups(before, after, new_key, worth)
}

// If each counted key has no more weight in `less` than in `more`, then nor do all of them
// together.
pub proof fn no_more_in_all<K: Key + Copy + Owned>(
  less: Tally<K>,
  more: Tally<K>,
  is_counted: fn(K) -> Bool,
) {
  require more.sum() > 0
  require every key: K {
    if is_counted(key) { less.on(key) * more.sum() <= more.on(key) * less.sum() }
  }

  claim less.sum_where(is_counted) * more.sum() <= more.sum_where(is_counted) * less.sum()

  no_more_worth(less, more, key => if is_counted(key) { 1 } else { 0 })
}

// The same goes for keys that are each worth some amount.
pub proof fn no_more_worth<K: Key + Copy + Owned>(
  less: Tally<K>,
  more: Tally<K>,
  worth: fn(K) -> Int,
) {
  require more.sum() > 0
  require every key: K {
    worth(key) == 0 or worth(key) > 0 and less.on(key) * more.sum() <= more.on(key) * less.sum()
  }

  claim less.weighed(worth) * more.sum() <= more.weighed(worth) * less.sum()

  prove every key, _ in less.shares { more.shares.has(key) or worth(key) == 0 } by {
    prove less.on(key) * more.sum() > 0
  }

  by_groups(less, more, key => key, key => worth(key) * more.sum())
  scaled_worth(less, worth, more.sum())
  scaled_worth(more, worth, less.sum())
  prove every group in more.shares.entry_list() {
    worth(group.key) * more.sum() * less.sum_where(key => key == group.key)
      <= group.value.value() * (worth(group.key) * less.sum())
  } by {
    sum_on_one_key(less, group.key)
    prove group.value.value() == more.on(group.key)
    times_worth(group.value.value(), less.sum(), less.on(group.key), more.sum(), worth(group.key))
  }

  sum_le(
    more.shares.entry_list(),
    group => worth(group.key) * more.sum() * less.sum_where(key => key == group.key),
    group => group.value.value() * (worth(group.key) * less.sum()),
  )
  prove less.weighed(key => worth(key) * more.sum()) == more.shares.entry_list()
    .sum(group => worth(group.key) * more.sum() * less.sum_where(key => key == group.key))
  prove more.weighed(key => worth(key) * less.sum())
    == more.shares.entry_list().sum(group => group.value.value() * (worth(group.key) * less.sum()))
  prove less.weighed(key => worth(key) * more.sum()) <= more.weighed(key => worth(key) * less.sum())
}

// If each key is worth no more one way than another, then nor is the whole tally.
pub proof fn weighed_in_order<K: Key + Copy + Owned>(
  tally: Tally<K>,
  less: fn(K) -> Int,
  less_times: Int,
  more: fn(K) -> Int,
  more_times: Int,
) {
  require every key, _ in tally.shares { less(key) * less_times <= more(key) * more_times }
  claim tally.weighed(less) * less_times <= tally.weighed(more) * more_times

  scaled_worth(tally, less, less_times)
  scaled_worth(tally, more, more_times)
  sum_le(
    tally.shares.entry_list(),
    one => one.value.value() * (less(one.key) * less_times),
    one => one.value.value() * (more(one.key) * more_times),
  )
}

pub proof fn weighed_together<K: Key + Copy + Owned>(
  tally: Tally<K>,
  first: fn(K) -> Int,
  second: fn(K) -> Int,
  both: fn(K) -> Int,
) {
  require every key, _ in tally.shares { both(key) == first(key) + second(key) }
  claim tally.weighed(both) == tally.weighed(first) + tally.weighed(second)
}
