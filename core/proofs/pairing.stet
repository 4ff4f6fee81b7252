// Lemmas that each way of pairing gives the same product.

part of pairing

pub proof fn intersection_only_asks_for_overlap() {
  claim only_asks_for_overlap((a, b) => a.intersection(b))

  prove every one: Subset {
    every other: Subset {
      if one.is_single() {
        one.intersection(other) == if one.overlaps(other) { one } else { Subset.empty() }
      }
    }
  } by {
    same_members(one.intersection(other), if one.overlaps(other) { one } else { Subset.empty() })
  }
}

proof fn row_in_two_parts<K: Key + Copy + Owned, L: Key + Copy + Owned>(
  before: Tally<K>,
  between: Tally<K>,
  after: Tally<K>,
  row: Tally<L>,
  factor: Int,
  larger: fn(L) -> Larger,
  new_key: fn(L) -> K,
) {
  require every k: K {
    between.on(k)
      == before.on(k) + factor * row.sum_where(b => larger(b) == :neither and new_key(b) == k)
  }

  require every k: K {
    after.on(k)
      == between.on(k) + factor * row.sum_where(b => larger(b) == :left and new_key(b) == k)
  }

  claim every k: K {
    after.on(k)
      == before.on(k) + factor * row.sum_where(b => larger(b) != :right and new_key(b) == k)
  } by {
    prove row.sum_where(b => larger(b) != :right and new_key(b) == k)
      == row.sum_where(b => larger(b) == :neither and new_key(b) == k)
        + row.sum_where(b => larger(b) == :left and new_key(b) == k)
  }
}

// Some pairs can be counted from the left, and the rest from the right.
proof fn rows_and_columns<K: Key + Copy + Owned, L: Key + Copy + Owned, M: Key + Copy + Owned>(
  left: Tally<K>,
  right: Tally<L>,
  larger: fn(K, L) -> Larger,
  join: fn(K, L) -> M,
  k: M,
) {
  claim left.weighed(a => right.sum_where(b => join(a, b) == k))
    == left.weighed(a => right.sum_where(b => larger(a, b) != :right and join(a, b) == k))
      + right.weighed(b => left.sum_where(a => larger(a, b) == :right and join(a, b) == k))

  tally.from_either_side(left, right, (a, b) => larger(a, b) == :right and join(a, b) == k)
  prove every a: K {
    right.sum_where(b => join(a, b) == k)
      == right.sum_where(b => larger(a, b) != :right and join(a, b) == k)
        + right.sum_where(b => larger(a, b) == :right and join(a, b) == k)
  }

  tally.weighed_together(
    left,
    a => right.sum_where(b => larger(a, b) != :right and join(a, b) == k),
    a => right.sum_where(b => larger(a, b) == :right and join(a, b) == k),
    a => right.sum_where(b => join(a, b) == k),
  )
}
