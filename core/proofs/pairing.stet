// Lemmas that each way of pairing gives the same product.

part of pairing

pub proof fn intersection_only_asks_for_overlap() {
  claim only_asks_for_overlap<Intersection>()

  prove every one: Subset {
    every other: Subset {
      if one.is_single() {
        one.intersection(other) == if one.overlaps(other) { one } else { Subset.empty() }
      }
    }
  } by {
    same_members(one.intersection(other), if one.overlaps(other) { one } else { Subset.empty() })
  }
}

pub proof fn trimming_keeps_unions() {
  claim every a: Subset {
    every b: Subset {
      a.without(b).union(b) == a.union(b) and a.union(b.without(a)) == a.union(b)
    }
  } by {
    same_members(a.without(b).union(b), a.union(b))
    same_members(a.union(b.without(a)), a.union(b))
  }
}

pub proof fn trimming_keeps_outcomes() {
  claim every pick: Outcomes {
    every set: Subset {
      BothOutcomes.join(BothOutcomes.trimmed_pick(pick, set), set) == BothOutcomes.join(pick, set)
        and BothOutcomes.join(pick, BothOutcomes.trimmed_set(pick, set))
          == BothOutcomes.join(pick, set)
        and FinalOutcome.join(BothOutcomes.trimmed_pick(pick, set), set)
          == FinalOutcome.join(pick, set)
        and FinalOutcome.join(pick, BothOutcomes.trimmed_set(pick, set))
          == FinalOutcome.join(pick, set)
    }
  } by {
    same_outcomes(BothOutcomes.trimmed_pick(pick, set), set, pick, set)
    same_outcomes(pick, BothOutcomes.trimmed_set(pick, set), pick, set)
  }
}

proof fn same_outcomes(pick: Outcomes, set: Subset, other: Outcomes, other_set: Subset) {
  require every n: Int {
    (pick.common.has(n) and set.has(n)) == (other.common.has(n) and other_set.has(n))
      and (pick.either.has(n) or set.has(n)) == (other.either.has(n) or other_set.has(n))
  }

  claim BothOutcomes.join(pick, set) == BothOutcomes.join(other, other_set)
    and FinalOutcome.join(pick, set) == FinalOutcome.join(other, other_set)

  same_members(pick.common.intersection(set), other.common.intersection(other_set))
  same_members(pick.either.union(set), other.either.union(other_set))
}

proof fn row_in_two_parts<K: Key + Copy + Owned, L: Key + Copy + Owned>(
  before: Tally<K>,
  between: Tally<K>,
  after: Tally<K>,
  row: Tally<L>,
  factor: Int,
  side: fn(L) -> Side,
  new_key: fn(L) -> K,
) {
  require every k: K {
    between.on(k)
      == before.on(k) + factor * row.sum_where(b => side(b) == :neither and new_key(b) == k)
  }

  require every k: K {
    after.on(k) == between.on(k) + factor * row.sum_where(b => side(b) == :set and new_key(b) == k)
  }

  claim every k: K {
    after.on(k) == before.on(k) + factor * row.sum_where(b => side(b) != :pick and new_key(b) == k)
  } by {
    prove row.sum_where(b => side(b) != :pick and new_key(b) == k)
      == row.sum_where(b => side(b) == :neither and new_key(b) == k)
        + row.sum_where(b => side(b) == :set and new_key(b) == k)
  }
}

// Some pairs can be counted from the left, and the rest from the right.
proof fn rows_and_columns<K: Key + Copy + Owned, L: Key + Copy + Owned, M: Key + Copy + Owned>(
  left: Tally<K>,
  right: Tally<L>,
  side: fn(K, L) -> Side,
  join: fn(K, L) -> M,
  k: M,
) {
  claim left.weighed(a => right.sum_where(b => join(a, b) == k))
    == left.weighed(a => right.sum_where(b => side(a, b) != :pick and join(a, b) == k))
      + right.weighed(b => left.sum_where(a => side(a, b) == :pick and join(a, b) == k))

  tally.from_either_side(left, right, (a, b) => side(a, b) == :pick and join(a, b) == k)
  prove every a: K {
    right.sum_where(b => join(a, b) == k)
      == right.sum_where(b => side(a, b) != :pick and join(a, b) == k)
        + right.sum_where(b => side(a, b) == :pick and join(a, b) == k)
  }

  tally.weighed_together(
    left,
    a => right.sum_where(b => side(a, b) != :pick and join(a, b) == k),
    a => right.sum_where(b => side(a, b) == :pick and join(a, b) == k),
    a => right.sum_where(b => join(a, b) == k),
  )
}
