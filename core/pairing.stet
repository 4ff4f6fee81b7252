// Pairs up the sets of two tallies, without trying each pair of single possibilities.

import big { Nat }

import ./bodies { Body }
import ./exact
import ./limit { Limit }
import ./problem { Problem }
import ./subset { Subset, same_members }
import ./tally { Tally, weigh }

// Returns what `Tally.times` would, for a `join` that only asks of a single possibility whether the
// source's set has it. Those sets' shares can then be looked up, so two probability tables take
// time in proportion to their size.
pub fn by_overlap(
  sets: Tally<Subset>,
  source: Body,
  join: fn(Subset, Subset) -> Subset,
  limit: Limit,
) -> Tally<Subset> fails Problem {
  proved require only_asks_for_overlap(join)
  claim if fails problem { limit.explains(problem) }
  claim if succeeds { result.is_product_of(sets, source.tally, join) }

  // Looking up takes about as long as trying three pairs.
  whole = source.whole
  if count_singles(source.tally) <= 3 or count_singles(sets) == 0 {
    return sets.times(source.tally, join, set => set.size_in(whole), limit)
  }

  larger = source.tally.only(set => not set.is_single())
  var product = Tally<Subset>(), room = limit
  for set, share in sets.shares {
    invariant room.max_size == limit.max_size
    invariant every k: Subset {
      product.on(k) + weigh(_rest.entry_list(), a => source.tally.sum_where(b => join(a, b) == k))
        == sets.weighed(a => source.tally.sum_where(b => join(a, b) == k))
    }

    spec before = product
    add_pairs(edit product, set, share, source, larger, other => join(set, other), edit room)
    prove every k: Subset {
      product.on(k) == before.on(k) + share.value() * source.tally.sum_where(b => join(set, b) == k)
    }
  }

  proof tally.product_from_shares(product, sets, source.tally, join)
  product
}

// Pairs one set with each of the source's. `larger` has those of them that aren't single.
fn add_pairs(
  edit product: Tally<Subset>,
  one: Subset,
  share: Nat,
  source: Body,
  larger: Tally<Subset>,
  new_key: fn(Subset) -> Subset,
  edit room: Limit,
) fails Problem {
  proved require are_larger_sets(larger, source.tally)
  proved require not one.is_single() or every set: Subset {
    new_key(set) == if one.overlaps(set) { new_key(one) } else { new_key(Subset.empty()) }
  }

  claim room.max_size == (old room).max_size
  claim if fails problem { room.explains(problem) }
  claim if succeeds {
    every k: Subset {
      product.on(k)
        == (old product).on(k) + share.value() * source.tally.sum_where(set => new_key(set) == k)
    }
  }

  if not one.is_single() {
    product.add_row(
      share,
      source.tally,
      _ => true,
      new_key,
      set => set.size_in(source.whole),
      edit room,
    )
    return
  }

  met = shares_with(one, source.tally, larger)
  missed = exact.difference(source.total, met)
  if_met = new_key(one)
  if_missed = new_key(Subset.empty())
  proof tally.two_outcomes(
    source.tally,
    new_key,
    set => one.overlaps(set),
    if_met,
    if_missed,
    share.value(),
    met.value(),
    missed.value(),
  )
  product.add_within(if_met, share.mul(met), set => set.size_in(source.whole), edit room)
  product.add_within(if_missed, share.mul(missed), set => set.size_in(source.whole), edit room)
}

// Returns the shares of the sets that have this one possibility.
fn shares_with(one: Subset, sets: Tally<Subset>, larger: Tally<Subset>) -> Nat {
  proved require one.is_single() and are_larger_sets(larger, sets)
  claim result.value() == sets.sum_where(set => one.overlaps(set))

  proof {
    prove every set: Subset {
      if set.is_single() and one.overlaps(set) { set == one }
    } by {
      same_members(set, one)
    }

    tally.sum_on_one_key(sets, one)
    tally.sum_of_some(sets, larger, set => not set.is_single(), set => one.overlaps(set))
    tally.weighed_together(
      sets,
      set => if set == one { 1 } else { 0 },
      set => if not set.is_single() and one.overlaps(set) { 1 } else { 0 },
      set => if one.overlaps(set) { 1 } else { 0 },
    )
  }

  larger.total_where(set => one.overlaps(set)).add(sets.shares.get(one) else Nat.zero())
}

fn count_singles(sets: Tally<Subset>) -> Int { sets.shares.count((set, _) => set.is_single()) }

pub proof fn intersection_only_asks_for_overlap() {
  claim only_asks_for_overlap((a, b) => a.intersection(b))

  prove every one: Subset {
    every other: Subset {
      if one.is_single() {
        one.intersection(other) == if one.overlaps(other) { one } else { Subset.empty() }
      }
    }
  } by {
    same_members(one.intersection(other), if one.overlaps(other) { one } else { Subset.empty() })
  }
}

spec fn only_asks_for_overlap(join: fn(Subset, Subset) -> Subset) -> Bool {
  every one: Subset {
    every other: Subset {
      if one.is_single() {
        join(one, other)
          == if one.overlaps(other) { join(one, one) } else { join(one, Subset.empty()) }
      }
    }
  }
}

spec fn are_larger_sets(larger: Tally<Subset>, sets: Tally<Subset>) -> Bool {
  identical(
    larger.shares.entry_list(),
    sets.shares.entry_list().filter(entry => not entry.key.is_single()),
  )
}
