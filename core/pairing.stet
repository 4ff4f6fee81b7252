// Pairs each pick so far with each of the next source's sets. A pair gets the product of its two
// shares, under the key that a `Join` makes of it.
//
// There are three ways to do that. They give the same tally, and each stops as soon as its keys are
// too large for the limit, so they differ only in speed.
//
// - `by_overlap` suits `Intersection` and `Clash`. It looks up what a single possibility overlaps,
//   so two probability tables take time in proportion to their size.
// - `by_trimming` suits `Union`, `BothOutcomes` and `FinalOutcome`, which build unions. It builds a
//   large one just once, for all the small sets that lead to it.
// - `one_by_one` tries every pair. `by_overlap` uses it when there's too little to look up.

part proofs/pairing

import big { Nat }

import ./bodies { Body }
import ./exact
import ./limit { Limit }
import ./problem { Problem }
import ./subset { Subset, same_members }
import ./tally { Tally, weigh }

// What a rule keeps of a pick, once it has one more set.
pub trait Join<Pick> {
  type Joined: Key + Copy + Owned

  join(pick: Pick, set: Subset) -> Self.Joined uses nothing

  // What the key counts for against the limit.
  size_of(key: Self.Joined, whole: Subset) -> Size uses nothing
}

// A join that builds a union. Trimming one side of a pair leaves out the members that would make no
// difference to the join, which makes many small sets alike.
pub trait Trimmable<Pick>: Join<Pick> {
  side_to_trim(pick: Pick, set: Subset) -> Side uses nothing
  trimmed_pick(pick: Pick, set: Subset) -> Pick uses nothing
  trimmed_set(pick: Pick, set: Subset) -> Subset uses nothing
}

pub type Side = pick | set | neither

pub data Intersection {}

pub Intersection is Join<Subset> {
  fn join(pick: Subset, set: Subset) -> Subset { pick.intersection(set) }
  fn size_of(key: Subset, whole: Subset) -> Size { key.size_in(whole) }
}

// Whether the pick clashes, once it has its last set.
pub data Clash {}

pub Clash is Join<Subset> {
  fn join(pick: Subset, set: Subset) -> Bool { not pick.overlaps(set) }

  // The clashes count as the empty set, and the other picks as one set with one member.
  fn size_of(is_clash: Bool, whole: Subset) -> Size {
    Subset.empty().size_in(whole) + if is_clash { 0 } else { 1 }
  }
}

pub data Union {}

pub Union is Join<Subset>, Trimmable<Subset> {
  fn join(pick: Subset, set: Subset) -> Subset { pick.union(set) }
  fn size_of(key: Subset, whole: Subset) -> Size { key.size_in(whole) }
  fn side_to_trim(pick: Subset, set: Subset) -> Side { dwarfed_side(pick, set) }
  fn trimmed_pick(pick: Subset, set: Subset) -> Subset { pick.without(set) }
  fn trimmed_set(pick: Subset, set: Subset) -> Subset { set.without(pick) }
}

// Under Dubois and Prade's rule, a pick's weight goes to its intersection, or to its union if it
// clashes. That isn't known until the last source, so both outcomes are kept till then.
pub data Outcomes { common: Subset, either: Subset }

pub data BothOutcomes {}

pub BothOutcomes is Join<Outcomes>, Trimmable<Outcomes> {
  fn join(pick: Outcomes, set: Subset) -> Outcomes {
    Outcomes { common: pick.common.intersection(set), either: pick.either.union(set) }
  }

  fn size_of(key: Outcomes, whole: Subset) -> Size {
    key.common.size_in(whole) + key.either.size_in(whole)
  }

  fn side_to_trim(pick: Outcomes, set: Subset) -> Side { dwarfed_side(pick.either, set) }

  fn trimmed_pick(pick: Outcomes, set: Subset) -> Outcomes {
    Outcomes { common: pick.common.intersection(set), either: pick.either.without(set) }
  }

  fn trimmed_set(pick: Outcomes, set: Subset) -> Subset {
    set.without(pick.either).union(set.intersection(pick.common))
  }
}

// The outcome that gets the pick's weight, once it has its last set.
pub data FinalOutcome {}

pub FinalOutcome is Join<Outcomes>, Trimmable<Outcomes> {
  fn join(pick: Outcomes, set: Subset) -> Subset {
    if pick.common.overlaps(set) { pick.common.intersection(set) } else { pick.either.union(set) }
  }

  fn size_of(key: Subset, whole: Subset) -> Size { key.size_in(whole) }

  // Without a clash there's no union, so a large set costs nothing.
  fn side_to_trim(pick: Outcomes, set: Subset) -> Side {
    side = dwarfed_side(pick.either, set)
    if side == :neither or pick.common.overlaps(set) { :neither } else { side }
  }

  fn trimmed_pick(pick: Outcomes, set: Subset) -> Outcomes { BothOutcomes.trimmed_pick(pick, set) }
  fn trimmed_set(pick: Outcomes, set: Subset) -> Subset { BothOutcomes.trimmed_set(pick, set) }
}

fn dwarfed_side(pick: Subset, set: Subset) -> Side {
  if dwarfs(pick, set) { :set } else if dwarfs(set, pick) { :pick } else { :neither }
}

// Trimming is wasted if no two sets turn out alike, so it's only tried where it costs less than the
// union that it may save. Both costs are rough counts of steps, and affect nothing but speed.
fn dwarfs(large: Subset, small: Subset) -> Bool {
  steps_per_word = 32  // Each small word is searched for in the large set, and then hashed.
  steps_per_set = 256  // The trimmed set is allocated and tallied, however small it is.
  large.word_count() > steps_per_word * small.word_count() + steps_per_set
}

fn one_by_one<J: Join<Subset>>(picks: Tally<Subset>, source: Body, limit: Limit) -> Tally<J.Joined>
    fails Problem {
  claim if fails problem { limit.explains(problem) }
  claim if succeeds {
    result.is_product_of(picks, source.tally, (a, b) => J.join(a, b))
  }

  sets = source.tally
  var product = Tally<J.Joined>(), room = limit
  for pick, share in picks.shares {
    invariant every k: J.Joined {
      product.on(k) + weigh(_rest.entry_list(), a => sets.sum_where(b => J.join(a, b) == k))
        == picks.weighed(a => sets.sum_where(b => J.join(a, b) == k))
    }

    spec before = product
    add_row(
      edit product,
      share,
      sets,
      is_paired: _ => true,
      new_key: set => J.join(pick, set),
      size_of: key => J.size_of(key, source.whole),
      room: edit room,
    )
    prove every k: J.Joined {
      product.on(k) == before.on(k) + share.value() * sets.sum_where(b => J.join(pick, b) == k)
    }
  }

  proof tally.product_from_shares(product, picks, sets, (a, b) => J.join(a, b))
  product
}

// Of a single possibility, the join may only ask whether the source's set has it.
pub fn by_overlap<J: Join<Subset>>(
  picks: Tally<Subset>,
  source: Body,
  limit: Limit,
) -> Tally<J.Joined> fails Problem {
  proved require only_asks_for_overlap<J>()
  claim if fails problem { limit.explains(problem) }
  claim if succeeds {
    result.is_product_of(picks, source.tally, (a, b) => J.join(a, b))
  }

  // Looking up takes about as long as trying three pairs.
  sets = source.tally
  if count_singles(sets) <= 3 or count_singles(picks) == 0 {
    return one_by_one<J>(picks, source, limit)
  }

  non_singles = sets.only(set => not set.is_single())
  var product = Tally<J.Joined>(), room = limit
  for pick, share in picks.shares {
    invariant room.max_size == limit.max_size
    invariant every k: J.Joined {
      product.on(k) + weigh(_rest.entry_list(), a => sets.sum_where(b => J.join(a, b) == k))
        == picks.weighed(a => sets.sum_where(b => J.join(a, b) == k))
    }

    spec before = product
    add_pick_by_overlap<J>(edit product, pick, share, source, non_singles, edit room)
    prove every k: J.Joined {
      product.on(k) == before.on(k) + share.value() * sets.sum_where(b => J.join(pick, b) == k)
    }
  }

  proof tally.product_from_shares(product, picks, sets, (a, b) => J.join(a, b))
  product
}

// Pairs one pick with each of the source's sets.
fn add_pick_by_overlap<J: Join<Subset>>(
  edit product: Tally<J.Joined>,
  pick: Subset,
  share: Nat,
  source: Body,
  non_singles: Tally<Subset>,
  edit room: Limit,
) fails Problem {
  proved require are_non_singles(non_singles, source.tally) and only_asks_for_overlap<J>()
  claim room.max_size == (old room).max_size
  claim if fails problem { room.explains(problem) }
  claim if succeeds {
    every k: J.Joined {
      product.on(k)
        == (old product).on(k) + share.value() * source.tally.sum_where(b => J.join(pick, b) == k)
    }
  }

  if not pick.is_single() {
    add_row(
      edit product,
      share,
      source.tally,
      is_paired: _ => true,
      new_key: set => J.join(pick, set),
      size_of: key => J.size_of(key, source.whole),
      room: edit room,
    )
    return
  }

  met = shares_with(pick, source.tally, non_singles)
  missed = exact.difference(source.total, met)
  if_met = J.join(pick, pick)
  if_missed = J.join(pick, Subset.empty())
  proof tally.two_outcomes(
    source.tally,
    set => J.join(pick, set),
    set => pick.overlaps(set),
    if_met,
    if_missed,
    share.value(),
    met.value(),
    missed.value(),
  )
  add_within(edit product, if_met, share.mul(met), key => J.size_of(key, source.whole), edit room)
  add_within(
    edit product,
    if_missed,
    share.mul(missed),
    key => J.size_of(key, source.whole),
    edit room,
  )
}

// Returns the shares of the sets that have this one possibility.
fn shares_with(one: Subset, sets: Tally<Subset>, non_singles: Tally<Subset>) -> Nat {
  proved require one.is_single() and are_non_singles(non_singles, sets)
  claim result.value() == sets.sum_where(set => one.overlaps(set))

  proof {
    prove every set: Subset {
      if set.is_single() and one.overlaps(set) { set == one }
    } by {
      same_members(set, one)
    }

    tally.sum_on_one_key(sets, one)
    tally.sum_of_some(sets, non_singles, set => not set.is_single(), set => one.overlaps(set))
    tally.weighed_together(
      sets,
      set => if set == one { 1 } else { 0 },
      set => if not set.is_single() and one.overlaps(set) { 1 } else { 0 },
      set => if one.overlaps(set) { 1 } else { 0 },
    )
  }

  non_singles.total_where(set => one.overlaps(set)).add(sets.shares.get(one) else Nat.zero())
}

fn count_singles(sets: Tally<Subset>) -> Int { sets.shares.count((set, _) => set.is_single()) }

// Where one side of a pair dwarfs the other, the small side is trimmed first. The large one is then
// joined once with all those that are alike.
pub fn by_trimming<J: Trimmable<Pick>, Pick: Key + Copy + Owned>(
  picks: Tally<Pick>,
  source: Body,
  limit: Limit,
) -> Tally<J.Joined> fails Problem {
  proved require trimming_keeps_the_join<J, Pick>()
  claim if fails problem { limit.explains(problem) }
  claim if succeeds {
    result.is_product_of(picks, source.tally, (a, b) => J.join(a, b))
  }

  sets = source.tally
  var product = Tally<J.Joined>(), room = limit
  for pick, share in picks.shares {
    invariant room.max_size == limit.max_size
    invariant every k: J.Joined {
      product.on(k) + weigh(
        _rest.entry_list(),
        a => sets.sum_where(b => J.side_to_trim(a, b) != :pick and J.join(a, b) == k),
      )
        == picks.weighed(
          a => sets.sum_where(b => J.side_to_trim(a, b) != :pick and J.join(a, b) == k)
        )
    }

    spec before = product
    add_untrimmed_pick<J, Pick>(edit product, pick, share, source, edit room)
    prove every k: J.Joined {
      product.on(k)
        == before.on(k)
          + share.value() * sets.sum_where(
            b => J.side_to_trim(pick, b) != :pick and J.join(pick, b) == k
          )
    }
  }

  add_trimmed_picks<J, Pick>(edit product, picks, source, edit room)
  prove every k: J.Joined {
    product.on(k) == picks.weighed(a => sets.sum_where(b => J.join(a, b) == k))
  } by {
    rows_and_columns(picks, sets, (a, b) => J.side_to_trim(a, b), (a, b) => J.join(a, b), k)
  }

  proof tally.product_from_shares(product, picks, sets, (a, b) => J.join(a, b))
  product
}

// Pairs one pick with each of the source's sets, except those that it has to be trimmed for.
fn add_untrimmed_pick<J: Trimmable<Pick>, Pick: Key + Copy + Owned>(
  edit product: Tally<J.Joined>,
  pick: Pick,
  share: Nat,
  source: Body,
  edit room: Limit,
) fails Problem {
  proved require trimming_keeps_the_join<J, Pick>()
  claim room.max_size == (old room).max_size
  claim if fails problem { room.explains(problem) }
  claim if succeeds {
    every k: J.Joined {
      product.on(k)
        == (old product).on(k)
          + share.value() * source.tally.sum_where(
            b => J.side_to_trim(pick, b) != :pick and J.join(pick, b) == k
          )
    }
  }

  spec before = product
  add_row(
    edit product,
    share,
    source.tally,
    is_paired: set => J.side_to_trim(pick, set) == :neither,
    new_key: set => J.join(pick, set),
    size_of: key => J.size_of(key, source.whole),
    room: edit room,
  )
  spec between = product
  add_trimmed_row(
    edit product,
    share,
    source.tally,
    is_paired: set => J.side_to_trim(pick, set) == :set,
    trim: set => J.trimmed_set(pick, set),
    new_key: set => J.join(pick, set),
    size_of: key => J.size_of(key, source.whole),
    room: edit room,
  )
  proof row_in_two_parts(
    before,
    between,
    product,
    source.tally,
    share.value(),
    set => J.side_to_trim(pick, set),
    set => J.join(pick, set),
  )
}

// Adds the pairs that are left, going through the picks for each of the source's sets.
fn add_trimmed_picks<J: Trimmable<Pick>, Pick: Key + Copy + Owned>(
  edit product: Tally<J.Joined>,
  picks: Tally<Pick>,
  source: Body,
  edit room: Limit,
) fails Problem {
  proved require trimming_keeps_the_join<J, Pick>()
  claim room.max_size == (old room).max_size
  claim if fails problem { room.explains(problem) }
  claim if succeeds {
    every k: J.Joined {
      product.on(k)
        == (old product).on(k) + source.tally.weighed(
          b => picks.sum_where(a => J.side_to_trim(a, b) == :pick and J.join(a, b) == k)
        )
    }
  }

  for set, share in source.tally.shares {
    invariant room.max_size == (old room).max_size
    invariant every k: J.Joined {
      product.on(k) + weigh(
        _rest.entry_list(),
        b => picks.sum_where(a => J.side_to_trim(a, b) == :pick and J.join(a, b) == k),
      )
        == (old product).on(k) + source.tally.weighed(
          b => picks.sum_where(a => J.side_to_trim(a, b) == :pick and J.join(a, b) == k)
        )
    }

    spec before = product
    add_trimmed_row(
      edit product,
      share,
      picks,
      is_paired: pick => J.side_to_trim(pick, set) == :pick,
      trim: pick => J.trimmed_pick(pick, set),
      new_key: pick => J.join(pick, set),
      size_of: key => J.size_of(key, source.whole),
      room: edit room,
    )
    prove every k: J.Joined {
      product.on(k)
        == before.on(k)
          + share.value() * picks.sum_where(
            a => J.side_to_trim(a, set) == :pick and J.join(a, set) == k
          )
    }
  }
}

// Adds this multiple of each of the other's shares that's paired, under its new key.
fn add_row<K: Key + Copy + Owned, L: Key + Copy + Owned>(
  edit product: Tally<K>,
  factor: Nat,
  other: Tally<L>,
  is_paired: fn(L) -> Bool,
  new_key: fn(L) -> K,
  size_of: fn(K) -> Size,
  edit room: Limit,
) fails Problem {
  claim room.max_size == (old room).max_size
  claim if fails problem { room.explains(problem) }
  claim if succeeds {
    every k: K {
      product.on(k)
        == (old product).on(k)
          + factor.value() * other.sum_where(b => is_paired(b) and new_key(b) == k)
    }
  }

  for key, share in other.shares {
    invariant room.max_size == (old room).max_size
    invariant every k: K {
      product.on(k) + weigh(_rest.entry_list(), b => if is_paired(b) and new_key(b) == k {
        factor.value()
      } else {
        0
      })
        == (old product).on(k)
          + other.weighed(b => if is_paired(b) and new_key(b) == k { factor.value() } else { 0 })
    }

    if is_paired(key) {
      add_within(edit product, new_key(key), factor.mul(share), size_of, edit room)
    }
  }

  prove every k: K {
    other.weighed(b => if is_paired(b) and new_key(b) == k { factor.value() } else { 0 })
      == factor.value() * other.sum_where(b => is_paired(b) and new_key(b) == k)
  } by {
    tally.constant_worth(other, b => is_paired(b) and new_key(b) == k, factor.value())
  }
}

// The same, with one call of `new_key` for all the keys that are alike once they're trimmed.
fn add_trimmed_row<K: Key + Copy + Owned, L: Key + Copy + Owned>(
  edit product: Tally<K>,
  factor: Nat,
  other: Tally<L>,
  is_paired: fn(L) -> Bool,
  trim: fn(L) -> L,
  new_key: fn(L) -> K,
  size_of: fn(K) -> Size,
  edit room: Limit,
) fails Problem {
  proved require every b: L { new_key(trim(b)) == new_key(b) }
  claim room.max_size == (old room).max_size
  claim if fails problem { room.explains(problem) }
  claim if succeeds {
    every k: K {
      product.on(k)
        == (old product).on(k)
          + factor.value() * other.sum_where(b => is_paired(b) and new_key(b) == k)
    }
  }

  var trimmed = Tally<L>()
  for key, share in other.shares {
    invariant every k: K {
      trimmed.sum_where(b => new_key(b) == k)
          + weigh(_rest.entry_list(), b => if is_paired(b) and new_key(b) == k { 1 } else { 0 })
        == other.sum_where(b => is_paired(b) and new_key(b) == k)
    }

    if is_paired(key) {
      spec before = trimmed
      kept = trim(key)
      trimmed.add(kept, share)
      prove every k: K {
        trimmed.sum_where(b => new_key(b) == k)
          == before.sum_where(b => new_key(b) == k)
            + if new_key(key) == k { share.value() } else { 0 }
      } by {
        tally.sum_after_adding(before, trimmed, kept, share.value(), b => new_key(b) == k)
      }
    }
  }

  add_row(edit product, factor, trimmed, _ => true, new_key, size_of, edit room)
}

// Adds to a key's share. A key that's new takes up some of the room.
fn add_within<K: Key + Copy + Owned>(
  edit product: Tally<K>,
  key: K,
  take amount: Nat,
  size_of: fn(K) -> Size,
  edit room: Limit,
) fails Problem {
  claim room.max_size == (old room).max_size
  claim if fails problem { room.explains(problem) }
  claim every k: K {
    product.on(k) == (old product).on(k) + if k == key { amount.value() } else { 0 }
  }

  count = product.shares.size
  product.add(key, amount)
  if product.shares.size > count { room = room.after(size_of(key)) }
}

// The claims above use these definitions.

spec fn only_asks_for_overlap<J: Join<Subset>>() -> Bool {
  every one: Subset {
    every other: Subset {
      if one.is_single() {
        J.join(one, other)
          == if one.overlaps(other) { J.join(one, one) } else { J.join(one, Subset.empty()) }
      }
    }
  }
}

spec fn trimming_keeps_the_join<J: Trimmable<Pick>, Pick: Key + Copy + Owned>() -> Bool {
  every pick: Pick {
    every set: Subset {
      J.join(J.trimmed_pick(pick, set), set) == J.join(pick, set)
        and J.join(pick, J.trimmed_set(pick, set)) == J.join(pick, set)
    }
  }
}

spec fn are_non_singles(kept: Tally<Subset>, sets: Tally<Subset>) -> Bool {
  identical(
    kept.shares.entry_list(),
    sets.shares.entry_list().filter(entry => not entry.key.is_single()),
  )
}
