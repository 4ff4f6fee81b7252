// Lemmas about the betting sharing.

part of chances

spec fn product_of_counts(sets: [Subset]) -> Int {
  claim result > 0

  last = sets.last() else return 1
  product_of_counts(sets[..sets.size - 1]) * max(last.members().size, 1)
}

proof fn multiple_divides_evenly(set: Subset, slices: Int, times: Int, multiple: Int) {
  require set.members().size > 0, multiple == slices * times, multiple > 0
  require divides_evenly(set, slices) or times == set.members().size
  claim divides_evenly(set, multiple)
}

proof fn product_divides_evenly(sets: [Subset]) {
  require every set in sets { set.members().size > 0 }
  claim every set in sets { divides_evenly(set, product_of_counts(sets)) }

  if sets.last() is some(last) {
    rest = sets[..sets.size - 1]
    product_divides_evenly(rest)
    prove every set in sets { divides_evenly(set, product_of_counts(sets)) } by {
      multiple_divides_evenly(
        set,
        product_of_counts(rest),
        last.members().size,
        product_of_counts(sets),
      )
    }
  }
}

pub proof fn all_have_members(body: Body) {
  claim every set, _ in body.tally.shares { set.members().size > 0 }
}

// The total of each share times a member's slices of it, times the set's worth.
pub spec fn sliced(body: Body, slices: Int, worth: fn(Subset) -> Int) -> Int {
  body.tally.weighed(set => per_member(set, slices) * worth(set))
}

// It doesn't matter which common multiple the shares are cut into.
pub proof fn any_slices_will_do(body: Body, slices: Int, worth: fn(Subset) -> Int) {
  require all_divide_evenly(body, slices)
  claim sliced(body, slices, worth) * common_slices(body)
    == sliced(body, common_slices(body), worth) * slices

  common = common_slices(body)

  tally.weighed_in_order(
    body.tally,
    set => per_member(set, slices) * worth(set),
    common,
    set => per_member(set, common) * worth(set),
    slices,
  )
  tally.weighed_in_order(
    body.tally,
    set => per_member(set, common) * worth(set),
    slices,
    set => per_member(set, slices) * worth(set),
    common,
  )
}

// What a claim's possibilities receive can be added up set by set. It lies from the claim's support
// to its plausibility.
proof fn chance_by_sets(body: Body, asked: Subset, slices: Int) {
  require slices > 0, all_divide_evenly(body, slices)
  claim asked.members().sum(n => received_by(body, n, slices))
    == sliced(body, slices, set => set.count_in(asked))
  claim body.supporting(asked) * slices <= sliced(body, slices, set => set.count_in(asked))
  claim sliced(body, slices, set => set.count_in(asked)) <= body.allowing(asked) * slices
  claim body.allowing(asked) <= body.total.value()

  prove every entry in body.tally.shares.entry_list() {
    entry.value.value() * (per_member(entry.key, slices) * entry.key.count_in(asked))
      == asked.members().sum(
        n => entry.value.value() * if entry.key.has(n) { per_member(entry.key, slices) } else { 0 }
      )
  } by {
    subset.shared_count(entry.key, asked)
    each_counted(asked.members(), entry.key, entry.value.value(), per_member(entry.key, slices))
  }

  sum_by_rows_or_columns(
    asked.members(),
    body.tally.shares.entry_list(),
    (n, entry) => entry.value.value()
      * if entry.key.has(n) { per_member(entry.key, slices) } else { 0 },
    n => received_by(body, n, slices),
    entry => entry.value.value() * (per_member(entry.key, slices) * entry.key.count_in(asked)),
  )

  prove every set, _ in body.tally.shares {
    (if set.is_within(asked) { 1 } else { 0 }) * slices
        <= per_member(set, slices) * set.count_in(asked)
      and per_member(set, slices) * set.count_in(asked)
        <= (if set.overlaps(asked) { 1 } else { 0 }) * slices
  } by {
    part_of_one_set(set, asked, slices)
  }

  tally.weighed_in_order(
    body.tally,
    set => if set.is_within(asked) { 1 } else { 0 },
    slices,
    set => per_member(set, slices) * set.count_in(asked),
    1,
  )
  tally.weighed_in_order(
    body.tally,
    set => per_member(set, slices) * set.count_in(asked),
    1,
    set => if set.overlaps(asked) { 1 } else { 0 },
    slices,
  )
}

proof fn each_counted(positions: [Size], set: Subset, share: Int, part: Int) {
  claim positions.sum(n => share * if set.has(n) { part } else { 0 })
    == share * (part * positions.count(n => set.has(n)))

  if positions.size > 0 {
    each_counted(positions[..positions.size - 1], set, share, part)
  }
}

proof fn part_of_one_set(set: Subset, asked: Subset, slices: Int) {
  require slices > 0, divides_evenly(set, slices)
  claim 0 <= per_member(set, slices) * set.count_in(asked) <= slices
  claim if set.is_within(asked) { per_member(set, slices) * set.count_in(asked) == slices }
  claim if not set.overlaps(asked) { set.count_in(asked) == 0 }

  prove every n in set.members() { set.has(n) }
}

proof fn same_chance(body: Body, asked: Subset, slices: Int, answer: Weight) {
  require slices > 0, all_divide_evenly(body, slices)
  require answer.is_fraction(
    sliced(body, slices, set => set.count_in(asked)),
    body.total.value() * slices,
  )
  claim Fraction.of(answer).equals(chance(body, asked.members()))

  any_slices_will_do(body, slices, set => set.count_in(asked))
  chance_by_sets(body, asked, common_slices(body))
  fraction.resliced(
    Fraction.of(answer),
    body.total.value(),
    sliced(body, slices, set => set.count_in(asked)),
    slices,
    sliced(body, common_slices(body), set => set.count_in(asked)),
    common_slices(body),
  )
}

proof fn one_position(body: Body, alone: Subset, position: Size) {
  require every n: Int { alone.has(n) == (n == position) }
  claim alone.members() == [position]
  claim body.supporting(alone) == body.tally.on(alone)
  claim body.allowing(alone) == body.tally.sum_where(set => set.has(position))
  claim every asked: Subset {
    if (every n: Int { asked.has(n) == (n == position) }) { asked == alone }
  } by {
    subset.same_members(asked, alone)
  }

  subset.same_ascending(alone.members(), [position])
  prove every set, _ in body.tally.shares { set.is_within(alone) == (set == alone) } by {
    if set.is_within(alone) { subset.same_members(set, alone) }
  }
}

proof fn same_order(a: Weight, a_part: Int, b: Weight, b_part: Int, whole: Int) {
  require whole > 0, a.is_fraction(a_part, whole), b.is_fraction(b_part, whole)
  claim a.is_at_most(b) == (a_part <= b_part) and b.is_at_most(a) == (b_part <= a_part)
}

pub proof fn chance_is_between(
  body: Body,
  asked: Subset,
  support: Weight,
  answer: Weight,
  plausibility: Weight,
) {
  require support.is_fraction(body.supporting(asked), body.total.value())
  require plausibility.is_fraction(body.allowing(asked), body.total.value())
  require Fraction.of(answer).equals(chance(body, asked.members()))
  claim support.is_at_most(answer) and answer.is_at_most(plausibility)

  slices = common_slices(body)
  part = chance(body, asked.members()).part
  chance_by_sets(body, asked, slices)
  same_order(support, body.supporting(asked) * slices, answer, part, body.total.value() * slices)
  same_order(plausibility, body.allowing(asked) * slices, answer, part, body.total.value() * slices)
}

// Between them, the frame's positions get all the weight.
pub proof fn chances_total_one(body: Body, positions: [Size], given: [Fraction]) {
  require is_permutation(positions, body.whole.members()), given.size == positions.size
  require every i, n in positions { given[i].equals(chance(body, [n])) }
  claim total_of(given).is_one()

  slices = common_slices(body)
  chance_by_sets(body, body.whole, slices)
  prove body.supporting(body.whole) == body.total.value()
  fraction.total_over_one_denominator(
    given,
    positions.map(n => received_by(body, n, slices)),
    body.total.value() * slices,
  )
}
