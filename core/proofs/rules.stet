// Lemmas about counting picks.

part of rules

proof fn first_pick(start: Subset, sources: [Body], later: [Body], target: Subset) {
  require sources.size > 0, identical(later, sources[1..])
  claim picks_that_leave(start, sources, target)
    == sources[0].tally.weighed(set => picks_that_leave(start.intersection(set), later, target))
}

proof fn no_pick_left(common: Tally<Subset>, sources: [Body], target: Subset) {
  require sources.is_empty()
  claim common.weighed(set => picks_that_leave(set, sources, target)) == common.on(target)
}

proof fn shares_allow_something(tally: Tally<Subset>) {
  require every set, _ in tally.shares { not set.is_empty() }
  claim (tally.sum() > 0) == any position: Int { allows(tally, position) }

  // Any member of the first set will do.
  if tally.shares.entry_list().first() is some(entry) {
    prove not entry.key.is_empty() and tally.sum() > 0
    prove every position: Int {
      if entry.key.has(position) { allows(tally, position) }
    }
  }
}

proof fn ignorance_picks_the_whole(start: Subset, sources: [Body], target: Subset) {
  require sources.size > 0, sources[0].is_ignorance(), start.is_within(sources[0].whole)
  claim picks_that_leave(start, sources, target) == picks_that_leave(start, sources[1..], target)

  same_members(start.intersection(sources[0].whole), start)
}

proof fn picks_with_ignorance(known: Body, sources: [Body], target: Subset) {
  require is_beside_ignorance(known, sources)
  claim picks_that_leave(known.whole, sources, target) == known.tally.on(target)

  is_known_first = identical(sources[0], known) and sources[1].is_ignorance()
  from_known = if is_known_first { sources } else { sources[1..] }
  if not is_known_first { ignorance_picks_the_whole(known.whole, sources, target) }
  later = from_known[1..]
  first_pick(known.whole, from_known, later, target)
  prove every entry in known.tally.shares.entry_list() {
    picks_that_leave(known.whole.intersection(entry.key), later, target)
      == if entry.key == target { 1 } else { 0 }
  } by {
    same_members(known.whole.intersection(entry.key), entry.key)
    if is_known_first { ignorance_picks_the_whole(entry.key, later, target) }
  }

  sum_on_one_key(known.tally, target)
}

// Whether the sources are this body and total ignorance, in either order.
pub spec fn is_beside_ignorance(known: Body, sources: [Body]) -> Bool {
  sources.size == 2
    and sources[0].whole == sources[1].whole
    and (identical(sources[0], known) and sources[1].is_ignorance()
      or sources[0].is_ignorance() and identical(sources[1], known))
}

pub proof fn ignorance_is_neutral(known: Body, sources: [Body]) {
  require is_beside_ignorance(known, sources)
  claim not are_in_complete_conflict(sources) and clashes(known.whole, sources) == 0
  claim all_picks(sources) == known.total.value()
  claim every set: Subset {
    picks_that_leave(known.whole, sources, set) == known.tally.on(set)
  } by {
    picks_with_ignorance(known, sources, set)
  }

  shares_allow_something(known.tally)
}
