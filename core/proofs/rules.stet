// Lemmas about counting picks.

part of rules

proof fn first_pick(start: Subset, sources: [Body], later: [Body], target: Subset) {
  require sources.size > 0, identical(later, sources[1..])
  claim picks_that_leave(start, sources, target)
    == sources[0].tally.weighed(set => picks_that_leave(start.intersection(set), later, target))
}

proof fn no_pick_left(common: Tally<Subset>, sources: [Body], target: Subset) {
  require sources.is_empty()
  claim common.weighed(set => picks_that_leave(set, sources, target)) == common.on(target)

  sum_on_one_key(common, target)
}

proof fn shares_allow_something(tally: Tally<Subset>) {
  require every set, _ in tally.shares { not set.is_empty() }
  claim (tally.sum() > 0) == any position: Int { allows(tally, position) }

  if tally.shares.entry_list().first() is some(entry) {
    prove not entry.key.is_empty() and tally.sum() > 0
    prove every position: Int {
      if entry.key.has(position) { allows(tally, position) }
    }
  }
}
