// Lemmas that carry what's proved of positions over to the caller's own possibilities.

part of evidence

proof fn only_set_of<T: Key + Copy + Owned + Shown>(frame: Frame<T>, listed: [T], found: Subset) {
  require frame.has_all(listed), frame.is_set_of(found, listed)
  claim found.is_empty() == listed.is_empty()
  claim every set: Subset { frame.is_set_of(set, listed) == (found == set) } by {
    if frame.is_set_of(set, listed) { same_members(found, set) }
  }
}

proof fn same_masses<T: Key + Copy + Owned + Shown>(
  frame: Frame<T>,
  masses: [Mass<T>],
  sets: [(Subset, Weight)],
) {
  require sets.size == masses.size
  require every i, mass in masses {
    frame.has_all(mass.on)
      and frame.is_set_of(sets[i].0, mass.on)
      and identical(sets[i].1, mass.weight)
  }

  claim every i, mass in masses { sets[i].0.is_empty() == mass.on.is_empty() }

  claim identical(
    sets.map(((_, weight)) => Fraction.of(weight)),
    masses.map(mass => Fraction.of(mass.weight)),
  )
  claim every set: Subset {
    identical(
      sets.map(((on, weight)) => Fraction.of(weight).only_if(on == set)),
      masses.map(mass => Fraction.of(mass.weight).only_if(frame.is_set_of(set, mass.on))),
    )
  } by {
    prove every i, mass in masses { frame.is_set_of(set, mass.on) == (sets[i].0 == set) } by {
      only_set_of(frame, mass.on, sets[i].0)
    }
  }
}

proof fn simple_masses<T: Key + Copy + Owned + Shown>(
  frame: Frame<T>,
  listed: [T],
  weight: Weight,
  masses: [(Subset, Weight)],
) {
  require masses.size == 2, frame.has_all(listed), frame.is_set_of(masses[0].0, listed)
  require identical(masses[0].1, weight), masses[1].0 == frame.whole()
  require identical(Fraction.of(masses[1].1), Fraction.of(weight).complement())
  claim masses[0].0.is_empty() == listed.is_empty()
  claim total_of(masses.map(((_, given)) => Fraction.of(given))).is_one()
  claim every set: Subset {
    on_listed = Fraction.of(weight).only_if(frame.is_set_of(set, listed))
    on_whole = Fraction.of(weight).complement().only_if(set == frame.whole())
    identical(bodies.given_to(set, masses), on_listed.plus(on_whole))
  } by {
    fraction.total_of_two(masses.map(((on, given)) => Fraction.of(given).only_if(on == set)))
  }

  only_set_of(frame, listed, masses[0].0)
  fraction.total_of_two(masses.map(((_, given)) => Fraction.of(given)))
}

proof fn listed_masses<T: Key + Copy + Owned + Shown>(
  known: Evidence<T>,
  sets: [Subset],
  listed: [Mass<T>],
) {
  require is_permutation(sets, known.body.tally.shares.keys()), listed.size == sets.size
  require every i, mass in listed {
    known.frame.has_all(mass.on)
      and known.frame.is_set_of(sets[i], mass.on)
      and Fraction.of(mass.weight).equals(known.body.weight(sets[i]))
  }

  claim totals_one(listed) and known.has_weights(listed)
  claim every mass in listed { mass.on.size > 0 and not mass.weight.is_zero() }

  shares = known.body.tally
  total = known.body.total.value()
  permutation_has_same_items(sets, shares.shares.keys())
  prove every i, mass in listed { mass.on.size > 0 and not mass.weight.is_zero() } by {
    only_set_of(known.frame, mass.on, sets[i])
    prove shares.shares.has(sets[i])
    prove shares.on(sets[i]) > 0
  }

  bodies.weights_total_one(known.body, sets, listed.map(mass => Fraction.of(mass.weight)))

  prove every asked: Subset {
    known.body.weight(asked).equals(
      total_of(
        listed.map(mass => Fraction.of(mass.weight).only_if(known.frame.is_set_of(asked, mass.on)))
      )
    )
  } by {
    prove every i, mass in listed {
      known.frame.is_set_of(asked, mass.on) == (sets[i] == asked)
    } by {
      only_set_of(known.frame, mass.on, sets[i])
    }

    tally.weighed_by_keys(shares, sets, set => if set == asked { 1 } else { 0 })
    tally.sum_on_one_key(shares, asked)
    fraction.total_over_one_denominator(
      listed.map(mass => Fraction.of(mass.weight).only_if(known.frame.is_set_of(asked, mass.on))),
      sets.map(set => shares.on(set) * if set == asked { 1 } else { 0 }),
      total,
    )
  }
}

proof fn lined_up_by_positions_allows<T: Key + Copy + Owned + Shown>(
  known: Evidence<T>,
  body: Body,
  frame: Frame<T>,
  positions: [Size],
) {
  require known.is_lined_up_by(body, frame, positions)
  claim every n: Int { bodies.allows(body.tally, n) == known.allows(frame, n) }

  prove known.frame.has_positions(frame, positions) and body.is_coarsening_of(known.body, positions)
  prove bodies.is_one_to_one(positions)
  prove every n, _ in frame.possibilities() {
    bodies.allows(body.tally, n) == known.allows(frame, n)
  } by {
    // Just one old position has this new one.
    if positions.find(n) is some(m) {
      bodies.lining_up_allows_the_same(known.body.tally, body.tally, positions, m)
    }
  }
}

proof fn lined_up_allows<T: Key + Copy + Owned + Shown>(
  known: Evidence<T>,
  body: Body,
  frame: Frame<T>,
) {
  require known.is_lined_up_as(body, frame)
  claim every n: Int { bodies.allows(body.tally, n) == known.allows(frame, n) }

  if frame.possibilities() != known.frame.possibilities() {
    prove every positions: List<Size> {
      if known.is_lined_up_by(body, frame, positions) {
        every n: Int { bodies.allows(body.tally, n) == known.allows(frame, n) }
      }
    } by {
      lined_up_by_positions_allows(known, body, frame, positions)
    }
  }
}

proof fn same_allowed<T: Key + Copy + Owned + Shown>(
  sources: [Evidence<T>],
  lined: [Body],
  open: Subset,
) {
  require sources.size > 0, lined.size == sources.size
  require every i, source in sources { source.is_lined_up_as(lined[i], sources[0].frame) }
  require every n: Int { open.has(n) == all_allow(sources, sources[0].frame, n) }
  claim open.is_empty() == rules.are_in_complete_conflict(lined)

  prove every i, source in sources {
    every n: Int {
      bodies.allows(lined[i].tally, n) == source.allows(sources[0].frame, n)
    }
  } by {
    lined_up_allows(source, lined[i], sources[0].frame)
  }

  prove every n: Int { open.has(n) == rules.all_allow(lined, n) }
}

proof fn beaten_before_ties<T: Key + Copy + Owned + Shown, Action: Key + Copy + Owned + Shown, E>(
  known: Evidence<T>,
  target: Appraisal<Action>,
  rivals: [Appraisal<Action>],
  cost_of: fn(Action, T) -> Int fails E,
  caution: Weight?,
) {
  require target.is_for(known.body, known.costs_of(target.action, cost_of), caution)
  require every row in rivals {
    row.is_for(known.body, known.costs_of(row.action, cost_of), caution)
  }

  require every later in 0..rivals.size {
    every earlier in 0..later { rivals[earlier].score.is_at_most(rivals[later].score) }
  }

  claim known.is_only_beaten_before_its_ties(target, rivals, cost_of)

  prove every rival in rivals {
    if known.beats(rival.action, target.action, cost_of) { rival.score.is_below(target.score) }
  } by {
    outlook.beating_lowers_the_score(
      known.body,
      known.costs_of(rival.action, cost_of),
      rival.outlook(),
      rival.score,
      known.costs_of(target.action, cost_of),
      target.outlook(),
      target.score,
      caution,
    )
  }
}
