// Lemmas for the laws.

part of proved

proof fn lined_up_already_says_the_same(known: Evidence<Text>, frame: Frame<Text>) {
  require frame.possibilities() == known.frame.possibilities()
  claim says_the_same(known.body, frame, known)

  prove every was: Subset {
    every set: Subset {
      if known.frame.is_same_set(was, frame, set) { was == set }
    }
  } by {
    same_members(was, set)
  }
}

proof fn lined_up_by_positions_says_the_same(
  known: Evidence<Text>,
  frame: Frame<Text>,
  body: Body,
  positions: [Size],
) {
  require known.is_lined_up_by(body, frame, positions)
  claim says_the_same(body, frame, known)

  prove known.frame.has_positions(frame, positions) and body.is_coarsening_of(known.body, positions)
  prove bodies.is_one_to_one(positions)
  prove every m, possibility in frame.possibilities() {
    bodies.allows(body.tally, m) == allows(known, possibility)
  } by {
    // Just one old position has this new one.
    if positions.find(m) is some(n) {
      bodies.lining_up_allows_the_same(known.body.tally, body.tally, positions, n)
    }
  }

  prove every was: Subset {
    every set: Subset {
      if known.frame.is_same_set(was, frame, set) {
        body.weight(set).equals(known.body.weight(was))
      }
    }
  } by {
    // No other set's weight goes there.
    bodies.lining_up_keeps_weight(known.body, body, positions, was, set)
  }

  if known.body.is_ignorance() {
    bodies.lining_up_keeps_weight(known.body, body, positions, known.body.whole, body.whole)
    bodies.one_share_is_ignorance(body)
  }
}

proof fn lined_up_says_the_same(known: Evidence<Text>, frame: Frame<Text>, body: Body) {
  require known.is_lined_up_as(body, frame)
  claim says_the_same(body, frame, known)

  if frame.possibilities() == known.frame.possibilities() {
    lined_up_already_says_the_same(known, frame)
  } else {
    prove every positions: List<Size> {
      if known.is_lined_up_by(body, frame, positions) { says_the_same(body, frame, known) }
    } by {
      lined_up_by_positions_says_the_same(known, frame, body, positions)
    }
  }
}

proof fn all_lined_up_say_the_same(sources: [Evidence<Text>], lined: [Body]) {
  require lined.size == sources.size
  require every i, source in sources { source.is_lined_up_as(lined[i], sources[0].frame) }

  claim every i, source in sources { says_the_same(lined[i], sources[0].frame, source) } by {
    lined_up_says_the_same(source, sources[0].frame, lined[i])
  }
}

proof fn same_conflict(sources: [Evidence<Text>], lined: [Body]) {
  require sources.size > 0, lined.size == sources.size
  require every i, source in sources { says_the_same(lined[i], sources[0].frame, source) }
  claim rules.are_in_complete_conflict(lined) == rule_everything_out(sources)

  prove every n, possibility in sources[0].frame.possibilities() {
    rules.all_allow(lined, n) == every source in sources { allows(source, possibility) }
  }
}

proof fn same_answer(
  a: Assessment,
  body: Body,
  asked: Subset,
  b: Assessment,
  other: Body,
  other_asked: Subset,
) {
  require body.answers_alike(asked, other, other_asked)
  require a.support.is_fraction(body.supporting(asked), body.total.value())
  require a.plausibility.is_fraction(body.allowing(asked), body.total.value())
  require b.support.is_fraction(other.supporting(other_asked), other.total.value())
  require b.plausibility.is_fraction(other.allowing(other_asked), other.total.value())
  claim is_same(a.support, b.support) and is_same(a.plausibility, b.plausibility)
}

proof fn same_weights_listed(a: Evidence<Text>, b: Evidence<Text>, masses: [Mass<Text>]) {
  require a.frame.possibilities() == b.frame.possibilities()
  require a.has_weights(masses), b.has_weights(masses)

  claim every set: Subset { b.body.weight(set).equals(a.body.weight(set)) } by {
    given = masses.map(mass => Fraction.of(mass.weight).only_if(a.frame.is_set_of(set, mass.on)))
    prove identical(
      given,
      masses.map(mass => Fraction.of(mass.weight).only_if(b.frame.is_set_of(set, mass.on))),
    )
  }
}
