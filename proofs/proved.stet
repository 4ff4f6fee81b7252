// Lemmas for the laws.

part of proved

proof fn restated_on_same_frame(known: Evidence<Text>, frame: Frame<Text>) {
  require frame.possibilities() == known.frame.possibilities()
  claim is_restatement(known.body, frame, known)

  prove every was: Subset {
    every set: Subset {
      if known.frame.is_same_set(was, frame, set) { was == set }
    }
  } by {
    same_members(was, set)
  }
}

proof fn restated_by_renumbering(
  known: Evidence<Text>,
  frame: Frame<Text>,
  body: Body,
  positions: [Size],
) {
  require known.is_renumbered_as(body, frame, positions)
  claim is_restatement(body, frame, known)

  prove known.frame.has_positions(frame, positions) and body.is_coarsening_of(known.body, positions)
  prove bodies.is_one_to_one(positions)
  prove every m, possibility in frame.possibilities() {
    bodies.allows(body.tally, m) == allows(known, possibility)
  } by {
    // Just one old position has this new one.
    if positions.find(m) is some(n) {
      bodies.renumbering_allows_the_same(known.body.tally, body.tally, positions, n)
    }
  }

  prove every was: Subset {
    every set: Subset {
      if known.frame.is_same_set(was, frame, set) {
        body.weight(set).equals(known.body.weight(was))
      }
    }
  } by {
    // No other set's weight goes there.
    bodies.renumbering_keeps_weight(known.body, body, positions, was, set)
  }

  if known.body.is_ignorance() {
    bodies.renumbering_keeps_weight(known.body, body, positions, known.body.whole, body.whole)
    bodies.one_share_is_ignorance(body)
  }
}

proof fn restated(known: Evidence<Text>, frame: Frame<Text>, body: Body) {
  require known.is_lined_up_as(body, frame)
  claim is_restatement(body, frame, known)

  if frame.possibilities() == known.frame.possibilities() {
    restated_on_same_frame(known, frame)
  } else {
    prove every positions: List<Size> {
      if known.is_renumbered_as(body, frame, positions) { is_restatement(body, frame, known) }
    } by {
      restated_by_renumbering(known, frame, body, positions)
    }
  }
}

proof fn all_restated(sources: [Evidence<Text>], aligned: [Body]) {
  require aligned.size == sources.size
  require every i, source in sources { source.is_lined_up_as(aligned[i], sources[0].frame) }

  claim every i, source in sources { is_restatement(aligned[i], sources[0].frame, source) } by {
    restated(source, sources[0].frame, aligned[i])
  }
}

proof fn same_conflict(sources: [Evidence<Text>], aligned: [Body]) {
  require sources.size > 0, aligned.size == sources.size
  require every i, source in sources { is_restatement(aligned[i], sources[0].frame, source) }
  claim rules.are_in_complete_conflict(aligned) == rule_everything_out(sources)

  prove every n, possibility in sources[0].frame.possibilities() {
    rules.all_allow(aligned, n) == every source in sources { allows(source, possibility) }
  }
}

proof fn same_answer(
  a: Assessment,
  body: Body,
  asked: Subset,
  b: Assessment,
  other: Body,
  other_asked: Subset,
) {
  require body.answers_alike(asked, other, other_asked)
  require a.support.is_fraction(body.supporting(asked), body.total.value())
  require a.plausibility.is_fraction(body.allowing(asked), body.total.value())
  require b.support.is_fraction(other.supporting(other_asked), other.total.value())
  require b.plausibility.is_fraction(other.allowing(other_asked), other.total.value())
  claim is_same(a.support, b.support) and is_same(a.plausibility, b.plausibility)
}

proof fn same_weights_listed(a: Evidence<Text>, b: Evidence<Text>, masses: [Mass<Text>]) {
  require a.frame.possibilities() == b.frame.possibilities()
  require a.has_weights(masses), b.has_weights(masses)

  claim every set: Subset { b.body.weight(set).equals(a.body.weight(set)) } by {
    given = masses.map(mass => Fraction.of(mass.weight).only_if(a.frame.is_set_of(set, mass.on)))
    prove identical(
      given,
      masses.map(mass => Fraction.of(mass.weight).only_if(b.frame.is_set_of(set, mass.on))),
    )
  }
}
