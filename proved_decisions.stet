// Laws about decisions.

part of proved

// The laws below are proved for this `cost_of`, which can be any table, even one with gaps.
pub fn decide_by_any_table(
  known: Evidence<Text>,
  actions: [Int],
  prices: Map<(Int, Text), Int>,
  caution: Weight?,
  ceiling: Weight?,
) {
  _ = consider_all_sharings(
    known,
    actions,
    (action, one) => prices.get((action, one)) else fail Unlisted {},
    caution,
  )
  _ = choose(
    known,
    actions,
    (action, one) => prices.get((action, one)) else fail Unlisted {},
    caution,
    ceiling,
  )
}

// The least and greatest costs are those over all sharings, and one action beats another just when
// it costs less under each of them.
fn consider_all_sharings(
  known: Evidence<Text>,
  actions: [Int],
  cost_of: pure fn(Int, Text) -> Int fails Unlisted,
  caution: Weight?,
) -> Decision<Int> {
  claim if succeeds {
    every row in result.actions {
      sharing.is_range_of(row.least, row.greatest, known.body, known.costs_of(row.action, cost_of))
    }
  }

  claim if succeeds {
    every row in result.actions {
      if row.beaten_by is some(rival) {
        is_always_lower(known, rival, row.action, cost_of)
      } else {
        every rival in actions { not is_always_lower(known, rival, row.action, cost_of) }
      }
    }
  }

  prove every action: Int {
    every other: Int {
      known.beats(action, other, cost_of) == is_always_lower(known, action, other, cost_of)
    }
  } by {
    sharing.beating_is_over_all_sharings(
      known.body,
      known.costs_of(action, cost_of),
      known.costs_of(other, cost_of),
    )
  }

  decision = known.decide(actions, cost_of, caution)
  prove every row in decision.actions {
    sharing.is_range_of(row.least, row.greatest, known.body, known.costs_of(row.action, cost_of))
  } by {
    sharing.range_is_over_all_sharings(
      known.body,
      known.costs_of(row.action, cost_of),
      row.outlook(),
    )
  }

  prove every row in decision.actions {
    if row.beaten_by is some(rival) {
      known.beats(rival, row.action, cost_of)
    } else {
      every rival in decision.actions { not known.beats(rival.action, row.action, cost_of) }
    }
  } by {
    prove known.is_first_to_beat(
      row.beaten_by,
      row.action,
      decision.actions.map(one => one.action),
      cost_of,
    )
  }

  decision
}

// Something is chosen, and it's never beaten. No betting cost or score is outside its range.
fn choose(
  known: Evidence<Text>,
  actions: [Int],
  cost_of: pure fn(Int, Text) -> Int fails Unlisted,
  caution: Weight?,
  ceiling: Weight?,
) -> Decision<Int> {
  claim if succeeds {
    result.chosen.size > 0 and every row in result.actions {
      if result.chosen.has(row.action) {
        row.beaten_by is none
          and every rival in actions { not known.beats(rival, row.action, cost_of) }
      }
    }
  }

  claim if succeeds {
    every row in result.actions {
      row.outlook().spans(row.betting) and row.outlook().spans(row.score)
    }
  }

  decision = known.decide(actions, cost_of, caution, ceiling)
  spec rows = decision.actions
  prove every row in rows {
    row.outlook().spans(row.betting) and row.outlook().spans(row.score)
  } by {
    outlook.scores_are_in_range(
      known.body,
      known.costs_of(row.action, cost_of),
      row.outlook(),
      row.score,
      caution,
    )
  }

  prove rows.size > 0 and every row in rows { rows[0].score.is_at_most(row.score) }
  prove every best in rows {
    every rival in rows {
      if best.score.is_at_most(rows[0].score) {
        not known.beats(rival.action, best.action, cost_of)
      }
    }
  } by {
    cost.in_turn(best.score, rows[0].score, rival.score)
    if known.beats(rival.action, best.action, cost_of) {
      outlook.beating_lowers_the_score(
        known.body,
        known.costs_of(rival.action, cost_of),
        rival.outlook(),
        rival.score,
        known.costs_of(best.action, cost_of),
        best.outlook(),
        best.score,
        caution,
      )
    }
  }

  prove every action in decision.chosen {
    any best in rows {
      best.action == action and best.score.is_at_most(rows[0].score)
    }
  }

  prove every action in decision.chosen {
    every rival in rows { not known.beats(rival.action, action, cost_of) }
  }

  prove every row in rows {
    if decision.chosen.has(row.action) { row.beaten_by is none }
  } by {
    prove known.is_first_to_beat(row.beaten_by, row.action, rows.map(one => one.action), cost_of)
    prove every rival in rows { not known.beats(rival.action, row.action, cost_of) }
  }

  decision
}

// The claims above use these definitions.

spec fn is_always_lower(
  known: Evidence<Text>,
  action: Int,
  other: Int,
  cost_of: fn(Int, Text) -> Int fails Unlisted,
) -> Bool {
  opaque

  sharing.is_lower_under_all(
    known.body,
    known.costs_of(action, cost_of),
    known.costs_of(other, cost_of),
  )
}
