// Laws about decisions.

part of proved

// The laws below are proved for this `cost_of` and `category_of`, which can be any tables, even
// ones with gaps.
pub fn decide_by_any_table(
  known: Evidence<Text>,
  actions: [Int],
  prices: Map<(Int, Text), Int>,
  caution: Weight?,
  ceiling: Weight?,
  margin: Int,
  other_margin: Int,
  rate: Weight,
  fine: Frame<Text>,
  categories: Map<Text, Text>,
  fine_prices: Map<(Int, Text), Int>,
) {
  _ = consider_all_sharings(known, actions, (action, one) => price(prices, action, one), caution)
  _ = choose(known, actions, (action, one) => price(prices, action, one), caution, ceiling, margin)
  _ = decide_with_two_margins(
    known,
    actions,
    (action, one) => price(prices, action, one),
    caution,
    ceiling,
    margin,
    other_margin,
  )
  _ = decide_discounted(known, rate, actions, (action, one) => price(prices, action, one), caution)
  _ = decide_refined(
    known,
    fine,
    one => categories.get(one) else fail Unlisted {},
    actions,
    (action, one) => price(prices, action, one),
    (action, one) => price(fine_prices, action, one),
    caution,
  )
}

fn price(prices: Map<(Int, Text), Int>, action: Int, possibility: Text) -> Int {
  prices.get((action, possibility)) else fail Unlisted {}
}

// The least and greatest costs are those over all sharings, and one action beats another just when
// it costs less under each of them.
fn consider_all_sharings(
  known: Evidence<Text>,
  actions: [Int],
  cost_of: pure fn(Int, Text) -> Int fails Unlisted,
  caution: Weight?,
) -> Decision<Int> {
  claim if succeeds {
    every row in result.actions {
      sharing.is_range_of(row.least, row.greatest, known.body, known.costs_of(row.action, cost_of))
    }
  }

  claim if succeeds {
    every row in result.actions {
      if row.beaten_by is some(rival) {
        is_always_lower(known, rival, row.action, cost_of)
      } else {
        every rival in actions { not is_always_lower(known, rival, row.action, cost_of) }
      }
    }
  }

  prove every action: Int {
    every other: Int {
      known.beats(action, other, cost_of) == is_always_lower(known, action, other, cost_of)
    }
  } by {
    sharing.beating_is_over_all_sharings(
      known.body,
      known.costs_of(action, cost_of),
      known.costs_of(other, cost_of),
    )
  }

  decision = known.decide(actions, cost_of, caution)
  prove every row in decision.actions {
    sharing.is_range_of(row.least, row.greatest, known.body, known.costs_of(row.action, cost_of))
  } by {
    sharing.range_is_over_all_sharings(
      known.body,
      known.costs_of(row.action, cost_of),
      row.outlook(),
    )
  }

  prove every row in decision.actions {
    if row.beaten_by is some(rival) {
      known.beats(rival, row.action, cost_of)
    } else {
      every rival in decision.actions { not known.beats(rival.action, row.action, cost_of) }
    }
  }

  decision
}

// Whatever the margin, the best action is chosen first, and nothing that's chosen is beaten. With a
// margin of 0, just those with the lowest score are chosen. No betting cost or score is outside its
// range.
fn choose(
  known: Evidence<Text>,
  actions: [Int],
  cost_of: pure fn(Int, Text) -> Int fails Unlisted,
  caution: Weight?,
  ceiling: Weight?,
  margin: Int,
) -> Decision<Int> {
  claim if succeeds { result.chosen.first() == result.actions[0].action }
  claim if succeeds and margin == 0 {
    result.chosen
      == result.actions
        .filter(row => row.score.is_at_most(result.actions[0].score))
        .map(row => row.action)
  }

  claim if succeeds {
    result.chosen.size > 0 and every row in result.actions {
      if result.chosen.has(row.action) {
        row.beaten_by is none
          and every rival in actions { not known.beats(rival, row.action, cost_of) }
      }
    }
  }

  claim if succeeds {
    every row in result.actions {
      row.outlook().spans(row.betting) and row.outlook().spans(row.score)
    }
  }

  decision = known.decide(actions, cost_of, caution, ceiling, margin)
  spec rows = decision.actions
  prove every row in rows {
    row.outlook().spans(row.betting) and row.outlook().spans(row.score)
  } by {
    outlook.scores_are_in_range(
      known.body,
      known.costs_of(row.action, cost_of),
      row.outlook(),
      row.score,
      caution,
    )
  }

  prove rows.size > 0 and every row in rows { rows[0].score.is_at_most(row.score) }
  prove every best in rows {
    every rival in rows {
      if best.score.is_at_most(rows[0].score) {
        not known.beats(rival.action, best.action, cost_of)
      }
    }
  } by {
    cost.in_turn(best.score, rows[0].score, rival.score)
    if known.beats(rival.action, best.action, cost_of) {
      outlook.beating_lowers_the_score(
        known.body,
        known.costs_of(rival.action, cost_of),
        rival.outlook(),
        rival.score,
        known.costs_of(best.action, cost_of),
        best.outlook(),
        best.score,
        caution,
      )
    }
  }

  prove every best in rows {
    if best.score.is_at_most(rows[0].score) { best.beaten_by is none }
  } by {
    prove known.is_first_to_beat(best.beaten_by, best.action, rows.map(one => one.action), cost_of)
    prove every rival in rows { not known.beats(rival.action, best.action, cost_of) }
  }

  prove rows[0].is_chosen(margin, rows[0].score)
  proof if margin == 0 {
    filter_same(
      rows,
      row => row.is_chosen(margin, rows[0].score),
      row => row.score.is_at_most(rows[0].score),
    )
  }

  prove every action in decision.chosen {
    any row in rows { row.action == action and row.beaten_by is none }
  }

  prove every action in decision.chosen {
    every rival in rows { not known.beats(rival.action, action, cost_of) }
  }

  prove every row in rows {
    if decision.chosen.has(row.action) { row.beaten_by is none }
  } by {
    prove known.is_first_to_beat(row.beaten_by, row.action, rows.map(one => one.action), cost_of)
    prove every rival in rows { not known.beats(rival.action, row.action, cost_of) }
  }

  decision
}

// The margin changes nothing but what's chosen, and raising it never drops an action.
fn decide_with_two_margins(
  known: Evidence<Text>,
  actions: [Int],
  cost_of: pure fn(Int, Text) -> Int fails Unlisted,
  caution: Weight?,
  ceiling: Weight?,
  margin: Int,
  other_margin: Int,
) -> (Decision<Int>, Decision<Int>) {
  claim if succeeds {
    identical(result.1, Decision { ..result.0, chosen: result.1.chosen })
  }

  claim if succeeds and margin <= other_margin {
    every action in result.0.chosen { result.1.chosen.has(action) }
  }

  before = known.decide(actions, cost_of, caution, ceiling, margin)
  after = known.decide(actions, cost_of, caution, ceiling, other_margin)
  (before, after)
}

// Discounting never raises an action's least cost, or lowers its greatest.
fn decide_discounted(
  known: Evidence<Text>,
  rate: Weight,
  actions: [Int],
  cost_of: pure fn(Int, Text) -> Int fails Unlisted,
  caution: Weight?,
) -> (Decision<Int>, Decision<Int>) {
  claim if succeeds {
    every was in result.0.actions {
      every now in result.1.actions {
        if now.action == was.action {
          now.least.is_at_most(was.least) and was.greatest.is_at_most(now.greatest)
        }
      }
    }
  }

  discounted = known.discounted_by(rate)
  before = known.decide(actions, cost_of, caution)
  after = discounted.decide(actions, cost_of, caution)
  prove every was in before.actions {
    every now in after.actions {
      if now.action == was.action {
        now.least.is_at_most(was.least) and was.greatest.is_at_most(now.greatest)
      }
    }
  } by {
    outlook.discount_widens_range(
      known.body,
      discounted.body,
      rate,
      known.costs_of(was.action, cost_of),
      was.outlook(),
      now.outlook(),
    )
  }

  (before, after)
}

// Refining changes neither of them, nor whether one action beats another, when each finer
// possibility costs what its category did.
fn decide_refined(
  known: Evidence<Text>,
  fine: Frame<Text>,
  category_of: fn(Text) -> Text fails Unlisted,
  actions: [Int],
  cost_of: pure fn(Int, Text) -> Int fails Unlisted,
  fine_cost_of: pure fn(Int, Text) -> Int fails Unlisted,
  caution: Weight?,
) -> (Decision<Int>, Decision<Int>, Evidence<Text>) {
  spec are_costs_kept = every action in actions {
    every one in fine.possibilities() {
      category_of(one) returns category
        and cost_of(action, category) returns amount
        and fine_cost_of(action, one) returns fine_amount
        and fine_amount == amount
    }
  }

  claim if succeeds and are_costs_kept {
    every was in result.0.actions {
      every now in result.1.actions {
        if now.action == was.action {
          now.least.is_same_as(was.least) and now.greatest.is_same_as(was.greatest)
        }
      }
    }
  }

  claim if succeeds and are_costs_kept {
    every action in actions {
      every other in actions {
        known.beats(action, other, cost_of) == result.2.beats(action, other, fine_cost_of)
      }
    }
  }

  categories = fine.categories(known.frame, category_of)
  refined = known.refined(fine, category_of)
  before = known.decide(actions, cost_of, caution)
  after = refined.decide(actions, fine_cost_of, caution)
  proof if are_costs_kept {
    prove every action in actions {
      every n, one in fine.possibilities() {
        refined.costs_of(action, fine_cost_of)[n] == known.costs_of(action, cost_of)[categories[n]]
      }
    } by {
      prove category_of(one) == known.frame.possibilities()[categories[n]]
    }

    prove every action in actions {
      outlook.costs_the_same(
        refined.costs_of(action, fine_cost_of),
        known.costs_of(action, cost_of),
        categories,
      )
    }

    prove every was in before.actions {
      every now in after.actions {
        if now.action == was.action {
          now.least.is_same_as(was.least) and now.greatest.is_same_as(was.greatest)
        }
      }
    } by {
      prove actions.has(was.action)
      outlook.refining_keeps_range(
        known.body,
        refined.body,
        categories,
        known.costs_of(was.action, cost_of),
        refined.costs_of(now.action, fine_cost_of),
        was.outlook(),
        now.outlook(),
      )
    }

    prove every action in actions {
      every other in actions {
        known.beats(action, other, cost_of) == refined.beats(action, other, fine_cost_of)
      }
    } by {
      outlook.refining_keeps_beating(
        known.body,
        refined.body,
        categories,
        known.costs_of(action, cost_of),
        known.costs_of(other, cost_of),
        refined.costs_of(action, fine_cost_of),
        refined.costs_of(other, fine_cost_of),
      )
    }
  }

  (before, after, refined)
}

// The claims above use these definitions.

spec fn is_always_lower(
  known: Evidence<Text>,
  action: Int,
  other: Int,
  cost_of: fn(Int, Text) -> Int fails Unlisted,
) -> Bool {
  opaque

  sharing.is_lower_under_all(
    known.body,
    known.costs_of(action, cost_of),
    known.costs_of(other, cost_of),
  )
}
