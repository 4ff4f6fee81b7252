// Choosing an action by its expected cost.

part of evidence

// An action's expected costs. A sharing divides each set's weight among that set's members.
pub data Appraisal<Action: Key + Copy + Owned + Shown> {
  action: Action,
  least: Cost,     // The least over all sharings.
  betting: Cost,   // The cost if each set's weight is divided equally.
  greatest: Cost,  // The greatest over all sharings.
  score: Cost,
  // The first action in the decision's list whose expected cost is lower under every sharing.
  beaten_by: Action? = none,
}

pub data Decision<Action: Key + Copy + Owned + Shown> {
  // The lowest score is first, and ties are in the caller's order.
  actions: List<Appraisal<Action>>,
  // All that are within the margin of the lowest score and aren't beaten, in the same order.
  chosen: List<Action>,
  conflict: Weight,
  discarded: Weight,
}

// Scores each action by its betting cost. A caution scores it that far along from its least cost to
// its greatest instead. Evidence whose conflict is above the ceiling is refused.
//
// An action is chosen if its score is no more than the margin above the lowest, unless it's beaten.
// The margin is in the same units as the costs, and a negative one is refused.
//
// A negative cost is a gain. If `cost_of` doesn't know a cost, it should fail, and then so does
// this call. It may be asked for a cost many times, since keeping every action's costs could take
// far more memory than the evidence does.
pub fn Evidence.decide<T: Key + Copy + Owned + Shown, Action: Key + Copy + Owned + Shown, E>(
  self,
  actions: [Action],
  cost_of: pure fn(Action, T) -> Int fails E,
  caution: Weight? = none,
  ceiling: Weight? = none,
  margin: Int = 0,
) -> Decision<Action> fails Problem | E {
  claim if actions.is_empty() {
    fails Problem.no_actions
  } else if not frames.has_no_repeats(actions) {
    fails Problem.repeated_action(_)
  } else if ceiling is some(limit) and not @conflict.is_at_most(limit) {
    fails Problem.conflict_above_ceiling(named) and named == limit
  } else if margin < 0 {
    fails Problem.negative_margin(named) and named == margin
  } else {
    succeeds == every action in actions { @has_costs(action, cost_of) }
  }

  claim if succeeds {
    result.conflict == @conflict and result.discarded == @discarded
  }

  claim if succeeds {
    @listed(actions, cost_of, caution) returns rows and identical(result.actions, rows)
  }

  claim if succeeds { is_in_order_of_score(result.actions, actions) }
  claim if succeeds {
    every row in result.actions {
      row.is_for(@body, @costs_of(row.action, cost_of), caution)
        and @is_first_to_beat(
          row.beaten_by,
          row.action,
          result.actions.map(one => one.action),
          cost_of,
        )
    }
  }

  claim if succeeds {
    result.chosen
      == result.actions
        .filter(row => row.is_chosen(margin, result.actions[0].score))
        .map(row => row.action)
  }

  if actions.is_empty() { fail Problem.no_actions }
  if first_repeat(actions) is some(action) { fail Problem.repeated_action("{action}") }
  if ceiling is some(limit) and @conflict.compare(limit) > 0 {
    fail Problem.conflict_above_ceiling(limit)
  }

  if margin < 0 { fail Problem.negative_margin(margin) }

  listed = @listed(actions, cost_of, caution)
  chosen = chosen_among(listed, margin, listed[0].score)
  Decision { actions: listed, chosen, conflict: @conflict, discarded: @discarded }
}

// Makes a decision's list of actions, which the margin has no part in.
internal fn Evidence.listed<T: Key + Copy + Owned + Shown, Action: Key + Copy + Owned + Shown, E>(
  self,
  actions: [Action],
  cost_of: pure fn(Action, T) -> Int fails E,
  caution: Weight?,
) -> List<Appraisal<Action>> fails E {
  claim succeeds == every action in actions { @has_costs(action, cost_of) }
  claim if succeeds { is_in_order_of_score(result, actions) }
  claim if succeeds {
    every row in result {
      row.is_for(@body, @costs_of(row.action, cost_of), caution)
        and @is_first_to_beat(row.beaten_by, row.action, result.map(one => one.action), cost_of)
    }
  }

  appraisals = actions.map(action => @appraised(action, @costs(action, cost_of), caution))
  prove every i, row in appraisals {
    row.action == actions[i]
      and @has_costs(row.action, cost_of)
      and row.is_for(@body, @costs_of(row.action, cost_of), caution)
  }

  prove appraisals.map(row => row.action) == actions
  ranked = in_order_of_score(appraisals)
  prove every row in ranked {
    @has_costs(row.action, cost_of) and row.is_for(@body, @costs_of(row.action, cost_of), caution)
  }

  prove every row in ranked { @is_only_beaten_before_its_ties(row, ranked, cost_of) } by {
    beaten_before_ties(self, row, ranked, cost_of, caution)
  }

  listed = ranked.map(one => Appraisal { ..one, beaten_by: @first_to_beat(one, ranked, cost_of) })
  prove every i, row in listed {
    identical(row, Appraisal { ..ranked[i], beaten_by: row.beaten_by })
  }

  prove every row in listed {
    @is_first_to_beat(row.beaten_by, row.action, ranked.map(one => one.action), cost_of)
  }

  prove listed.map(row => row.action) == ranked.map(row => row.action)
  listed
}

fn chosen_among<Action: Key + Copy + Owned + Shown>(
  rows: [Appraisal<Action>],
  margin: Int,
  lowest: Cost,
) -> List<Action> {
  claim result == rows.filter(row => row.is_chosen(margin, lowest)).map(row => row.action)

  highest = cost.raised(lowest, margin)
  chosen = rows.filter(row => row.beaten_by is none and row.score.compare(highest) <= 0)
  proof filter_same(
    rows,
    row => row.beaten_by is none and row.score.compare(highest) <= 0,
    row => row.is_chosen(margin, lowest),
  )
  chosen.map(row => row.action)
}

fn first_repeat<Action: Key + Copy + Owned + Shown>(actions: [Action]) -> Action? {
  claim (result is none) == frames.has_no_repeats(actions)

  var seen = Set<Action>()
  for at, action in actions {
    invariant frames.has_no_repeats(actions[..at])
      and every one: Action { seen.has(one) == actions[..at].has(one) }

    if seen.has(action) { return action }
    seen.add(action)
  }

  none
}

// Lists an action's costs in the frame's order.
fn Evidence.costs<T: Key + Copy + Owned + Shown, Action, E>(
  self,
  action: Action,
  cost_of: pure fn(Action, T) -> Int fails E,
) -> List<Int> fails E {
  claim succeeds == @has_costs(action, cost_of)
  claim if succeeds {
    result == @costs_of(action, cost_of) and outlook.covers(@body, result)
  }

  @frame.possibilities().map(possibility => cost_of(action, possibility))
}

fn Evidence.appraised<T: Key + Copy + Owned + Shown, Action: Key + Copy + Owned + Shown>(
  self,
  action: Action,
  costs: [Int],
  caution: Weight?,
) -> Appraisal<Action> {
  claim result.action == action
  claim if outlook.covers(@body, costs) { result.is_for(@body, costs, caution) }

  expected = Outlook.of(@body, costs)
  Appraisal {
    action,
    least: expected.least,
    betting: expected.betting,
    greatest: expected.greatest,
    score: expected.score(caution),
  }
}

fn in_order_of_score<Action: Key + Copy + Owned + Shown>(
  appraisals: [Appraisal<Action>],
) -> List<Appraisal<Action>> {
  claim every row in result {
    any given in appraisals { identical(row, given) }
  }

  claim is_in_order_of_score(result, appraisals.map(row => row.action))

  order = cost.ascending(appraisals.map(row => row.score))
  sorted = order.map(at => appraisals[at])
  prove every at, _ in appraisals {
    any row in sorted { row.action == appraisals[at].action }
  }

  prove every later in 0..sorted.size {
    every earlier in 0..later {
      if order[earlier] < order[later] {
        is_listed_before(
          appraisals.map(row => row.action),
          sorted[earlier].action,
          sorted[later].action,
        )
      }
    }
  }

  sorted
}

// The rivals are in order of score.
fn Evidence.first_to_beat<T: Key + Copy + Owned + Shown, Action: Key + Copy + Owned + Shown, E>(
  self,
  target: Appraisal<Action>,
  rivals: [Appraisal<Action>],
  cost_of: pure fn(Action, T) -> Int fails E,
) -> Action? fails E {
  spec are_appraised = @is_appraised(target, cost_of)
    and every rival in rivals { @is_appraised(rival, cost_of) }
    and @is_only_beaten_before_its_ties(target, rivals, cost_of)

  claim if are_appraised {
    succeeds and @is_first_to_beat(result, target.action, rivals.map(one => one.action), cost_of)
  }

  costs = @costs(target.action, cost_of)
  for at, rival in rivals {
    invariant if are_appraised {
      every done in rivals[..at] { not @beats(done.action, target.action, cost_of) }
    }

    // Only an action with a lower score can beat this one, and those have all been tried.
    if rival.score == target.score { return none }

    proof if are_appraised and @beats(rival.action, target.action, cost_of) {
      outlook.beating_lowers_each_cost(
        @body,
        @costs_of(rival.action, cost_of),
        rival.outlook(),
        @costs_of(target.action, cost_of),
        target.outlook(),
      )
    }

    if rival.could_beat(target) and outlook.beats(@body, @costs(rival.action, cost_of), costs) {
      return rival.action
    }
  }

  none
}

// An action that beats another is lower in all three costs. This rules out most pairs without going
// through the sets.
fn Appraisal.could_beat(self, other: Appraisal<Action>) -> Bool {
  claim result == @outlook().is_below(other.outlook())

  @betting.compare(other.betting) < 0
    and @least.compare(other.least) < 0
    and @greatest.compare(other.greatest) < 0
}

// The claims above use these definitions.

spec fn Evidence.has_costs<T: Key + Copy + Owned + Shown, Action, E>(
  self,
  action: Action,
  cost_of: fn(Action, T) -> Int fails E,
) -> Bool {
  every possibility in @frame.possibilities() { cost_of(action, possibility) returns _ }
}

// The claims only use this of an action that has all its costs.
internal spec fn Evidence.costs_of<T: Key + Copy + Owned + Shown, Action, E>(
  self,
  action: Action,
  cost_of: fn(Action, T) -> Int fails E,
) -> [Int] {
  @frame.possibilities().map(one => if cost_of(action, one) returns amount { amount } else { 0 })
}

internal spec fn Evidence.beats<T: Key + Copy + Owned + Shown, Action: Key + Copy + Owned + Shown, E>(
  self,
  action: Action,
  other: Action,
  cost_of: fn(Action, T) -> Int fails E,
) -> Bool {
  outlook.always_costs_less(@body, @costs_of(action, cost_of), @costs_of(other, cost_of))
}

internal spec fn Evidence.is_first_to_beat<T: Key + Copy + Owned + Shown, Action: Key + Copy + Owned + Shown, E>(
  self,
  named: Action?,
  target: Action,
  rivals: [Action],
  cost_of: fn(Action, T) -> Int fails E,
) -> Bool {
  if named is some(winner) {
    any at in 0..rivals.size {
      rivals[at] == winner
        and @beats(winner, target, cost_of)
        and every earlier in 0..at { not @beats(rivals[earlier], target, cost_of) }
    }
  } else {
    every rival in rivals { not @beats(rival, target, cost_of) }
  }
}

spec fn Evidence.is_appraised<T: Key + Copy + Owned + Shown, Action: Key + Copy + Owned + Shown, E>(
  self,
  row: Appraisal<Action>,
  cost_of: fn(Action, T) -> Int fails E,
) -> Bool {
  @has_costs(row.action, cost_of) and row.outlook().is_for(@body, @costs_of(row.action, cost_of))
}

// Whether no rival beats the target, from the first one that has the same score onward.
spec fn Evidence.is_only_beaten_before_its_ties<T: Key + Copy + Owned + Shown, Action: Key + Copy + Owned + Shown, E>(
  self,
  target: Appraisal<Action>,
  rivals: [Appraisal<Action>],
  cost_of: fn(Action, T) -> Int fails E,
) -> Bool {
  opaque

  every later in 0..rivals.size {
    every tied in 0..=later {
      if rivals[tied].score == target.score {
        not @beats(rivals[later].action, target.action, cost_of)
      }
    }
  }
}

internal spec fn Appraisal.outlook(self) -> Outlook {
  Outlook { least: @least, betting: @betting, greatest: @greatest }
}

internal spec fn Appraisal.is_for(self, body: Body, costs: [Int], caution: Weight?) -> Bool {
  @outlook().is_for(body, costs) and @outlook().has_score(@score, caution)
}

internal spec fn Appraisal.is_chosen(self, margin: Int, lowest: Cost) -> Bool {
  @beaten_by is none and @score.is_within(margin, lowest)
}

// Whether there's a row for each action, with the lowest score first and ties in the given order.
internal spec fn is_in_order_of_score<Action: Key + Copy + Owned + Shown>(
  rows: [Appraisal<Action>],
  actions: [Action],
) -> Bool {
  rows.size == actions.size
    and (every action in actions {
      any row in rows { row.action == action }
    })
    and (every row in rows { actions.has(row.action) })
    and every later in 0..rows.size {
      every earlier in 0..later {
        rows[earlier].score.is_at_most(rows[later].score)
          and (rows[earlier].score.is_below(rows[later].score)
            or is_listed_before(actions, rows[earlier].action, rows[later].action))
      }
    }
}
