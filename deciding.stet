// Choosing an action by its expected cost.

part of evidence

// An action's expected costs. A sharing divides each set's weight among that set's members.
pub data Appraisal<Action: Key + Copy + Owned + Shown> {
  action: Action,
  least: Cost,     // The least over all sharings.
  betting: Cost,   // The cost if each set's weight is divided equally.
  greatest: Cost,  // The greatest over all sharings.
  score: Cost,
  // The first action in the decision's list whose expected cost is lower under every sharing.
  beaten_by: Action? = none,
}

pub data Decision<Action: Key + Copy + Owned + Shown> {
  // The lowest score is first, and ties are in the caller's order.
  actions: List<Appraisal<Action>>,
  chosen: List<Action>,  // All that tie for the lowest score.
  conflict: Weight,
  discarded: Weight,
}

// Scores each action by its betting cost. A caution scores it that far along from its least cost to
// its greatest instead. Evidence whose conflict is above the ceiling is refused.
//
// A negative cost is a gain. If `cost_of` doesn't know a cost, it should fail, and then so does
// this call. It may be asked for a cost many times, since keeping every action's costs could take
// far more memory than the evidence does.
pub fn Evidence.decide<T: Key + Copy + Owned + Shown, Action: Key + Copy + Owned + Shown, E>(
  self,
  actions: [Action],
  cost_of: pure fn(Action, T) -> Int fails E,
  caution: Weight? = none,
  ceiling: Weight? = none,
) -> Decision<Action> fails Problem | E {
  if actions.is_empty() { fail Problem.no_actions }
  if first_repeat(actions) is some(action) { fail Problem.repeated_action("{action}") }
  if ceiling is some(limit) and @conflict.compare(limit) > 0 {
    fail Problem.conflict_above_ceiling(limit)
  }

  var ranked = actions.map(action => @appraised(action, @costs(action, cost_of), caution))
  ranked.sort_with((a, b) => a.score.compare(b.score) < 0)
  listed = ranked.map(one => Appraisal { ..one, beaten_by: @first_to_beat(one, ranked, cost_of) })
  chosen = listed.filter(one => one.score.compare(listed[0].score) == 0).map(one => one.action)
  Decision { actions: listed, chosen, conflict: @conflict, discarded: @discarded }
}

fn first_repeat<Action: Key + Copy + Owned>(actions: [Action]) -> Action? {
  var seen = Set<Action>()
  for action in actions {
    if seen.has(action) { return action }
    seen.add(action)
  }

  none
}

// Lists an action's costs in the frame's order.
fn Evidence.costs<T: Key + Copy + Owned + Shown, Action, E>(
  self,
  action: Action,
  cost_of: pure fn(Action, T) -> Int fails E,
) -> List<Int> fails E {
  @frame.possibilities().map(possibility => cost_of(action, possibility))
}

fn Evidence.appraised<T: Key + Copy + Owned + Shown, Action: Key + Copy + Owned + Shown>(
  self,
  action: Action,
  costs: [Int],
  caution: Weight?,
) -> Appraisal<Action> {
  expected = Outlook.of(@body, costs)
  Appraisal {
    action,
    least: expected.least,
    betting: expected.betting,
    greatest: expected.greatest,
    score: expected.score(caution),
  }
}

fn Evidence.first_to_beat<T: Key + Copy + Owned + Shown, Action: Key + Copy + Owned + Shown, E>(
  self,
  target: Appraisal<Action>,
  rivals: [Appraisal<Action>],
  cost_of: pure fn(Action, T) -> Int fails E,
) -> Action? fails E {
  costs = @costs(target.action, cost_of)
  for rival in rivals {
    if rival.could_beat(target) and outlook.beats(@body, @costs(rival.action, cost_of), costs) {
      return rival.action
    }
  }

  none
}

// An action that beats another is lower in all three costs. This rules out most pairs without going
// through the sets.
fn Appraisal.could_beat(self, other: Appraisal<Action>) -> Bool {
  @betting.compare(other.betting) < 0
    and @least.compare(other.least) < 0
    and @greatest.compare(other.greatest) < 0
}
