// Choosing an action by its expected cost.

part of evidence

// An action's expected costs. A sharing divides each set's weight among that set's members.
pub data Appraisal<Action: Key + Copy + Owned + Shown> {
  action: Action,
  least: Cost,     // The least over all sharings.
  betting: Cost,   // The cost if each set's weight is divided equally.
  greatest: Cost,  // The greatest over all sharings.
  score: Cost,
}

pub data Decision<Action: Key + Copy + Owned + Shown> {
  // The lowest score is first, and ties are in the caller's order.
  actions: List<Appraisal<Action>>,
  chosen: List<Action>,  // All that tie for the lowest score.
  conflict: Weight,
  discarded: Weight,
}

// Scores each action by its betting cost, or with a caution, by `caution * greatest + (1 - caution)
// * least`. A negative cost is a gain. If `cost_of` doesn't know a cost, it should fail, and then
// so does this call.
pub fn Evidence.decide<T: Key + Copy + Owned + Shown, Action: Key + Copy + Owned + Shown, E>(
  self,
  actions: [Action],
  cost_of: pure fn(Action, T) -> Int fails E,
  caution: Weight? = none,
) -> Decision<Action> fails Problem | E {
  if actions.is_empty() { fail Problem.no_actions }
  if first_repeat(actions) is some(action) { fail Problem.repeated_action("{action}") }

  var listed = actions.map(action => @appraised(action, @costs(action, cost_of), caution))
  listed.sort_with((a, b) => a.score.compare(b.score) < 0)
  chosen = listed.filter(one => one.score.compare(listed[0].score) == 0).map(one => one.action)
  Decision { actions: listed, chosen, conflict: @conflict, discarded: @discarded }
}

fn first_repeat<Action: Key + Copy + Owned>(actions: [Action]) -> Action? {
  var seen = Set<Action>()
  for action in actions {
    if seen.has(action) { return action }
    seen.add(action)
  }

  none
}

// Lists an action's costs in the frame's order.
fn Evidence.costs<T: Key + Copy + Owned + Shown, Action, E>(
  self,
  action: Action,
  cost_of: pure fn(Action, T) -> Int fails E,
) -> List<Int> fails E {
  @frame.possibilities().map(possibility => cost_of(action, possibility))
}

fn Evidence.appraised<T: Key + Copy + Owned + Shown, Action: Key + Copy + Owned + Shown>(
  self,
  action: Action,
  costs: [Int],
  caution: Weight?,
) -> Appraisal<Action> {
  expected = Outlook.of(@body, costs)
  Appraisal {
    action,
    least: expected.least,
    betting: expected.betting,
    greatest: expected.greatest,
    score: expected.score(caution),
  }
}
