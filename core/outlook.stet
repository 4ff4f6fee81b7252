// What an action can be expected to cost. Here an action is a list of costs, one for each position.

import big { Integer }

import ./bodies { Body }
import ./chances { portion, slices_for }
import ./cost { Cost, blend, per_share }
import ./exact
import ./weight { Weight }

pub data Outlook { least: Cost, betting: Cost, greatest: Cost }

pub fn Outlook.of(body: Body, costs: [Int]) -> Outlook {
  free = List.filled(costs.size, 0)
  Outlook {
    least: per_share(worst_excess(body, free, costs).neg(), body.total),
    betting: betting_cost(body, costs),
    greatest: per_share(worst_excess(body, costs, free), body.total),
  }
}

pub fn Outlook.score(self, caution: Weight?) -> Cost {
  if caution is some(weight) { blend(@least, @greatest, weight) } else { @betting }
}

// Whether the first action's expected cost is lower than the other's under every sharing.
pub fn beats(body: Body, costs: [Int], other: [Int]) -> Bool {
  worst_excess(body, costs, other).negative
}

// Returns the most by which one action's expected cost can exceed another's under one sharing,
// times the body's total. That sharing gives each set's weight to the member with the widest gap.
fn worst_excess(body: Body, costs: [Int], other: [Int]) -> Integer {
  var excess = Integer.from_int(0)
  for set, share in body.tally.shares {
    widest = set.highest(position => i128(costs[position]) - other[position])
    excess = excess.add(exact.scaled(Integer.from_i128(widest), share))
  }

  excess
}

fn betting_cost(body: Body, costs: [Int]) -> Cost {
  slices = slices_for(body)
  var total = Integer.from_int(0)
  for set, share in body.tally.shares {
    members = Integer.from_i128(set.positions().sum(position => i128(costs[position])))
    total = total.add(exact.scaled(members, portion(set, share, slices)))
  }

  per_share(total, body.total.mul(slices))
}
