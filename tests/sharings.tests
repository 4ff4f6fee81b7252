// Compares decisions with a model that lists every sharing in which each vote goes wholly to one
// part. Any other sharing is a mixture of those. The model counts in whole numbers, and shares no
// code with the package.

import big { Integer }
import evidence { Cost, Decision, Evidence, Frame, Percent, Weight }

import ./samples { Count, Draft, Part, World }

// Small prices often tie, and the others test the ends of an Int's range.
type Price = small(SmallPrice) | any_int(Int)
type SmallPrice = Int where -4 <= it <= 4

// One to five actions, each with a price for each part.
data Menu { prices: [[Price; 6]; 5], size: MenuSize, are_all_small: Bool }
type MenuSize = Int where 1 <= it <= 5

fn Menu.actions(self) -> List<Int> { List.filled_by(@size, action => Int(action)) }

fn Menu.cost(self, action: Int, part: Int) -> Int {
  match @prices[action][part] {
    :small(price) => price
    :any_int(price) => if @are_all_small { price % 5 } else { price }
  }
}

// A possibility is in the part that's numbered by its hundreds.
fn Menu.decision(
  self,
  known: Evidence<Int>,
  caution: Percent? = none,
  margin: Int = 0,
) -> Decision<Int> {
  known.decide(
    @actions(),
    (action, possibility) => @cost(action, possibility / 100),
    caution.map(percent => Weight.percent(percent)),
    margin: margin,
  )
}

// An action's total cost under each sharing. The sharings are in the same order for every action.
fn totals(votes: [Count], menu: Menu, action: Int) -> List<i128> {
  var sums: List<i128> = [0]
  for vote in votes {
    sums = sums.flat_map(sum => {
      vote.set.map(part => sum + i128(vote.count) * menu.cost(action, part))
    })
  }

  sums
}

// These are all times 6,000 times the number of votes, which makes them whole.
data Modeled { action: Int, least: i128, betting: i128, greatest: i128, score: i128 }

fn modeled(votes: [Count], menu: Menu, action: Int, caution: Percent?) -> Modeled {
  sums = totals(votes, menu, action).sorted()
  least = 6000 * sums[0]
  greatest = 6000 * sums[sums.size - 1]
  betting = votes.sum(vote => {
    vote.set.sum(part => i128(6000 * vote.count / vote.set.size) * menu.cost(action, part))
  })

  score = if caution is some(percent) {
    (percent * greatest + (100 - percent) * least) / 100
  } else {
    betting
  }

  Modeled { action, least, betting, greatest, score }
}

fn beats(votes: [Count], menu: Menu, action: Int, other: Int) -> Bool {
  mine = totals(votes, menu, action)
  theirs = totals(votes, menu, other)
  List.filled_by(mine.size, sharing => mine[sharing] < theirs[sharing]).all(is_lower => is_lower)
}

fn is_ratio(cost: Cost, part: i128, whole: Int) -> Bool {
  cost.numerator.mul_int(whole) == Integer.from_i128(part).mul(cost.denominator.to_integer())
    and cost.numerator.magnitude.gcd(cost.denominator).to_u64() == 1
}

test "a decision agrees with the model" (
  world: World,
  draft: Draft,
  menu: Menu,
  caution: Percent?,
) {
  votes = draft.counts(world.size)
  whole = 6000 * votes.sum(vote => vote.count)
  expected = menu.actions()
    .map(action => modeled(votes, menu, action, caution))
    .sorted_by(row => (row.score, row.action))
  order = expected.map(row => row.action)

  decision = menu.decision(world.evidence(draft), caution)
  expect decision.actions.map(row => row.action) == order
  expect decision.chosen
    == expected.filter(row => row.score == expected[0].score).map(row => row.action)
  for at, row in decision.actions {
    expect is_ratio(row.least, expected[at].least, whole)
    expect is_ratio(row.betting, expected[at].betting, whole)
    expect is_ratio(row.greatest, expected[at].greatest, whole)
    expect is_ratio(row.score, expected[at].score, whole)
    expect row.beaten_by == order.filter(rival => beats(votes, menu, rival, row.action)).first()

    expect row.beaten_by is none or not decision.chosen.has(row.action)
    for cost in [row.betting, row.score] {
      expect row.least.compare(cost) <= 0 and cost.compare(row.greatest) <= 0
    }
  }
}

type Margin = Int where it >= 0

test "a margin chooses as the model does, changes nothing else, and drops nothing as it rises" (
  world: World,
  draft: Draft,
  menu: Menu,
  caution: Percent?,
  drawn: Margin,
) {
  votes = draft.counts(world.size)
  whole = 6000 * votes.sum(vote => vote.count)
  expected = menu.actions()
    .map(action => modeled(votes, menu, action, caution))
    .sorted_by(row => (row.score, row.action))
  lowest = expected[0].score
  unbeaten = expected.filter(row => {
    not menu.actions().any(rival => beats(votes, menu, rival, row.action))
  })

  // A drawn margin is seldom near a score, so those on both sides of each are tried too.
  edges = expected
    .map(row => (row.score - lowest) / whole)
    .flat_map(gap => [gap - 1, gap, gap + 1])
    .filter_map(edge => Margin.of(edge))

  known = world.evidence(draft)
  var before = menu.decision(known, caution)
  for margin in (edges + [drawn]).sorted() {
    decision = menu.decision(known, caution, margin)
    expect decision.chosen
      == unbeaten.filter(row => row.score - lowest <= i128(margin) * whole).map(row => row.action)
    expect decision == Decision { ..before, chosen: decision.chosen }
    expect before.chosen.all(action => decision.chosen.has(action))
    before = decision
  }
}

test "a discount never narrows a range" (world: World, draft: Draft, menu: Menu, rate: Percent) {
  known = world.evidence(draft)
  before = menu.decision(known).actions.sorted_by(row => row.action)
  for row in menu.decision(known.discounted_by(Weight.percent(rate))).actions {
    expect row.least.compare(before[row.action].least) <= 0
    expect row.greatest.compare(before[row.action].greatest) >= 0
  }
}

// With a caution, the betting costs don't affect the order, so the same rivals are named.
test "refining changes no range, and nothing that's beaten" (
  world: World,
  draft: Draft,
  menu: Menu,
  caution: Percent,
  extra: List<Part>,
) {
  known = world.evidence(draft)
  added = List.filled_by(min(extra.size, 50), n => 100 * (extra[n] % world.size) + 50 + n)
  fine = Frame.of(added + world.members(world.parts()))
  refined = known.refined(fine, one => if one % 100 < 50 { one } else { one / 100 * 100 })

  before = menu.decision(known, caution).actions
  after = menu.decision(refined, caution).actions
  expect after.map(row => (row.action, row.least, row.greatest, row.beaten_by))
    == before.map(row => (row.action, row.least, row.greatest, row.beaten_by))
}
