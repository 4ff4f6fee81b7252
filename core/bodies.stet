// A body of evidence, which the literature also calls a mass function, over a frame's positions.

import big { Nat }

import ./exact
import ./problem { Problem }
import ./subset { Subset }
import ./tally { Tally }
import ./weight { Weight, share_of }

// A set's weight is its share divided by `total`. With one denominator for all of them, combining
// takes only whole numbers. The shares have no common factor, so `==` compares weights.
pub type Body {
  pub readonly whole: Subset,
  pub readonly tally: Tally<Subset>,
  pub readonly total: Nat,
}

pub Body is Equal

// Gives each set a weight in proportion to its share.
pub fn Body.in_proportion(whole: Subset, tally: Tally<Subset>) -> Body {
  var factor = Nat.zero()
  for _, share in tally.shares { factor = factor.gcd(share) }

  var reduced = Tally<Subset>()
  for set, share in tally.shares { reduced.add(set, exact.cancel(share, factor)) }
  Body { whole, total: reduced.total(), tally: reduced }
}

pub fn Body.of(whole: Subset, masses: [(Subset, Weight)]) -> Body fails Problem {
  var denominator = exact.one()
  for (_, weight) in masses {
    denominator = exact.common_multiple(denominator, weight.denominator)
  }

  var tally = Tally<Subset>()
  for (set, weight) in masses {
    if set.is_empty() and not weight.is_zero() { fail :weight_on_nothing }
    tally.add(set, weight.numerator.mul(exact.cancel(denominator, weight.denominator)))
  }

  // Scaling a wrong total up or down would hide a mistyped or forgotten weight.
  total = tally.total()
  if total.compare(denominator) > 0 { fail :total_above_one }
  if total.compare(denominator) < 0 { fail :total_below_one(share_of(total, denominator)) }
  Body.in_proportion(whole, tally)
}

pub fn Body.certain(whole: Subset, set: Subset) -> Body {
  Body { whole, tally: Tally.of_one(set), total: exact.one() }
}

pub fn Body.weight_on(self, target: Subset) -> Weight {
  share_of(@tally.shares.get(target) else Nat.zero(), @total)
}

pub fn Body.support(self, hypothesis: Subset) -> Weight {
  share_of(@tally.total_where(set => set.is_within(hypothesis)), @total)
}

pub fn Body.plausibility(self, hypothesis: Subset) -> Weight {
  share_of(@tally.total_where(set => set.overlaps(hypothesis)), @total)
}

// Moves this fraction of every set's weight to the whole frame.
pub fn Body.discounted_by(self, rate: Weight) -> Body {
  kept = exact.difference(rate.denominator, rate.numerator)
  var tally = Tally<Subset>()
  for set, share in @tally.shares { tally.add(set, share.mul(kept)) }
  tally.add(@whole, @total.mul(rate.numerator))
  Body.in_proportion(@whole, tally)
}

// Moves each set's weight to the categories that it touches.
pub fn Body.coarsened(self, categories: [Size]) -> Body {
  Body.in_proportion(
    @whole.coarsened(categories),
    @tally.regrouped(set => set.coarsened(categories)),
  )
}

// Moves each set's weight to all the members of its categories, as one set.
pub fn Body.refined(self, categories: [Size]) -> Body {
  Body.in_proportion(@whole.refined(categories), @tally.regrouped(set => set.refined(categories)))
}
