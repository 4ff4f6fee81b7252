// An expected cost, which is an exact fraction of either sign.

part proofs/cost

import big { Integer, Nat }

import ./exact
import ./fraction { Fraction }
import ./weight { Weight }

// A cost is kept in lowest terms, so `==` compares values. To order two, use `compare`.
pub type Cost { pub readonly numerator: Integer, pub readonly denominator: Nat }
  claim @denominator.value() > 0

pub Cost is Equal

pub fn Cost.of(amount: Int) -> Cost {
  claim result.is_fraction(amount, 1)

  Cost { numerator: Integer.from_int(amount), denominator: exact.one() }
}

// Returns `total / shares` in lowest terms.
pub fn per_share(total: Integer, shares: Nat) -> Cost {
  proved require shares.value() > 0
  claim result.is_fraction(total.value(), shares.value())

  factor = total.magnitude.gcd(shares)
  magnitude = exact.cancel(total.magnitude, factor)
  Cost {
    numerator: Integer.from_sign_and_magnitude(total.negative, magnitude),
    denominator: exact.cancel(shares, factor),
  }
}

// Returns -1, 0 or 1 as this cost is less than, equal to or more than the other.
pub fn Cost.compare(self, other: Cost) -> Int {
  claim (result <= 0) == @is_at_most(other) and (result >= 0) == other.is_at_most(self)

  exact.scaled(@numerator, other.denominator).compare(exact.scaled(other.numerator, @denominator))
}

// Returns the costs' indexes, with the lowest cost first and ties in their given order.
pub fn ascending(costs: [Cost]) -> List<Int> {
  claim result.size == costs.size
  claim every at in 0..costs.size { result.has(at) }
  claim every at in result { 0 <= at < costs.size }
  claim every later in 0..result.size {
    every earlier in 0..later {
      costs[result[earlier]].is_at_most(costs[result[later]])
        and (result[earlier] < result[later]
          or costs[result[earlier]].is_below(costs[result[later]]))
    }
  }

  // Over one denominator, comparing two takes no multiplication.
  var common = exact.one()
  for cost in costs {
    invariant common.value() > 0

    common = exact.common_multiple(common, cost.denominator)
  }

  parts = costs.map(cost => exact.scaled(cost.numerator, exact.cancel(common, cost.denominator)))
  prove every i, cost in costs { cost.is_fraction(parts[i].value(), common.value()) }
  var order = List<Int>.filled_by(costs.size, at => at)
  prove order == range_list(0, costs.size)
  order.sort_with((a, b) => parts[a].compare(parts[b]) < 0)
  prove every a in order {
    every b in order {
      costs[a].is_at_most(costs[b]) == (parts[a].value() <= parts[b].value())
    }
  } by {
    same_order(costs[a], parts[a].value(), costs[b], parts[b].value(), common.value())
  }

  order
}

// Returns `weight * high + (1 - weight) * low`.
pub fn blend(low: Cost, high: Cost, weight: Weight) -> Cost {
  claim result.is_blend_of(low, high, weight)

  from_low = exact.scaled(low.numerator, high.denominator.mul(weight.complement().numerator))
  from_high = exact.scaled(high.numerator, low.denominator.mul(weight.numerator))
  per_share(from_low.add(from_high), low.denominator.mul(high.denominator).mul(weight.denominator))
}

// Returns `cost + amount`. Adding a whole number leaves a fraction in lowest terms.
pub fn raised(cost: Cost, amount: Int) -> Cost {
  claim every other: Cost { other.is_at_most(result) == other.is_within(amount, cost) }

  added = exact.scaled(Integer.from_int(amount), cost.denominator)
  Cost { numerator: cost.numerator.add(added), denominator: cost.denominator }
}

// Returns the nearest float.
pub fn Cost.to_float(self) -> F64 {
  nearest = @numerator.divide_to_float(@denominator.to_integer())
    else panic("an average of Ints fits in a float")

  // A tiny gain would otherwise become -0.
  if nearest == 0.0 { 0.0 } else { nearest }
}

// Writes the cost as a decimal with this many places. A half is rounded away from zero, and what
// rounds to zero has no minus sign.
pub fn Cost.to_fixed(self, places: Size) -> Text {
  exact.to_fixed(@numerator, @denominator, places)
}

// A cost prints exactly, as "0", "320" or "-1/8".
pub Cost is Shown {
  fn text(self) -> Text {
    if @denominator == exact.one() { "{@numerator}" } else { "{@numerator}/{@denominator}" }
  }
}

// The claims above use these definitions.

pub spec fn as_fraction(cost: Cost) -> Fraction {
  Fraction { part: cost.numerator.value(), whole: cost.denominator.value() }
}

// Whether the cost equals `part / whole`.
pub spec fn Cost.is_fraction(self, part: Int, whole: Int) -> Bool {
  as_fraction(self).equals(Fraction { part, whole })
}

pub spec fn Cost.is_at_most(self, other: Cost) -> Bool {
  @numerator.value() * other.denominator.value() <= other.numerator.value() * @denominator.value()
}

pub spec fn Cost.is_same_as(self, other: Cost) -> Bool {
  @is_at_most(other) and other.is_at_most(self)
}

pub spec fn Cost.is_below(self, other: Cost) -> Bool { not other.is_at_most(self) }

// Whether this cost is no more than the margin above the other.
pub spec fn Cost.is_within(self, margin: Int, other: Cost) -> Bool {
  @numerator.value() * other.denominator.value() - other.numerator.value() * @denominator.value()
    <= margin * @denominator.value() * other.denominator.value()
}

pub spec fn Cost.is_blend_of(self, low: Cost, high: Cost, weight: Weight) -> Bool {
  opaque

  // The two are first put over one denominator.
  @is_fraction(
    blended(
      low.numerator.value() * high.denominator.value(),
      high.numerator.value() * low.denominator.value(),
      weight,
    ),
    low.denominator.value() * high.denominator.value() * weight.denominator.value(),
  )
}

// `weight * high + (1 - weight) * low`, times the weight's denominator.
pub spec fn blended(low: Int, high: Int, weight: Weight) -> Int {
  high * weight.numerator.value() + low * (weight.denominator.value() - weight.numerator.value())
}
