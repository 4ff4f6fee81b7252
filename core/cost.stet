// An expected cost, which is an exact fraction of either sign.

import big { Integer, Nat }

import ./exact
import ./weight { Weight }

// A cost is kept in lowest terms, so `==` compares values. To order two, use `compare`.
pub type Cost { pub readonly numerator: Integer, pub readonly denominator: Nat }
  claim @denominator.value() > 0

pub Cost is Equal

pub fn Cost.of(amount: Int) -> Cost {
  Cost { numerator: Integer.from_int(amount), denominator: exact.one() }
}

// Returns `total / shares` in lowest terms.
pub fn per_share(total: Integer, shares: Nat) -> Cost {
  proved require shares.value() > 0

  factor = total.magnitude.gcd(shares)
  magnitude = exact.cancel(total.magnitude, factor)
  Cost {
    numerator: Integer.from_sign_and_magnitude(total.negative, magnitude),
    denominator: exact.cancel(shares, factor),
  }
}

// Returns -1, 0 or 1 as this cost is less than, equal to or more than the other.
pub fn Cost.compare(self, other: Cost) -> Int {
  exact.scaled(@numerator, other.denominator).compare(exact.scaled(other.numerator, @denominator))
}

// Returns `weight * high + (1 - weight) * low`.
pub fn blend(low: Cost, high: Cost, weight: Weight) -> Cost {
  from_low = exact.scaled(low.numerator, high.denominator.mul(weight.complement().numerator))
  from_high = exact.scaled(high.numerator, low.denominator.mul(weight.numerator))
  per_share(from_low.add(from_high), low.denominator.mul(high.denominator).mul(weight.denominator))
}

// Returns the nearest float.
pub fn Cost.to_float(self) -> F64 {
  nearest = @numerator.divide_to_float(@denominator.to_integer())
    else panic("an average of Ints fits in a float")

  // A tiny gain would otherwise become -0.
  if nearest == 0.0 { 0.0 } else { nearest }
}

// Writes the cost as a decimal with this many places. A half is rounded away from zero, and what
// rounds to zero has no minus sign.
pub fn Cost.to_fixed(self, places: Size) -> Text {
  exact.to_fixed(@numerator, @denominator, places)
}

// A cost prints exactly, as "0", "320" or "-1/8".
pub Cost is Shown {
  fn text(self) -> Text {
    if @denominator == exact.one() { "{@numerator}" } else { "{@numerator}/{@denominator}" }
  }
}
