// Helpers for the whole numbers of any size that weights and costs are made of.

import big { Integer, Nat }

pub fn one() -> Nat { Nat.from_u64(1) }

pub fn of(count: Size) -> Nat { Nat.from_u64(u64(count)) }

pub fn scaled(amount: Integer, factor: Nat) -> Integer { amount.mul(factor.to_integer()) }

// Subtracts a part from the whole that it came from.
pub fn difference(whole: Nat, part: Nat) -> Nat {
  claim result.value() == whole.value() - part.value()

  whole.checked_sub(part) else panic("a part is never more than its whole")
}

// Divides by a factor that `Nat.gcd` found. That isn't proved, so the remainder is checked.
pub fn cancel(n: Nat, factor: Nat) -> Nat {
  claim factor.value() > 0 and result.value() * factor.value() == n.value()

  division = n.div_rem(factor) else panic("a common factor is never zero")
  if not division.remainder.is_zero() { panic("a common factor leaves no remainder") }
  division.quotient
}

// Returns the least common multiple of two numbers above zero.
pub fn common_multiple(a: Nat, b: Nat) -> Nat {
  claim if a.value() > 0 and b.value() > 0 { result.value() > 0 }

  a.mul(cancel(b, a.gcd(b)))
}

// Writes a fraction as a decimal with this many places. A half is rounded away from zero.
pub fn to_fixed(numerator: Integer, denominator: Nat, places: Size) -> Text {
  scaled = numerator.mul(Integer.from_int(10).pow(places))
  rounded =
    scaled.div_rounded(denominator.to_integer(), :half_up) else panic("a denominator is never zero")

  sign = if rounded.negative { "-" } else { "" }
  digits = rounded.magnitude.decimal().pad_start(places + 1, '0')
  point = digits.size - places
  if places == 0 { "{sign}{digits}" } else { "{sign}{digits[..point]}.{digits[point..]}" }
}
