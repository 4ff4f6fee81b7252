// Helpers for the whole numbers of any size that weights are made of.

import big { Nat }

pub fn one() -> Nat { Nat.from_u64(1) }

pub fn of(count: Size) -> Nat { Nat.from_u64(u64(count)) }

// Subtracts a part from the whole that it came from.
pub fn difference(whole: Nat, part: Nat) -> Nat {
  claim result.value() == whole.value() - part.value()

  whole.checked_sub(part) else panic("a part is never more than its whole")
}

// Divides by a factor that `Nat.gcd` found. That isn't proved, so the remainder is checked.
pub fn cancel(n: Nat, factor: Nat) -> Nat {
  claim factor.value() > 0 and result.value() * factor.value() == n.value()

  division = n.div_rem(factor) else panic("a common factor is never zero")
  if not division.remainder.is_zero() { panic("a common factor leaves no remainder") }
  division.quotient
}

// Returns the least common multiple of two numbers above zero.
pub fn common_multiple(a: Nat, b: Nat) -> Nat { a.mul(cancel(b, a.gcd(b))) }
