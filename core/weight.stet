// An exact fraction from 0 to 1.

part proofs/weight

import big { Nat }
import system

import ./exact

// A weight is kept in lowest terms, so `==` compares values. To order two, use `compare`.
pub type Weight { pub readonly numerator: Nat, pub readonly denominator: Nat }
  claim @numerator.value() <= @denominator.value() and @denominator.value() > 0

pub Weight is Equal

pub type Percent = Int where 0 <= it <= 100

pub type BadWeight = not_a_number | too_many_digits(Size) | zero_denominator | out_of_range

pub BadWeight is Shown {
  fn text(self) -> Text {
    match self {
      :not_a_number => "a weight is written like 0.25, 25% or 1/4"
      :too_many_digits(limit) => "a weight has more than max_digits ({limit}) digits in a number"
      :zero_denominator => "a weight's denominator can't be zero"
      :out_of_range => "a weight has to be from 0 to 1"
    }
  }
}

// Returns `part / whole` in lowest terms.
pub fn share_of(part: Nat, whole: Nat) -> Weight {
  proved require part.value() <= whole.value() and whole.value() > 0
  claim result.is_fraction(part.value(), whole.value())
  claim (result.rest() == 0) == (part.value() == whole.value())

  factor = part.gcd(whole)
  Weight { numerator: exact.cancel(part, factor), denominator: exact.cancel(whole, factor) }
}

pub fn Weight.zero() -> Weight { Weight { numerator: Nat.zero(), denominator: exact.one() } }

pub fn Weight.one() -> Weight { Weight { numerator: exact.one(), denominator: exact.one() } }

pub fn Weight.percent(percent: Percent) -> Weight {
  claim result.is_fraction(percent, 100)

  share_of(Nat.from_u64(u64(percent)), Nat.from_u64(100))
}

pub fn Weight.ratio(numerator: Int, denominator: Int) -> Weight fails BadWeight {
  claim succeeds == (0 <= numerator <= denominator and denominator > 0)
  claim if succeeds { result.is_fraction(numerator, denominator) }

  if numerator < 0 or denominator < 0 { fail :out_of_range }
  Weight.big_ratio(Nat.from_u64(u64(numerator)), Nat.from_u64(u64(denominator)))
}

pub fn Weight.big_ratio(numerator: Nat, denominator: Nat) -> Weight fails BadWeight {
  claim succeeds == (numerator.value() <= denominator.value() and denominator.value() > 0)
  claim if succeeds { result.is_fraction(numerator.value(), denominator.value()) }

  if denominator.is_zero() { fail :zero_denominator }
  if numerator.compare(denominator) > 0 { fail :out_of_range }
  share_of(numerator, denominator)
}

// Reads "0.25", ".25", "25%", "12.5%" or "1/4", exactly. The time grows faster than the number of
// digits, so raise `max_digits` only for text that you trust.
pub fn Weight.parse(text: Str, max_digits: Size = big.max_decimal_digits) -> Weight
    fails BadWeight {
  if text.cut('/') is (top, some(bottom)) {
    return Weight.big_ratio(parse_digits(top, max_digits), parse_digits(bottom, max_digits))
  }

  (whole, after_point) = text.trim_suffix("%").cut('.')
  fraction = after_point else ""
  places = fraction.size + if text.ends_with("%") { 2 } else { 0 }
  Weight.big_ratio(parse_digits("{whole}{fraction}", max_digits), Nat.from_u64(10).pow(places))
}

fn parse_digits(digits: Str, max_digits: Size) -> Nat fails BadWeight {
  if digits.size > max_digits { fail :too_many_digits(max_digits) }
  Nat.parse_decimal(digits, max_digits) else fail :not_a_number
}

const least_too_long = Nat.from_u64(10).pow(big.max_decimal_digits)

// Whether `parse` would read this weight's text under its default limit, which JSON keeps to. It
// doesn't count the digits, since printing a very long number is slow.
pub fn is_readable(weight: Weight) -> Bool {
  claim result == weight.has_digits_within(big.max_decimal_digits)

  weight.denominator.compare(least_too_long) < 0
}

pub fn Weight.is_zero(self) -> Bool {
  claim result == @is_fraction(0, 1)

  @numerator.is_zero()
}

pub fn Weight.is_one(self) -> Bool {
  claim result == @is_fraction(1, 1)

  @numerator.compare(@denominator) == 0
}

// Returns -1, 0 or 1 as this weight is less than, equal to or more than the other.
pub fn Weight.compare(self, other: Weight) -> Int {
  claim (result <= 0) == @is_at_most(other) and (result >= 0) == other.is_at_most(self)

  @numerator.mul(other.denominator).compare(other.numerator.mul(@denominator))
}

// Returns one minus this weight.
pub fn Weight.complement(self) -> Weight {
  Weight { numerator: exact.difference(@denominator, @numerator), denominator: @denominator }
}

pub fn Weight.times(self, other: Weight) -> Weight {
  claim result.is_fraction(
    @numerator.value() * other.numerator.value(),
    @denominator.value() * other.denominator.value(),
  )

  // Both are in lowest terms, so a common factor can only lie across them. Canceling it before
  // multiplying is far quicker when one fraction is long, as the record of many stages is.
  first = @numerator.gcd(other.denominator)
  second = other.numerator.gcd(@denominator)
  numerator = exact.cancel(@numerator, first).mul(exact.cancel(other.numerator, second))
  denominator = exact.cancel(@denominator, second).mul(exact.cancel(other.denominator, first))
  proof canceled_product(
    self,
    other,
    numerator.value(),
    denominator.value(),
    first.value() * second.value(),
  )
  Weight { numerator, denominator }
}

// Returns what's lost in all if this weight is taken from a whole, and then each of the others from
// what's left.
pub fn Weight.compounded(self, others: [Weight]) -> Weight {
  claim result.is_compounded(@numerator.value(), @denominator.value(), others)
  claim @is_at_most(result) and every other in others { other.is_at_most(result) }

  var kept = @complement()
  for at, other in others {
    // What's kept is the product of what each weight so far has left.
    invariant kept.is_fraction(
      @rest() * product_of_rests(others[..at]),
      @denominator.value() * product_of_denominators(others[..at]),
    )
    invariant kept.fits_beside(self) and every done in others[..at] { kept.fits_beside(done) }

    spec before = kept

    // Most sources bring no conflict, and reducing a long fraction again for each would be slow.
    if not other.is_zero() { kept = kept.times(other.complement()) }
    proof {
      product_step(
        before,
        other,
        kept,
        @rest() * product_of_rests(others[..at]),
        @denominator.value() * product_of_denominators(others[..at]),
      )
      still_fits(before, other, kept, self)
    }
  }

  kept.complement()
}

// Returns the nearest float, which may be 0 or 1 for a weight that's only close to it.
pub fn Weight.to_float(self) -> F64 {
  @numerator.to_integer().divide_to_float(@denominator.to_integer())
    else panic("a fraction from 0 to 1 fits in a float")
}

// Writes the weight as a decimal with this many places. A half is rounded up.
pub fn Weight.to_fixed(self, places: Size) -> Text {
  exact.to_fixed(@numerator.to_integer(), @denominator, places)
}

// A weight prints exactly, as "0", "1" or "3/7". JSON and other formats hold it as that text.
pub Weight is Shown, FromText {
  fn text(self) -> Text {
    if @is_zero() or @is_one() { "{@numerator}" } else { "{@numerator}/{@denominator}" }
  }

  misfit = `must be from 0 to 1, as in "0.25", "25%" or "1/4", with up to 5,000 digits in a number`

  fn read(text: Str) -> Weight? {
    Weight.parse(text) catch _ { none }
  }

  fn read_saved(text: Str) -> Weight? {
    Weight.parse(text, system.no_limit) catch _ { none }
  }
}

// Whether the weight equals `part / whole`.
pub spec fn Weight.is_fraction(self, part: Int, whole: Int) -> Bool {
  @numerator.value() * whole == part * @denominator.value()
}

pub spec fn Weight.is_at_most(self, other: Weight) -> Bool {
  @numerator.value() * other.denominator.value() <= other.numerator.value() * @denominator.value()
}

pub spec fn Weight.has_digits_within(self, limit: Int) -> Bool {
  @numerator.value() < big.power(10, limit) and @denominator.value() < big.power(10, limit)
}

// Whether one minus this weight is `1 - part / whole` times one minus each of the others.
pub spec fn Weight.is_compounded(self, part: Int, whole: Int, others: [Weight]) -> Bool {
  @rest() * whole * product_of_denominators(others)
    == (whole - part) * product_of_rests(others) * @denominator.value()
}

// The numerator of one minus this weight.
spec fn Weight.rest(self) -> Int { @denominator.value() - @numerator.value() }

spec fn product_of_rests(weights: [Weight]) -> Int {
  last = weights.last() else return 1
  product_of_rests(weights[..weights.size - 1]) * last.rest()
}

spec fn product_of_denominators(weights: [Weight]) -> Int {
  claim result > 0

  last = weights.last() else return 1
  product_of_denominators(weights[..weights.size - 1]) * last.denominator.value()
}
