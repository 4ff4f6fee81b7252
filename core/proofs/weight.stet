// Lemmas about fractions, which are compared by multiplying across.

part of weight

proof fn same_factor(a: Int, b: Int, factor: Int) {
  require factor > 0, a * factor == b * factor
  claim a == b
}

proof fn canceled_product(a: Weight, b: Weight, numerator: Int, denominator: Int, factor: Int) {
  require factor > 0, numerator * factor == a.numerator.value() * b.numerator.value()
  require denominator * factor == a.denominator.value() * b.denominator.value()
  claim numerator <= denominator and denominator > 0
  claim numerator * (a.denominator.value() * b.denominator.value())
    == a.numerator.value() * b.numerator.value() * denominator
}

// Whether the two weights total one at most.
spec fn Weight.fits_beside(self, other: Weight) -> Bool {
  @numerator.value() * other.denominator.value() <= other.rest() * @denominator.value()
}

spec fn Weight.is_left_by(self, before: Weight, loss: Weight) -> Bool {
  @is_fraction(
    before.numerator.value() * loss.rest(),
    before.denominator.value() * loss.denominator.value(),
  )
}

proof fn product_step(before: Weight, loss: Weight, after: Weight, part: Int, whole: Int) {
  require before.is_fraction(part, whole), after.is_left_by(before, loss)
  claim after.is_fraction(part * loss.rest(), whole * loss.denominator.value())
}

proof fn still_fits(before: Weight, loss: Weight, after: Weight, other: Weight) {
  require after.is_left_by(before, loss), before.fits_beside(other)
  claim after.fits_beside(other) and after.fits_beside(loss)

  prove after.is_at_most(before)
}

// `compounded` was given a weight that equals `part / whole`.
pub proof fn compounded_fraction(
  total: Weight,
  first: Weight,
  part: Int,
  whole: Int,
  others: [Weight],
) {
  require first.is_fraction(part, whole)
  require total.is_compounded(first.numerator.value(), first.denominator.value(), others)
  claim total.is_compounded(part, whole, others)
}

// Compounding with zeros leaves a weight as it was.
pub proof fn only_one_loss(total: Weight, whole: Int, others: [Weight], loss: Weight) {
  require whole > 0, total.is_compounded(0, whole, others), others.size == 2
  require others[0] == loss and others[1].is_zero() or others[0].is_zero() and others[1] == loss
  claim total.is_fraction(loss.numerator.value(), loss.denominator.value())

  zero = if others[0] == loss and others[1].is_zero() { others[1] } else { others[0] }
  prove product_of_rests(others) == loss.rest() * zero.denominator.value()
  prove product_of_denominators(others) == loss.denominator.value() * zero.denominator.value()
  same_factor(
    total.rest() * loss.denominator.value(),
    loss.rest() * total.denominator.value(),
    whole * zero.denominator.value(),
  )
}

proof fn product_in_order(a: Int, b: Int, c: Int, d: Int) {
  require 0 <= a <= b, 0 <= c <= d
  claim a * c <= b * d
}

// Smaller losses leave more, and those below one leave something.
proof fn rests_in_order(smaller: [Weight], larger: [Weight]) {
  require smaller.size == larger.size
  require every i, loss in smaller { loss.is_at_most(larger[i]) and not loss.is_one() }
  claim product_of_rests(smaller) > 0 and product_of_rests(larger) >= 0
  claim product_of_rests(larger) * product_of_denominators(smaller)
    <= product_of_rests(smaller) * product_of_denominators(larger)

  if smaller.size > 0 {
    last = smaller.size - 1
    rests_in_order(smaller[..last], larger[..last])
    product_in_order(
      product_of_rests(larger[..last]) * product_of_denominators(smaller[..last]),
      product_of_rests(smaller[..last]) * product_of_denominators(larger[..last]),
      larger[last].rest() * smaller[last].denominator.value(),
      smaller[last].rest() * larger[last].denominator.value(),
    )
  }
}

// The weights have `a / b` and `c / d` left.
proof fn more_is_left(less: Weight, a: Int, b: Int, more: Weight, c: Int, d: Int) {
  require a > 0, b > 0, d > 0, c * b <= a * d
  require less.rest() * b == a * less.denominator.value()
  require more.rest() * d == c * more.denominator.value()
  claim less.is_at_most(more) and not less.is_one()

  prove more.rest() * less.denominator.value() <= less.rest() * more.denominator.value()
}

// Compounding smaller losses gives a smaller one, and it's below one if each of them is.
pub proof fn compounded_in_order(
  less: Weight,
  small: Weight,
  smaller: [Weight],
  more: Weight,
  large: Weight,
  larger: [Weight],
) {
  require less.is_compounded(small.numerator.value(), small.denominator.value(), smaller)
  require more.is_compounded(large.numerator.value(), large.denominator.value(), larger)
  require small.is_at_most(large), not small.is_one(), smaller.size == larger.size
  require every i, loss in smaller { loss.is_at_most(larger[i]) and not loss.is_one() }
  claim less.is_at_most(more) and not less.is_one()

  rests_in_order(smaller, larger)
  product_in_order(
    product_of_rests(larger) * product_of_denominators(smaller),
    product_of_rests(smaller) * product_of_denominators(larger),
    large.rest() * small.denominator.value(),
    small.rest() * large.denominator.value(),
  )
  more_is_left(
    less,
    small.rest() * product_of_rests(smaller),
    small.denominator.value() * product_of_denominators(smaller),
    more,
    large.rest() * product_of_rests(larger),
    large.denominator.value() * product_of_denominators(larger),
  )
}
