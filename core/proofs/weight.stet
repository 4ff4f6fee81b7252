// Lemmas about fractions, which are compared by multiplying across.

part of weight

proof fn same_factor(a: Int, b: Int, factor: Int) {
  require factor > 0, a * factor == b * factor
  claim a == b
}

proof fn canceled_product(a: Weight, b: Weight, numerator: Int, denominator: Int, factor: Int) {
  require factor > 0, numerator * factor == a.numerator.value() * b.numerator.value()
  require denominator * factor == a.denominator.value() * b.denominator.value()
  claim numerator <= denominator and denominator > 0
  claim numerator * (a.denominator.value() * b.denominator.value())
    == a.numerator.value() * b.numerator.value() * denominator
}

// Whether the two weights total one at most.
spec fn Weight.fits_beside(self, other: Weight) -> Bool {
  @numerator.value() * other.denominator.value() <= other.rest() * @denominator.value()
}

spec fn Weight.is_left_by(self, before: Weight, loss: Weight) -> Bool {
  @is_fraction(
    before.numerator.value() * loss.rest(),
    before.denominator.value() * loss.denominator.value(),
  )
}

proof fn product_step(before: Weight, loss: Weight, after: Weight, part: Int, whole: Int) {
  require before.is_fraction(part, whole), after.is_left_by(before, loss)
  claim after.is_fraction(part * loss.rest(), whole * loss.denominator.value())
}

proof fn still_fits(before: Weight, loss: Weight, after: Weight, other: Weight) {
  require after.is_left_by(before, loss), before.fits_beside(other)
  claim after.fits_beside(other) and after.fits_beside(loss)

  prove after.is_at_most(before)
}

// `compounded` was given a weight that equals `part / whole`.
pub proof fn compounded_fraction(
  total: Weight,
  first: Weight,
  part: Int,
  whole: Int,
  others: [Weight],
) {
  require first.is_fraction(part, whole)
  require total.is_compounded(first.numerator.value(), first.denominator.value(), others)
  claim total.is_compounded(part, whole, others)
}

// Compounding with zeros leaves a weight as it was.
pub proof fn only_one_loss(total: Weight, whole: Int, others: [Weight], loss: Weight) {
  require whole > 0, total.is_compounded(0, whole, others), others.size == 2
  require others[0] == loss and others[1].is_zero() or others[0].is_zero() and others[1] == loss
  claim total.is_fraction(loss.numerator.value(), loss.denominator.value())

  zero = if others[0] == loss and others[1].is_zero() { others[1] } else { others[0] }
  prove product_of_rests(others) == loss.rest() * zero.denominator.value()
  prove product_of_denominators(others) == loss.denominator.value() * zero.denominator.value()
  same_factor(
    total.rest() * loss.denominator.value(),
    loss.rest() * total.denominator.value(),
    whole * zero.denominator.value(),
  )
}
