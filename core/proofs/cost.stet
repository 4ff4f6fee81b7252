// Lemmas about the order of costs.

part of cost

pub proof fn same_order(a: Cost, a_part: Int, b: Cost, b_part: Int, whole: Int) {
  require a.is_fraction(a_part, whole), b.is_fraction(b_part, whole)
  claim a.is_at_most(b) == (a_part <= b_part) and b.is_at_most(a) == (b_part <= a_part)

  both = a.denominator.value() * b.denominator.value()
  left = a.numerator.value() * b.denominator.value()
  right = b.numerator.value() * a.denominator.value()
  prove left * whole == a_part * both
  prove right * whole == b_part * both
}

pub proof fn order_across(a: Cost, a_part: Int, a_whole: Int, b: Cost, b_part: Int, b_whole: Int) {
  require a.is_fraction(a_part, a_whole), b.is_fraction(b_part, b_whole)
  claim a.is_at_most(b) == (a_part * b_whole <= b_part * a_whole)
  claim b.is_at_most(a) == (b_part * a_whole <= a_part * b_whole)

  same_order(a, a_part * b_whole, b, b_part * a_whole, a_whole * b_whole)
}

pub proof fn in_turn(a: Cost, b: Cost, c: Cost) {
  require a.is_at_most(b), b.is_at_most(c)
  claim a.is_at_most(c)
}

// A blend of two costs that are written over one denominator.
pub proof fn blend_of_parts(
  mixed: Cost,
  low: Cost,
  low_part: Int,
  high: Cost,
  high_part: Int,
  whole: Int,
  weight: Weight,
) {
  require mixed.is_blend_of(low, high, weight)
  require low.is_fraction(low_part, whole), high.is_fraction(high_part, whole)
  claim mixed.is_fraction(blended(low_part, high_part, weight), whole * weight.denominator.value())

  both = low.denominator.value() * high.denominator.value()
  left = low.numerator.value() * high.denominator.value()
  right = high.numerator.value() * low.denominator.value()
  fraction.resliced(
    as_fraction(mixed),
    weight.denominator.value(),
    blended(left, right, weight),
    both,
    blended(low_part, high_part, weight),
    whole,
  )
}
