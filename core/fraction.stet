// Fractions for claims to add up and compare. They're never reduced, and no code runs them.

import ./weight { Weight }

pub spec data Fraction { part: Int, whole: Int }

pub spec fn Fraction.of(weight: Weight) -> Fraction {
  Fraction { part: weight.numerator.value(), whole: weight.denominator.value() }
}

pub spec fn Fraction.zero() -> Fraction { Fraction { part: 0, whole: 1 } }

pub spec fn Fraction.is_one(self) -> Bool { @whole > 0 and @part == @whole }

// Whether they're the same number. One whose denominator is zero equals nothing.
pub spec fn Fraction.equals(self, other: Fraction) -> Bool {
  @whole > 0 and other.whole > 0 and @part * other.whole == other.part * @whole
}

pub spec fn Fraction.plus(self, other: Fraction) -> Fraction {
  Fraction { part: @part * other.whole + other.part * @whole, whole: @whole * other.whole }
}

pub spec fn Fraction.divided_by(self, n: Int) -> Fraction {
  Fraction { part: @part, whole: n * @whole }
}

pub spec fn Fraction.complement(self) -> Fraction {
  Fraction { part: @whole - @part, whole: @whole }
}

pub spec fn Fraction.only_if(self, is_counted: Bool) -> Fraction {
  if is_counted { self } else { Fraction.zero() }
}

pub spec fn total_of(fractions: [Fraction]) -> Fraction {
  last = fractions.last() else return Fraction.zero()
  total_of(fractions[..fractions.size - 1]).plus(last)
}

pub proof fn equals_in_turn(a: Fraction, b: Fraction, c: Fraction) {
  require a.equals(b), b.equals(c)
  claim a.equals(c)
}

pub proof fn divided_alike(a: Fraction, b: Fraction, n: Int) {
  require a.equals(b), n > 0
  claim a.divided_by(n).equals(b.divided_by(n))
}

// A part of `total` shares is the same whichever number of slices each is cut into.
pub proof fn resliced(
  a: Fraction,
  total: Int,
  part: Int,
  slices: Int,
  new_part: Int,
  new_slices: Int,
) {
  require total > 0, slices > 0, new_slices > 0, part * new_slices == new_part * slices
  require a.equals(Fraction { part, whole: total * slices })
  claim a.equals(Fraction { part: new_part, whole: total * new_slices })
}

// Fractions that can be written over one denominator add up as their numerators do.
pub proof fn total_over_one_denominator(fractions: [Fraction], parts: [Int], whole: Int) {
  require whole > 0, parts.size == fractions.size
  require every i in 0..parts.size { fractions[i].equals(Fraction { part: parts[i], whole }) }
  claim total_of(fractions).equals(Fraction { part: parts.sum(), whole })

  if parts.size > 0 {
    last = parts.size - 1
    total_over_one_denominator(fractions[..last], parts[..last], whole)
  }
}

pub proof fn total_of_two(fractions: [Fraction]) {
  require fractions.size == 2
  claim identical(total_of(fractions), fractions[0].plus(fractions[1]))
}
