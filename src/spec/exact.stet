// Fractions as claims see them, by the schoolbook rules. They're never reduced, and none of this
// runs.

pub spec data Fraction { top: Int, bottom: Int = 1 }

pub spec fn Fraction.equals(self, other: Fraction) -> Bool {
  @bottom != 0 and other.bottom != 0 and @top * other.bottom == other.top * @bottom
}

pub spec fn Fraction.plus(self, other: Fraction) -> Fraction {
  Fraction { top: @top * other.bottom + other.top * @bottom, bottom: @bottom * other.bottom }
}

pub spec fn Fraction.times(self, other: Fraction) -> Fraction {
  Fraction { top: @top * other.top, bottom: @bottom * other.bottom }
}

pub spec fn Fraction.over(self, divisor: Fraction) -> Fraction {
  Fraction { top: @top * divisor.bottom, bottom: @bottom * divisor.top }
}

// The square, with the number's own sign. No two numbers share one.
pub spec fn Fraction.signed_square(self) -> Fraction {
  Fraction { top: @top * @top.abs(), bottom: @bottom * @bottom.abs() }
}

pub proof fn equal_through(a: Fraction, b: Fraction, c: Fraction) {
  require a.equals(b), b.equals(c)
  claim a.equals(c)
}

// In these two, `answer` was worked out from `a` and `b`, which equal `x` and `y`.
pub proof fn equal_product(answer: Fraction, a: Fraction, b: Fraction, x: Fraction, y: Fraction) {
  require answer.equals(a.times(b)), a.equals(x), b.equals(y)
  claim answer.equals(x.times(y))
}

pub proof fn equal_sum(answer: Fraction, a: Fraction, b: Fraction, x: Fraction, y: Fraction) {
  require answer.equals(a.plus(b)), a.equals(x), b.equals(y)
  claim answer.equals(x.plus(y))
}

pub proof fn times_one(answer: Fraction, a: Fraction, one: Fraction) {
  claim if one.equals(Fraction { top: 1 }) and answer.equals(a.times(one)) { answer.equals(a) }
}

pub proof fn over_one(answer: Fraction, a: Fraction, one: Fraction) {
  claim if one.equals(Fraction { top: 1 }) and answer.equals(a.over(one)) { answer.equals(a) }
}

pub proof fn square_of_product(answer: Fraction, a: Fraction, b: Fraction) {
  require answer.equals(a.times(b))
  claim answer.signed_square().equals(a.signed_square().times(b.signed_square()))

  signed_squares_multiply(answer.top, a.bottom * b.bottom)
  signed_squares_multiply(a.top * b.top, answer.bottom)
  signed_squares_multiply(a.bottom, b.bottom)
}

proof fn signed_squares_multiply(a: Int, b: Int) {
  claim (a * b) * (a * b).abs() == (a * a.abs()) * (b * b.abs())
}

pub proof fn equal_below_one(a: Fraction, b: Fraction) {
  require a.equals(b), a.bottom > 0, b.bottom > 0
  claim (a.top < a.bottom) == (b.top < b.bottom)
}

pub proof fn equal_below(a: Fraction, b: Fraction, limit: Int) {
  require a.equals(b), a.bottom > 0, b.bottom > 0
  claim (a.top < limit * a.bottom) == (b.top < limit * b.bottom)
}

pub proof fn equal_wholeness(a: Fraction, b: Fraction) {
  require a.equals(b)
  claim if a.top % a.bottom == 0 { b.top % b.bottom == 0 } by {
    whole = a.top / a.bottom
    multiply_both_sides(a.top, whole * a.bottom, b.bottom)
  }
}
