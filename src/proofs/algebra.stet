// Lemmas about fractions that are equal, and about an integer's sign.
import big { Integer, Nat }
import ../spec/exact { Fraction }

pub proof fn equal_through(a: Fraction, b: Fraction, c: Fraction) {
  require a.equals(b), b.equals(c)
  claim a.equals(c)
}

// In these two, `answer` was worked out from `a` and `b`, which equal `x` and `y`.
pub proof fn equal_product(answer: Fraction, a: Fraction, b: Fraction, x: Fraction, y: Fraction) {
  require answer.equals(a.times(b)), a.equals(x), b.equals(y)
  claim answer.equals(x.times(y))
}

pub proof fn equal_sum(answer: Fraction, a: Fraction, b: Fraction, x: Fraction, y: Fraction) {
  require answer.equals(a.plus(b)), a.equals(x), b.equals(y)
  claim answer.equals(x.plus(y))
}

pub proof fn times_one(answer: Fraction, a: Fraction, one: Fraction) {
  claim if one.equals(Fraction { top: 1 }) and answer.equals(a.times(one)) { answer.equals(a) }
}

pub proof fn over_one(answer: Fraction, a: Fraction, one: Fraction) {
  claim if one.equals(Fraction { top: 1 }) and answer.equals(a.over(one)) { answer.equals(a) }
}

pub proof fn square_of_product(answer: Fraction, a: Fraction, b: Fraction) {
  require answer.equals(a.times(b))
  claim answer.signed_square().equals(a.signed_square().times(b.signed_square()))

  signed_squares_multiply(answer.top, a.bottom * b.bottom)
  signed_squares_multiply(a.top * b.top, answer.bottom)
  signed_squares_multiply(a.bottom, b.bottom)
}

proof fn signed_squares_multiply(a: Int, b: Int) {
  claim (a * b) * (a * b).abs() == (a * a.abs()) * (b * b.abs())
}

pub proof fn equal_below_one(a: Fraction, b: Fraction) {
  require a.equals(b), a.bottom > 0, b.bottom > 0
  claim (a.top < a.bottom) == (b.top < b.bottom)
}

pub proof fn equal_below(a: Fraction, b: Fraction, limit: Int) {
  require a.equals(b), a.bottom > 0, b.bottom > 0
  claim (a.top < limit * a.bottom) == (b.top < limit * b.bottom)
}

pub proof fn equal_wholeness(a: Fraction, b: Fraction) {
  require a.equals(b)
  claim if a.top % a.bottom == 0 { b.top % b.bottom == 0 } by {
    whole = a.top / a.bottom
    multiply_both_sides(a.top, whole * a.bottom, b.bottom)
  }
}

pub proof fn sign_follows_value(number: Integer) {
  claim number.sign() == number.value().sign()

  number.magnitude.equals_by_value(Nat.zero())
}
