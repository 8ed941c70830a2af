import ./helpers { fraction }

test "a fraction is kept in lowest terms, with its sign on top" (top: i16, bottom: i16) {
  if bottom == 0 { return }
  common = Int(top).gcd(bottom) * Int(bottom).sign()
  expect fraction(top, bottom).numerator.to_int() == top / common
  expect fraction(top, bottom).denominator.to_int() == bottom / common
}

test "arithmetic is exact" {
  expect fraction(1, 3).add(fraction(1, 6)) == fraction(1, 2)
  expect fraction(1, 3).add(fraction(1, 3).neg()).is_zero()
  expect fraction(2, 3).mul(fraction(-9, 4)) == fraction(-3, 2)
  expect fraction(12, 1).div(fraction(-3, 4)) == fraction(-16, 1)
}

test "numbers can outgrow an Int" {
  huge = fraction(Int.max_value(), 3)
  expect huge.mul(huge).mul(huge).div(huge).div(huge) == huge
}

// The factors come from a few, so that there's often something to cancel.
type Factor = Int where -6 <= it <= 6
type Factors = List<Factor> where it.size <= 6

fn long_number(factors: Factors) -> Integer {
  var number = Integer.from_int(1)
  for factor in factors {
    number = number.mul_int(factor).mul_int(factor.abs().pow(20))
  }

  number
}

test "long fractions come out as they would if they were reduced at the end" (
  a: Factors,
  b: Factors,
  c: Factors,
  d: Factors,
) {
  if b.has(0) or d.has(0) { return }
  x = Ratio(long_number(a), long_number(b))
  y = Ratio(long_number(c), long_number(d))
  (down, up) = (x.numerator.mul(y.denominator), x.denominator.mul(y.numerator))
  bottom = x.denominator.mul(y.denominator)
  expect x.add(y) == Ratio(down.add(up), bottom)
  expect x.add(y).add(y.neg()) == x
  expect x.add(x.neg()) == fraction(0, 1)
  expect x.mul(y) == Ratio(x.numerator.mul(y.numerator), bottom)
  if not y.is_zero() { expect x.div(y) == Ratio(down, up) }
}

fn rounded(top: Int, bottom: Int, parts: Parts) -> Text {
  fraction(top, bottom).round(parts).decimal()
}

test rounded {
  7, 3, 1   => "2"
  8, 3, 1   => "3"
  -1, 3, 1  => "0"
  1, 3, 16  => "5"
  5, 32, 16 => "3"
  -5, 2, 1  => "-3"
}
