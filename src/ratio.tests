import ./helpers { fraction }

test "a fraction is kept in lowest terms, with its sign on top" (top: i16, bottom: i16) {
  if bottom == 0 { return }
  common = Int(top).gcd(bottom) * Int(bottom).sign()
  expect fraction(top, bottom).numerator.to_int() == top / common
  expect fraction(top, bottom).denominator.to_int() == bottom / common
}

test "arithmetic is exact" {
  expect fraction(1, 3).add(fraction(1, 6)) == fraction(1, 2)
  expect fraction(1, 3).add(fraction(1, 3).neg()).is_zero()
  expect fraction(2, 3).mul(fraction(-9, 4)) == fraction(-3, 2)
  expect fraction(12, 1).div(fraction(-3, 4)) == fraction(-16, 1)
}

test "numbers can outgrow an Int" {
  huge = fraction(Int.max_value(), 3)
  expect huge.mul(huge).mul(huge).div(huge).div(huge) == huge
}

fn rounded(top: Int, bottom: Int, parts: Parts) -> Text {
  fraction(top, bottom).round(parts).decimal()
}

test rounded {
  7, 3, 1   => "2"
  8, 3, 1   => "3"
  -1, 3, 1  => "0"
  1, 3, 16  => "5"
  5, 32, 16 => "3"
  -5, 2, 1  => "-3"
}
