import ./helpers { fraction }

fn number(top: Int, bottom: Int = 1) -> Value {
  Value { kind: :number, amount: :rational(fraction(top, bottom)) }
}

fn inches(top: Int, bottom: Int = 1) -> Value {
  Value { kind: :length, amount: :rational(fraction(top, bottom)) }
}

test "lengths add, subtract and scale" {
  expect Operator.add.apply(inches(7, 2), inches(3, 4)) == inches(17, 4)
  expect Operator.subtract.apply(inches(1), inches(3)) == inches(-2)
  expect Operator.multiply.apply(number(3), inches(3, 2)) == inches(9, 2)
  expect Operator.divide.apply(inches(12), number(3, 4)) == inches(16)
}

test "a length divided by a length is a number" {
  expect Operator.divide.apply(inches(96), inches(16)) == number(6)
}

test "meaningless arithmetic is refused" {
  expect Operator.add.apply(inches(1), number(1)) fails :mismatch(:add, :length, :number)
  expect Operator.multiply.apply(inches(1), inches(1)) fails :mismatch(:multiply, :length, :length)
  expect Operator.divide.apply(inches(1), number(0)) fails :division_by_zero
}

test Refusal.message {
  :mismatch(:add, :length, :number)      => "can't add a number to a length"
  :mismatch(:subtract, :number, :length) => "can't subtract a length from a number"
  :mismatch(:divide, :number, :length)   => "can't divide a number by a length"
}
