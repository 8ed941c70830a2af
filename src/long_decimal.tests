// The model's numbers, which are decimals of 200 places. They share no code with the calculator.
import big { Integer }

const one = Integer.from_int(10).pow(200)

// Each step loses a little in the last places, so a number that's nearer than this to zero, or to a
// tie, is taken to be on it. No expression in these tests comes that near without being on it.
const slack = Integer.from_int(10).pow(80)

// The number is scaled / one.
pub type Number { scaled: Integer }

fn quotient(top: Integer, bottom: Integer) -> Integer {
  division = top.div_rem_truncated(bottom) else panic("the model divided by zero")
  division.quotient
}

pub fn Number.new(top: Int, bottom: Int = 1) -> Number {
  Number { scaled: quotient(one.mul_int(top), Integer.from_int(bottom)) }
}

pub fn Number.whole(number: Integer) -> Number { Number { scaled: one.mul(number) } }

pub fn Number.negated(self) -> Number { Number { scaled: @scaled.neg() } }
pub fn Number.plus(self, other: Number) -> Number { Number { scaled: @scaled.add(other.scaled) } }
pub fn Number.minus(self, other: Number) -> Number { Number { scaled: @scaled.sub(other.scaled) } }

pub fn Number.times(self, other: Number) -> Number {
  Number { scaled: quotient(@scaled.mul(other.scaled), one) }
}

pub fn Number.over(self, divisor: Number) -> Number {
  Number { scaled: quotient(@scaled.mul(one), divisor.scaled) }
}

pub fn Number.hypotenuse(self, other: Number) -> Number {
  square = @scaled.mul(@scaled).add(other.scaled.mul(other.scaled))
  Number { scaled: square.magnitude.sqrt().to_integer() }
}

pub fn Number.sign(self) -> Int {
  if @scaled.abs().compare(slack) < 0 { 0 } else { @scaled.sign() }
}

// Returns the nearest count of 1/parts. A tie goes away from zero.
pub fn Number.nearest(self, parts: Int) -> Integer {
  doubled = @scaled.abs().add(slack).mul_int(parts).mul_int(2)
  quotient(doubled.add(one), one.mul_int(2)).mul_int(@scaled.sign())
}

test "a tie that's reached through inexact steps is still a tie" {
  half = Number(1, 3).times(Number(3, 2))
  expect half.nearest(1).to_int() == 1
  expect half.negated().nearest(1).to_int() == -1
  expect half.minus(Number(1, 2)).sign() == 0
  expect half.minus(Number(1, Int.max_value())).nearest(1).to_int() == 0
}
