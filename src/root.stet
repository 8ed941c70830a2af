// Square roots of fractions, held exactly.
part proofs/root

import big { Integer, Nat }
import ./proofs/algebra { equal_through, square_of_product }
import ./ratio { Ratio }
import ./spec/exact { Fraction }

// A number whose square is a fraction. It's held as that square, with the number's own sign, so
// -√2 is -2 and 3 is 9.
pub type Root { signed_square: Ratio }

// The signed square, as claims see it.
pub spec fn Root.square(self) -> Fraction { @signed_square.value() }

pub fn Root.sqrt(take square: Ratio) -> Root {
  require square.sign() >= 0
  claim result.square() == (old square).value()

  Root { signed_square: square }
}

pub fn Root.from_ratio(number: Ratio) -> Root {
  claim result.square().equals(number.value().signed_square())

  Root { signed_square: number.mul(number.abs()) }
}

pub fn Root.is_zero(self) -> Bool { @signed_square.is_zero() }
pub fn Root.is_one(self) -> Bool { @signed_square.numerator == @signed_square.denominator }
pub fn Root.neg(self) -> Root { Root { signed_square: @signed_square.neg() } }

pub fn Root.mul(self, other: Root) -> Root {
  claim result.square().equals(@square().times(other.square()))

  Root { signed_square: @signed_square.mul(other.signed_square) }
}

pub fn Root.div(self, divisor: Root) -> Root {
  require not divisor.is_zero()
  claim result.square().equals(@square().over(divisor.square()))

  Root { signed_square: @signed_square.div(divisor.signed_square) }
}

// Their signs don't count.
pub fn Root.is_larger_than(self, other: Root) -> Bool {
  left = @signed_square.numerator.mul(other.signed_square.denominator)
  right = other.signed_square.numerator.mul(@signed_square.denominator)
  left.magnitude.compare(right.magnitude) > 0
}

// Returns the number as a fraction, or none if it's irrational.
pub fn Root.to_ratio(self) -> Ratio? {
  claim if result is some(ratio) { ratio.value().signed_square().equals(@square()) }
  claim if result is none {
    every whole: Nat {
      whole.value() * whole.value() != @signed_square.top().abs() * @signed_square.bottom()
    }
  }

  // √(a/b) is √(ab)/b.
  square = @signed_square.numerator.magnitude.mul(@signed_square.denominator.magnitude)
  root = floor_sqrt(square)
  proof root.mul(root).equals_by_value(square)
  if root.mul(root) != square { return none }

  top = root.to_integer().mul_int(@signed_square.sign())
  ratio = Ratio(top, @signed_square.denominator)
  spec unreduced = Fraction { top: top.value(), bottom: @signed_square.bottom() }
  prove unreduced.signed_square().equals(@square())
  proof square_of_product(ratio.value(), unreduced, Fraction { top: 1 })
  proof equal_through(ratio.value().signed_square(), unreduced.signed_square(), @square())
  ratio
}

// Squaring in a way that keeps the sign also keeps numbers in order.
spec fn signed_square_of(number: Int) -> Int { number * number.abs() }

// The greatest whole number whose signed square is at most `square`.
spec fn signed_root_of(square: Int) -> Int {
  decreases square.abs()
  claim signed_square_of(result) <= square < signed_square_of(result + 1)

  if square == 0 { return 0 }
  if square > 0 {
    below = signed_root_of(square - 1)
    if signed_square_of(below + 1) <= square { below + 1 } else { below }
  } else {
    above = signed_root_of(square + 1)
    if signed_square_of(above) <= square { above } else { above - 1 }
  }
}

// The number times `scale`, rounded down and rounded up.
pub spec fn Root.floor(self, scale: Int) -> Int {
  signed_root_of((@signed_square.top() * (scale * scale)).floor_div(@signed_square.bottom()))
}

pub spec fn Root.ceiling(self, scale: Int) -> Int {
  claim @floor(scale) <= result

  -signed_root_of((-@signed_square.top() * (scale * scale)).floor_div(@signed_square.bottom()))
}

// Returns an n for which n <= self * scale <= n + 1.
pub fn Root.lower_bound(self, scale: Nat) -> Integer {
  spec scaled = @signed_square.top() * (scale.value() * scale.value())
  claim signed_square_of(result.value()) * @signed_square.bottom() <= scaled
  claim scaled <= signed_square_of(result.value() + 1) * @signed_square.bottom()
  claim result.value() <= @floor(scale.value()) by {
    at_most_root(result.value(), scaled, @signed_square.bottom())
  }

  claim @ceiling(scale.value()) <= result.value() + 1 by {
    at_most_root(-result.value() - 1, -scaled, @signed_square.bottom())
  }

  top = @signed_square.numerator.magnitude.mul(scale.mul(scale))
  division =
    top.div_rem(@signed_square.denominator.magnitude) else panic("a denominator is never zero")
  size = floor_sqrt(division.quotient).to_integer()
  if @signed_square.sign() < 0 { size.add_int(1).neg() } else { size }
}

// The library's square root isn't proved, so this checks it.
fn floor_sqrt(square: Nat) -> Nat {
  claim result.value() * result.value() <= square.value()
  claim square.value() < (result.value() + 1) * (result.value() + 1)

  root = square.sqrt()
  next = root.add(Nat.from_u64(1))
  if root.mul(root).compare(square) > 0 or next.mul(next).compare(square) <= 0 {
    panic("a square root is rounded down")
  }

  root
}
