// Exact fractions of any size.
import big { Integer }
import ./spec/exact { Fraction }

// A fraction in lowest terms, so `==` compares values.
pub type Ratio { pub readonly numerator: Integer, pub readonly denominator: Integer }
  where denominator.sign() > 0

// The numerator and the denominator, as claims see them.
pub spec fn Ratio.top(self) -> Int { @numerator.value() }
pub spec fn Ratio.bottom(self) -> Int { @denominator.value() }
pub spec fn Ratio.value(self) -> Fraction { Fraction { top: @top(), bottom: @bottom() } }

// Whether this is the same number as top / bottom.
pub spec fn Ratio.is_exactly(self, top: Int, bottom: Int) -> Bool {
  bottom != 0 and @top() * bottom == top * @bottom()
}

pub fn Ratio.new(numerator: Integer, denominator: Integer) -> Ratio {
  require not denominator.is_zero()
  claim result.is_exactly(numerator.value(), denominator.value())

  // Taking the denominator's sign out too leaves it positive.
  common = numerator.magnitude.gcd(denominator.magnitude).to_integer().mul_int(denominator.sign())
  Ratio {
    numerator: divide_evenly(numerator, common),
    denominator: divide_evenly(denominator, common),
  }
}

// The library's gcd isn't proved, so this makes sure that nothing is left over.
fn divide_evenly(multiple: Integer, factor: Integer) -> Integer {
  claim factor.value() != 0 and result.value() * factor.value() == multiple.value()

  if factor.to_int() == 1 { return multiple }
  division = multiple.div_rem_floor(factor) else panic("a common factor is never zero")
  if not division.remainder.is_zero() { panic("a common factor leaves no remainder") }
  division.quotient
}

pub fn Ratio.whole(take number: Integer) -> Ratio {
  claim result.top() == (old number).value() and result.bottom() == 1

  Ratio { numerator: number, denominator: Integer.from_int(1) }
}

pub fn Ratio.from_int(number: Int) -> Ratio { Ratio.whole(Integer.from_int(number)) }

pub fn Ratio.sign(self) -> Int { @numerator.sign() }
pub fn Ratio.is_zero(self) -> Bool { @numerator.is_zero() }

// These two don't count on lowest terms, which only the library's unproved gcd gives.
pub fn Ratio.is_whole(self) -> Bool {
  claim result == (@top() % @bottom() == 0)

  division = @numerator.div_rem_truncated(@denominator) else panic("a denominator is never zero")
  division.remainder.is_zero()
}

pub fn Ratio.equals_int(self, number: Int) -> Bool {
  claim result == @value().equals(Fraction { top: number })

  @numerator.compare(@denominator.mul_int(number)) == 0
}

pub fn Ratio.is_below(self, number: Int) -> Bool {
  claim result == (@top() < number * @bottom())

  @numerator.compare(@denominator.mul_int(number)) < 0
}

pub fn Ratio.neg(self) -> Ratio {
  claim result.top() == -@top() and result.bottom() == @bottom()

  Ratio { numerator: @numerator.neg(), denominator: @denominator }
}

pub fn Ratio.abs(self) -> Ratio {
  claim result.top() == @top().abs() and result.bottom() == @bottom()

  Ratio { numerator: @numerator.abs(), denominator: @denominator }
}

// Reducing a fraction takes time by the square of its digits, if both its halves are long. A chain
// of names can add digits on every line, so where a denominator is long, `add`, `mul` and `div`
// cancel before they multiply (Knuth, 4.5.1). Where none is, reducing once at the end is quicker.
fn is_short(number: Integer) -> Bool { number.to_int() is not none }

pub fn Ratio.add(self, other: Ratio) -> Ratio {
  claim result.is_exactly(
    @top() * other.bottom() + other.top() * @bottom(),
    @bottom() * other.bottom(),
  )

  if is_short(@denominator) and is_short(other.denominator) {
    numerator = @numerator.mul(other.denominator).add(other.numerator.mul(@denominator))
    return Ratio(numerator, @denominator.mul(other.denominator))
  }

  // Only what the denominators have in common can cancel.
  common = @denominator.magnitude.gcd(other.denominator.magnitude).to_integer()
  left = divide_evenly(@denominator, common)
  right = divide_evenly(other.denominator, common)
  sum = Ratio(@numerator.mul(right).add(other.numerator.mul(left)), common)
  Ratio { numerator: sum.numerator, denominator: sum.denominator.mul(left.mul(right)) }
}

pub fn Ratio.mul(self, other: Ratio) -> Ratio {
  claim result.is_exactly(@top() * other.top(), @bottom() * other.bottom())

  product(@numerator, @denominator, other.numerator, other.denominator)
}

pub fn Ratio.div(self, divisor: Ratio) -> Ratio {
  require not divisor.is_zero()
  claim result.is_exactly(@top() * divisor.bottom(), @bottom() * divisor.top())

  product(@numerator, @denominator, divisor.denominator, divisor.numerator)
}

// Returns a/b times c/d. It's in lowest terms if they are.
fn product(a: Integer, b: Integer, c: Integer, d: Integer) -> Ratio {
  require not b.is_zero(), not d.is_zero()
  claim result.is_exactly(a.value() * c.value(), b.value() * d.value())

  if is_short(b) and is_short(d) { return Ratio(a.mul(c), b.mul(d)) }

  left = Ratio(a, d)
  right = Ratio(c, b)
  Ratio {
    numerator: left.numerator.mul(right.numerator),
    denominator: left.denominator.mul(right.denominator),
  }
}

// How many equal parts a unit is cut into, such as 16 for sixteenths.
pub type Parts = Int where it >= 1

// Returns the nearest whole count of 1/parts. A tie goes away from zero.
pub fn Ratio.round(self, parts: Parts) -> Integer {
  // The count is too high by `error / bottom`.
  spec error = result.value() * @bottom() - @top() * parts
  claim -@bottom() <= 2 * error <= @bottom()
  claim if 2 * error.abs() == @bottom() { (error > 0) == (@top() > 0) }

  scaled = @numerator.mul_int(parts)
  scaled.div_rounded(@denominator, :half_up) else panic("a denominator is never zero")
}
