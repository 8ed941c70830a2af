// Exact numbers that may have square roots in them. Arithmetic never estimates. Only `round` and
// `sign` do, and they go on until the estimate can't affect their answer.
import big { Integer }
import ./product { Product }
import ./proofs/algebra { equal_product, over_one, sign_follows_value, square_of_product }
import ./quotient { Quotient }
import ./ratio { Parts, Ratio }
import ./root { Root }
import ./root_sum { RootSum, first_bits }
import ./spec/exact { Fraction }

// A number that equals a fraction is always `rational`, however it was reached.
pub type Real = rational(Ratio) | irrational(Quotient)

// Whether this is a fraction or one square root, and not a sum of them.
pub spec fn Real.is_single(self) -> Bool {
  match self {
    :rational(_) => true
    :irrational(quotient) => quotient.is_single()
  }
}

// The square of a single number, with the number's own sign.
pub spec fn Real.square(self) -> Fraction {
  match self {
    :rational(ratio) => ratio.value().signed_square()
    :irrational(quotient) => quotient.top.square()
  }
}

pub spec fn Real.has_square(self, square: Fraction) -> Bool {
  @is_single() and @square().equals(square)
}

pub fn Real.sqrt(square: Ratio) -> Real {
  require square.sign() >= 0
  claim result.has_square(square.value())

  Real.from_quotient(Quotient(RootSum.from_root(Root.sqrt(square)), Product.one()))
}

fn Real.from_quotient(take quotient: Quotient) -> Real {
  claim if (old quotient).is_single() { result.has_square((old quotient).top.square()) }

  ratio = quotient.top.fraction_of(quotient.bottom.value) else return :irrational(quotient)
  proof over_one(
    ratio.value().signed_square(),
    quotient.top.square(),
    quotient.bottom.value.square(),
  )
  :rational(ratio)
}

fn Real.quotient(self) -> Quotient {
  claim if @is_single() { result.has_square(@square()) }

  match self {
    :rational(ratio) => Quotient { top: RootSum.from_ratio(ratio), bottom: Product.one() }
    :irrational(quotient) => quotient
  }
}

pub fn Real.is_zero(self) -> Bool { self is :rational(ratio) and ratio.is_zero() }

// Returns -1, 0 or 1.
pub fn Real.sign(self) -> Int {
  claim match self {
    :rational(ratio) => result == ratio.top().sign()
    :irrational(quotient) => quotient.has_sign(result)
  }

  match self {
    :rational(ratio) => {
      proof sign_follows_value(ratio.numerator)
      ratio.sign()
    }
    :irrational(quotient) => quotient.top.sign() * quotient.bottom.value.sign()
  }
}

pub fn Real.neg(self) -> Real {
  match self {
    :rational(ratio) => :rational(ratio.neg())
    :irrational(quotient) =>
      :irrational(Quotient { top: quotient.top.neg(), bottom: quotient.bottom })
  }
}

pub fn Real.add(self, other: Real) -> Real {
  if self is :rational(left) and other is :rational(right) { return :rational(left.add(right)) }

  Real.from_quotient(@quotient().add(other.quotient()))
}

pub fn Real.mul(self, other: Real) -> Real {
  claim if @is_single() and other.is_single() { result.has_square(@square().times(other.square())) }

  if self is :rational(left) and other is :rational(right) {
    product = left.mul(right)
    proof square_of_product(product.value(), left.value(), right.value())
    return :rational(product)
  }

  product = Real.from_quotient(@quotient().mul(other.quotient()))
  prove if @is_single() and other.is_single() {
    product.has_square(@square().times(other.square()))
  } by {
    (a, b) = (@quotient(), other.quotient())
    equal_product(a.mul(b).top.square(), a.top.square(), b.top.square(), @square(), other.square())
  }

  product
}

pub fn Real.div(self, divisor: Real) -> Real {
  require not divisor.is_zero()

  if self is :rational(left) and divisor is :rational(right) { return :rational(left.div(right)) }

  Real.from_quotient(@quotient().div(divisor.quotient()))
}

// Returns the nearest whole count of 1/parts. A tie goes away from zero.
pub fn Real.round(self, parts: Parts) -> Integer {
  // No other count is nearer to a fraction.
  claim if self is :rational(ratio) {
    every other: Int {
      (result.value() * ratio.bottom() - ratio.top() * parts).abs()
        <= (other * ratio.bottom() - ratio.top() * parts).abs()
    }
  }

  // A fraction that's halfway between two counts gets the one that's further from zero.
  claim if self is :rational(ratio) {
    excess = result.value().abs() * ratio.bottom() - ratio.top().abs() * parts
    2 * excess != -ratio.bottom()
  }

  // With roots in it, the number is known to lie within bounds that all round to this count.
  claim if self is :irrational(quotient) { quotient.rounds_to(result.value(), parts) }

  match self {
    :rational(ratio) => ratio.round(parts)
    :irrational(quotient) => {
      // This ends because an irrational number is never exactly halfway between two counts.
      var bits = first_bits
      loop {
        if quotient.try_round(parts, bits) is some(count) { return count }
        bits *= 2
      }
    }
  }
}
