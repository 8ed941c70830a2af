// Exact numbers that may have square roots in them. Arithmetic never estimates. Only `round` and
// `sign` do, and they go on until the estimate can't affect their answer.
part proofs/real

import big { Integer }
import ./product { Product }
import ./proofs/algebra {
  equal_product, over_one, sign_follows_value, square_of_product, times_one,
}
import ./ratio { Parts, Ratio }
import ./root { Root }
import ./root_sum { RootSum, first_bits }
import ./spec/exact { Fraction }

// A number that equals a fraction is always `rational`, however it was reached.
pub type Real = rational(Ratio) | irrational(Quotient)

// Clearing the roots out of a bottom could double the top's size for each one, so they stay.
pub type Quotient { top: RootSum, bottom: Product }

// Whether this is a fraction or one square root, and not a sum of them.
pub spec fn Real.is_single(self) -> Bool {
  match self {
    :rational(_) => true
    :irrational(quotient) =>
      quotient.top.is_single() and quotient.bottom.value.has_square(Fraction { top: 1 })
  }
}

// The square of a single number, with the number's own sign.
pub spec fn Real.square(self) -> Fraction {
  match self {
    :rational(ratio) => ratio.value().signed_square()
    :irrational(quotient) => quotient.top.square()
  }
}

pub spec fn Real.has_square(self, square: Fraction) -> Bool {
  @is_single() and @square().equals(square)
}

pub fn Real.sqrt(square: Ratio) -> Real {
  require square.sign() >= 0
  claim result.has_square(square.value())

  simplify(RootSum.from_root(Root.sqrt(square)), Product.one())
}

fn simplify(take top: RootSum, take bottom: Product) -> Real {
  claim if (old top).is_single() and (old bottom).value.has_square(Fraction { top: 1 }) {
    result.has_square((old top).square())
  }

  if top.fraction_of(bottom.value) is some(ratio) {
    proof over_one(ratio.value().signed_square(), top.square(), bottom.value.square())
    return :rational(ratio)
  }

  if bottom.value.single_reciprocal() is some(reciprocal) {
    scaled = top.mul(reciprocal)
    proof times_one(scaled.square(), top.square(), reciprocal.square())
    return :irrational(Quotient { top: scaled, bottom: Product.one() })
  }

  :irrational(Quotient { top, bottom })
}

fn Real.quotient(self) -> Quotient {
  claim if @is_single() {
    result.top.has_square(@square()) and result.bottom.value.has_square(Fraction { top: 1 })
  }

  match self {
    :rational(ratio) => Quotient { top: RootSum.from_ratio(ratio), bottom: Product.one() }
    :irrational(quotient) => quotient
  }
}

pub fn Real.is_zero(self) -> Bool { self is :rational(ratio) and ratio.is_zero() }

pub spec fn Quotient.has_sign(self, sign: Int) -> Bool {
  if @top.is_zero() or @bottom.value.is_zero() { return sign == 0 }
  alike = (@top.is_positive() and @bottom.value.is_positive())
    or (@top.is_negative() and @bottom.value.is_negative())
  opposite = (@top.is_positive() and @bottom.value.is_negative())
    or (@top.is_negative() and @bottom.value.is_positive())
  (sign == 1 and alike) or (sign == -1 and opposite)
}

// Returns -1, 0 or 1.
pub fn Real.sign(self) -> Int {
  claim match self {
    :rational(ratio) => result == ratio.top().sign()
    :irrational(quotient) => quotient.has_sign(result)
  }

  match self {
    :rational(ratio) => {
      proof sign_follows_value(ratio.numerator)
      ratio.sign()
    }
    :irrational(quotient) => quotient.top.sign() * quotient.bottom.value.sign()
  }
}

pub fn Real.neg(self) -> Real {
  match self {
    :rational(ratio) => :rational(ratio.neg())
    :irrational(quotient) =>
      :irrational(Quotient { top: quotient.top.neg(), bottom: quotient.bottom })
  }
}

pub fn Real.add(self, other: Real) -> Real {
  if self is :rational(left) and other is :rational(right) { return :rational(left.add(right)) }

  a = @quotient()
  b = other.quotient()
  if a.bottom.value == b.bottom.value { return simplify(a.top.add(b.top), a.bottom) }

  // What the bottoms share only goes below the bar once, or a running total's would keep growing.
  (a_only, b_only) = a.bottom.over(b.bottom)
  simplify(a.top.mul(b_only.value).add(b.top.mul(a_only)), a.bottom.mul(b_only))
}

pub fn Real.mul(self, other: Real) -> Real {
  claim if @is_single() and other.is_single() { result.has_square(@square().times(other.square())) }

  if self is :rational(left) and other is :rational(right) {
    product = left.mul(right)
    proof square_of_product(product.value(), left.value(), right.value())
    return :rational(product)
  }

  a = @quotient()
  b = other.quotient()
  if a.may_cancel(b) or b.may_cancel(a) {
    (a_top, b_bottom) = Product.from_sum(a.top).over(b.bottom)
    (b_top, a_bottom) = Product.from_sum(b.top).over(a.bottom)
    return simplify(a_top.mul(b_top), a_bottom.mul(b_bottom))
  }

  top = a.top.mul(b.top)
  bottom = a.bottom.mul(b.bottom)
  spec top_square = top.square()
  product = simplify(top, bottom)
  prove if @is_single() and other.is_single() {
    product.has_square(@square().times(other.square()))
  } by {
    equal_product(top_square, a.top.square(), b.top.square(), @square(), other.square())
  }

  product
}

// Whether this one's top could be a factor of the other's bottom.
fn Quotient.may_cancel(self, other: Quotient) -> Bool {
  @top.has_several_roots() and other.bottom.value.has_several_roots()
}

pub fn Real.div(self, divisor: Real) -> Real {
  require not divisor.is_zero()

  if self is :rational(left) and divisor is :rational(right) { return :rational(left.div(right)) }
  if divisor is :rational(ratio) { return @mul(:rational(Ratio.from_int(1).div(ratio))) }

  a = @quotient()
  b = divisor.quotient()
  (b_only, a_only) = b.bottom.over(a.bottom)
  top = a.top.mul(b_only)
  if b.top.single_reciprocal() is some(reciprocal) { return simplify(top.mul(reciprocal), a_only) }
  simplify(top, a_only.mul(Product.from_sum(b.top)))
}

// Whether top / bottom is within half a step of count / parts.
spec fn is_nearest(count: Int, parts: Int, top: Int, bottom: Int) -> Bool {
  bottom != 0 and 2 * (count * bottom - top * parts).abs() <= bottom.abs()
}

// Two fractions, top / unit and bottom / unit, that stand for what a quotient's halves might be.
// Proofs have no irrational numbers, but fractions come as close to them as you like.
spec data Candidate { top: Int, bottom: Int, unit: Int }

spec fn Quotient.might_be(self, candidate: Candidate, bits: Int) -> Bool {
  unit = candidate.unit
  unit > 0
    and @top.at_least(bits) * unit <= candidate.top <= @top.at_most(bits) * unit
    and @bottom.value.at_least(bits) * unit
      <= candidate.bottom
      <= @bottom.value.at_most(bits) * unit
}

// Whether `count` is nearest to all that the quotient might be, going by this many bits of each
// root.
spec fn Quotient.is_settled(self, count: Int, parts: Int, bits: Int) -> Bool {
  every candidate: Candidate {
    if @might_be(candidate, bits) { is_nearest(count, parts, candidate.top, candidate.bottom) }
  }
}

pub spec fn Quotient.rounds_to(self, count: Int, parts: Int) -> Bool {
  any bits: Size { @is_settled(count, parts, bits) }
}

// Returns the nearest whole count of 1/parts. A tie goes away from zero.
pub fn Real.round(self, parts: Parts) -> Integer {
  // No other count is nearer to a fraction.
  claim if self is :rational(ratio) {
    every other: Int {
      (result.value() * ratio.bottom() - ratio.top() * parts).abs()
        <= (other * ratio.bottom() - ratio.top() * parts).abs()
    }
  }

  // A fraction that's halfway between two counts gets the one that's further from zero.
  claim if self is :rational(ratio) {
    excess = result.value().abs() * ratio.bottom() - ratio.top().abs() * parts
    2 * excess != -ratio.bottom()
  }

  // With roots in it, the number is known to lie within bounds that all round to this count.
  claim if self is :irrational(quotient) { quotient.rounds_to(result.value(), parts) }

  match self {
    :rational(ratio) => ratio.round(parts)
    :irrational(quotient) => {
      // This ends because an irrational number is never exactly halfway between two counts.
      var bits = first_bits
      loop {
        if quotient.try_round(parts, bits) is some(count) { return count }
        bits *= 2
      }
    }
  }
}

// Returns none unless everything within the bounds at this precision rounds the same way.
fn Quotient.try_round(self, parts: Parts, bits: Size) -> Integer? {
  claim if result is some(count) { @is_settled(count.value(), parts, bits) }

  top = @top.bounds(bits)
  bottom = @bottom.value.bounds(bits)
  if bottom.low.sign() <= 0 and bottom.high.sign() >= 0 { return none }

  // The least and the greatest quotient are both among these four.
  count = round_quotient(top.low, bottom.low, parts)
  agree = round_quotient(top.low, bottom.high, parts) == count
    and round_quotient(top.high, bottom.low, parts) == count
    and round_quotient(top.high, bottom.high, parts) == count
  if not agree { return none }

  prove every candidate: Candidate {
    if @might_be(candidate, bits) {
      is_nearest(count.value(), parts, candidate.top, candidate.bottom)
    }
  } by {
    corners_settle(
      count.value(),
      parts,
      top.low.value(),
      top.high.value(),
      bottom.low.value(),
      bottom.high.value(),
      candidate,
    )
  }

  count
}

fn round_quotient(top: Integer, bottom: Integer, parts: Parts) -> Integer {
  require not bottom.is_zero()
  claim is_nearest(result.value(), parts, top.value(), bottom.value())

  Ratio(top, bottom).round(parts)
}
