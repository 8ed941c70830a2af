// Exact numbers that may have square roots in them. Arithmetic never estimates. Only `round` and
// `sign` do, and they go on until the estimate can't affect their answer.
import big { Integer }
import ./ratio { Parts, Ratio }
import ./root { Root }
import ./root_sum { RootSum, first_bits }

// A number that equals a fraction is always `rational`, however it was reached.
pub type Real = rational(Ratio) | irrational(Quotient)

// Clearing the roots out of a bottom could double the top's size for each one, so they stay.
pub type Quotient { top: RootSum, bottom: RootSum }

pub fn Real.sqrt(square: Ratio) -> Real {
  require square.sign() >= 0

  simplify(RootSum.from_root(Root.sqrt(square)), one())
}

fn one() -> RootSum { RootSum.from_ratio(Ratio.from_int(1)) }

fn simplify(take top: RootSum, take bottom: RootSum) -> Real {
  if top.fraction_of(bottom) is some(ratio) { return :rational(ratio) }
  if bottom.simple_reciprocal() is some(reciprocal) {
    return :irrational(Quotient { top: top.mul(reciprocal), bottom: one() })
  }

  :irrational(Quotient { top, bottom })
}

fn Real.quotient(self) -> Quotient {
  match self {
    :rational(ratio) => Quotient { top: RootSum.from_ratio(ratio), bottom: one() }
    :irrational(quotient) => quotient
  }
}

pub fn Real.is_zero(self) -> Bool { self is :rational(ratio) and ratio.is_zero() }

// Returns -1, 0 or 1.
pub fn Real.sign(self) -> Int {
  match self {
    :rational(ratio) => ratio.sign()
    :irrational(quotient) => quotient.top.sign() * quotient.bottom.sign()
  }
}

pub fn Real.neg(self) -> Real {
  match self {
    :rational(ratio) => :rational(ratio.neg())
    :irrational(quotient) =>
      :irrational(Quotient { top: quotient.top.neg(), bottom: quotient.bottom })
  }
}

pub fn Real.add(self, other: Real) -> Real {
  if self is :rational(left) and other is :rational(right) { return :rational(left.add(right)) }

  a = @quotient()
  b = other.quotient()
  if a.bottom == b.bottom { return simplify(a.top.add(b.top), a.bottom) }
  simplify(a.top.mul(b.bottom).add(b.top.mul(a.bottom)), a.bottom.mul(b.bottom))
}

pub fn Real.mul(self, other: Real) -> Real {
  if self is :rational(left) and other is :rational(right) { return :rational(left.mul(right)) }

  a = @quotient()
  b = other.quotient()
  simplify(a.top.mul(b.top), a.bottom.mul(b.bottom))
}

pub fn Real.div(self, divisor: Real) -> Real {
  require not divisor.is_zero()

  if self is :rational(left) and divisor is :rational(right) { return :rational(left.div(right)) }

  a = @quotient()
  b = divisor.quotient()
  simplify(a.top.mul(b.bottom), a.bottom.mul(b.top))
}

// Returns the nearest whole count of 1/parts. A tie goes away from zero.
pub fn Real.round(self, parts: Parts) -> Integer {
  // No other count is nearer to a fraction.
  claim if self is :rational(ratio) {
    every other: Int {
      (result.value() * ratio.bottom() - ratio.top() * parts).abs()
        <= (other * ratio.bottom() - ratio.top() * parts).abs()
    }
  }

  match self {
    :rational(ratio) => ratio.round(parts)
    :irrational(quotient) => {
      // This ends because an irrational number is never exactly halfway between two counts.
      var bits = first_bits
      loop {
        if quotient.try_round(parts, bits) is some(count) { return count }
        bits *= 2
      }
    }
  }
}

// Returns none unless everything within the bounds at this precision rounds the same way.
fn Quotient.try_round(self, parts: Parts, bits: Size) -> Integer? {
  top = @top.bounds(bits)
  bottom = @bottom.bounds(bits)
  if bottom.low.sign() <= 0 and bottom.high.sign() >= 0 { return none }

  // The least and the greatest quotient are both among these four.
  count = Ratio(top.low, bottom.low).round(parts)
  agree = Ratio(top.low, bottom.high).round(parts) == count
    and Ratio(top.high, bottom.low).round(parts) == count
    and Ratio(top.high, bottom.high).round(parts) == count
  if agree { count } else { none }
}
