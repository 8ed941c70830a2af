// A sum of roots divided by a product of such sums. Adding, multiplying and dividing all `cancel`
// first. No answer depends on that, but without it a bottom could grow with every line of a sheet.
part proofs/quotient

import big { Integer }
import ./product { Product }
import ./proofs/algebra { times_one }
import ./ratio { Parts, Ratio }
import ./root { Root }
import ./root_sum { RootSum }
import ./spec/exact { Fraction }

// Clearing the roots out of a bottom could double the top's size for each one, so they stay.
pub data Quotient { top: RootSum, bottom: Product }

// Whether this is zero or a single root, over 1.
pub spec fn Quotient.is_single(self) -> Bool {
  @top.is_single() and @bottom.value.has_square(Fraction { top: 1 })
}

pub spec fn Quotient.has_square(self, square: Fraction) -> Bool {
  @is_single() and @top.square().equals(square)
}

// Returns top / bottom. A single root is never left below the bar, where it would make bottoms
// differ that have the same sums in them.
pub fn Quotient.new(take top: RootSum, take bottom: Product) -> Quotient {
  claim if (old top).is_single() and (old bottom).value.has_square(Fraction { top: 1 }) {
    result.has_square((old top).square())
  }

  if bottom.value.is_one() { return Quotient { top, bottom } }

  reciprocal = bottom.value.single_reciprocal() else return Quotient { top, bottom }
  scaled = top.mul(reciprocal)
  proof times_one(scaled.square(), top.square(), reciprocal.square())
  Quotient { top: scaled, bottom: Product.one() }
}

// If b/d cancels to p/q, then a/b + c/d is (aq + cp) / bq.
pub fn Quotient.add(take self, take other: Quotient) -> Quotient {
  // The two bottoms are usually the same, and would only cancel to 1/1.
  if @bottom.value == other.bottom.value { return Quotient(@top.add(other.top), @bottom) }

  bottoms = cancel(@bottom, other.bottom)
  top = @top.mul(bottoms.bottom.value).add(other.top.mul(bottoms.top))
  Quotient(top, @bottom.mul(bottoms.bottom))
}

// a/b times c/d is a/d times c/b.
pub fn Quotient.mul(take self, take other: Quotient) -> Quotient {
  spec square = (old self).top.square()
  spec other_square = (old other).top.square()
  spec are_single = (old self).is_single() and (old other).is_single()
  claim if are_single { result.has_square(square.times(other_square)) }

  left = cancel(Product.from_sum(@top), other.bottom)
  right = cancel(Product.from_sum(other.top), @bottom)
  multiply_across(left, right)
}

// a/b divided by c/d is a/c times d/b.
pub fn Quotient.div(take self, take divisor: Quotient) -> Quotient {
  left = cancel(Product.from_sum(@top), Product.from_sum(divisor.top))
  right = cancel(divisor.bottom, @bottom)
  multiply_across(left, right)
}

fn multiply_across(left: Quotient, right: Quotient) -> Quotient {
  claim if left.is_single() and right.is_single() {
    result.has_square(left.top.square().times(right.top.square()))
  }

  Quotient(left.top.mul(right.top), right.bottom.mul(left.bottom))
}

// Returns top / bottom without the factors that they share. Two factors count as the same if one is
// a single root times the other.
fn cancel(take top: Product, take bottom: Product) -> Quotient {
  claim if (old top).value.is_single() and (old bottom).value.has_square(Fraction { top: 1 }) {
    result.has_square((old top).value.square())
  }

  are_sums = top.value.has_several_roots() and bottom.value.has_several_roots()
  if not are_sums { return Quotient(top.value, bottom) }

  // Two products can cancel whole though their factors differ, as when one has been multiplied out.
  if top.value.single_multiple_of(bottom.value) is some(multiple) {
    return Quotient(RootSum.from_root(multiple), Product.one())
  }

  var above = top.factors, below = List<Frozen<RootSum>>(), scale = RootSum.one()
  for factor in bottom.factors {
    (at, multiple) = find_multiple(above, factor.value) else {
      below.push(factor)
      continue
    }

    above.remove(at)
    scale = scale.mul(RootSum.from_root(multiple))
  }

  // If nothing has canceled, neither side needs multiplying out again.
  if above.size == top.factors.size { return Quotient(top.value, bottom) }
  Quotient(Product.from_factors(above).value.mul(scale), Product.from_factors(below))
}

// Finds one of `factors` that's a single root times `sum`, and returns its position and that root.
fn find_multiple(factors: [Frozen<RootSum>], sum: RootSum) -> (Size, Root)? {
  for at, factor in factors {
    if factor.value.single_multiple_of(sum) is some(multiple) { return (at, multiple) }
  }

  none
}

pub spec fn Quotient.has_sign(self, sign: Int) -> Bool {
  if @top.is_zero() or @bottom.value.is_zero() { return sign == 0 }
  alike = (@top.is_positive() and @bottom.value.is_positive())
    or (@top.is_negative() and @bottom.value.is_negative())
  opposite = (@top.is_positive() and @bottom.value.is_negative())
    or (@top.is_negative() and @bottom.value.is_positive())
  (sign == 1 and alike) or (sign == -1 and opposite)
}

// Whether top / bottom is within half a step of count / parts.
spec fn is_nearest(count: Int, parts: Int, top: Int, bottom: Int) -> Bool {
  bottom != 0 and 2 * (count * bottom - top * parts).abs() <= bottom.abs()
}

// Two fractions, top / unit and bottom / unit, that stand for what a quotient's halves might be.
// Proofs have no irrational numbers, but fractions come as close to them as you like.
spec data Candidate { top: Int, bottom: Int, unit: Int }

spec fn Quotient.might_be(self, candidate: Candidate, bits: Int) -> Bool {
  unit = candidate.unit
  unit > 0
    and @top.at_least(bits) * unit <= candidate.top <= @top.at_most(bits) * unit
    and @bottom.value.at_least(bits) * unit
      <= candidate.bottom
      <= @bottom.value.at_most(bits) * unit
}

// Whether `count` is nearest to all that the quotient might be, going by this many bits of each
// root.
spec fn Quotient.is_settled(self, count: Int, parts: Int, bits: Int) -> Bool {
  every candidate: Candidate {
    if @might_be(candidate, bits) { is_nearest(count, parts, candidate.top, candidate.bottom) }
  }
}

pub spec fn Quotient.rounds_to(self, count: Int, parts: Int) -> Bool {
  any bits: Size { @is_settled(count, parts, bits) }
}

// Returns none unless everything within the bounds at this precision rounds the same way.
pub fn Quotient.try_round(self, parts: Parts, bits: Size) -> Integer? {
  claim if result is some(count) { @is_settled(count.value(), parts, bits) }

  top = @top.bounds(bits)
  bottom = @bottom.value.bounds(bits)
  if bottom.low.sign() <= 0 and bottom.high.sign() >= 0 { return none }

  // The least and the greatest quotient are both among these four.
  count = round_quotient(top.low, bottom.low, parts)
  agree = round_quotient(top.low, bottom.high, parts) == count
    and round_quotient(top.high, bottom.low, parts) == count
    and round_quotient(top.high, bottom.high, parts) == count
  if not agree { return none }

  prove every candidate: Candidate {
    if @might_be(candidate, bits) {
      is_nearest(count.value(), parts, candidate.top, candidate.bottom)
    }
  } by {
    corners_settle(
      count.value(),
      parts,
      top.low.value(),
      top.high.value(),
      bottom.low.value(),
      bottom.high.value(),
      candidate,
    )
  }

  count
}

fn round_quotient(top: Integer, bottom: Integer, parts: Parts) -> Integer {
  require not bottom.is_zero()
  claim is_nearest(result.value(), parts, top.value(), bottom.value())

  Ratio(top, bottom).round(parts)
}
