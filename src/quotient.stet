// A sum of roots divided by a product of such sums.
part proofs/quotient

import big { Integer }
import ./product { Product }
import ./ratio { Parts, Ratio }
import ./root_sum { RootSum }

// Clearing the roots out of a bottom could double the top's size for each one, so they stay.
pub data Quotient { top: RootSum, bottom: Product }

// Whether this one's top could be a factor of the other's bottom.
pub fn Quotient.may_cancel(self, other: Quotient) -> Bool {
  @top.has_several_roots() and other.bottom.value.has_several_roots()
}

pub spec fn Quotient.has_sign(self, sign: Int) -> Bool {
  if @top.is_zero() or @bottom.value.is_zero() { return sign == 0 }
  alike = (@top.is_positive() and @bottom.value.is_positive())
    or (@top.is_negative() and @bottom.value.is_negative())
  opposite = (@top.is_positive() and @bottom.value.is_negative())
    or (@top.is_negative() and @bottom.value.is_positive())
  (sign == 1 and alike) or (sign == -1 and opposite)
}

// Whether top / bottom is within half a step of count / parts.
spec fn is_nearest(count: Int, parts: Int, top: Int, bottom: Int) -> Bool {
  bottom != 0 and 2 * (count * bottom - top * parts).abs() <= bottom.abs()
}

// Two fractions, top / unit and bottom / unit, that stand for what a quotient's halves might be.
// Proofs have no irrational numbers, but fractions come as close to them as you like.
spec data Candidate { top: Int, bottom: Int, unit: Int }

spec fn Quotient.might_be(self, candidate: Candidate, bits: Int) -> Bool {
  unit = candidate.unit
  unit > 0
    and @top.at_least(bits) * unit <= candidate.top <= @top.at_most(bits) * unit
    and @bottom.value.at_least(bits) * unit
      <= candidate.bottom
      <= @bottom.value.at_most(bits) * unit
}

// Whether `count` is nearest to all that the quotient might be, going by this many bits of each
// root.
spec fn Quotient.is_settled(self, count: Int, parts: Int, bits: Int) -> Bool {
  every candidate: Candidate {
    if @might_be(candidate, bits) { is_nearest(count, parts, candidate.top, candidate.bottom) }
  }
}

pub spec fn Quotient.rounds_to(self, count: Int, parts: Int) -> Bool {
  any bits: Size { @is_settled(count, parts, bits) }
}

// Returns none unless everything within the bounds at this precision rounds the same way.
pub fn Quotient.try_round(self, parts: Parts, bits: Size) -> Integer? {
  claim if result is some(count) { @is_settled(count.value(), parts, bits) }

  top = @top.bounds(bits)
  bottom = @bottom.value.bounds(bits)
  if bottom.low.sign() <= 0 and bottom.high.sign() >= 0 { return none }

  // The least and the greatest quotient are both among these four.
  count = round_quotient(top.low, bottom.low, parts)
  agree = round_quotient(top.low, bottom.high, parts) == count
    and round_quotient(top.high, bottom.low, parts) == count
    and round_quotient(top.high, bottom.high, parts) == count
  if not agree { return none }

  prove every candidate: Candidate {
    if @might_be(candidate, bits) {
      is_nearest(count.value(), parts, candidate.top, candidate.bottom)
    }
  } by {
    corners_settle(
      count.value(),
      parts,
      top.low.value(),
      top.high.value(),
      bottom.low.value(),
      bottom.high.value(),
      candidate,
    )
  }

  count
}

fn round_quotient(top: Integer, bottom: Integer, parts: Parts) -> Integer {
  require not bottom.is_zero()
  claim is_nearest(result.value(), parts, top.value(), bottom.value())

  Ratio(top, bottom).round(parts)
}
