// Products of sums of roots, which are what's below a quotient's bar. A sum can't be factored once
// it's multiplied out, so a product keeps its factors, to tell what it has in common with another.
import ./root { Root }
import ./root_sum { RootSum }
import ./spec/exact { Fraction }

// `value` is the factors multiplied out.
pub type Product { factors: List<Frozen<RootSum>>, pub readonly value: RootSum }

pub fn Product.one() -> Product {
  claim result.value.has_square(Fraction { top: 1 })

  Product { factors: [], value: RootSum.one() }
}

pub fn Product.from_sum(sum: RootSum) -> Product {
  Product { factors: [Frozen.of(sum)], value: sum }
}

pub fn Product.mul(self, other: Product) -> Product {
  Product { factors: @factors + other.factors, value: @value.mul(other.value) }
}

// Returns self / divisor as a top and a bottom, without the factors that they share. Two factors
// count as the same if one is a fraction or a single root times the other.
pub fn Product.over(self, divisor: Product) -> (RootSum, Product) {
  if @factors.is_empty() or divisor.factors.is_empty() { return (@value, divisor) }
  if @value.single_multiple_of(divisor.value) is some(multiple) {
    return (RootSum.from_root(multiple), Product.one())
  }

  var above = @factors, below = List<Frozen<RootSum>>(), scale = RootSum.one()
  for factor in divisor.factors {
    (at, multiple) = find_multiple(above, factor.value) else {
      below.push(factor)
      continue
    }

    above.remove(at)
    scale = scale.mul(RootSum.from_root(multiple))
  }

  if above.size == @factors.size { return (@value, divisor) }
  (multiply_out(above).mul(scale), Product { value: multiply_out(below), factors: below })
}

// Finds one of `factors` that's a single root times `sum`, and returns its position and that root.
fn find_multiple(factors: [Frozen<RootSum>], sum: RootSum) -> (Size, Root)? {
  for at, factor in factors {
    if factor.value.single_multiple_of(sum) is some(multiple) { return (at, multiple) }
  }

  none
}

// Going by halves keeps most of the numbers short.
fn multiply_out(factors: [Frozen<RootSum>]) -> RootSum {
  if factors.size < 2 { return factors.first()?.value else RootSum.one() }
  half = factors.size / 2
  multiply_out(factors[..half]).mul(multiply_out(factors[half..]))
}
