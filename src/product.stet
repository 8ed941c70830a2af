// Products of sums of roots, which are what's below a quotient's bar. A sum can't be factored once
// it's multiplied out, so a product keeps its factors, to tell what it has in common with another.
import ./root_sum { RootSum }
import ./spec/exact { Fraction }

// `value` is the factors multiplied out.
pub type Product { pub readonly factors: List<Frozen<RootSum>>, pub readonly value: RootSum }

pub fn Product.one() -> Product {
  claim result.value.has_square(Fraction { top: 1 })

  Product { factors: [], value: RootSum.one() }
}

pub fn Product.from_sum(take sum: RootSum) -> Product {
  Product { factors: [Frozen.of(sum)], value: sum }
}

pub fn Product.from_factors(take factors: List<Frozen<RootSum>>) -> Product {
  Product { value: multiply_out(factors), factors }
}

pub fn Product.mul(self, other: Product) -> Product {
  Product { factors: @factors + other.factors, value: @value.mul(other.value) }
}

// Going by halves keeps most of the numbers short.
fn multiply_out(factors: [Frozen<RootSum>]) -> RootSum {
  if factors.size < 2 { return factors.first()?.value else RootSum.one() }
  half = factors.size / 2
  multiply_out(factors[..half]).mul(multiply_out(factors[half..]))
}
