// Sums of square roots, such as 3 + 2√5 - √13, held exactly. A fraction is held as a root too, so
// "a single root" may be 3 as well as 2√5.
import big { Integer, Nat, power }
import ./proofs/algebra { equal_through, sign_follows_value }
import ./ratio { Ratio }
import ./root { Root }
import ./spec/exact { Fraction }

// Like roots are always combined: no root here is zero, and none is a fraction times another. Such
// roots are linearly independent (Besicovitch, 1940), so a sum is zero only if it has none.
pub type RootSum { roots: List<Root> }

pub data Bounds { low: Integer, high: Integer }

// The precision that estimates start at. They double it until they have their answer.
pub const first_bits = 64

// Whether this is zero or one root, and has this signed square.
pub spec fn RootSum.has_square(self, square: Fraction) -> Bool {
  @is_single() and @square().equals(square)
}

pub spec fn RootSum.is_single(self) -> Bool { @roots.size <= 1 }

// This only means something for a sum that's single.
pub spec fn RootSum.square(self) -> Fraction {
  claim result.bottom > 0

  if @roots.size == 0 { Fraction { top: 0 } } else { @roots[0].square() }
}

pub fn RootSum.from_root(take root: Root) -> RootSum {
  claim result.has_square((old root).square())

  if root.is_zero() { RootSum { roots: [] } } else { RootSum { roots: [root] } }
}

pub fn RootSum.from_ratio(number: Ratio) -> RootSum {
  claim result.has_square(number.value().signed_square())

  RootSum.from_root(Root.from_ratio(number))
}

pub fn RootSum.one() -> RootSum {
  claim result.has_square(Fraction { top: 1 })

  RootSum.from_root(Root.sqrt(Ratio.from_int(1)))
}

pub fn RootSum.is_zero(self) -> Bool { @roots.is_empty() }
pub fn RootSum.has_several_roots(self) -> Bool { @roots.size > 1 }
pub fn RootSum.is_one(self) -> Bool { @roots is [root] and root.is_one() }

pub fn RootSum.neg(self) -> RootSum { RootSum { roots: @roots.map(root => root.neg()) } }

pub fn RootSum.add(self, other: RootSum) -> RootSum {
  claim if @is_zero() { result == other }

  var roots = @roots, unlike = List<Root>()
  for root in other.roots {
    (at, multiple) = find_like(roots, root) else {
      unlike.push(root)
      continue
    }

    combined = roots[at].mul(Root.from_ratio(multiple.add(Ratio.from_int(1))))
    if combined.is_zero() { roots.remove(at) } else { roots[at] = combined }
  }

  RootSum { roots: roots + unlike }
}

// Finds the one of `roots` that `root` is a fraction of, and returns its position and that
// fraction.
fn find_like(roots: [Root], root: Root) -> (Size, Ratio)? {
  claim if result is some((at, multiple)) {
    at < roots.size
      and multiple.value().signed_square().equals(root.square().over(roots[at].square()))
  }

  for at, candidate in roots {
    if root.div(candidate).to_ratio() is some(multiple) { return (at, multiple) }
  }

  none
}

pub fn RootSum.mul(self, other: RootSum) -> RootSum {
  claim if @is_single() and other.is_single() { result.has_square(@square().times(other.square())) }

  // Most bottoms are 1, and multiplying by that would reduce each root all over again.
  if other.is_one() { return copy self }
  if @is_one() { return copy other }

  if other.roots.size > @roots.size { return other.mul(self) }

  // Unlike roots stay unlike when they're all multiplied by the same one.
  var product = RootSum { roots: [] }
  for done, factor in other.roots {
    invariant if done == 0 { product.is_zero() }
    invariant if done == 1 and @is_single() { product.has_square(@square().times(other.square())) }

    product = product.add(RootSum { roots: @roots.map(root => root.mul(factor)) })
  }

  product
}

// Returns self / divisor, or none if that's irrational.
pub fn RootSum.fraction_of(self, divisor: RootSum) -> Ratio? {
  require not divisor.is_zero()
  claim if @is_single()
      and divisor.is_single()
      and divisor.square().top != 0
      and result is some(ratio) {
    ratio.value().signed_square().equals(@square().over(divisor.square()))
  }

  if @is_zero() { return Ratio.from_int(0) }
  (try @single_multiple_of(divisor)).to_ratio()
}

// Returns self / divisor, if that's a single root and neither of them is zero.
pub fn RootSum.single_multiple_of(self, divisor: RootSum) -> Root? {
  if @roots.size != divisor.roots.size { return none }

  // Multiplying every root by the same one leaves the largest the largest. It leaves them unlike
  // too, so the sums are only equal if they then have the same roots.
  multiple = (try @largest()).div(try divisor.largest())
  if divisor.roots.all(root => @roots.has(root.mul(multiple))) { multiple } else { none }
}

fn RootSum.largest(self) -> Root? {
  var largest = try @roots.first()
  for root in @roots[1..] {
    if root.is_larger_than(largest) { largest = root }
  }

  largest
}

// Returns 1 / self, if this is a single root.
pub fn RootSum.single_reciprocal(self) -> RootSum? {
  claim (result is none) == (@is_zero() or not @is_single())
  claim if result is some(reciprocal) { reciprocal.has_square(Fraction { top: 1 }.over(@square())) }

  [root] = @roots else return none
  one = Root.from_ratio(Ratio.from_int(1))
  inverse = one.div(root)
  spec exact = Fraction { top: 1 }.over(root.square())
  proof equal_through(inverse.square(), one.square().over(root.square()), exact)
  RootSum.from_root(inverse)
}

// The sum times 2^bits, with every root rounded down, and with every root rounded up. The true
// value lies between the two.
pub spec fn RootSum.at_least(self, bits: Int) -> Int {
  @roots.sum(root => root.floor(power(2, bits)))
}

pub spec fn RootSum.at_most(self, bits: Int) -> Int {
  @roots.sum(root => root.ceiling(power(2, bits)))
}

// Returns bounds on the sum times 2^bits.
pub fn RootSum.bounds(self, bits: Size) -> Bounds {
  claim result.low.value() <= @at_least(bits) and @at_most(bits) <= result.high.value()

  // They're no further apart at a higher precision, so they close in on the sum.
  claim result.high.value() - result.low.value() <= @roots.size

  scale = Nat.from_u64(1).shl(bits)
  var low = Integer.from_int(0)
  for at, root in @roots {
    invariant low.value() <= @roots[..at].sum(each => each.floor(power(2, bits)))
    invariant @roots[..at].sum(each => each.ceiling(power(2, bits))) <= low.value() + at

    low = low.add(root.lower_bound(scale))
  }

  Bounds { high: low.add_int(@roots.size), low }
}

pub spec fn RootSum.is_positive(self) -> Bool {
  any bits: Size { @at_least(bits) > 0 }
}

pub spec fn RootSum.is_negative(self) -> Bool {
  any bits: Size { @at_most(bits) < 0 }
}

// Returns -1, 0 or 1.
pub fn RootSum.sign(self) -> Int {
  claim (result == 1 and @is_positive())
    or (result == -1 and @is_negative())
    or (result == 0 and @is_zero())

  if @is_zero() { return 0 }

  // This ends because the sum isn't zero, and its bounds close in on it.
  var bits = first_bits
  loop {
    bounds = @bounds(bits)
    proof sign_follows_value(bounds.high)
    if bounds.low.sign() > 0 { return 1 }
    if bounds.high.sign() < 0 { return -1 }
    bits *= 2
  }
}
