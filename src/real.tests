import ./helpers { fraction }

fn exactly(top: Int, bottom: Int = 1) -> Real { :rational(fraction(top, bottom)) }
fn root(square: Int) -> Real { Real.sqrt(fraction(square, 1)) }

test "a number that equals a fraction becomes one" {
  golden = root(5).add(exactly(1)).div(exactly(2))
  expect root(169) == exactly(13)
  expect root(2).mul(root(18)) == exactly(6)
  expect root(20).add(root(5).mul(exactly(-2))).is_zero()
  expect golden.add(exactly(1).div(golden).neg()) == exactly(1)
  expect golden.mul(golden).div(golden.add(exactly(1))) == exactly(1)
}

test "a quotient of roots has the right sign and rounds to the nearest" {
  // 1 / (√2 - √3) is -3.14626436994197234...
  number = exactly(1).div(root(2).add(root(3).neg()))
  expect number.sign() == -1
  expect number.round(1_000_000_000_000_000).to_int() == -3_146_264_369_941_972
}

test "a number very near a tie rounds to its own side" {
  // (√2 - 1)^200 is about 3e-77.
  var tiny = exactly(1)
  for _ in 0..200 { tiny = tiny.mul(root(2).add(exactly(-1))) }
  expect exactly(1, 2).add(tiny).round(1).to_int() == 1
  expect exactly(1, 2).add(tiny.neg()).round(1).to_int() == 0
  expect exactly(-1, 2).add(tiny).round(1).to_int() == 0

  // The first bounds on this bottom include zero.
  expect exactly(1).div(tiny).round(1).decimal().size == 77
}

test "a root rounds as whole-number arithmetic says" (square: u32, parts: u8) {
  per_unit = Int(parts) + 1
  expected = ((4 * Int(square) * per_unit * per_unit).isqrt() + 1) / 2
  expect root(square).round(per_unit).to_int() == expected
  expect root(square).neg().round(per_unit).to_int() == -expected
}

type Small = Int where -3 <= it <= 3

// A sum of multiples of 1, √2, √3 and √6. Products of these overlap, and often cancel.
fn sum_of(counts: [Small; 4]) -> Real {
  var total = exactly(0)
  for at, square in [1, 2, 3, 6] { total = total.add(root(square).mul(exactly(counts[at]))) }
  total
}

fn is_same(a: Real, b: Real) -> Bool { a.add(b.neg()).is_zero() }

test "quotients of sums follow the rules for fractions" (sums: [[Small; 4]; 3]) {
  (a, b, c) = (sum_of(sums[0]), sum_of(sums[1]), sum_of(sums[2]))
  if b.is_zero() or c.is_zero() { return }
  expect is_same(a.div(b).add(c.div(b)), a.add(c).div(b))
  expect is_same(a.div(b).add(a.div(c)), a.mul(b.add(c)).div(b.mul(c)))
  expect is_same(a.div(b).mul(b.div(c)), a.div(c))
  expect is_same(a.div(b).div(c.div(b)), a.div(c))

  // Rounding would never end on a tie that wasn't seen to be a fraction.
  expect b.div(c).mul(c.div(b)) == exactly(1)
  expect b.div(c).div(b.div(c)) == exactly(1)
  expect b.div(c).add(c.add(b.neg()).div(c)) == exactly(1)
}

type Scale = one | half | minus_ten | root_two | root_seven

fn Scale.value(self) -> Real {
  match self {
    :one => exactly(1)
    :half => exactly(1, 2)
    :minus_ten => exactly(-10)
    :root_two => root(2)
    :root_seven => root(7)
  }
}

// The last two are the same sum, in different orders.
type Divisor = one | first | second | second_reversed

fn Divisor.value(self) -> Real {
  match self {
    :one => exactly(1)
    :first => root(5).add(exactly(3))
    :second => root(2).add(root(13).neg())
    :second_reversed => root(13).neg().add(root(2))
  }
}

type Change = add_share(Scale, Divisor) | add_own_part(Scale) | multiply(Scale) | divide(Scale)
type Changes = List<Change> where it.size <= 16

// A bottom that grew with each line is what would make a long sheet slow.
test "however a total is added to and scaled, no sum is below its bar twice" (changes: Changes) {
  (first, second) = (Divisor.first.value(), Divisor.second.value())
  needed = [exactly(1), first, second, first.mul(second)]
  var total = exactly(1).div(first)
  for change in changes {
    total = match change {
      :add_share(scale, divisor) => exactly(1).div(divisor.value().mul(scale.value())).add(total)
      :add_own_part(scale) => total.add(total.div(scale.value()))
      :multiply(scale) => total.mul(scale.value())
      :divide(scale) => total.div(scale.value())
    }

    // Squaring takes out any single root that the bottom has been multiplied by.
    bottom = total.quotient().bottom.value
    expect needed.any(
      sum => bottom.mul(bottom).fraction_of(sum.mul(sum).quotient().top) is not none
    )
  }
}
