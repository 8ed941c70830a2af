import ./helpers { fraction }

// Returns the sum of the square roots of these numbers. A negative one is subtracted.
fn sum(squares: [Int]) -> RootSum {
  var total = RootSum.from_ratio(fraction(0, 1))
  for square in squares {
    root = Root.sqrt(fraction(square.abs(), 1))
    total = total.add(RootSum.from_root(if square < 0 { root.neg() } else { root }))
  }

  total
}

test "like roots combine and cancel" {
  expect sum([5, 20]) == sum([45])
  expect sum([2, 3, 8, -18, -3]).is_zero()
  expect not sum([2, 3, -5]).is_zero()
}

test "products are multiplied out" {
  expect sum([3, 2]).mul(sum([3, -2])) == sum([1])
  expect sum([2, 3]).mul(sum([2, 3])).add(sum([-25, -24])).is_zero()
  expect sum([2, 3]).mul(sum([])).is_zero()
}

test "a sum that's a fraction of another is recognized" {
  expect sum([8, 12]).fraction_of(sum([27, 18])) == fraction(2, 3)
  expect sum([]).fraction_of(sum([2])) == fraction(0, 1)
  expect each(sum([8, 27]), sum([8]), sum([5, 7])).fraction_of(sum([2, 3])) is none
}

test "a sum that's a single root times another is recognized, in any order" {
  expect sum([8, 12]).single_multiple_of(sum([3, 2])) == Root.sqrt(fraction(4, 1))
  expect sum([10, -15, 5]).single_multiple_of(sum([-1, -2, 3])) == Root.sqrt(fraction(5, 1)).neg()
  expect each(sum([10, -15]), sum([10, 21]), sum([10]), sum([])).single_multiple_of(sum([2, 3]))
    is none
}

test "the sign is right however near zero the sum is" {
  // This is about -4e-29, which the first estimate can't tell from zero.
  n = 4_000_000_000_000_000_000
  expect sum([n - 1, n + 1, -n, -n]).sign() == -1
  expect sum([n - 1, n + 1, -n, -n]).neg().sign() == 1
}

test "the sign agrees with floating point" (squares: List<i8>) {
  estimate = squares.sum(square => F64(Int(square).abs()).sqrt() * F64(square.sign()))
  expected = if estimate.abs() < 1e-11 { 0 } else if estimate < 0.0 { -1 } else { 1 }
  expect sum(squares.map(square => Int(square))).sign() == expected
}

test "a root is combined with its like however many others there are" {
  squares = List.filled_by(60, at => at + 1)
  expect sum(squares + squares + squares.reversed().map(square => -4 * square)).is_zero()
}
