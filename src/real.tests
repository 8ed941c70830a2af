import ./helpers { fraction }

fn exactly(top: Int, bottom: Int = 1) -> Real { :rational(fraction(top, bottom)) }
fn root(square: Int) -> Real { Real.sqrt(fraction(square, 1)) }

test "a number that equals a fraction becomes one" {
  golden = root(5).add(exactly(1)).div(exactly(2))
  expect root(169) == exactly(13)
  expect root(2).mul(root(18)) == exactly(6)
  expect root(20).add(root(5).mul(exactly(-2))).is_zero()
  expect golden.add(exactly(1).div(golden).neg()) == exactly(1)
  expect golden.mul(golden).div(golden.add(exactly(1))) == exactly(1)
}

test "a quotient of roots has the right sign and rounds to the nearest" {
  // 1 / (√2 - √3) is -3.14626436994197234...
  number = exactly(1).div(root(2).add(root(3).neg()))
  expect number.sign() == -1
  expect number.round(1_000_000_000_000_000).to_int() == -3_146_264_369_941_972
}

test "a number very near a tie rounds to its own side" {
  // (√2 - 1)^200 is about 3e-77.
  var tiny = exactly(1)
  for _ in 0..200 { tiny = tiny.mul(root(2).add(exactly(-1))) }
  expect exactly(1, 2).add(tiny).round(1).to_int() == 1
  expect exactly(1, 2).add(tiny.neg()).round(1).to_int() == 0
  expect exactly(-1, 2).add(tiny).round(1).to_int() == 0

  // The first bounds on this bottom include zero.
  expect exactly(1).div(tiny).round(1).decimal().size == 77
}

test "a root rounds as whole-number arithmetic says" (square: u32, parts: u8) {
  per_unit = Int(parts) + 1
  expected = ((4 * Int(square) * per_unit * per_unit).isqrt() + 1) / 2
  expect root(square).round(per_unit).to_int() == expected
  expect root(square).neg().round(per_unit).to_int() == -expected
}
