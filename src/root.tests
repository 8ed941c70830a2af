import ./helpers { fraction }

fn root(top: Int, bottom: Int = 1) -> Root { Root.sqrt(fraction(top, bottom)) }

test "a root that's a fraction is recognized" {
  expect root(169, 144).to_ratio() == fraction(13, 12)
  expect root(2).mul(root(8).neg()).to_ratio() == fraction(-4, 1)
  expect root(5).div(root(20)).to_ratio() == fraction(1, 2)
  expect root(0).to_ratio() == fraction(0, 1)
  expect each(root(2), root(4, 3), root(3, 4)).to_ratio() is none
}

test "a fraction survives being held as a root" (top: i32, bottom: u16) {
  number = fraction(top, Int(bottom) + 1)
  expect Root.from_ratio(number).to_ratio() == number
}

test "a root is bounded to any number of places" {
  scale = Nat.from_u64(10).pow(30)
  expect root(2).lower_bound(scale).decimal() == "1414213562373095048801688724209"
  expect root(2).neg().lower_bound(scale).decimal() == "-1414213562373095048801688724210"
}
