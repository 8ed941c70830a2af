// Tests that fractions and roots stay exact until the answer is rounded.
import server/scenarios
import ./helpers { outcome }
import ./main { expect_sheet }

test "only the final length is rounded" {
  expect outcome(`1" / 3`) == `5/16"`
  expect outcome(`1" / 3 * 300`) == `8' 4"`
  expect outcome(`1/64" + 1/64" + 1/64" + 1/64"`) == `1/16"`
  expect outcome(`8' / 7"`) == "13-5/7"
  expect outcome("0.1 + 0.2") == "3/10"
}

test "rounding carries, sends a tie away from zero, and leaves no sign on zero" {
  expect outcome(`7' 11-63/64"`) == `8' 0"`
  expect outcome(`1/32"`) == `1/16"`
  expect outcome(`-1/32"`) == `-1/16"`
  expect outcome(`-1/64"`) == `0"`
  expect outcome(`1/32"`, per_inch: 32) == `1/32"`
}

test "rounding to whole inches leaves a plain number exact" with scenarios {
  expect_sheet(
    [
      (`1/2"`, :prints(`1"`)),
      (`-1/2"`, :prints(`-1"`)),
      (`-1/4"`, :prints(`0"`)),
      (`7' 11-1/2"`, :prints(`8' 0"`)),
      (`8' / 7"`, :prints("13-5/7")),
      ("slope(12:12, 1')", :prints(`1' 5"`)),
    ],
    options: "--round-to 1",
  )
}

test "roots that cancel leave an exact answer, even on a tie" {
  expect outcome(`slope(6:12, slope(6:12, 1/40"))`) == `1/16"`
  expect outcome(`slope(6:12, 2') - slope(24:12, 1') + 1/32"`) == `1/16"`
  expect outcome("(slope(6:12, 3') + 3') / (slope(6:12, 2') + 2')") == "1-1/2"
  expect outcome("1' / (slope(6:12, 2') - slope(24:12, 1'))") == "[/] can't divide by zero"
  expect outcome("rise(1:12, slope(4:12, 1') - slope(6:12, 1'))")
    .ends_with("a run can't be negative")
}

test "a sum of roots stays below the bar through a product or a sum" {
  share = "1' / (slope(6:12, 1') + 1')"
  expect outcome("10' * ({share})") == `4' 8-11/16"`
  expect outcome("({share}) * 10'") == `4' 8-11/16"`
  expect outcome("10' * ({share} + {share})") == `9' 5-5/16"`
}

test "a gap that's divided by a sum of roots stays exact as it's scaled and shared" with scenarios {
  expect_sheet([
    (`rafter = slope(6:12, 10') + 1'-4"`, :prints(`rafter = 12' 6-3/16"`)),
    (`gap = 16" * (12'/rafter)`, :prints(`gap = 1' 3-5/16"`)),
    ("gap * (rafter/12')", :prints(`1' 4"`)),
    (`(rafter/12') * gap + 1/32"`, :prints(`1' 4-1/16"`)),
    ("gap/(gap/3)", :prints("3")),
    ("(gap/2 + gap/3)/gap", :prints("5/6")),
    ("1 - slope(1/1000:12, 1')/1'", :prints("about -0.000000")),
  ])
}

test "roots that come nearer to a tie than the first estimate can see round to their own side" {
  sum = `slope(8:12, 4') + slope(4:12, 6') + 0.916515748535067342119015"`
  expect outcome(sum, per_inch: 1) == `11' 3"`

  quotient = "(slope(12:12, 14') + slope(7:12, 7')) / ((slope(6:12, 10') + 1') / 1')"
  expect outcome("{quotient} + 1.010209936877058615207036\"", per_inch: 1) == `2' 4"`
}

test "a plain number with a root in it is marked as an estimate" {
  expect outcome("slope(6:12, 1') / 1'") == "about 1.118034"
  expect outcome("1 - slope(1:12, 1') / 1'") == "about -0.003466"
}
