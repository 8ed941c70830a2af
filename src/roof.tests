// Tests how a pitch is written, and what it gives with a run.
import server/scenarios
import ./helpers { outcome }
import ./main { expect_sheet }

test "a pitch is written as its rise in 12" {
  expect outcome("6:12") == "6:12"
  expect outcome(each("4-1/2:12", "4 1/2:12", "(4.5:12)")) == "4-1/2:12"
  expect outcome("6:10") == "[6:10] a pitch is inches of rise in 12, written like 6:12"
  expect outcome("6:12-1/2").starts_with("[6:12-1/2] a pitch is inches of rise in 12")
  expect outcome("6: 12").starts_with("[6:] a pitch is inches of rise in 12")
  expect outcome(each("6 : 12", `6":12"`)).starts_with("[:] a pitch is written with no spaces")
}

test "a pitch takes no part in arithmetic" {
  expect outcome("8' + 6:12") == "[+] can't add a pitch to a length"
  expect outcome("6:12 - 4:12") == "[-] can't subtract a pitch from a pitch"
  expect outcome("6:12 * 10'") == "[*] can't multiply a pitch by a length"
  expect outcome("6:12 / 2") == "[/] can't divide a pitch by a number"
  expect outcome("-6:12") == "[-] a pitch can't be negative"
}

test "a pitch's run has to come to 12, and a pitch or a run may be zero but not negative"
    with scenarios {
  expect_sheet([
    ("4.5:12", :prints("4-1/2:12")),
    ("6:12.0", :prints("6:12")),
    ("6:24/2", :prints("6:12")),
    ("rise(0:12, 10')", :prints(`0"`)),
    ("slope(6:12, 0')", :prints(`0"`)),
    ("6:10", :error_at_column(1)),
    ("-6:12", :error_at_column(1)),
    ("rise(6/12, 10')", :error_at_column(6)),
    ("rise(6:12, -1')", :error_at_column(12)),
    ("8' + 6:12", :error_at_column(4)),
  ])
}

test "a pitch and a run give the rise" {
  expect outcome("rise(6:12, 10')") == `5' 0"`
  expect outcome(`rise (4-1/2:12,(24' 0" - 1-1/2") / 2) + 4"`) == `4' 9-3/4"`
  expect outcome("2 * rise(6:12, rise(6:12, 10'))") == `5' 0"`
  expect outcome(each("rise(0:12, 10')", "rise(6:12, 0')")) == `0"`
}

test "a pitch and a run give the sloping length" {
  expect outcome("slope(6:12, 10')") == `11' 2-3/16"`
  expect outcome("slope(12:12, 1')", per_inch: 64) == `1' 4-31/32"`
  expect outcome("slope(5:12, 12')") == `13' 0"`
  expect outcome("slope(0:12, 12')") == `12' 0"`
  expect outcome("slope(6:12, 0')") == `0"`
  expect outcome("slope(6:12, 10') * 1000000000000000000000000")
    == `11180339887498948482045868' 4-1/8"`
}

test "a bad argument is pointed to" {
  expect outcome("rise(6/12, 10')") == "[6/12] expected a pitch like 6:12, but this is a number"
  expect outcome("rise(10', 6:12)") == "[10'] expected a pitch like 6:12, but this is a length"
  expect outcome("rise(6:12, (5) * 2)") == "[(5) * 2] expected a run like 10', but this is a number"
  expect outcome("rise(6:12, 1' - 2')") == "[1' - 2'] a run can't be negative"
}

test "a malformed call is refused" {
  usage = "rise takes a pitch and a run, as in rise(6:12, 10')"
  expect outcome("rise 6:12") == "[rise] rise hasn't been set, and the function {usage}"
  expect outcome("rise(6:12)") == "[)] {usage}"
  expect outcome(`rise(6:12, 1,000")`) == "[,] {usage}"
  expect outcome("rise(6:12, )") == "[)] expected a value here"
  expect outcome("rise(6:12, 1'") == "[rise(] this parenthesis is never closed"
  expect outcome(each("1,000", "rise((6:12, 1'))")).starts_with("[,] a comma only goes between")
  expect outcome("8ft").starts_with("[ft] expected +, -, * or / before this name")
}
