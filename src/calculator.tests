import ./helpers { answer_alone, outcome }

test "only the final length is rounded" {
  expect outcome(`1" / 3`) == `5/16"`
  expect outcome(`1" / 3 * 300`) == `8' 4"`
  expect outcome(`1/64" + 1/64" + 1/64" + 1/64"`) == `1/16"`
  expect outcome(`8' / 7"`) == "13-5/7"
  expect outcome("0.1 + 0.2") == "3/10"
}

test "rounding carries, sends a tie away from zero, and leaves no sign on zero" {
  expect outcome(`7' 11-63/64"`) == `8' 0"`
  expect outcome(`1/32"`) == `1/16"`
  expect outcome(`-1/32"`) == `-1/16"`
  expect outcome(`-1/64"`) == `0"`
  expect outcome(`1/32"`, per_inch: 32) == `1/32"`
}

test "meaningless arithmetic is refused at its operator" {
  expect outcome(`2 * 8' + 3`) == "[+] can't add a number to a length"
  expect outcome(`8' / (1' - 12")`) == "[/] can't divide by zero"
}

test "a pitch is written as its rise in 12" {
  expect outcome("6:12") == "6:12"
  expect outcome(each("4-1/2:12", "4 1/2:12", "(4.5:12)")) == "4-1/2:12"
  expect outcome("6:10") == "[6:10] a pitch is inches of rise in 12, written like 6:12"
  expect outcome("6:12-1/2").starts_with("[6:12-1/2] a pitch is inches of rise in 12")
  expect outcome("6: 12").starts_with("[6:] a pitch is inches of rise in 12")
  expect outcome(each("6 : 12", `6":12"`)).starts_with("[:] a pitch is written with no spaces")
}

test "a pitch takes no part in arithmetic" {
  expect outcome("8' + 6:12") == "[+] can't add a pitch to a length"
  expect outcome("6:12 - 4:12") == "[-] can't subtract a pitch from a pitch"
  expect outcome("6:12 * 10'") == "[*] can't multiply a pitch by a length"
  expect outcome("6:12 / 2") == "[/] can't divide a pitch by a number"
  expect outcome("-6:12") == "[-] a pitch can't be negative"
}

test "a pitch and a run give the rise" {
  expect outcome("rise(6:12, 10')") == `5' 0"`
  expect outcome(`rise (4-1/2:12,(24' 0" - 1-1/2") / 2) + 4"`) == `4' 9-3/4"`
  expect outcome("2 * rise(6:12, rise(6:12, 10'))") == `5' 0"`
  expect outcome(each("rise(0:12, 10')", "rise(6:12, 0')")) == `0"`
}

test "a bad argument is pointed to" {
  expect outcome("rise(6/12, 10')") == "[6/12] expected a pitch like 6:12, but this is a number"
  expect outcome("rise(10', 6:12)") == "[10'] expected a pitch like 6:12, but this is a length"
  expect outcome("rise(6:12, (5) * 2)") == "[(5) * 2] expected a run like 10', but this is a number"
  expect outcome("rise(6:12, 1' - 2')") == "[1' - 2'] a run can't be negative"
}

test "a malformed call is refused" {
  usage = "rise takes a pitch and a run, as in rise(6:12, 10')"
  expect outcome("rise 6:12") == "[rise] rise hasn't been set, and the function {usage}"
  expect outcome("rise(6:12)") == "[)] {usage}"
  expect outcome(`rise(6:12, 1,000")`) == "[,] {usage}"
  expect outcome("rise(6:12, )") == "[)] expected a value here"
  expect outcome("rise(6:12, 1'") == "[rise(] this parenthesis is never closed"
  expect outcome(each("1,000", "rise((6:12, 1'))")).starts_with("[,] a comma only goes between")
  expect outcome("8ft").starts_with("[ft] expected +, -, * or / before this name")
}

test "an error points to the same spot later in a line" {
  line = each(
    "6:10",
    "rise 6:12",
    "8ft",
    `8'-14"`,
    `8' - 3"`,
    "8' 3",
    `8.5' 3"`,
    `8' 31/2"`,
    "3-5/4",
    "1/0",
    "1/2.5",
    "3-1",
    "7.5/2",
    "8'/0",
    "8'/3/4",
    "8'/2-1/2",
    "3½",
    "rise(6:12 * 2, 1')",
    "rise(2 * 3, 1')",
  )
  expect outcome(line).starts_with("[")
  expect outcome("8’ + {line}") == outcome(line)
}

test "a pitch and a run give the sloping length" {
  expect outcome("slope(6:12, 10')") == `11' 2-3/16"`
  expect outcome("slope(12:12, 1')", per_inch: 64) == `1' 4-31/32"`
  expect outcome("slope(5:12, 12')") == `13' 0"`
  expect outcome("slope(0:12, 12')") == `12' 0"`
  expect outcome("slope(6:12, 0')") == `0"`
  expect outcome("slope(6:12, 10') * 1000000000000000000000000")
    == `11180339887498948482045868' 4-1/8"`
}

test "roots that cancel leave an exact answer, even on a tie" {
  expect outcome(`slope(6:12, slope(6:12, 1/40"))`) == `1/16"`
  expect outcome(`slope(6:12, 2') - slope(24:12, 1') + 1/32"`) == `1/16"`
  expect outcome("(slope(6:12, 3') + 3') / (slope(6:12, 2') + 2')") == "1-1/2"
  expect outcome("1' / (slope(6:12, 2') - slope(24:12, 1'))") == "[/] can't divide by zero"
  expect outcome("rise(1:12, slope(4:12, 1') - slope(6:12, 1'))")
    .ends_with("a run can't be negative")
}

test "a sum of roots stays below the bar through a product or a sum" {
  share = "1' / (slope(6:12, 1') + 1')"
  expect outcome("10' * ({share})") == `4' 8-11/16"`
  expect outcome("({share}) * 10'") == `4' 8-11/16"`
  expect outcome("10' * ({share} + {share})") == `9' 5-5/16"`
}

test "roots that come nearer to a tie than the first estimate can see round to their own side" {
  sum = `slope(8:12, 4') + slope(4:12, 6') + 0.916515748535067342119015"`
  expect outcome(sum, per_inch: 1) == `11' 3"`

  quotient = "(slope(12:12, 14') + slope(7:12, 7')) / ((slope(6:12, 10') + 1') / 1')"
  expect outcome("{quotient} + 1.010209936877058615207036\"", per_inch: 1) == `2' 4"`
}

test "a plain number with a root in it is marked as an estimate" {
  expect outcome("slope(6:12, 1') / 1'") == "about 1.118034"
  expect outcome("1 - slope(1:12, 1') / 1'") == "about -0.003466"
}

const pieces: List<Text> = [
  "0", "3", "1/2", ".", "'", "\"", "”", ":12", ":", " ", "-", "/", " - ", " / ", "+", "*", "(", ")",
  ",", "slope(6:12,", "rise", "#", "n", "=",
]

test "any jumble gets an answer, or an error that points into it" (choices: List<u8>) {
  var line = ""
  for choice in choices {
    line += pieces[choice % pieces.size]
    _ = answer_alone(line, 16) catch problem {
      expect problem.span.start <= problem.span.end <= line.size
      expect problem.underline(line).ends_with("^")
    }
  }
}
