import ./helpers { answer_alone, outcome }

test "a mixed number's hyphen isn't subtraction" {
  expect outcome(`3-1/2"`) == `3-1/2"`
  expect outcome(`3" - 1/2"`) == `2-1/2"`
  expect outcome(`10' - 8' 3-1/2"`) == `1' 8-1/2"`
  expect outcome(`2 * 3-1/2"`) == `7"`
  expect outcome(`-8' 3-1/2" + 8'`) == `-3-1/2"`
  expect outcome(`3 - 1/2"`) == "[-] can't subtract a length from a number"
}

test "a dimension from a drawing is one length" {
  expect outcome(`8'-3"`) == `8' 3"`
  expect outcome(each(`8'-3 1/2"`, `8'-3-1/2"`, `8'-3.5"`)) == `8' 3-1/2"`
  expect outcome(`8'-0"`) == `8' 0"`
  expect outcome(`8'-1/2"`) == `8' 0-1/2"`
  expect outcome("8’-11 15/16”") == `8' 11-15/16"`
  expect outcome(`-8'-3"`) == `-8' 3"`
  expect outcome(`24'-4 1/2" + 12'-6"`, per_inch: 32) == `36' 10-1/2"`
  expect outcome(`2 * 8'-3"`, per_inch: 32) == `16' 6"`
  expect outcome(`8'-0" - 3"`, per_inch: 32) == `7' 9"`
  expect outcome(`12'-6" / 3/4`, per_inch: 32) == `16' 8"`
  expect outcome(`slope(5:12, 12'-6")`, per_inch: 32) == `13' 6-1/2"`
  expect outcome(`8'-3" / 32`, per_inch: 32) == `3-3/32"`
  expect outcome(each(`8' 0"-3"`, `8'-0"-3"`)).starts_with("[-] this hyphen is ambiguous")
}

const both_ways =
  `[-] this hyphen is ambiguous: write 8'-3" for one length, or 8' 0" - 3" to subtract`

test "a dimension with blanks around its hyphen is refused, whatever else is on the line" {
  line = each(
    `8' - 3"`,
    `24' - 4 1/2" + 12'-6"`,
    `2 * 8' - 3"`,
    `8' - 3" * 2`,
    `8' - 3"/2`,
    "8'  -\t11-7/8\"",
    `8' - 0"`,
    `8' - 1/2"`,
    `-8' - 3"`,
    `9' - 8' - 3"`,
    `slope(6:12, 8' - 3")`,
    `8' -3"`,
    `8'- 3"`,
  )
  expect outcome(line) == both_ways
}

test "a spaced hyphen that couldn't make a dimension still subtracts" {
  expect outcome(each(`8' 0" - 3"`, `8' - (3")`, `(8') - 3"`, `8' - 0' 3"`)) == `7' 9"`
  expect outcome(`8' - 12"`) == `7' 0"`
  expect outcome(`8' - 14"`) == `6' 10"`
  expect outcome(each(`8' - 1' 3"`, `8' - 1'-3"`)) == `6' 9"`
  expect outcome(`8.5' - 3"`) == `8' 3"`
  expect outcome(`8' - 3 * 1-1/2"`) == `7' 7-1/2"`
  expect outcome(`8' - 5/4"`) == `7' 10-3/4"`
  expect outcome(`slope(6:12, 10') - 3"`) == `10' 11-3/16"`
  expect outcome(`8'-3" # +- 1/8", drawn as 8' - 3"`) == `8' 3"`
}

test "a malformed number after a spaced hyphen gets its own error" {
  expect outcome(`8' - 1/0"`) == "[1/0] a fraction can't have 0 below the bar"
  expect outcome(`8' - 3-5/4"`) == "[5/4] the fraction in a mixed number has to be less than 1"
}

test "every spacing of a hyphen after feet gives the dimension, a plain subtraction or an error" {
  (feet, is_whole) = each(("8'", true), ("0’", true), ("16/2′", true), ("8.5'", false))
  (inches, can_join) = each(
    (`0"`, true),
    ("3 1/2”", true),
    (`11-63/64"`, true),
    (`.5"`, true),
    (`3/4"`, true),
    (`4/4"`, false),
    (`12"`, false),
    (`1' 3"`, false),
    (`3 * 1"`, false),
  )
  hyphen = each("-", " -", "- ", " - ", "\t-  ")
  (before, after) = each(("", ""), ("2 * -", " / 3"), ("rise(6:12, 9' + ", ")"))
  given = outcome("{before}{feet}{hyphen}{inches}{after}")
  if is_whole and can_join {
    joined = outcome("{before}{feet} {inches}{after}")
    expect given == if hyphen == "-" { joined } else { both_ways }
  } else if hyphen is " - " | "\t-  " {
    expect given == outcome("{before}({feet}) - {inches}{after}") and not given.starts_with("[")
  } else if hyphen == "-" and inches == `4/4"` {
    expect given.starts_with("[4/4] a fraction after feet has to be less than 1")
  } else {
    // Here the advice to space the hyphen is safe, as the case above shows.
    expect given.starts_with("[-] this hyphen is ambiguous: put a space on each side to subtract")
  }
}

test "only the final length is rounded" {
  expect outcome(`1" / 3`) == `5/16"`
  expect outcome(`1" / 3 * 300`) == `8' 4"`
  expect outcome(`1/64" + 1/64" + 1/64" + 1/64"`) == `1/16"`
  expect outcome(`8' / 7"`) == "13-5/7"
  expect outcome("0.1 + 0.2") == "3/10"
}

test "rounding carries, sends a tie away from zero, and leaves no sign on zero" {
  expect outcome(`7' 11-63/64"`) == `8' 0"`
  expect outcome(`1/32"`) == `1/16"`
  expect outcome(`-1/32"`) == `-1/16"`
  expect outcome(`-1/64"`) == `0"`
  expect outcome(`1/32"`, per_inch: 32) == `1/32"`
}

test "meaningless arithmetic is refused at its operator" {
  expect outcome(`2 * 8' + 3`) == "[+] can't add a number to a length"
  expect outcome(`8' / (1' - 12")`) == "[/] can't divide by zero"
}

test "a pitch is written as its rise in 12" {
  expect outcome("6:12") == "6:12"
  expect outcome(each("4-1/2:12", "4 1/2:12", "(4.5:12)")) == "4-1/2:12"
  expect outcome("6:10") == "[6:10] a pitch is inches of rise in 12, written like 6:12"
  expect outcome("6:12-1/2").starts_with("[6:12-1/2] a pitch is inches of rise in 12")
  expect outcome("6: 12").starts_with("[6:] a pitch is inches of rise in 12")
  expect outcome(each("6 : 12", `6":12"`)).starts_with("[:] a pitch is written with no spaces")
}

test "a pitch takes no part in arithmetic" {
  expect outcome("8' + 6:12") == "[+] can't add a pitch to a length"
  expect outcome("6:12 - 4:12") == "[-] can't subtract a pitch from a pitch"
  expect outcome("6:12 * 10'") == "[*] can't multiply a pitch by a length"
  expect outcome("6:12 / 2") == "[/] can't divide a pitch by a number"
  expect outcome("-6:12") == "[-] a pitch can't be negative"
}

test "a pitch and a run give the rise" {
  expect outcome("rise(6:12, 10')") == `5' 0"`
  expect outcome(`rise (4-1/2:12,(24' 0" - 1-1/2") / 2) + 4"`) == `4' 9-3/4"`
  expect outcome("2 * rise(6:12, rise(6:12, 10'))") == `5' 0"`
  expect outcome(each("rise(0:12, 10')", "rise(6:12, 0')")) == `0"`
}

test "a bad argument is pointed to" {
  expect outcome("rise(6/12, 10')") == "[6/12] expected a pitch like 6:12, but this is a number"
  expect outcome("rise(10', 6:12)") == "[10'] expected a pitch like 6:12, but this is a length"
  expect outcome("rise(6:12, (5) * 2)") == "[(5) * 2] expected a run like 10', but this is a number"
  expect outcome("rise(6:12, 1' - 2')") == "[1' - 2'] a run can't be negative"
}

test "a malformed call is refused" {
  usage = "rise takes a pitch and a run, as in rise(6:12, 10')"
  expect outcome("rise 6:12") == "[rise] rise hasn't been set, and the function {usage}"
  expect outcome("rise(6:12)") == "[)] {usage}"
  expect outcome(`rise(6:12, 1,000")`) == "[,] {usage}"
  expect outcome("rise(6:12, )") == "[)] expected a value here"
  expect outcome("rise(6:12, 1'") == "[rise(] this parenthesis is never closed"
  expect outcome(each("1,000", "rise((6:12, 1'))")).starts_with("[,] a comma only goes between")
  expect outcome("8ft").starts_with("[ft] expected +, -, * or / before this name")
}

test "an error points to the same spot later in a line" {
  line = each(
    "6:10",
    "rise 6:12",
    "8ft",
    `8'-14"`,
    `8' - 3"`,
    "8' 3",
    `8.5' 3"`,
    `8' 31/2"`,
    "3-5/4",
    "1/0",
    "1/2.5",
    "3-1",
    "7.5/2",
    "8'/0",
    "8'/3/4",
    "8'/2-1/2",
    "3½",
    "rise(6:12 * 2, 1')",
    "rise(2 * 3, 1')",
  )
  expect outcome(line).starts_with("[")
  expect outcome("8’ + {line}") == outcome(line)
}

test "a pitch and a run give the sloping length" {
  expect outcome("slope(6:12, 10')") == `11' 2-3/16"`
  expect outcome("slope(12:12, 1')", per_inch: 64) == `1' 4-31/32"`
  expect outcome("slope(5:12, 12')") == `13' 0"`
  expect outcome("slope(0:12, 12')") == `12' 0"`
  expect outcome("slope(6:12, 0')") == `0"`
  expect outcome("slope(6:12, 10') * 1000000000000000000000000")
    == `11180339887498948482045868' 4-1/8"`
}

test "roots that cancel leave an exact answer, even on a tie" {
  expect outcome(`slope(6:12, slope(6:12, 1/40"))`) == `1/16"`
  expect outcome(`slope(6:12, 2') - slope(24:12, 1') + 1/32"`) == `1/16"`
  expect outcome("(slope(6:12, 3') + 3') / (slope(6:12, 2') + 2')") == "1-1/2"
  expect outcome("1' / (slope(6:12, 2') - slope(24:12, 1'))") == "[/] can't divide by zero"
  expect outcome("rise(1:12, slope(4:12, 1') - slope(6:12, 1'))")
    .ends_with("a run can't be negative")
}

test "a sum of roots stays below the bar through a product or a sum" {
  share = "1' / (slope(6:12, 1') + 1')"
  expect outcome("10' * ({share})") == `4' 8-11/16"`
  expect outcome("({share}) * 10'") == `4' 8-11/16"`
  expect outcome("10' * ({share} + {share})") == `9' 5-5/16"`
}

test "roots that come nearer to a tie than the first estimate can see round to their own side" {
  sum = `slope(8:12, 4') + slope(4:12, 6') + 0.916515748535067342119015"`
  expect outcome(sum, per_inch: 1) == `11' 3"`

  quotient = "(slope(12:12, 14') + slope(7:12, 7')) / ((slope(6:12, 10') + 1') / 1')"
  expect outcome("{quotient} + 1.010209936877058615207036\"", per_inch: 1) == `2' 4"`
}

test "a plain number with a root in it is marked as an estimate" {
  expect outcome("slope(6:12, 1') / 1'") == "about 1.118034"
  expect outcome("1 - slope(1:12, 1') / 1'") == "about -0.003466"
}

test "every spacing of 3-1/2 has its one meaning, or is refused" {
  hyphen = each("-", " -", "- ", " - ")
  slash = each("/", " /", "/ ", " / ")
  line = "3{hyphen}1{slash}2"
  match (hyphen, slash) {
    ("-", "/") => expect outcome(line) == "3-1/2"
    (" - ", "/" | " / ") => expect outcome(line) == "2-1/2"
    (" - ", _) => expect outcome(line).starts_with("[/] this slash is ambiguous")
    else => expect outcome(line).starts_with("[-] this hyphen is ambiguous")
  }
}

test "a tolerance is refused at its plus sign" {
  line = each(`8' +- 1/8"`, `8' +-1/8"`, `8'+-1/8"`, "3+-2", "3 +-(2)", "+-2", "3 +-")
  expect outcome(line)
    == `[+] +- reads as a tolerance: leave it out, or add a negative value as in 8' + -1/8"`
}

test "a minus sign that doesn't touch a plus sign still negates" {
  expect outcome(each(`8' + -1/8"`, `8'+ -1/8"`, `8'+(-1/8")`)) == `7' 11-7/8"`
  expect outcome(each("(- 3)", "3*-1", "-3 # +- 1/8")) == "-3"
}

const pieces: List<Text> = [
  "0", "3", "1/2", ".", "'", "\"", "”", ":12", ":", " ", "-", "/", " - ", " / ", "+", "*", "(", ")",
  ",", "slope(6:12,", "rise", "#", "n", "=",
]

test "any jumble gets an answer, or an error that points into it" (choices: List<u8>) {
  var line = ""
  for choice in choices {
    line += pieces[choice % pieces.size]
    _ = answer_alone(line, 16) catch problem {
      expect problem.span.start <= problem.span.end <= line.size
      expect problem.underline(line).ends_with("^")
    }
  }
}
