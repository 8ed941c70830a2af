// Tests where a hyphen joins a mixed number or a dimension, where it subtracts or negates, and
// where it's refused.
import server/scenarios { CommandResult, run_command, write_file }
import ./helpers { outcome, outcome_with_names }
import ./main { expect_sheet, with_tool }

test "a mixed number's hyphen isn't subtraction" {
  expect outcome(`3-1/2"`) == `3-1/2"`
  expect outcome(`3" - 1/2"`) == `2-1/2"`
  expect outcome(`10' - 8' 3-1/2"`) == `1' 8-1/2"`
  expect outcome(`2 * 3-1/2"`) == `7"`
  expect outcome(`-8' 3-1/2" + 8'`) == `-3-1/2"`
  expect outcome(`3 - 1/2"`) == "[-] can't subtract a length from a number"
}

test "every spacing of 3-1/2 has its one meaning, or is refused" {
  hyphen = each("-", " -", "- ", " - ")
  slash = each("/", " /", "/ ", " / ")
  line = "3{hyphen}1{slash}2"
  match (hyphen, slash) {
    ("-", "/") => expect outcome(line) == "3-1/2"
    (" - ", "/" | " / ") => expect outcome(line) == "2-1/2"
    (" - ", _) => expect outcome(line).starts_with("[/] this slash is ambiguous")
    else => expect outcome(line).starts_with("[-] this hyphen is ambiguous")
  }
}

test "a dimension from a drawing is one length" {
  expect outcome(`8'-3"`) == `8' 3"`
  expect outcome(each(`8'-3 1/2"`, `8'-3-1/2"`, `8'-3.5"`)) == `8' 3-1/2"`
  expect outcome(`8'-0"`) == `8' 0"`
  expect outcome(`8'-1/2"`) == `8' 0-1/2"`
  expect outcome("8’-11 15/16”") == `8' 11-15/16"`
  expect outcome(`-8'-3"`) == `-8' 3"`
  expect outcome(`24'-4 1/2" + 12'-6"`, per_inch: 32) == `36' 10-1/2"`
  expect outcome(`2 * 8'-3"`, per_inch: 32) == `16' 6"`
  expect outcome(`8'-0" - 3"`, per_inch: 32) == `7' 9"`
  expect outcome(`12'-6" / 3/4`, per_inch: 32) == `16' 8"`
  expect outcome(`slope(5:12, 12'-6")`, per_inch: 32) == `13' 6-1/2"`
  expect outcome(`8'-3" / 32`, per_inch: 32) == `3-3/32"`
  expect outcome(each(`8' 0"-3"`, `8'-0"-3"`)).starts_with("[-] this hyphen is ambiguous")
}

const both_ways =
  `[-] this hyphen is ambiguous: write 8'-3" for one length, or 8' 0" - 3" to subtract`

test "a dimension with blanks around its hyphen is refused, whatever else is on the line" {
  line = each(
    `8' - 3"`,
    `24' - 4 1/2" + 12'-6"`,
    `2 * 8' - 3"`,
    `8' - 3" * 2`,
    `8' - 3"/2`,
    "8'  -\t11-7/8\"",
    `8' - 0"`,
    `8' - 1/2"`,
    `-8' - 3"`,
    `9' - 8' - 3"`,
    `slope(6:12, 8' - 3")`,
    `8' -3"`,
    `8'- 3"`,
  )
  expect outcome(line) == both_ways
}

test "a spaced hyphen that couldn't make a dimension subtracts" {
  expect outcome(each(`8' 0" - 3"`, `8' - (3")`, `(8') - 3"`, `8' - 0' 3"`)) == `7' 9"`
  expect outcome(`8' - 12"`) == `7' 0"`
  expect outcome(`8' - 14"`) == `6' 10"`
  expect outcome(each(`8' - 1' 3"`, `8' - 1'-3"`)) == `6' 9"`
  expect outcome(`8.5' - 3"`) == `8' 3"`
  expect outcome(`8' - 3 * 1-1/2"`) == `7' 7-1/2"`
  expect outcome(`8' - 5/4"`) == `7' 10-3/4"`
  expect outcome(`slope(6:12, 10') - 3"`) == `10' 11-3/16"`
  expect outcome(`8'-3" # +- 1/8", drawn as 8' - 3"`) == `8' 3"`
}

test "a malformed number after a spaced hyphen gets its own error" {
  expect outcome(`8' - 1/0"`) == "[1/0] a fraction can't have 0 below the bar"
  expect outcome(`8' - 3-5/4"`) == "[5/4] the fraction in a mixed number has to be less than 1"
}

test "every spacing of a hyphen after feet gives the dimension, a plain subtraction or an error" {
  (feet, is_whole) = each(("8'", true), ("0’", true), ("16/2′", true), ("8.5'", false))
  (inches, can_join) = each(
    (`0"`, true),
    ("3 1/2”", true),
    (`11-63/64"`, true),
    (`.5"`, true),
    (`3/4"`, true),
    (`4/4"`, false),
    (`12"`, false),
    (`1' 3"`, false),
    (`3 * 1"`, false),
  )
  hyphen = each("-", " -", "- ", " - ", "\t-  ")
  (before, after) = each(("", ""), ("2 * -", " / 3"), ("rise(6:12, 9' + ", ")"))
  given = outcome("{before}{feet}{hyphen}{inches}{after}")
  if is_whole and can_join {
    joined = outcome("{before}{feet} {inches}{after}")
    expect given == if hyphen == "-" { joined } else { both_ways }
  } else if hyphen is " - " | "\t-  " {
    expect given == outcome("{before}({feet}) - {inches}{after}") and not given.starts_with("[")
  } else if hyphen == "-" and inches == `4/4"` {
    expect given.starts_with("[4/4] a fraction after feet has to be less than 1")
  } else {
    // Here the advice to space the hyphen is safe, as the case above shows.
    expect given.starts_with("[-] this hyphen is ambiguous: put a space on each side to subtract")
  }
}

test "two walls that are copied from a drawing are added up or refused" with scenarios {
  with_tool(() => {
    write_file(
      "walls",
      """
        24' - 4 1/2" + 12' - 6"
        24'-4 1/2" + 12'-6"

        """,
    )
    expect run_command("walls") == CommandResult {
      exit_code: 1,
      stdout: "36' 10-1/2\"\n",
      stderr: """
        walls:1:5: this hyphen is ambiguous: write 8'-3" for one length, or 8' 0" - 3" to subtract
          24' - 4 1/2" + 12' - 6"
              ^

        """,
    }
  })
}

test "a miscopied dimension or a tolerance is pointed to" with scenarios {
  expect_sheet([
    (`8'-12"`, :error_at_column(3)),
    (`8' 31/2"`, :error_at_column(4)),
    (`8' +- 1/8"`, :error_at_column(4)),
  ])
}

test "a tolerance is refused at its plus sign" {
  line = each(`8' +- 1/8"`, `8' +-1/8"`, `8'+-1/8"`, "3+-2", "3 +-(2)", "+-2", "3 +-")
  expect outcome(line)
    == `[+] +- reads as a tolerance: leave it out, or add a negative value as in 8' + -1/8"`
}

test "a minus sign that doesn't touch a plus sign negates" {
  expect outcome(each(`8' + -1/8"`, `8'+ -1/8"`, `8'+(-1/8")`)) == `7' 11-7/8"`
  expect outcome(each("(- 3)", "3*-1", "-3 # +- 1/8")) == "-3"
}

test "a hyphen that touches a name is ambiguous" {
  expect outcome_with_names(
    each("wall-2", `wall-3"`, "n-1/2", "n -2", "n- 2", "8'-plate", "3-n", "unset-2")
  ).starts_with("[-] this hyphen is ambiguous")
}
