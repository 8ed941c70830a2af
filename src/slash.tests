// Tests where a slash divides, where it's a fraction bar and where it's refused.
import random
import server/scenarios
import ./helpers { outcome, outcome_with_names, outcomes }
import ./main { expect_sheet }

test "a fraction bar isn't division" {
  expect outcome(each("12' / 3/4", "12'/(3/4)", "(12') / 3/4")) == `16' 0"`
  expect outcome(each("12' / 3 / 4", "12'/3 / 4", "(12'/3)/4")) == `1' 0"`
  expect outcome("7' / 3-1/2") == `2' 0"`
  expect outcome(`1 / 2"`) == "[/] can't divide a number by a length"
}

test "a slash after a length divides the whole of it, by the whole of what follows" {
  expect outcome("8'/2") == `4' 0"`
  expect outcome(each(`8' 3"/2`, `8'-3"/2`)) == `4' 1-1/2"`
  expect outcome("8’-3 1/2”/2") == `4' 1-3/4"`
  expect outcome(`3/16"/2`, per_inch: 32) == `3/32"`
  expect outcome(each("10' /2.5", "10' / 2-1/2", "10'/2 1/2")) == `4' 0"`
  expect outcome("10'/ 4") == `2' 6"`
  expect outcome("10'/-2") == `-5' 0"`
  expect outcome(`12'/1' 4"`) == "9"
}

test "a slash after a name or a ), or before a name, a function or a (, divides" {
  slash = each("/", " /", "/ ", " / ", "\t /", "/ \t")
  (line, answer) = each(
    ("wall/2", `4' 0"`),
    ("wall/-2", `-4' 0"`),
    (`wall/16"`, "6"),
    ("wall/n/2", `2' 0"`),
    ("wall/n*3", `12' 0"`),
    ("1' + wall/n", `5' 0"`),
    ("(wall - plate)/2", `3' 10-1/2"`),
    ("1/n", "1/2"),
    ("2/(n + 1)", "2/3"),
    ("wall*2/slope(9:12, 8')", "1-3/5"),
  )
  expect outcome_with_names(line.replace("/", slash)) == answer
}

test "a name's last digit is no numerator, and a fraction after a slash is whole" {
  expect outcomes(["a1 = 6", "a1/2", "a1 / 2/3", "1/2/a1"]) == ["a1 = 6", "3", "9", "1/12"]
}

test "a roof's span is halved without blanks around the slashes" with scenarios {
  expect_sheet([
    (`span = 28'-6"`, :prints(`span = 28' 6"`)),
    (`ridge = 1-1/2"`, :prints(`ridge = 1-1/2"`)),
    ("run = (span - ridge)/2", :prints(`run = 14' 2-1/4"`)),
    ("span/2 - ridge/2", :prints(`14' 2-1/4"`)),
    ("Rise(8:12, span/2)", :prints(`9' 6"`)),
    ("slope(5:12, span)/2", :prints(`15' 5-1/4"`)),
  ])
}

test "a wall is divided into bays without blanks around the slashes" with scenarios {
  expect_sheet([
    ("wall = 24'", :prints(`wall = 24' 0"`)),
    ("bays = 3", :prints("bays = 3")),
    (`wall/16"`, :prints("18")),
    ("wall/bays/2", :prints(`4' 0"`)),
    ("wall/bays*2", :prints(`16' 0"`)),
    ("1' + wall/bays", :prints(`9' 0"`)),
    ("1/bays", :prints("1/3")),
    ("3/(bays + 1)", :prints("3/4")),
    ("wall*2/slope(9:12, 8')", :prints("4-4/5")),
  ])
}

test "dividing without blanks keeps a riser or a root exact" with scenarios {
  expect_sheet([
    (`floor = 8' 11"`, :prints(`floor = 8' 11"`)),
    ("risers = 14", :prints("risers = 14")),
    ("riser=floor/risers", :prints(`riser = 7-5/8"`)),
    ("risers*riser", :prints(`8' 11"`)),
    ("factor = slope(6:12, 1')/1'", :prints("factor = about 1.118034")),
    ("1/factor/factor", :prints("4/5")),
  ])
}

test "a slash between plain numbers needs its blanks" {
  expect outcome(each("7.5/2", "3 /4", "3/ 4", "8'/3/ 4", "8' / 1/2/3", "6:12 /2"))
    == "[/] this slash is ambiguous: between plain numbers, put a space on each side to divide, or write a fraction like 3/4"
  expect outcome("1/2.5")
    == "[1/2.5] a fraction takes whole numbers: to divide plain numbers, put a space on each side of the /"
  expect outcome("6:12/2").starts_with("[6:12/2] a pitch is inches of rise in 12")
  expect outcome(each("7.5 / 2", "(7.5)/2", "7.5/(2)")) == "3-3/4"
}

test "a slash or a hyphen that lacks the blanks it needs is pointed to" with scenarios {
  expect_sheet([
    ("wall = 8'", :prints(`wall = 8' 0"`)),
    ("7.5/2", :error_at_column(4)),
    ("3 /4", :error_at_column(3)),
    ("3/ 4", :error_at_column(2)),
    ("6:12/2", :error_at_column(1)),
    ("wall-2", :error_at_column(5)),
    ("7.5 / 2", :prints("3-3/4")),
    ("(7.5)/2", :prints("3-3/4")),
  ])
}

test "a division without blanks is refused as one with them is" {
  expect outcome_with_names("wall/0") == "[/] can't divide by zero"
  expect outcome_with_names("2/wall") == "[/] can't divide a number by a length"
  expect outcome_with_names("wall/6:12") == "[/] can't divide a length by a pitch"
  expect outcome_with_names("6:12/n") == "[/] can't divide a pitch by a number"
  expect outcome_with_names(each("wall/", "wall/# 2")) == "[] expected a value, but the line ends"
  expect outcome_with_names(each("/wall", "wall//n", "(/n)", "a =/n"))
    == "[/] expected a value here"
  expect outcome_with_names("wall//2").starts_with("[/] this slash is ambiguous")
  expect outcome_with_names("rise/2").starts_with("[rise] rise hasn't been set")
  expect outcome_with_names(each("wall / - 2", "wall/- 2", "wall /-\t2", "wall/ - 2", "wall/-"))
    == "[-] there's nothing to subtract from: a minus sign touches its value, as in -3"
}

test "a slash that can't divide is pointed to" with scenarios {
  expect_sheet([
    ("span = 24'", :prints(`span = 24' 0"`)),
    ("run = span/2", :prints(`run = 12' 0"`)),
    ("run = span/0", :error_at_column(11)),
    ("run", :error_at_column(1)),
    ("2/span", :error_at_column(2)),
    ("span/6:12", :error_at_column(5)),
    ("span/", :error_at_column(6)),
    ("/span", :error_at_column(1)),
    ("span//2", :error_at_column(6)),
    ("span/4", :prints(`6' 0"`)),
  ])
}

const bar_both_ways = "[/] this slash is ambiguous: write 12' / 3/4 to divide by a fraction, or 12' / 3 / 4 to divide twice"

const hyphen_both_ways = `[-] this hyphen is ambiguous: write 12' / 2-3/4" to divide by a mixed number, or 12' / 2 - 3/4" to subtract`

test "a slash needs both blanks just where its divisor starts with a bar or a mixed number's hyphen" {
  (divisor, refusal) = each(
    ("3/4", bar_both_ways),
    (`2/16"`, bar_both_ways),
    (`2/1'-4"`, bar_both_ways),
    ("2-1/2", hyphen_both_ways),
    ("12-3/4”", hyphen_both_ways),
    ("2-1/2'", hyphen_both_ways),
    ("2.5", ""),
    ("(3/4)", ""),
    (`2 3/4"`, ""),
    (`1'-1/2"`, ""),
    (`1' 4-1/2"`, ""),
    ("2/(2)", ""),
    ("2*3/4", ""),
    ("2 / -3/4", ""),
  )
  left = each("12'", "(12')")
  signs = each("", "-", "--", "-- -")
  spaced = outcome("{left}{each(" / ", "\t/  ")}{signs}{divisor}")
  tight = outcome("{left}{each("/", " /", "/ ", "/\t ")}{signs}{divisor}")
  expect not spaced.starts_with("[")
  expect tight == if refusal.is_empty() { spaced[..] } else { refusal }
}

test "an ambiguous divisor is pointed to even if it's malformed, unless it's a pitch" {
  expect outcome(each("8'/1/2/3", `8'/2/3'-4"`, `8'/2/1.5"`, "8'/2/0")) == bar_both_ways
  expect outcome(`8'/2-5/4"`) == hyphen_both_ways
  expect outcome(each("8'/4-1/2:12", "8'/1/2:12")) == "[/] can't divide a length by a pitch"
}

test "both spellings that are advised for a mixed divisor get their answers" {
  expect outcome(`12' / 2-3/4"`) == "52-4/11"
  expect outcome(`12' / 2 - 3/4"`) == `5' 11-1/4"`
}

test "a divisor that reads two ways is refused at its bar" with scenarios {
  expect_sheet([
    ("span = 24'", :prints(`span = 24' 0"`)),
    ("span/2/2", :error_at_column(7)),
    (`span/2/16"`, :error_at_column(7)),
    (`span/2/1'-4"`, :error_at_column(7)),
    ("12'/3/4", :error_at_column(6)),
    ("span /2/2", :error_at_column(8)),
    ("span/ 2/2", :error_at_column(8)),
    ("span/-2/2", :error_at_column(8)),
    ("(span)/2/2", :error_at_column(9)),
    ("span/2 / 2", :prints(`6' 0"`)),
    (`span/2 / 16"`, :prints("9")),
  ])
}

test "a divisor that reads two ways is refused at its hyphen" with scenarios {
  expect_sheet([
    ("span = 24'", :prints(`span = 24' 0"`)),
    (`span/2-3/4"`, :error_at_column(7)),
    ("span/2-1/2", :error_at_column(7)),
    ("span/ -2-1/2", :error_at_column(9)),
    (`8'/1-1/2"`, :error_at_column(5)),
    (`run = span/2 - 3/4"`, :prints(`run = 11' 11-1/4"`)),
    (`run = span/2-3/4"`, :error_at_column(13)),
    ("run", :error_at_column(1)),
  ])
}

test "a divisor that reads one way gets its answer" with scenarios {
  expect_sheet([
    ("span = 24'", :prints(`span = 24' 0"`)),
    ("n = 2", :prints("n = 2")),
    ("12' / 3/4", :prints(`16' 0"`)),
    (`span / 2-3/4"`, :prints("104-8/11")),
    ("span/(3/4)", :prints(`32' 0"`)),
    (`span/2 3/4"`, :prints("104-8/11")),
    (`span/1'-4 1/2"`, :prints("17-5/11")),
    (`span/1' 4-1/2"`, :prints("17-5/11")),
    ("span/n/2", :prints(`6' 0"`)),
    ("span/2/n", :prints(`6' 0"`)),
    (`3/4"/2`, :prints(`3/8"`)),
    ("12' / 3/n", :prints(`2' 0"`)),
  ])
}

// These are joined with nothing between them, so they make fractions, dimensions and longer names.
const scraps: List<Text> = [
  "n",
  "2",
  "1/2",
  ".5",
  "8'",
  `3"`,
  ":12",
  " ",
  "-",
  " - ",
  "*",
  "/",
  "(",
  ")",
  "rise(6:12,",
]

fn may_leave_out_blanks(before: Str, after: Str) -> Bool {
  left = before.trim_end()
  ["'", "\"", ")"].any(end => left.ends_with(end))
    or left.trim_chars(ascii_set("0123456789")).ends_with("n")
    or ["n", "rise", "("].any(start => after.trim_start().starts_with(start))
}

// Whether a divisor starts like 1/2 or 2-1/2, past any minus signs.
fn needs_blanks(divisor: Str) -> Bool {
  var shape = divisor.trim_chars(ascii_set(" -")).bytes.map(c => if c.is_digit() { '9' } else { c })
  shape.dedup()
  shape.starts_with("9/9") or shape.starts_with("9-9/9")
}

// Returns none if the line is refused.
fn answer_with_n(line: Str) -> Text? {
  given = outcomes(["n = 7", "n2 = 5'", line], 1000)[2]
  if given.starts_with("[") { none } else { given }
}

fn expect_blanks_change_nothing(before: Str, after: Str) {
  if not may_leave_out_blanks(before, after) { return }
  line = "{before}/{after}"
  is_spaced = before.ends_with(" ") and after.starts_with(" ")
  expected = if needs_blanks(after) and not is_spaced {
    none
  } else {
    answer_with_n("{before} / {after}")
  }

  expect (line, answer_with_n(line)) == (line, expected)
}

test "blanks around a slash change no answer, with any two scraps on each side" {
  few = scraps + [""]
  sides = few.flat_map(first => few.map(second => first + second))
  for before in sides {
    for after in sides { expect_blanks_change_nothing(before, after) }
  }
}

test "blanks around a slash change no answer on a long generated line" (seed: u64) {
  var rng = random.new(seed), line = "n"
  for _ in 0..100 {
    at = rng.below(line.size + 1)
    added = List.filled_by(1 + rng.below(3), _ => scraps[rng.below(scraps.size)]).join("")
    expect_blanks_change_nothing(line[..at], added + line[at..])
    expect_blanks_change_nothing(line[..at] + added, line[at..])

    // The line only grows in ways that leave it an answer.
    longer = line[..at] + added + line[at..]
    if answer_with_n(longer) is not none { line = longer }
  }
}

// Someone who leaves the blanks out around one operator may have done so around the next.
test "an answer never depends on whether a tight slash's divisor stops at its first digits" {
  start = each("n/", "8' /", "(1)/ ", "1 + n/2 * n/") + each("", "-", "--", "-- ") + each("2", "16")
  few = scraps + [""]
  for sign in ["/", "-"] {
    for rest in few.flat_map(first => few.map(second => first + second)) {
      line = start + sign + rest
      answer = answer_with_n(line) else continue
      expect (line, some(answer)) == (line, answer_with_n("{start} {sign} {rest}"))
    }
  }
}
