// Tests that a comment is skipped, and can't hide a lumber grade or a line break.
import server/scenarios
import ./helpers { outcome, outcome_with_names }
import ./main { expect_sheet }

test "a comment may hold tabs, control characters and characters outside ASCII" {
  expect outcome("8' # a\t2×4 … \u{1b}\u{fffd}\u{2027}") == `8' 0"`
}

const grade_or_comment =
  "[#] this # is ambiguous: to start a comment, put a space after it, as in 8' # #2 fir"

test "a comment changes nothing, unless it starts with a digit after more than blanks" {
  gap = each("", " ", " \t")
  before =
    gap + each("", "a =") + each("", "16", "8’", "wall", "(n)", "6:12", "8' +", "-(", "unset") + gap
  rest = each("", " + 1'", " #2")
  for first in "0123456789 \t#./:-a½²".chars {
    is_grade = first.is_digit() and not before.is_blank()
    expected = if is_grade { "{grade_or_comment}" } else { outcome_with_names(before) }
    expect outcome_with_names("{before}#{first}{rest}") == expected
  }
}

test "an earlier slip in spelling is pointed to ahead of a grade" {
  expect outcome_with_names(each("wall-2 #2", "a = wall/2-1/2 #2"))
    .starts_with("[-] this hyphen is ambiguous")
}

test "a lumber grade isn't taken for a comment" with scenarios {
  expect_sheet([
    ("3 * 8' #2 + 2 * 10' #1", :error_at_column(8)),
    ("16 #4 * 20'", :error_at_column(4)),
    ("#2 rafters", :nothing),
    ("  #4 bar", :nothing),
    ("8' # #2 fir", :prints(`8' 0"`)),
    ("stud = 8' #fir, #2", :prints(`stud = 8' 0"`)),
    ("stud = 9'#2", :error_at_column(10)),
    ("stud", :error_at_column(1)),
    ("3 * 8' + 2 * 10' # 2 grades", :prints(`44' 0"`)),
  ])
}

test "a line break inside a line is pointed to, in a comment or out of one" {
  line_break = each("\r", "\u{b}", "\u{c}", "\u{85}", "\u{2028}", "\u{2029}")
  before = each("", "8’", "# Wall A", "8’ # a 2×4")
  expect outcome("{before}{line_break}9'")
    == "[{line_break}] unexpected line break: a line has to end with LF or CR LF"
}
