// Tests where a line's error points, whichever rule the line breaks.
import server/scenarios
import ./helpers { answer_alone, outcome }
import ./main { expect_sheet }

test "meaningless arithmetic is refused at its operator" {
  expect outcome(`2 * 8' + 3`) == "[+] can't add a number to a length"
  expect outcome(`8' / (1' - 12")`) == "[/] can't divide by zero"
}

test "an error points to the same spot later in a line" {
  line = each(
    "6:10",
    "rise 6:12",
    "8ft",
    `8'-14"`,
    `8' - 3"`,
    "8' 3",
    `8.5' 3"`,
    `8' 31/2"`,
    "3-5/4",
    "1/0",
    "1/2.5",
    "3-1",
    "7.5/2",
    "8'/0",
    "8'/3/4",
    "8'/2-1/2",
    "3½",
    "rise(6:12 * 2, 1')",
    "rise(2 * 3, 1')",
  )
  expect outcome(line).starts_with("[")
  expect outcome("8’ + {line}") == outcome(line)
}

test "a line's spelling is checked before its names, and its names before its arithmetic"
    with scenarios {
  expect_sheet([
    ("8' + 3 + wall", :error_at_column(10)),
    ("span = 24'", :prints(`span = 24' 0"`)),
    ("span/2/0", :error_at_column(7)),
    ("span/4-1/2:12", :error_at_column(5)),
    ("span/- 2", :error_at_column(6)),
    ("1/-(2)", :error_at_column(2)),
    ("1 / -(2)", :prints("-1/2")),
  ])
}

const pieces: List<Text> = [
  "0", "3", "1/2", ".", "'", "\"", "”", ":12", ":", " ", "-", "/", " - ", " / ", "+", "*", "(", ")",
  ",", "slope(6:12,", "rise", "#", "n", "=",
]

test "any jumble gets an answer, or an error that points into it" (choices: List<u8>) {
  var line = ""
  for choice in choices {
    line += pieces[choice % pieces.size]
    _ = answer_alone(line, 16) catch problem {
      expect problem.span.start <= problem.span.end <= line.size
      expect problem.underline(line).ends_with("^")
    }
  }
}
