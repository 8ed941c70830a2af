// Returns the text of each step in order, or where the line was refused and why.
fn postfix(line: Str) -> Text {
  steps = parse(lexer.tokenize(line), Names()) catch problem {
    return "{problem.span.start}: {problem.message}"
  }

  steps.map(step => line[step.span.start..step.span.end]).join(" ")
}

test postfix {
  "1 + 2 * 3"       => "1 2 3 * +"
  "1 * 2 + 3"       => "1 2 * 3 +"
  "1 - 2 - 3"       => "1 2 - 3 -"
  "1 / 2 * 3/4"     => "1 2 / 3/4 *"
  "1 * (2 + 3) / 4" => "1 2 3 + * 4 /"
  "-1 + 2"          => "1 - 2 +"
  "2 * -(1 + 3)"    => "2 1 3 + - *"
  "1 +"             => "3: expected a value, but the line ends"
  "1 + * 2"         => "4: expected a value here"
  "()"              => "1: expected a value here"
  "- 3"             => "0: there's nothing to subtract from: a minus sign touches its value, as in -3"
  "2 (3)"           => "2: expected +, -, * or / before this"
  `3" 8'`           => "3: expected +, -, * or / before this"
  "((1) + 2"        => "0: this parenthesis is never closed"
  "1 + 2)"          => "5: this parenthesis was never opened"
}

test "parentheses can nest deeply" {
  expect postfix("(".repeat(10_000) + "1" + ")".repeat(10_000)) == "1"
}
