// Returns each token with a | after it, or where the line was refused and why.
fn outcome(line: Str) -> Text {
  tokens = tokenize(line) catch problem { return "{problem.span.start}: {problem.message}" }
  tokens.map(token => "{line[token.span.start..token.span.end]}|").join("")
}

test "a literal is one token, however many parts it has" {
  expect outcome(`8' 3-1/2" / 3/4`) == `8' 3-1/2"|/|3/4|`
  expect outcome(`(3 1/2"+1')*2`) == `(|3 1/2"|+|1'|)|*|2|`
}

test "spaces on both sides make an operator" {
  expect outcome("3 - 1/2") == "3|-|1/2|"
  expect outcome("3\t/\t4") == "3|/|4|"
  expect tokenize("3 - -1")[1].symbol == :operator(:subtract)
  expect tokenize("3 - -1")[2].symbol == :minus_sign
}

test "a slash beside a name, a length or a parenthesis is a token, and a fraction bar isn't" {
  expect outcome("3/4'/12") == "3/4'|/|12|"
  expect outcome("(1)/ 2") == "(|1|)|/|2|"
  expect outcome("n2/3 1/2/n") == "n2|/|3 1/2|/|n|"
}

test "any other hyphen or slash after a value is ambiguous" {
  expect outcome(each("3-1", "3- 1/2", "3-(1)")).starts_with("1: this hyphen is ambiguous")
  expect outcome(each("3 -1/2", `3"-1"`)).starts_with("2: this hyphen is ambiguous")
  expect outcome(each("1/2-1/4", "1.5-1/2", "(1)-2", `8' -3"`))
    .starts_with("3: this hyphen is ambiguous")
  expect outcome(each("1/2/3", "1.5/2", "12 /3", "123/ 4", "123/-4", "123/-n", "123/.5"))
    .starts_with("3: this slash is ambiguous")
}

test "a comment is skipped" {
  expect outcome("8' # the 2x4-s") == "8'|"
  expect outcome(each("", " \t", "# note")) == ""
}

test "a stray character is named" {
  expect outcome("2 ^ 3") == "2: unexpected character ^"
  expect outcome("3½") == "1: unexpected character U+00BD"
  expect outcome(each("3 '", "3''"))
    .starts_with("2: a foot or inch mark goes right after its number")
}
