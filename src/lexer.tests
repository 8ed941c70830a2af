// Returns each token with a | after it, or where the line was refused and why.
fn token_texts(line: Str) -> Text {
  tokens = tokenize(line) catch problem { return "{problem.span.start}: {problem.message}" }
  tokens.map(token => "{line[token.span.start..token.span.end]}|").join("")
}

test "a literal is one token, however many parts it has" {
  expect token_texts(`8' 3-1/2" / 3/4`) == `8' 3-1/2"|/|3/4|`
  expect token_texts(`(3 1/2"+1')*2`) == `(|3 1/2"|+|1'|)|*|2|`
}

test "spaces on both sides make an operator" {
  expect token_texts("3 - 1/2") == "3|-|1/2|"
  expect token_texts("3\t/\t4") == "3|/|4|"
  expect tokenize("3 - -1")[1].symbol == :operator(:subtract)
  expect tokenize("3 - -1")[2].symbol == :minus_sign
}

test "a slash beside a name, a length or a parenthesis is a token, and a fraction bar isn't" {
  expect token_texts("3/4'/12") == "3/4'|/|12|"
  expect token_texts("(1)/ 2") == "(|1|)|/|2|"
  expect token_texts("n2/3 1/2/n") == "n2|/|3 1/2|/|n|"
}

test "a hyphen after a value, or a slash between plain numbers, is ambiguous without its blanks" {
  expect token_texts(each("3-1", "3- 1/2", "3-(1)")).starts_with("1: this hyphen is ambiguous")
  expect token_texts(each("3 -1/2", `3"-1"`)).starts_with("2: this hyphen is ambiguous")
  expect token_texts(each("1/2-1/4", "1.5-1/2", "(1)-2", `8' -3"`))
    .starts_with("3: this hyphen is ambiguous")
  expect token_texts(each("1/2/3", "1.5/2", "12 /3", "123/ 4", "123/-4", "123/-n", "123/.5"))
    .starts_with("3: this slash is ambiguous")
}

test "a comment is skipped" {
  expect token_texts("8' # the 2x4-s") == "8'|"
  expect token_texts(each("", " \t", "# note")) == ""
}

test "a stray character is named" {
  expect token_texts("2 ^ 3") == "2: unexpected character ^"
  expect token_texts("3½") == "1: unexpected character U+00BD"
  expect token_texts(each("3 '", "3''"))
    .starts_with("2: a foot or inch mark goes right after its number")
}
