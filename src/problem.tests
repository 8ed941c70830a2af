fn at(start: Size, end: Size) -> Problem { Problem { span: Span { start, end }, message: "wrong" } }

test "the carets stand under the problem" {
  expect at(4, 7).underline("1 + 2/0") == "  1 + 2/0\n      ^^^"
  expect at(4, 7).column("1 + 2/0") == 5
}

test "something missing at the end gets one caret" {
  expect at(3, 3).underline("1 +") == "  1 +\n     ^"
}

test "tabs, wide characters and control characters don't shift the carets" {
  expect at(6, 7).underline("\t8′ x") == "   8′ x\n      ^"
  expect at(6, 7).column("\t8′ x") == 5
  expect at(0, 3).underline("木") == "  木\n  ^^"
  expect at(1, 2).underline("\u{1b}x") == "  \u{fffd}x\n   ^"
}
