import ./helpers { fraction, spot_and_message }
import ./notation

// Returns what was read and then what's left, or the part that was refused and why.
fn value_and_rest(text: Str) -> Text {
  var input = scan.new(text)
  literal = read(edit input) catch problem { return spot_and_message(text, problem) }
  unit = if literal.kind == :length { " in" } else { "" }
  :rational(amount) = literal.amount else return "irrational"
  "{amount.numerator}/{amount.denominator}{unit}|{input.rest}"
}

test "numbers and lengths are read exactly" {
  expect value_and_rest("3") == "3/1|"
  expect value_and_rest("3.25") == "13/4|"
  expect value_and_rest(".1") == "1/10|"
  expect value_and_rest("6/8") == "3/4|"
  expect value_and_rest("3-1/2") == "7/2|"
  expect value_and_rest("3 1/2") == "7/2|"
  expect value_and_rest(`31/2"`) == "31/2 in|"
  expect value_and_rest("8-1/2'") == "102/1 in|"
  expect value_and_rest(`8' 1/2"`) == "193/2 in|"
  expect value_and_rest(`8' 14"`) == "110/1 in|"
  expect value_and_rest(each(`8' 3-1/2"`, `8'3 1/2"`, `8'  3.5"`, "8’ 3-1/2”", "8′3-1/2\u{2033}"))
    == "199/2 in|"
}

test "a hyphen joins whole feet to less than 12 inches" {
  expect value_and_rest(each(`8'-3"`, `8.0'-3"`, `16/2'-3"`, "8’-3”", "8′-3\u{2033}")) == "99/1 in|"
  expect value_and_rest(each(`8'-3 1/2"`, `8'-3-1/2"`, `8'-3.5"`)) == "199/2 in|"
  expect value_and_rest(each(`8'-1/2"`, `8'-0-1/2"`, `8'-.5"`)) == "193/2 in|"
  expect value_and_rest(`8'-0"`) == "96/1 in|"
  expect value_and_rest(`8'-11.999"`) == "107999/1000 in|"
}

test "a hyphen between feet and a number is refused unless it makes a dimension" {
  text = each(`8'-12"`, `8'-12.0"`, `8'-14"`, "8'-3", "8'-3'", "8'-5/4", `8.5'-3"`, `1/2'-3"`)
  expect value_and_rest(text) == "[-] {hyphen_joins_nothing}"
}

test "a literal stops before an operator" {
  expect value_and_rest("3 - 1/2") == "3/1| - 1/2"
  expect value_and_rest("3 / 4") == "3/1| / 4"
  expect value_and_rest("3-1") == "3/1|-1"
  expect value_and_rest(`8' - 14"`) == `96/1 in| - 14"`
  expect value_and_rest(`8' 0" - 3"`) == `96/1 in| - 3"`
}

test "a malformed literal is refused at the part that's wrong" {
  expect value_and_rest("8' 3-1/2").starts_with("[3-1/2] a number after feet needs an inch mark")
  expect value_and_rest(`8.5' 3"`) == `[3"] inches can only follow whole feet`
  expect value_and_rest("3-5/4") == "[5/4] the fraction in a mixed number has to be less than 1"
  expect value_and_rest("3 4/4") == "[4/4] the fraction in a mixed number has to be less than 1"
  expect value_and_rest("1/2.5").starts_with("[1/2.5] a fraction takes whole numbers")
  expect value_and_rest(each(`3-1/0"`, `8'-1/0"`)) == "[1/0] a fraction can't have 0 below the bar"
}

test "a fraction that's all of the inches after feet has to be less than 1" {
  refusal = `a fraction after feet has to be less than 1: is a space missing, as in 8' 3 1/2"?`
  expect value_and_rest(each(`8' 31/2"`, `8'31/2"`, `8'-31/2"`, "8’\t31/2”")) == "[31/2] {refusal}"
  expect value_and_rest(`8' 4/4"`) == "[4/4] {refusal}"
  expect value_and_rest(each(`0' 5/4"`, `8'-5/4"`)) == "[5/4] {refusal}"
  expect value_and_rest(`8' 11/16"`) == "1547/16 in|"
  expect value_and_rest(`5/4"`) == "5/4 in|"
  expect value_and_rest(`8' + 31/2"`) == `96/1 in| + 31/2"`
}

test "a printed length reads back the same" (marks: u32, per_inch: u8) {
  parts = Int(per_inch) + 1
  var input = scan.new(notation.length_text(Integer.from_int(marks), parts))
  expect read(edit input) == Value { kind: :length, amount: :rational(fraction(marks, parts)) }
  expect input.is_at_end()
}
