// The proof that a dimension such as 8'-3" is one length or is refused, and is never a subtraction.
import ../lexer { Position }
import ../spec/exact { Fraction }
import ../spec/spacing { is_literal, word_at }
import ../spec/spelling {
  Amount, Literal, amount_at, blank_count, could_join_at, foot_mark_size, inch_mark_size, inches_at,
  is_fraction_at, literal_at,
}
import ./blanks { blanks_end, is_blanks }
import ./number { is_digits, whole_is_one_number }

pub spec fn is_foot_mark(text: [u8]) -> Bool { text == "'" or text == "’" or text == "′" }

// Whether the text starts with the inches of a dimension, such as 3", 3.5", 3 1/2" or 1/2", which
// are worth `inches`.
pub spec fn starts_few_inches(text: [u8], inches: Amount) -> Bool {
  limit = if is_fraction_at(text) { 1 } else { 12 }
  amount_at(text) == inches
    and inch_mark_size(text[inches.size..]) > 0
    and inches.value.top < limit * inches.value.bottom
}

// A dimension is never taken for a subtraction. Wherever it starts on a line, and however its
// hyphen is spaced, either the word there takes in its inches too, or the line is refused.
pub proof fn dimension_is_not_subtraction(
  line: [u8],
  start: Int,
  position: Position,
  feet: [u8],
  mark: [u8],
  before: [u8],
  after: [u8],
  rest: [u8],
  inches: Amount,
) {
  spec length = Fraction { top: value_of_digits(feet, 10) * 12 }.plus(inches.value)

  require is_digits(feet), is_foot_mark(mark), is_blanks(before), is_blanks(after)
  require starts_few_inches(rest, inches)
  require 0 <= start <= line.size, line[start..] == feet + mark + before + "-" + after + rest

  claim if before.size + after.size == 0 {
    word_at(line, start, position) is some(word)
      and is_literal(word, :length, length)
      and line.size - word.end == rest.size - inches.size - inch_mark_size(rest[inches.size..])
  } else {
    word_at(line, start, position) is none
  }

  if before.size + after.size == 0 {
    feet_join_inches(feet, mark, '-', rest, inches)
  } else {
    loose_hyphen_is_refused(feet, mark, before, after, rest, inches)
  }
}

// Whatever follows it, 8'-3 1/2" is one length, of the same worth and extent as 8' 3 1/2".
pub proof fn feet_join_inches(feet: [u8], mark: [u8], joint: u8, rest: [u8], inches: Amount) {
  require is_digits(feet), is_foot_mark(mark), joint == '-' or joint == ' '
  require starts_few_inches(rest, inches)

  claim literal_at(feet + mark + [joint] + rest) == Literal {
    kind: :length,
    value: Fraction { top: value_of_digits(feet, 10) * 12 }.plus(inches.value),
    size: feet.size + mark.size + 1 + inches.size + inch_mark_size(rest[inches.size..]),
  }

  tail = [joint] + rest
  feet_are_read(feet, mark, tail)
  prove tail[1..] == rest
  blanks_end([], rest)
  prove if joint == ' ' { blank_count(tail) == 1 }
  prove inches_at(tail)
    == Amount { value: inches.value, size: 1 + inches.size + inch_mark_size(rest[inches.size..]) }
}

// And with any blanks beside its hyphen, as in 8' - 3 1/2", it's refused.
pub proof fn loose_hyphen_is_refused(
  feet: [u8],
  mark: [u8],
  before: [u8],
  after: [u8],
  rest: [u8],
  inches: Amount,
) {
  require is_digits(feet), is_foot_mark(mark), is_blanks(before), is_blanks(after)
  require before.size + after.size > 0, starts_few_inches(rest, inches)

  claim literal_at(feet + mark + before + "-" + after + rest) is none

  tail = before + ("-" + (after + rest))
  prove feet + mark + before + "-" + after + rest == feet + (mark + tail)
  feet_are_read(feet, mark, tail)
  blanks_end(before, "-" + (after + rest))
  blanks_end(after, rest)
  prove tail[before.size + 1..] == after + rest
  prove could_join_at(tail)
  prove inches_at(tail) is some(amount) and amount.size == 0
}

proof fn feet_are_read(feet: [u8], mark: [u8], tail: [u8]) {
  spec text = feet + (mark + tail)

  require is_digits(feet), is_foot_mark(mark)

  claim amount_at(text)
    == Amount { value: Fraction { top: value_of_digits(feet, 10) }, size: feet.size }
  claim text[feet.size..] == mark + tail and (mark + tail)[mark.size..] == tail
  claim foot_mark_size(mark + tail) == mark.size and inch_mark_size(mark + tail) == 0
  claim (mark + tail).get(0) != ':'

  whole_is_one_number(feet, mark + tail)
}
