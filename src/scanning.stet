// Small steps through a line's text, for all the code that reads one.
import scan { Scanner }
import ./problem { Problem, Span }
import ./spec/scanner { has_moved }
import ./spec/spacing { name_size }
import ./spec/spelling { blank_count, digit_count, is_fraction_at }

pub const blanks = ascii_set(" \t")
pub const digits = ascii_set("0123456789")
const name_bytes = ascii_set_where(c => c is 'a'..='z' | 'A'..='Z' | '0'..='9' | '_')

pub fn after_blanks(text: Str) -> Str {
  claim result == text.bytes[blank_count(text)..]

  text[text.skip(0, blanks)..]
}

pub fn skip_blanks(edit input: Scanner) {
  claim has_moved(old input, input, blank_count((old input).rest))

  input.skip_while(blanks)
}

pub fn starts_with_digit(text: Str) -> Bool { text.get(0) is some('0'..='9') }

pub fn after_digits(text: Str) -> Str {
  claim result == text.bytes[digit_count(text)..]

  text[text.skip(0, digits)..]
}

pub fn eat_digits(edit input: Scanner) -> Str {
  from input
  spec count = digit_count((old input).rest)
  claim has_moved(old input, input, count) and result == (old input).rest.bytes[..count]

  input.eat_while(digits)
}

pub fn starts_fraction(text: Str) -> Bool {
  claim result == is_fraction_at(text)

  starts_with_digit(text)
    and after_digits(text).strip_prefix("/") is some(bottom)
    and starts_with_digit(bottom)
}

// Returns none unless the text starts with digits, a bar and more digits.
pub fn after_fraction(text: Str) -> Str? {
  if not starts_fraction(text) { return none }

  below_bar = after_digits(text).trim_prefix("/")
  after_digits(below_bar)
}

// Returns an empty text if no name comes next.
pub fn eat_name(edit input: Scanner) -> Str {
  from input
  spec count = name_size((old input).rest)
  claim has_moved(old input, input, count) and result == (old input).rest.bytes[..count]

  if input.peek_byte() is not some('a'..='z' | 'A'..='Z') { return "" }
  input.eat_while(name_bytes)
}

pub fn eat_any(edit input: Scanner, marks: [Text]) -> Bool {
  spec text = (old input).rest.bytes
  claim if result {
    any mark in marks {
      text.starts_with(mark) and has_moved(old input, input, mark.size)
    }
  } else {
    has_moved(old input, input, 0) and every mark in marks { not text.starts_with(mark) }
  }

  for mark in marks {
    proof utf8_match(text, mark, 0)
    if input.eat(mark) { return true }
  }

  false
}

pub fn problem_since(input: Scanner, start: Size, message: Str) -> Problem {
  Problem { span: Span { start, end: input.offset() }, message }
}

// Points to the one byte at `at`.
pub fn problem_at(at: Size, message: Str) -> Problem {
  Problem { span: Span { start: at, end: at + 1 }, message }
}
