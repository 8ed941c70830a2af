// Splits a line into tokens. This is where spacing settles what a hyphen or a slash means.
import scan { Scanner }
import ./literal
import ./problem { Span }
import ./roof { Function }
import ./scanning {
  after_blanks, after_digits, after_fraction, blanks, eat_name, problem_at, problem_since,
  skip_blanks,
}
import ./spec/scanner { is_scanning }
import ./spec/spacing { Word, is_name_or_group_at, word_at, words_from, words_of }
import ./spec/spelling { is_ambiguous_divisor_at, is_number_at }
import ./spec/tokens {
  are_words, could_stop_short, ends_with_tight_slash, is_no_numerator, means, stands_apart,
}
import ./value { Operator, Value }

pub type Symbol =
  | literal(Value)
  | name(Text)
  | operator(Operator)
  | minus_sign
  | open(Function?)  // An opening parenthesis, along with any function's name before it.
  | comma
  | close

pub data Token { symbol: Symbol, span: Span }

// What a token comes after, which helps to settle what a hyphen or a slash means.
pub type Position =
  | before_value
  | after_tight_slash      // After a dividing slash that lacks a blank, and any minus signs.
  | after_number_or_pitch  // Here a slash could be a fraction bar.
  | after_other_value

pub const nothing_to_subtract_from =
  "there's nothing to subtract from: a minus sign touches its value, as in -3"

const grade_or_comment =
  "this # is ambiguous: to start a comment, put a space after it, as in 8' # #2 fir"

const fraction_or_division =
  "this slash is ambiguous: write 12' / 3/4 to divide by a fraction, or 12' / 3 / 4 to divide twice"

const mixed_number_or_subtraction = `this hyphen is ambiguous: write 12' / 2-3/4" to divide by a mixed number, or 12' / 2 - 3/4" to subtract`

// Stops at the end of the line, or at a comment.
pub fn tokenize(line: Str) -> List<Token> {
  // A hyphen that touches anything, as in 3-1/2, never subtracts.
  claim if succeeds {
    every token in result {
      if token.symbol is :operator(:subtract) { stands_apart(line, token.span) }
    }
  }

  // A slash that touches anything only divides where it couldn't be a fraction bar.
  claim if succeeds {
    every at, token in result {
      if token.symbol is :operator(:divide) {
        stands_apart(line, token.span)
          or (at > 0 and is_no_numerator(result[at - 1].symbol))
          or is_name_or_group_at(line, token.span.end)
      }
    }
  }

  // Where a slash divides without its blanks, there's no doubt where its divisor ends.
  claim if succeeds {
    every at, token in result {
      if ends_with_tight_slash(line, result[..at]) { not could_stop_short(line, token) }
    }
  }

  // A tolerance, as in 8' +-1/8", is never taken for an addition.
  claim if succeeds {
    every token in result {
      if token.symbol is :operator(:add) { line.get(token.span.end) != '-' }
    }
  }

  // A line is refused only if the rules say so, and otherwise each token is the word that they
  // give.
  claim succeeds == (words_of(line) is not none)
  claim if succeeds { words_of(line) is some(words) and are_words(result, words) }

  var input = scan.new(line), tokens = List<Token>(), position = Position.before_value
  spec var done: [Word] = []
  loop {
    invariant is_scanning(input, line) and are_words(tokens, done)
    invariant tokens.is_empty() == (input.offset() == 0)
    invariant (position == :after_tight_slash) == ends_with_tight_slash(line, tokens)
    invariant if position == :after_other_value {
      tokens.last() is some(last) and is_no_numerator(last.symbol)
    }

    invariant match words_from(line, input.offset(), position) {
      some(rest) => words_of(line) == done + rest
      none => words_of(line) is none
    }

    skip_blanks(edit input)
    if input.is_at_end() or input.rest.starts_with("#") {
      if not tokens.is_empty() { refuse_grade(line, input.offset()) }
      return tokens
    }

    start = input.offset()
    symbol = read_symbol(edit input, position)
    span = Span { start, end: input.offset() }
    spec done += if word_at(line, start, position) is some(word) { [word] } else { [] }
    position = position.after(symbol, is_between_blanks(line, span))
    tokens.push(Token { symbol, span })
  }
}

// Fails if a # that touches a digit is next from `at`, after any blanks. Unless it starts its line,
// it may be a lumber grade, with more of the calculation to follow.
pub fn refuse_grade(line: Str, at: Size) {
  require at <= line.size

  rest = after_blanks(line[at..])
  if rest.starts_with("#") and rest.get(1) is some('0'..='9') {
    fail problem_at(line.size - rest.size, grade_or_comment)
  }
}

fn Position.after(self, symbol: Symbol, has_both_blanks: Bool) -> Position {
  match symbol {
    :literal(value) if value.kind != :length => :after_number_or_pitch
    :literal(_) | :name(_) | :close => :after_other_value
    :operator(:divide) if not has_both_blanks => :after_tight_slash
    :minus_sign => self
    :operator(_) | :open(_) | :comma => :before_value
  }
}

fn read_symbol(edit input: Scanner, position: Position) -> Symbol {
  spec line = (old input).text.bytes
  spec spelled = word_at(line, (old input).offset(), position)
  proved require is_scanning(input, input.text) and not input.is_at_end()
  claim succeeds == (spelled is not none)
  claim if succeeds {
    is_scanning(input, line)
      and spelled is some(expected)
      and input.offset() == expected.end
      and means(result, expected.meaning)
  }

  if literal.starts_literal(input.rest) {
    refuse_ambiguous_divisor(input, position)
    return :literal(literal.read(edit input))
  }

  start = input.offset()
  name = eat_name(edit input)
  if not name.is_empty() {
    function = Function.from_name(name.lower_ascii()) else return :name(name)
    if not after_blanks(input.rest).starts_with("(") { return :name(name) }
    skip_blanks(edit input)
    _ = input.eat("(")
    return :open(function)
  }

  character = input.next() else panic("the caller has checked for the end of the line")
  has_both_blanks = is_between_blanks(input.text, Span { start, end: input.offset() })
  match character {
    '(' => :open(none)
    ',' => :comma
    ')' => :close
    '+' if not input.rest.starts_with("-") => :operator(:add)
    '*' => :operator(:multiply)
    '-' if has_both_blanks => :operator(:subtract)
    '/' if has_both_blanks or position == :after_other_value or starts_name_or_group(input.rest) =>
      :operator(:divide)

    // A slash stands in for a blank here, so that span/- 2 is refused as span / - 2 is.
    '-' if input.text.get(start - 1) == '/' and counts_as_blank(input.text, input.offset()) =>
      fail problem_since(input, start, nothing_to_subtract_from)
    '-' if position is :before_value | :after_tight_slash => :minus_sign
    else => fail problem_since(input, start, complaint_about(character))
  }
}

// After a slash that lacks a blank, a number or a length may not start with a fraction or a
// hyphenated mixed number. Its bar or its hyphen could be an operator that lacks blanks too.
fn refuse_ambiguous_divisor(input: Scanner, position: Position) {
  proved require is_number_at(input.rest)
  claim fails == (position == :after_tight_slash and is_ambiguous_divisor_at(input.rest))

  if position != :after_tight_slash { return }

  // In 3/4 the sign that's in doubt is the bar, and in 2-3/4 it's the hyphen.
  from_sign = after_digits(input.rest)
  fraction = from_sign.strip_prefix("-") else input.rest
  ending = after_fraction(fraction) else return

  // Nothing can be divided by a pitch, so that's refused later, for its units.
  if ending.starts_with(":") { return }

  is_mixed = from_sign.starts_with("-")
  message = if is_mixed { mixed_number_or_subtraction } else { fraction_or_division }
  fail problem_at(input.text.size - from_sign.size, message)
}

fn starts_name_or_group(text: Str) -> Bool {
  after_blanks(text).get(0) is some('a'..='z' | 'A'..='Z' | '(')
}

fn is_between_blanks(line: Str, span: Span) -> Bool {
  counts_as_blank(line, span.start - 1) and counts_as_blank(line, span.end)
}

// Either end of the line counts as a blank.
fn counts_as_blank(line: Str, at: Int) -> Bool {
  byte = line.get(at) else return true
  blanks.has(byte)
}

fn complaint_about(character: Char) -> Text {
  match character {
    '-' => "this hyphen is ambiguous: put a space on each side to subtract, or write a mixed number like 3-1/2"
    '/' => "this slash is ambiguous: between plain numbers, put a space on each side to divide, or write a fraction like 3/4"
    '+' => `+- reads as a tolerance: leave it out, or add a negative value as in 8' + -1/8"`
    '=' => "an = only goes after one name at the start of a line, as in run = 12'"
    ':' => "a pitch is written with no spaces or marks, like 6:12"
    _ if literal.is_unit_mark("{character}") =>
      "a foot or inch mark goes right after its number, as in 8' 3\""
    '!'..='~' => "unexpected character {character}"
    else => "unexpected character U+{Int(character).hex(4).upper_ascii()}"
  }
}
