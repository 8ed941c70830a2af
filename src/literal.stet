// Reads one number, length or pitch, as it's written. A literal is read whole before any operator
// is looked for, which is why its hyphen and its fraction bar can't be taken for one.
import big { Integer, Nat }
import scan { Scanner }
import system
import ./notation { inches_per_foot }
import ./problem { Problem, Span }
import ./ratio { Ratio }
import ./value { Value, pitch_run }

pub const blanks = ascii_set(" \t")
const digits = ascii_set("0123456789")

// Phones and word processors turn straight quotes into curly ones or primes.
const foot_marks: List<Text> = ["'", "’", "′"]
const inch_marks: List<Text> = ["\"", "”", "\u{2033}"]

pub fn starts_literal(text: Str) -> Bool { starts_with_digit(text.trim_prefix(".")) }

pub fn is_unit_mark(text: Str) -> Bool { foot_marks.has(text) or inch_marks.has(text) }

pub fn read(edit input: Scanner) -> Value {
  require starts_literal(input.rest)

  start = input.offset()
  amount = read_amount(edit input)
  if input.eat(":") {
    if not starts_literal(input.rest) or read_amount(edit input) != Ratio.from_int(pitch_run) {
      fail problem_since(input, start, "a pitch is inches of rise in 12, written like 6:12")
    }

    return Value { kind: :pitch, amount: :rational(amount) }
  }

  if eat_any(edit input, inch_marks) { return Value { kind: :length, amount: :rational(amount) } }
  if eat_any(edit input, foot_marks) {
    return Value { kind: :length, amount: :rational(read_after_feet(edit input, amount)) }
  }

  Value { kind: :number, amount: :rational(amount) }
}

// Reads any inches that follow the feet, and returns the whole length in inches.
fn read_after_feet(edit input: Scanner, feet: Ratio) -> Ratio {
  feet_in_inches = feet.mul(Ratio.from_int(inches_per_foot))
  if input.rest.starts_with("-") and starts_literal(input.rest[1..]) {
    span = Span { start: input.offset(), end: input.offset() + 1 }
    fail Problem {
      span,
      message: `this hyphen is ambiguous: write 8' 3" for one length, or 8' - 3" to subtract`,
    }
  }

  if not starts_literal(after_blanks(input.rest)) { return feet_in_inches }
  input.skip_while(blanks)
  start = input.offset()
  inches = read_amount(edit input)
  if not eat_any(edit input, inch_marks) {
    fail problem_since(input, start, `a number after feet needs an inch mark, as in 8' 3"`)
  }

  if not feet.is_whole() {
    fail problem_since(input, start, "inches can only follow whole feet")
  }

  feet_in_inches.add(inches)
}

// Reads 3, 3.5, .5, 1/2, 3-1/2 or 3 1/2.
fn read_amount(edit input: Scanner) -> Ratio {
  if starts_fraction(input.rest) { return read_fraction(edit input) }

  whole = input.eat_while(digits)
  if input.rest.starts_with(".") and starts_literal(input.rest) {
    _ = input.eat(".")
    decimals = input.eat_while(digits)
    return Ratio(digits_value("{whole}{decimals}"), Integer.from_int(10).pow(decimals.size))
  }

  if not starts_fraction(input.rest.strip_prefix("-") else after_blanks(input.rest)) {
    return Ratio.whole(digits_value(whole))
  }

  if not input.eat("-") { input.skip_while(blanks) }
  start = input.offset()
  fraction = read_fraction(edit input)
  if fraction.numerator.compare(fraction.denominator) >= 0 {
    fail problem_since(input, start, "the fraction in a mixed number has to be less than 1")
  }

  Ratio.whole(digits_value(whole)).add(fraction)
}

fn read_fraction(edit input: Scanner) -> Ratio {
  start = input.offset()
  top = digits_value(input.eat_while(digits))
  _ = input.eat("/")
  bottom = digits_value(input.eat_while(digits))
  if input.eat(".") {
    input.skip_while(digits)
    fail problem_since(
      input,
      start,
      "a fraction takes whole numbers: to divide, put a space on each side of the /",
    )
  }

  if bottom.is_zero() {
    fail problem_since(input, start, "a fraction can't have 0 below the bar")
  }

  Ratio(top, bottom)
}

fn starts_fraction(text: Str) -> Bool {
  starts_with_digit(text)
    and text[text.skip(0, digits)..].strip_prefix("/") is some(bottom)
    and starts_with_digit(bottom)
}

fn starts_with_digit(text: Str) -> Bool { text.get(0) is some('0'..='9') }

fn after_blanks(text: Str) -> Str { text[text.skip(0, blanks)..] }

fn digits_value(text: Str) -> Integer {
  number = Nat.parse_decimal(text, system.no_limit) else panic("the caller has found digits")
  number.to_integer()
}

fn eat_any(edit input: Scanner, marks: [Text]) -> Bool {
  for mark in marks {
    if input.eat(mark) { return true }
  }

  false
}

pub fn problem_since(input: Scanner, start: Size, message: Str) -> Problem {
  Problem { span: Span { start, end: input.offset() }, message }
}
