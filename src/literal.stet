// Reads one number, length or pitch, as it's written. A literal is read whole before any operator
// is looked for, which is why its hyphen and its fraction bar can't be taken for one.
part proofs/literal

import big { Integer, Nat, power }
import scan { Scanner }
import system
import ./notation { inches_per_foot }
import ./problem { Problem, Span }
import ./proofs/algebra { equal_below, equal_below_one, equal_sum, equal_wholeness }
import ./ratio { Ratio }
import ./scanning {
  after_blanks, digits, eat_any, eat_digits, problem_at, problem_since, skip_blanks,
  starts_fraction, starts_with_digit,
}
import ./spec/exact { Fraction }
import ./spec/scanner { has_moved, has_read }
import ./spec/spelling {
  Amount, amount_at, blank_count, could_join_at, foot_mark_size, fraction_at, inch_mark_size,
  inches_at, is_fraction_at, is_number_at, joinable_inches_at, literal_at, marked_inches_at,
}
import ./spec/tokens { is_worth }
import ./value { Value, pitch_run }

// Phones and word processors turn straight quotes into curly ones or primes.
const foot_marks: List<Text> = ["'", "’", "′"]
const inch_marks: List<Text> = ["\"", "”", "\u{2033}"]

const hyphen_joins_nothing = `this hyphen is ambiguous: put a space on each side to subtract, or join whole feet to less than 12 inches, as in 8'-3"`

const dimension_or_subtraction =
  `this hyphen is ambiguous: write 8'-3" for one length, or 8' 0" - 3" to subtract`

pub fn starts_literal(text: Str) -> Bool {
  claim result == is_number_at(text)

  starts_with_digit(text.trim_prefix("."))
}

pub fn is_unit_mark(text: Str) -> Bool { foot_marks.has(text) or inch_marks.has(text) }

pub fn read(edit input: Scanner) -> Value {
  require starts_literal(input.rest)
  claim succeeds == (literal_at((old input).rest) is not none)
  claim if succeeds {
    literal_at((old input).rest) is some(spelled)
      and has_moved(old input, input, spelled.size)
      and is_worth(result, spelled)
  }

  start = input.offset()
  spec text = input.rest.bytes
  amount = read_amount(edit input)
  spec first = amount_at(text) else Amount { value: amount.value(), size: 0 }
  prove input.rest == text[first.size..]
  if input.eat(":") {
    if not read_pitch_run(edit input) {
      fail problem_since(input, start, "a pitch is inches of rise in 12, written like 6:12")
    }

    return Value { kind: :pitch, amount: :rational(amount) }
  }

  if eat_inch_mark(edit input) { return Value { kind: :length, amount: :rational(amount) } }
  if eat_foot_mark(edit input) {
    spec after_mark = input.rest.bytes
    proof equal_wholeness(amount.value(), first.value)
    proof equal_wholeness(first.value, amount.value())
    length = read_after_feet(edit input, amount)
    proof {
      if inches_at(after_mark) is some(inches) {
        twelve = Fraction { top: 12 }
        equal_sum(
          length.value(),
          amount.value().times(twelve),
          inches.value,
          first.value.times(twelve),
          inches.value,
        )
      }
    }

    return Value { kind: :length, amount: :rational(length) }
  }

  Value { kind: :number, amount: :rational(amount) }
}

// Reads what follows a pitch's colon, and returns whether it's 12.
fn read_pitch_run(edit input: Scanner) -> Bool {
  spec spelled = amount_at((old input).rest)
  claim (succeeds and result) == (spelled is some(run) and run.value.equals(Fraction { top: 12 }))
  claim if succeeds and result and spelled is some(run) { has_moved(old input, input, run.size) }

  if not starts_literal(input.rest) { return false }
  read_amount(edit input).equals_int(pitch_run)
}

// Reads any inches that follow the feet, and returns the whole length in inches.
fn read_after_feet(edit input: Scanner, feet: Ratio) -> Ratio {
  spec spelled = inches_at((old input).rest)
  spec is_whole = feet.top() % feet.bottom() == 0
  claim succeeds
    == (spelled is some(inches)
      and if inches.size == 0 {
        not (is_whole and could_join_at((old input).rest))
      } else {
        is_whole
      })

  claim if succeeds and spelled is some(inches) {
    has_moved(old input, input, inches.size)
      and result.value().equals(feet.value().times(Fraction { top: 12 }).plus(inches.value))
  }

  feet_in_inches = feet.mul(Ratio.from_int(inches_per_foot))
  inches = if input.rest.starts_with("-") and starts_literal(input.rest[1..]) {
    read_hyphen_and_inches(edit input, feet)
  } else if starts_literal(after_blanks(input.rest)) {
    read_blanks_and_inches(edit input, feet)
  } else if could_join(input.rest) and feet.is_whole() {
    skip_blanks(edit input)
    fail problem_at(input.offset(), dimension_or_subtraction)
  } else {
    return feet_in_inches
  }

  length = feet_in_inches.add(inches)
  proof {
    if spelled is some(amount) {
      equal_sum(
        length.value(),
        feet_in_inches.value(),
        inches.value(),
        feet.value().times(Fraction { top: 12 }),
        amount.value,
      )
    }
  }

  length
}

// Reads the -3" of 8'-3".
fn read_hyphen_and_inches(edit input: Scanner, feet: Ratio) -> Ratio {
  spec spelled = inches_at((old input).rest)
  proved require input.rest.get(0) == '-' and is_number_at(input.rest.bytes[1..])
  claim succeeds == (spelled is not none and feet.top() % feet.bottom() == 0)
  claim if succeeds { has_read(old input, input, spelled, result) }

  hyphen = input.offset()
  _ = input.eat("-")
  if read_joinable_inches(edit input) is some(inches) and feet.is_whole() { return inches }
  fail problem_at(hyphen, hyphen_joins_nothing)
}

// Reads what follows the foot mark in 8' 3" or 8'3".
fn read_blanks_and_inches(edit input: Scanner, feet: Ratio) -> Ratio {
  spec spelled = inches_at((old input).rest)
  proved require is_number_at(input.rest.bytes[blank_count(input.rest)..])
  claim succeeds == (spelled is not none and feet.top() % feet.bottom() == 0)
  claim if succeeds { has_read(old input, input, spelled, result) }

  skip_blanks(edit input)
  start = input.offset()
  inches = read_marked_inches(edit input)
    else fail problem_since(input, start, `a number after feet needs an inch mark, as in 8' 3"`)

  if not feet.is_whole() {
    fail problem_since(input, start, "inches can only follow whole feet")
  }

  inches
}

// Whether a hyphen comes next that would join inches to feet if it had no blanks around it.
fn could_join(text: Str) -> Bool {
  claim result == could_join_at(text)

  after_hyphen = after_blanks(text).strip_prefix("-") else return false
  var ahead = scan.new(after_blanks(after_hyphen))
  if not starts_literal(ahead.rest) { return false }

  // This only looks ahead. A malformed number gets its error when it's read in its turn.
  inches = read_joinable_inches(edit ahead) catch _ { return false }
  inches is not none
}

// Returns none for anything but inches that a hyphen can join to feet.
fn read_joinable_inches(edit input: Scanner) -> Ratio? {
  spec spelled = joinable_inches_at((old input).rest)
  proved require is_number_at(input.rest)
  claim (succeeds and result is not none) == (spelled is not none)
  claim if succeeds and result is some(given) { has_read(old input, input, spelled, given) }

  spec marked = marked_inches_at(input.rest)
  inches = try read_marked_inches(edit input)
  proof equal_below(
    inches.value(),
    (marked else Amount { value: inches.value(), size: 0 }).value,
    12,
  )
  if inches.is_below(inches_per_foot) { inches } else { none }
}

// Reads the inches that come after feet, and returns none if they have no inch mark.
fn read_marked_inches(edit input: Scanner) -> Ratio? {
  spec spelled = marked_inches_at((old input).rest)
  proved require is_number_at(input.rest)
  claim (succeeds and result is not none) == (spelled is not none)
  claim if succeeds and result is some(given) { has_read(old input, input, spelled, given) }

  start = input.offset()
  is_fraction = starts_fraction(input.rest)
  inches = read_amount(edit input)
  span = Span { start, end: input.offset() }
  if not eat_inch_mark(edit input) { return none }
  if is_fraction and not inches.is_below(1) {
    fail Problem {
      span,
      message: `a fraction after feet has to be less than 1: is a space missing, as in 8' 3 1/2"?`,
    }
  }

  inches
}

// Reads 3, 3.5, .5, 1/2, 3-1/2 or 3 1/2.
fn read_amount(edit input: Scanner) -> Ratio {
  proved require is_number_at(input.rest)
  claim succeeds == (amount_at((old input).rest) is not none)
  claim if succeeds {
    has_read(old input, input, amount_at((old input).rest), result)
  }

  if starts_fraction(input.rest) { return read_fraction(edit input) }

  whole = eat_digits(edit input)
  if input.rest.starts_with(".") and starts_literal(input.rest) {
    _ = input.eat(".")
    decimals = eat_digits(edit input)
    proof joined_digits(whole, decimals)
    return Ratio(digits_value("{whole}{decimals}"), Integer.from_int(10).pow(decimals.size))
  }

  if not starts_fraction(input.rest.strip_prefix("-") else after_blanks(input.rest)) {
    return Ratio.whole(digits_value(whole))
  }

  if not input.eat("-") { skip_blanks(edit input) }
  spec part = fraction_at(input.rest)
  start = input.offset()
  fraction = read_fraction(edit input)
  spec written = (part else Amount { value: fraction.value(), size: 0 }).value
  proof equal_below_one(fraction.value(), written)
  if fraction.numerator.compare(fraction.denominator) >= 0 {
    fail problem_since(input, start, "the fraction in a mixed number has to be less than 1")
  }

  mixed = Ratio.whole(digits_value(whole)).add(fraction)
  spec count = Fraction { top: value_of_digits(whole, 10) }
  proof equal_sum(mixed.value(), count, fraction.value(), count, written)
  mixed
}

fn read_fraction(edit input: Scanner) -> Ratio {
  proved require is_fraction_at(input.rest)
  claim succeeds == (fraction_at((old input).rest) is not none)
  claim if succeeds {
    has_read(old input, input, fraction_at((old input).rest), result)
  }

  start = input.offset()
  top = digits_value(eat_digits(edit input))
  _ = input.eat("/")
  bottom = digits_value(eat_digits(edit input))
  if input.eat(".") {
    input.skip_while(digits)
    fail problem_since(
      input,
      start,
      "a fraction takes whole numbers: to divide plain numbers, put a space on each side of the /",
    )
  }

  if bottom.is_zero() {
    fail problem_since(input, start, "a fraction can't have 0 below the bar")
  }

  Ratio(top, bottom)
}

fn digits_value(text: Str) -> Integer {
  claim result.value() == value_of_digits(text, 10)

  number = Nat.parse_decimal(text, system.no_limit) else panic("the caller has found digits")
  number.to_integer()
}

fn eat_foot_mark(edit input: Scanner) -> Bool {
  spec size = foot_mark_size((old input).rest)
  claim result == (size > 0) and has_moved(old input, input, size)

  eat_any(edit input, foot_marks)
}

fn eat_inch_mark(edit input: Scanner) -> Bool {
  spec size = inch_mark_size((old input).rest)
  claim result == (size > 0) and has_moved(old input, input, size)

  eat_any(edit input, inch_marks)
}
