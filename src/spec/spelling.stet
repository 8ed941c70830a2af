// What the bytes of a number, a length or a pitch are worth, for claims to hold the reader to. This
// follows README.md and NOTES.md, shares no code with the reader, and never runs.
import ../value { Kind }
import ./exact { Fraction }

// The first `size` bytes of some text, which are worth `value`.
pub spec data Amount { value: Fraction, size: Int }

pub spec fn digit_count(text: [u8]) -> Int {
  claim 0 <= result <= text.size

  text.find_where(c => c < '0' or c > '9') else text.size
}

pub spec fn blank_count(text: [u8]) -> Int {
  claim 0 <= result <= text.size

  text.find_where(c => c != ' ' and c != '\t') else text.size
}

// The value of the digits that the text starts with.
pub spec fn whole_at(text: [u8]) -> Int { value_of_digits(text[..digit_count(text)], 10) }

// Whether the text starts with this byte, and then a digit.
spec fn has_digits_after(text: [u8], byte: u8) -> Bool {
  text.size > 0 and text[0] == byte and digit_count(text[1..]) > 0
}

pub spec fn is_number_at(text: [u8]) -> Bool {
  digit_count(text) > 0 or has_digits_after(text, '.')
}

pub spec fn is_fraction_at(text: [u8]) -> Bool {
  digit_count(text) > 0 and has_digits_after(text[digit_count(text)..], '/')
}

// Returns none for anything but a fraction such as 3/4, and so for 3/0 and 3/4.5.
pub spec fn fraction_at(text: [u8]) -> Amount? {
  claim if result is some(amount) { 0 < amount.size <= text.size and amount.value.bottom > 0 }

  if not is_fraction_at(text) { return none }
  below = text[digit_count(text) + 1..]
  if whole_at(below) == 0 or below.get(digit_count(below)) == '.' { return none }
  Amount {
    value: Fraction { top: whole_at(text), bottom: whole_at(below) },
    size: digit_count(text) + 1 + digit_count(below),
  }
}

// Reads 3, 3.5, .5, 1/2, 3-1/2 or 3 1/2, and returns none for what has to be refused.
pub spec fn amount_at(text: [u8]) -> Amount? {
  claim if result is some(amount) { 0 < amount.size <= text.size and amount.value.bottom > 0 }

  if not is_number_at(text) { return none }
  if is_fraction_at(text) { return fraction_at(text) }

  whole = Amount { value: Fraction { top: whole_at(text) }, size: digit_count(text) }
  rest = text[whole.size..]
  if has_digits_after(rest, '.') {
    places = digit_count(rest[1..])
    decimals = Fraction { top: whole_at(rest[1..]), bottom: 10.power(places) }
    return Amount { value: whole.value.plus(decimals), size: whole.size + 1 + places }
  }

  gap = if rest.get(0) == '-' { 1 } else { blank_count(rest) }
  if not is_fraction_at(rest[gap..]) { return whole }
  part = try fraction_at(rest[gap..])
  if part.value.top >= part.value.bottom { return none }
  Amount { value: whole.value.plus(part.value), size: whole.size + gap + part.size }
}

// These two return the size of the mark that the text starts with, or 0 if there's none.
pub spec fn foot_mark_size(text: [u8]) -> Int {
  claim 0 <= result <= text.size

  if text.starts_with("'") {
    1
  } else if text.starts_with("’") or text.starts_with("′") {
    3
  } else {
    0
  }
}

pub spec fn inch_mark_size(text: [u8]) -> Int {
  claim 0 <= result <= text.size

  if text.starts_with("\"") {
    1
  } else if text.starts_with("”") or text.starts_with("\u{2033}") {
    3
  } else {
    0
  }
}

// Inches and their mark, as they may be written after feet. A fraction by itself is less than 1.
pub spec fn marked_inches_at(text: [u8]) -> Amount? {
  claim if result is some(amount) { 0 < amount.size <= text.size and amount.value.bottom > 0 }

  inches = try amount_at(text)
  mark = inch_mark_size(text[inches.size..])
  if mark == 0 { return none }
  if is_fraction_at(text) and inches.value.top >= inches.value.bottom { return none }
  Amount { value: inches.value, size: inches.size + mark }
}

// The same, if a hyphen can join them to feet.
pub spec fn joinable_inches_at(text: [u8]) -> Amount? {
  inches = try marked_inches_at(text)
  if inches.value.top < 12 * inches.value.bottom { inches } else { none }
}

// Whether the text starts with a hyphen and inches that it could join, once any blanks on either
// side of it were taken out.
pub spec fn could_join_at(text: [u8]) -> Bool {
  hyphen = blank_count(text)
  if text.get(hyphen) != '-' { return false }
  rest = text[hyphen + 1..]
  joinable_inches_at(rest[blank_count(rest)..]) is not none
}

// The inches that follow a foot mark, which are worth 0 if none do.
pub spec fn inches_at(text: [u8]) -> Amount? {
  claim if result is some(amount) { 0 <= amount.size <= text.size and amount.value.bottom > 0 }

  if text.get(0) == '-' and is_number_at(text[1..]) {
    joined = try joinable_inches_at(text[1..])
    return Amount { value: joined.value, size: 1 + joined.size }
  }

  gap = blank_count(text)
  if not is_number_at(text[gap..]) { return Amount { value: Fraction { top: 0 }, size: 0 } }
  inches = try marked_inches_at(text[gap..])
  Amount { value: inches.value, size: gap + inches.size }
}

// A length is worth its inches, and a pitch its rise.
pub spec data Literal { kind: Kind, value: Fraction, size: Int }

pub spec fn literal_at(text: [u8]) -> Literal? {
  claim if result is some(literal) { 0 < literal.size <= text.size }

  first = try amount_at(text)
  rest = text[first.size..]
  twelve = Fraction { top: 12 }
  if rest.get(0) == ':' {
    run = try amount_at(rest[1..])
    if not run.value.equals(twelve) { return none }
    return Literal { kind: :pitch, value: first.value, size: first.size + 1 + run.size }
  }

  if inch_mark_size(rest) > 0 {
    return Literal { kind: :length, value: first.value, size: first.size + inch_mark_size(rest) }
  }

  mark = foot_mark_size(rest)
  if mark == 0 {
    return Literal { kind: :number, value: first.value, size: first.size }
  }

  inches = try inches_at(rest[mark..])
  is_whole = first.value.top % first.value.bottom == 0
  if inches.size > 0 and not is_whole { return none }
  if inches.size == 0 and is_whole and could_join_at(rest[mark..]) { return none }
  Literal {
    kind: :length,
    value: first.value.times(twelve).plus(inches.value),
    size: first.size + mark + inches.size,
  }
}

// Whether the text starts with a fraction or a hyphenated mixed number, and isn't a pitch.
pub spec fn is_ambiguous_divisor_at(text: [u8]) -> Bool {
  whole = digit_count(text)
  part = if whole > 0 and text.get(whole) == '-' { text[whole + 1..] } else { text }
  if not is_fraction_at(part) { return false }
  below = part[digit_count(part) + 1..]
  below.get(digit_count(below)) != ':'
}
